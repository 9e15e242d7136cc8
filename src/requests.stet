// Making purchase requests, and looking at them.
import error
import json { Json }
import sql { Row }
import server/db { Page, Tx }
import server/http { Created }
import server/owned
import server/row
import server/row_ids { Id }
import server/verbs { Verbs }
import ./access { Overseer, Requests, Viewer, Writer }
import ./days
import ./dispatch
import ./kinds
import ./money { Amount }
import ./places { Place, Status }
import ./plans
import ./quotas
import ./routing { Purchase }
import ./texts { Description }

pub fn add_routes(edit router: http.Router<access.Credential>) {
  router.change("POST /requests", submit)
  router.query("GET /requests", list_requests)
  router.query("GET /requests/:id", show_request)
  router.query("GET /inbox", list_inbox)
  router.query("GET /exceptions", list_exceptions)
}

type Paging = owned.Wanted<100>

pub data Request {
  id: Id<Requests>,
  author_id: Int,
  kind_id: Int,
  amount: Amount,
  description: Text,
  created_at: Moment,
  assigned_approver_id: Int?,  // Chosen by a manager, in place of the author's approver
  place: Place,
  closed_by: Int?,
  note: Text?,  // From whoever closed it
}

pub Request is Json { writes_null = true }
pub Request is Row

data NewRequest is Json { kind_id: Int, amount: Amount, description: Description }
data Author is Row { id: Int, approver_id: Int? }

fn submit(writer: Writer, edit tx: Tx, new: NewRequest) -> Created<Request> {
  // Its place was found for this author, kind and amount, by today's plans.
  claim before Tx.execute_one<Request> {
    last places.find(_, _, asked) returned found
      and asked.author_id == writer.viewer.id
      and asked.kind_id == new.kind_id
      and asked.amount == new.amount
      and dispatch.is_right_today(asked, found)
  }

  texts.check_not_blank("description", new.description)
  (author_id, own) = (writer.viewer.id, access.own_requests(writer))
  kinds.check_exists(edit tx, new.kind_id)
  quotas.check_room(edit tx, :open_requests, own.read_only().where("{access.is_open}"))

  Author { approver_id, .. } = row.required(tx.find<Author>(access.employees(), author_id))
  purchase = Purchase { author_id, approver_id, kind_id: new.kind_id, amount: new.amount }
  today = days.today()
  place = places.find(plans.load(edit tx, today, today), today, purchase)

  Created(row.required(tx.execute_one<Request>("""
    insert into {own}
      (author_id, kind_id, amount, description, status, holder_id, chain, chain_limit, reason,
        passed_over, routed_on)
    values ({author_id}, {new.kind_id}, {new.amount}, {new.description}, {place.status},
      {place.holder_id}, {place.chain}::bigint[], {place.chain_limit}, {place.reason},
      {place.passed_over}::bigint[], {today})
    returning *
    """)))
}

data Filter is http.Query { status: Status? = none, author_id: Int? = none }

fn list_requests(viewer: Viewer, edit tx: Tx, filter: Filter, paging: Paging) -> Page<Request> {
  var rows = access.visible_requests(viewer)
  if filter.status is some(status) { rows = rows.where("status = {status}") }
  if filter.author_id is some(author_id) { rows = rows.where("author_id = {author_id}") }
  tx.page<Request>(rows, "id desc", paging.page())
}

fn show_request(viewer: Viewer, edit tx: Tx, id: Int) -> Request {
  error.found(tx.find<Request>(access.visible_requests(viewer), id))
}

fn list_inbox(viewer: Viewer, edit tx: Tx, paging: Paging) -> Page<Request> {
  tx.page<Request>(
    access.visible_requests(viewer).where("holder_id = {viewer.id}"),
    "id",
    paging.page(),
  )
}

fn list_exceptions(overseer: Overseer, edit tx: Tx, paging: Paging) -> Page<Request> {
  rows = access.visible_requests(overseer.viewer).where("status = 'exception'")
  tx.page<Request>(rows, "id", paging.page())
}

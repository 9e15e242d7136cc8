// Whom people name to cover for them, by date, kind of request and amount.
import error
import json { Json }
import sql { Row }
import time { Date }
import server/db { Page, Tx }
import server/http { Created }
import server/owned
import server/row
import server/verbs { Verbs }
import ./access { Viewer, Writer }
import ./days
import ./dispatch
import ./employees
import ./kinds
import ./money { Amount }
import ./quotas

pub fn add_routes(edit router: http.Router<access.Credential>) {
  router.query("GET /stand-ins", list_stand_ins)
  router.change("POST /stand-ins", add_stand_in)
  router.change("DELETE /stand-ins/:id", remove_stand_in)
}

// `stand_in_id` covers for `employee_id`.
data StandIn is Row {
  id: Int,
  employee_id: Int,
  stand_in_id: Int,
  first_day: Date,
  last_day: Date,
  kind_id: Int?,
  spending_limit: Amount,
}

StandIn is Json { writes_null = true }

data Filter is http.Query { employee_id: Int? = none }

// Those that aren't over.
fn current_stand_ins(viewer: Viewer) -> sql.Rows<access.StandIns> {
  access.visible_stand_ins(viewer).where("last_day >= {days.today()}")
}

fn list_stand_ins(
  viewer: Viewer,
  edit tx: Tx,
  filter: Filter,
  paging: owned.Wanted<500>,
) -> Page<StandIn> {
  var rows = current_stand_ins(viewer)
  if filter.employee_id is some(id) { rows = rows.where("employee_id = {id}") }
  tx.page<StandIn>(rows, "first_day, id", paging.page())
}

// The limit has no default, so nobody hands over all of their authority by leaving it out.
data NewStandIn is Json {
  employee_id: Int? = none,
  stand_in_id: Int,
  first_day: Date,
  last_day: Date,
  kind_id: Int? = none,
  spending_limit: Amount,
}

fn add_stand_in(writer: Writer, edit tx: Tx, new: NewStandIn) -> Created<StandIn> {
  employee_id = access.plans_owner(writer, new.employee_id)
  employees.check_current(edit tx, "employee_id", employee_id)
  employees.check_current(edit tx, "stand_in_id", new.stand_in_id)
  error.check(
    new.stand_in_id != employee_id,
    "Nobody can be their own stand-in.",
    code: "own_stand_in",
  )
  if new.kind_id is some(kind_id) { kinds.check_exists(edit tx, kind_id) }
  days.check_period(new.first_day, new.last_day)
  others = current_stand_ins(writer.viewer).where("employee_id = {employee_id}")
  quotas.check_room(edit tx, :stand_ins, others)

  dispatch.change_plans(edit tx, writer.turn, same => {
    Created(row.required(same.execute_one<StandIn>("""
      insert into {access.editable_stand_ins(writer)}
        (employee_id, stand_in_id, first_day, last_day, kind_id, spending_limit)
      values ({employee_id}, {new.stand_in_id}, {new.first_day}, {new.last_day}, {new.kind_id},
        {new.spending_limit})
      returning *
      """)))
  })
}

fn remove_stand_in(writer: Writer, edit tx: Tx, id: Int) {
  dispatch.change_plans(edit tx, writer.turn, same => {
    same.must_change("delete from {access.editable_stand_ins(writer)} where id = {id}")
  })
}

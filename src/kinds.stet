// Kinds of request, such as travel or software. Managers list them, so that a misspelling can't
// send a request past its stand-in, and so that the calendar knows every kind to check.
import error
import json { Json }
import sql { Row }
import server/db { Page, Tx }
import server/http { Created }
import server/owned
import server/row_ids { Id }
import server/verbs { Verbs }
import ./access { Kinds, Manager, Viewer }
import ./texts { Name }

pub fn add_routes(edit router: http.Router<access.Credential>) {
  router.query("GET /kinds", list_kinds)
  router.change("POST /kinds", add_kind)
}

data Kind is Json, Row { id: Id<Kinds>, name: Text }
data NewKind is Json { name: Name }

fn list_kinds(_: Viewer, edit tx: Tx, paging: owned.Wanted<500>) -> Page<Kind> {
  tx.page<Kind>(access.kinds(), "id", paging.page())
}

fn add_kind(manager: Manager, edit tx: Tx, new: NewKind) -> Created<Kind> {
  texts.check_not_blank("name", new.name)
  added = tx.execute_one<Kind>("""
    insert into {access.editable_kinds(manager)} (name) values ({new.name})
    on conflict (name) do nothing returning *
    """)
  Created(added else fail error.conflict("There's a kind with that name.", code: "name_taken"))
}

// Fails with 400 unless the caller's `kind_id` is a kind's.
pub fn check_exists(edit tx: Tx, kind_id: Int) {
  _ = error.check_field(
    "kind_id",
    tx.find<Kind>(access.kinds(), kind_id),
    "isn't a kind of request",
  )
}

// The people who work here, with their spending limits and their approvers.
import error
import json { Json }
import sql { Row }
import server/auth
import server/db { Page, Tx }
import server/http { Created }
import server/owned
import server/row
import server/row_ids { Id }
import server/verbs { Verbs }
import ./access { Admin, Employees, Manager, Role, Viewer }
import ./dispatch
import ./money { Limit }
import ./texts

pub fn add_routes(edit router: http.Router<access.Credential>) {
  router.query("GET /me", show_caller)
  router.query("GET /employees", list_employees)
  router.change("POST /employees", add_employee)
  router.change("PATCH /employees/:id", change_employee)

  // A token is never stored, so a retry can't be sent the same one. It gets a new one.
  router.change("POST /employees/:id/token", replace_token, key: :ignored)
}

type Name = Text where 1 <= it.char_count() <= 100

data Employee is Row {
  id: Id<Employees>,
  name: Text,
  role: Role,
  spending_limit: Limit,
  approver_id: Int?,
  escalates: Bool,  // What they and their stand-ins can't take goes on to their own approver.
  has_left: Bool,
}

Employee is Json { writes_null = true }

// What a manager sets.
data Details is Json, Row {
  name: Name,
  role: Role,
  spending_limit: Limit,
  approver_id: Int? = none,
  escalates: Bool = false,
  has_left: Bool = false,
}

data Editable is Row { id: Int, details: Details }

fn show_caller(viewer: Viewer, edit tx: Tx) -> Employee {
  error.found(tx.find<Employee>(access.employees(), viewer.id))
}

fn list_employees(_: Viewer, edit tx: Tx, paging: owned.Wanted<500>) -> Page<Employee> {
  tx.page<Employee>(access.employees(), "id", paging.page())
}

fn add_employee(manager: Manager, edit tx: Tx, new: Details) -> Created<Employee> {
  texts.check_not_blank("name", new.name)
  if new.approver_id is some(approver_id) { check_current(edit tx, "approver_id", approver_id) }
  Created(row.required(tx.execute_one<Employee>("""
    insert into {access.editable_employees(manager)}
      (name, role, spending_limit, approver_id, escalates, has_left)
    values ({new.name}, {new.role}, {new.spending_limit}, {new.approver_id}, {new.escalates},
      {new.has_left})
    returning *
    """)))
}

fn change_employee(
  manager: Manager,
  edit tx: Tx,
  id: Int,
  body: http.Later<json.Doc>,
  patch: http.Patch<Details>,
) -> Employee {
  before = error.found(tx.find<Editable>(access.employees(), id))
  details = patch.applied_to(before.details)

  // A stored name may be blank, so it's only checked if the patch gives one.
  if body.read().at("name").as_text() is some(name) { texts.check_not_blank("name", name) }
  if id == access.admin_id and (details.role is not :manager or details.has_left) {
    fail error.conflict("The admin is always a manager.", code: "admin_stays")
  }

  if details.approver_id != before.details.approver_id
      and details.approver_id is some(approver_id) {
    error.check(approver_id != id, "Nobody can be their own approver.", code: "own_approver")
    check_current(edit tx, "approver_id", approver_id)
  }

  dispatch.change_plans(edit tx, manager.writer.turn, same => {
    rows = access.editable_employees(manager)
    if details.has_left {
      same.execute("update {rows} set token_hash = null where id = {id}")
    }

    same.save(rows, before, Editable { id, details })
  })

  row.required(tx.find<Employee>(access.employees(), id))
}

// The employee's last token stops working. Whoever gets the new one can approve in their name, so
// this isn't for managers.
fn replace_token(admin: Admin, edit tx: Tx, id: Int) -> http.Response {
  if error.found(tx.find<Employee>(access.employees(), id)).has_left {
    fail error.conflict("That employee has left.", code: "has_left")
  }

  token = auth.new_token()
  tx.must_change(
    "update {access.editable_employees(admin.manager)} set token_hash = {token.hash} where id = {id}"
  )
  http.json_with_token(201, "token", token)
}

// Fails with 400 unless `id`, which came in this field of the body, is someone who works here now.
pub fn check_current(edit tx: Tx, field: Str, id: Int) {
  found = tx.one<Int>("select id from {access.employees()} where id = {id} and not has_left")
  _ = error.check_field(field, found, "isn't a current employee")
}

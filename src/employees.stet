// The people who work here, with their spending limits and their approvers.
import error
import json { Json }
import sql { Row }
import server/auth
import server/db { Page, Tx }
import server/http { Created }
import server/owned
import server/row
import server/row_ids { Id }
import server/verbs { Verbs }
import ./access { Admin, Employees, Manager, Role, Viewer }
import ./dispatch
import ./money { Limit }
import ./texts { Name }

pub fn add_routes(edit router: http.Router<access.Credential>) {
  router.query("GET /me", show_caller)
  router.query("GET /employees", list_employees)
  router.change("POST /employees", add_employee)
  router.change("PATCH /employees/:id", change_employee)

  // A token is never stored, so a retry can't be sent the same one. It gets a new one.
  router.change("POST /employees/:id/token", replace_token, key: :ignored)
}

data Employee is Row {
  id: Id<Employees>,
  name: Text,
  role: Role,
  spending_limit: Limit,
  approver_id: Int?,
  escalates: Bool,  // What they and their stand-ins can't take goes on to their own approver.
  has_left: Bool,
}

Employee is Json { writes_null = true }

// What a manager sets.
data Details is Json, Row {
  name: Name,
  role: Role,
  spending_limit: Limit,
  approver_id: Int? = none,
  escalates: Bool = false,
  has_left: Bool = false,
}

data Editable is Row { id: Int, details: Details }

fn show_caller(viewer: Viewer, edit tx: Tx) -> Employee {
  error.found(tx.find<Employee>(access.employees(), viewer.id))
}

fn list_employees(_: Viewer, edit tx: Tx, paging: owned.Wanted<500>) -> Page<Employee> {
  tx.page<Employee>(access.employees(), "id", paging.page())
}

fn add_employee(manager: Manager, edit tx: Tx, new: Details) -> Created<Employee> {
  texts.check_not_blank("name", new.name)
  if new.approver_id is some(approver_id) { check_current(edit tx, "approver_id", approver_id) }
  Created(row.required(tx.execute_one<Employee>("""
    insert into {access.editable_employees(manager)}
      (name, role, spending_limit, approver_id, escalates, has_left)
    values ({new.name}, {new.role}, {new.spending_limit}, {new.approver_id}, {new.escalates},
      {new.has_left})
    returning *
    """)))
}

fn change_employee(manager: Manager, edit tx: Tx, id: Int, patch: http.Patch<Details>) -> Employee {
  before = error.found(tx.find<Editable>(access.employees(), id))
  after = Editable { id, details: patch.applied_to(before.details) }
  check_given_name(patch, before.details)
  check_admin_stays(after)
  check_new_approver(edit tx, before, after)
  dispatch.change_plans(edit tx, manager.writer.turn, same => {
    save_employee(edit same, manager, before, after)
  })

  row.required(tx.find<Employee>(access.employees(), id))
}

// A stored name may be blank, so only one that the patch gives is checked. A patch doesn't say
// which fields it has, but applied over a name that isn't blank, it can only leave a blank one by
// giving it.
fn check_given_name(patch: http.Patch<Details>, stored: Details) {
  texts.check_not_blank("name", patch.applied_to(Details { ..stored, name: "not blank" }).name)
}

fn check_admin_stays(after: Editable) {
  if after.id == access.admin_id
      and (after.details.role is not :manager or after.details.has_left) {
    fail error.conflict("The admin is always a manager.", code: "admin_stays")
  }
}

// An approver who has since left may be kept, but not chosen.
fn check_new_approver(edit tx: Tx, before: Editable, after: Editable) {
  approver_id = after.details.approver_id else return
  if before.details.approver_id == some(approver_id) { return }
  error.check(approver_id != after.id, "Nobody can be their own approver.", code: "own_approver")
  check_current(edit tx, "approver_id", approver_id)
}

// Leaving ends their token for good. That comes first, since the database keeps none for a leaver.
fn save_employee(edit tx: Tx, manager: Manager, before: Editable, after: Editable) {
  rows = access.editable_employees(manager)
  if after.details.has_left {
    tx.execute("update {rows} set token_hash = null where id = {after.id}")
  }

  tx.save(rows, before, after)
}

// The employee's last token stops working. Whoever gets the new one can approve in their name, so
// this isn't for managers.
fn replace_token(admin: Admin, edit tx: Tx, id: Int) -> http.Response {
  if error.found(tx.find<Employee>(access.employees(), id)).has_left {
    fail error.conflict("That employee has left.", code: "has_left")
  }

  token = auth.new_token()
  tx.must_change(
    "update {access.editable_employees(admin.manager)} set token_hash = {token.hash} where id = {id}"
  )
  http.json_with_token(201, "token", token)
}

// Fails with 400 unless `id`, which came in this field of the body, is someone who works here now.
pub fn check_current(edit tx: Tx, field: Str, id: Int) {
  found = tx.one<Int>("select id from {access.employees()} where id = {id} and not has_left")
  _ = error.check_field(field, found, "isn't a current employee")
}

// The days on which people are away.
import error
import json { Json }
import sql { Row }
import time { Date }
import server/db { Page, Tx }
import server/http { Created }
import server/owned
import server/row
import server/verbs { Verbs }
import ./access { Viewer, Writer }
import ./days
import ./dispatch
import ./employees
import ./quotas

pub fn add_routes(edit router: http.Router<access.Credential>) {
  router.query("GET /absences", list_absences)
  router.change("POST /absences", add_absence)
  router.change("PUT /absences/:id", move_absence)
  router.change("DELETE /absences/:id", remove_absence)
}

data Absence is Json, Row { id: Int, employee_id: Int, first_day: Date, last_day: Date }
data Filter is http.Query { employee_id: Int? = none }

// Those that aren't over.
fn current_absences(viewer: Viewer) -> sql.Rows<access.Absences> {
  access.visible_absences(viewer).where("last_day >= {days.today()}")
}

fn list_absences(
  viewer: Viewer,
  edit tx: Tx,
  filter: Filter,
  paging: owned.Wanted<500>,
) -> Page<Absence> {
  var rows = current_absences(viewer)
  if filter.employee_id is some(id) { rows = rows.where("employee_id = {id}") }
  tx.page<Absence>(rows, "first_day, id", paging.page())
}

data NewAbsence is Json { employee_id: Int? = none, first_day: Date, last_day: Date }

fn add_absence(writer: Writer, edit tx: Tx, new: NewAbsence) -> Created<Absence> {
  employee_id = access.plans_owner(writer, new.employee_id)
  employees.check_current(edit tx, "employee_id", employee_id)
  days.check_period(new.first_day, new.last_day)
  dispatch.change_plans(edit tx, writer.turn, same => {
    absence = row.required(same.execute_one<Absence>("""
      insert into {access.editable_absences(writer)} (employee_id, first_day, last_day)
      values ({employee_id}, {new.first_day}, {new.last_day}) returning *
      """))
    check_quota(edit same, writer, absence)
    Created(absence)
  })
}

data NewDays is Json { first_day: Date, last_day: Date }

fn move_absence(writer: Writer, edit tx: Tx, id: Int, new: NewDays) -> Absence {
  days.check_period(new.first_day, new.last_day)
  dispatch.change_plans(edit tx, writer.turn, same => {
    absence = error.found(same.execute_one<Absence>("""
      update {access.editable_absences(writer)}
      set first_day = {new.first_day}, last_day = {new.last_day} where id = {id} returning *
      """))
    check_quota(edit same, writer, absence)
    absence
  })
}

fn remove_absence(writer: Writer, edit tx: Tx, id: Int) {
  dispatch.change_plans(edit tx, writer.turn, same => {
    same.must_change("delete from {access.editable_absences(writer)} where id = {id}")
  })
}

// Moving an absence that's over makes it count again, and it's the write that finds whose it is. So
// this follows the write, which a failure rolls back.
fn check_quota(edit tx: Tx, writer: Writer, saved: Absence) {
  others =
    current_absences(writer.viewer).where("employee_id = {saved.employee_id} and id <> {saved.id}")
  quotas.check_room(edit tx, :absences, others)
}

// Reads the office's plans from the database, in the form that routing takes.
import sql { Row }
import time { Date }
import server/db { Tx }
import ./access
import ./lines { Escalations }
import ./money { Limit }
import ./routing { Period, Person, Plans, StandIn }

data Employee is Row { id: Int, spending_limit: Limit }
data Escalating is Row { id: Int, approver_id: Int? }
data Absence is Row { employee_id: Int, first_day: Date, last_day: Date }

data Named is Row {
  employee_id: Int,
  stand_in_id: Int,
  first_day: Date,
  last_day: Date,
  kind_id: Int?,
  spending_limit: Limit,
}

// Returns all that's needed to route a request on any day from `first` to `last`.
pub fn load(edit tx: Tx, first: Date, last: Date) -> Plans {
  employees =
    tx.all<Employee>("select id, spending_limit from {access.employees()} where not has_left")
  var people =
    Map.of(employees, employee => (employee.id, Person { limit: employee.spending_limit }))

  absences = access.all_absences().where("first_day <= {last} and last_day >= {first}")
  for Absence { employee_id, first_day, last_day } in tx.all<Absence>("select * from {absences}") {
    if edit people.get(employee_id) is some(person) {
      person.absences.push(Period { first_day, last_day })
    }
  }

  // The order is the order of preference: an entry for one kind comes before one for every kind,
  // then the lower limit, and then the newer entry.
  stand_ins = tx.all<Named>("""
    select * from {access.all_stand_ins()}
    where first_day <= {last} and last_day >= {first}
      and employee_id in (select absence.employee_id from {absences})
    order by kind_id is null, spending_limit, id desc
    """)

  for named in stand_ins {
    edit person = people.get(named.employee_id) else continue  // They've left.
    person.stand_ins.push(StandIn {
      stand_in_id: named.stand_in_id,
      period: Period { first_day: named.first_day, last_day: named.last_day },
      kind_id: named.kind_id,
      limit: named.spending_limit,
    })
  }

  Plans { people, escalations: load_escalations(edit tx) }
}

// A line goes on past someone who has left, so they're included.
fn load_escalations(edit tx: Tx) -> Escalations {
  rows = tx.all<Escalating>("select id, approver_id from {access.employees()} where escalates")
  Map.of_pairs(rows.filter_map(row => (row.id, try row.approver_id)))
}

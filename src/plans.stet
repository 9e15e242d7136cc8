// Reads the office's plans from the database, in the form that routing takes.
import sql { Row }
import time { Date }
import server/db { Tx }
import ./access
import ./lines { Escalations }
import ./money { Limit }
import ./routing { Period, Person, Plans, StandIn }

data Employee is Row { id: Int, spending_limit: Limit }
data Escalating is Row { id: Int, approver_id: Int? }
data Absence is Row { employee_id: Int, first_day: Date, last_day: Date }

data Named is Row {
  employee_id: Int,
  stand_in_id: Int,
  first_day: Date,
  last_day: Date,
  kind_id: Int?,
  spending_limit: Limit,
}

// How many people's stand-ins are read at a time. A whole office's can be millions of rows, and
// reading those at once would hold up other calls, and take several times the plans' own memory.
const batch_size = 250

// Returns all that's needed to route a request on any day from `first` to `last`.
pub fn load(edit tx: Tx, first: Date, last: Date) -> Plans {
  employees =
    tx.all<Employee>("select id, spending_limit from {access.employees()} where not has_left")
  var people =
    Map.of(employees, employee => (employee.id, Person { limit: employee.spending_limit }))

  absences = access.all_absences().where("first_day <= {last} and last_day >= {first}")
  for Absence { employee_id, first_day, last_day } in tx.all<Absence>("select * from {absences}") {
    if edit people.get(employee_id) is some(person) {
      person.absences.push(Period { first_day, last_day })
    }
  }

  away_ids = people.filter_map((id, person) => if person.absences.is_empty() { none } else { id })
  for ids in away_ids.chunks(batch_size) {
    for named in load_stand_ins(edit tx, ids, first, last) {
      people[named.employee_id].stand_ins.push(StandIn {
        stand_in_id: named.stand_in_id,
        period: Period { first_day: named.first_day, last_day: named.last_day },
        kind_id: named.kind_id,
        limit: named.spending_limit,
      })
    }
  }

  Plans { people, escalations: load_escalations(edit tx) }
}

// The order is the order of preference: an entry for one kind comes before one for every kind, then
// the lower limit, and then the newer entry.
fn load_stand_ins(edit tx: Tx, employee_ids: [Int], first: Date, last: Date) -> List<Named> {
  tx.all<Named>("""
    select * from {access.all_stand_ins()}
    where first_day <= {last} and last_day >= {first} and employee_id = any({employee_ids})
    order by kind_id is null, spending_limit, id desc
    """)
}

// A line goes on past someone who has left, so they're included.
fn load_escalations(edit tx: Tx) -> Escalations {
  rows = tx.all<Escalating>("select id, approver_id from {access.employees()} where escalates")
  Map.of_pairs(rows.filter_map(row => (row.id, try row.approver_id)))
}

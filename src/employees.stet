// The people who work here, with their spending limits and their approvers.
import error
import json { Json }
import sql { Row }
import server/db { Tx }
import server/http
import server/row_ids { Id }
import server/verbs { Verbs }
import ./access { Employees, Role, Viewer }
import ./money { Limit }

pub fn add_routes(edit router: http.Router<Text>) { router.query("GET /me", show_caller) }

data Employee is Row {
  id: Id<Employees>,
  name: Text,
  role: Role,
  spending_limit: Limit,
  approver_id: Int?,
  has_left: Bool,
}

Employee is Json { writes_null = true }

fn show_caller(viewer: Viewer, edit tx: Tx) -> Employee {
  error.found(tx.find<Employee>(access.employees(), viewer.id))
}

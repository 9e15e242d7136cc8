// How much one employee may have stored. Plans count until they're over, and requests until they're
// closed.
import error
import sql
import server/db { Tx }
import server/row

pub table Quota | most: Int | refusal: error.Sentence {
  absences      | 400       | "That's too many absences."
  stand_ins     | 400       | "That's too many stand-ins."
  open_requests | 1000      | "That's too many open requests."
}

// Fails with 409 unless `others` leave room for one more. They're the employee's rows that count,
// apart from the one that's being saved, so the answer is the same before and after it's written.
pub fn check_room<T: sql.Named>(edit tx: Tx, quota: Quota, others: sql.Rows<T>) {
  count = row.required(tx.one<Int>("select count(*) from {others}"))
  if count >= quota.most { fail error.conflict(quota.refusal, code: "over_quota") }
}

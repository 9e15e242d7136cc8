// Keeps each open request where today's plans put it.
import error
import sql { Row }
import server/db { Tx }
import server/jobs_sql
import ./access { Requests, Turn }
import ./days
import ./money { Amount }
import ./places { Place }
import ./plans
import ./routing { Purchase }

// An open request, with the approver that its line starts from.
pub data Open is Row {
  id: Int,
  author_id: Int,
  approver_id: Int?,
  kind_id: Int,
  amount: Amount,
  place: Place,
}

pub fn Open.purchase(self) -> Purchase {
  Purchase { author_id: @author_id, approver_id: @approver_id, kind_id: @kind_id, amount: @amount }
}

pub fn read_open(edit tx: Tx, requests: sql.Rows<Requests>) -> List<Open> {
  tx.all<Open>("""
    select request.id, author_id, kind_id, amount,
      coalesce(assigned_approver_id, employee.approver_id) as approver_id,
      status, holder_id, chain, chain_limit, reason, passed_over
    from {requests} join {access.employees()} on employee.id = author_id
    where status in ('waiting', 'exception') order by request.id
    """)
}

data Placed is Row { id: Int, place: Place }

// Changes employees, absences or stand-ins, and moves the requests in the same transaction. A claim
// in main.stet rules out any other way to change them.
pub fn change_plans<T: Owned>(
  edit tx: Tx,
  turn: Turn,
  change: fn(edit Tx) -> T fails error.Error,
) -> T {
  claim if succeeds { reroute returned _ }

  changed = change(edit tx)
  reroute(edit tx, turn)
  changed
}

fn reroute(edit tx: Tx, turn: Turn) {
  claim if succeeds { is_none_missed() }

  reroute_rows(edit tx, access.open_requests(turn))
}

// This does nothing unless `id` is an open request's.
pub fn reroute_one(edit tx: Tx, turn: Turn, id: Int) {
  claim if succeeds { is_none_missed() }

  reroute_rows(edit tx, access.open_requests(turn).where("id = {id}"))
}

fn reroute_rows(edit tx: Tx, requests: sql.Writable<Requests, sql.Everyone>) {
  claim if succeeds { is_none_missed() }

  // A request is only moved to the right place.
  claim before Tx.save<Requests, sql.Everyone, Placed>(_, _, _, moved) {
    last read_open returned requests_read and any open in requests_read {
      open.id == moved.id and is_right_today(open.purchase(), moved.place)
    }
  }

  today = days.today()
  current_plans = plans.load(edit tx, today, today)
  var last_sent = Clock.monotonic()
  open_requests = read_open(edit tx, requests.read_only())
  for at, open in open_requests {
    invariant every done in open_requests[..at] { is_settled(done) }

    keep_alive(edit tx, edit last_sent)
    place = places.find(current_plans, today, open.purchase())
    if place != open.place {
      tx.save(requests, Placed { id: open.id, place: open.place }, Placed { id: open.id, place })
    }
  }

  // The database checks each holder against the plans for this day.
  tx.execute("update {requests} set routed_on = {today} where routed_on is distinct from {today}")
}

// The place is right by the plans that were last loaded, and those are today's.
pub spec fn is_right_today(purchase: Purchase, place: Place) -> Bool {
  last days.today returned today
    and last plans.load(_, today, today) returned loaded
    and places.is_right(loaded, today, purchase, place)
}

// Each request that was read was in the right place already, or has been moved.
spec fn is_none_missed() -> Bool {
  last read_open returned requests_read and every open in requests_read { is_settled(open) }
}

spec fn is_settled(open: Open) -> Bool {
  is_right_today(open.purchase(), open.place)
    or any Tx.save<Requests, sql.Everyone, Placed>(_, _, _, moved) returned _ {
      moved.id == open.id
    }
}

// The database rolls back a transaction that's silent for 3 s, and with a whole office away, the
// searches can take longer than that. The wait also lets this core answer other callers.
fn keep_alive(edit tx: Tx, edit last_sent: MonotonicTime) {
  if Clock.monotonic() - last_sent < 100ms { return }
  _ = tx.one<Int>("select 1")
  last_sent = Clock.monotonic()
}

// Absences begin and end with no change of plans, so this runs at startup and each midnight.
pub fn start_day(edit tx: Tx) {
  claim if succeeds { reroute returned _ }

  turn = access.take_turn(edit tx)
  reroute(edit tx, turn)
}

// Once at midnight isn't enough, since a copy whose clock is behind can still route by yesterday's
// plans after that.
pub fn start_each_day() { jobs_sql.every("catch up with the day", 10s, catch_up) }

fn catch_up(edit tx: Tx) {
  if access.is_any_routed_for_another_day(edit tx, days.today()) { start_day(edit tx) }
}

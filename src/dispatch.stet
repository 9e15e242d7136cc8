// Keeps each open request where today's plans put it.
import error
import sql { Row }
import time { Date }
import server/db { Tx }
import server/jobs_sql
import ./access { Requests, Turn }
import ./days
import ./places { Place }
import ./plans
import ./routing { Plans, Purchase }

// An open request. Its place can list the whole office, so that isn't read for all of them at once.
pub data Open is Row { id: Int, purchase: Purchase }

data Stored is Row { id: Int, purchase: Purchase, place: Place }

// The open ones among these, each with the approver that its line starts from.
fn open_among(requests: sql.Rows<Requests>) -> sql.Rows<Stored> {
  """
    select request.id, author_id, kind_id, amount,
      coalesce(assigned_approver_id, employee.approver_id) as approver_id,
      status, holder_id, chain, chain_limit, reason, passed_over
    from {requests} join {access.employees()} on employee.id = author_id
    where status in ('waiting', 'exception')
    """
}

pub fn read_open(edit tx: Tx, requests: sql.Rows<Requests>) -> List<Open> {
  tx.all<Open>(
    "select id, author_id, approver_id, kind_id, amount from {open_among(requests)} order by id"
  )
}

fn read_stored(edit tx: Tx, requests: sql.Rows<Requests>) -> List<Stored> {
  tx.all<Stored>("select * from {open_among(requests)}")
}

data Placed is Row { id: Int, place: Place }

// Changes employees, absences or stand-ins, and moves the requests in the same transaction. A claim
// in main.stet rules out any other way to change them.
pub fn change_plans<T: Owned>(
  edit tx: Tx,
  turn: Turn,
  change: fn(edit Tx) -> T fails error.Error,
) -> T {
  claim if succeeds { reroute returned _ }

  changed = change(edit tx)
  reroute(edit tx, turn)
  changed
}

fn reroute(edit tx: Tx, turn: Turn) {
  claim if succeeds { is_none_missed() }

  reroute_rows(edit tx, access.open_requests(turn))
}

// This does nothing unless `id` is an open request's.
pub fn reroute_one(edit tx: Tx, turn: Turn, id: Int) {
  claim if succeeds { is_none_missed() }

  reroute_rows(edit tx, access.open_requests(turn).where("id = {id}"))
}

// Places that list many people are read a batch at a time. The rest, which is usually all of them,
// are quicker to read together.
const is_long: Sql = "cardinality(passed_over) + cardinality(chain) > 50"
const batch_size = 500

fn reroute_rows(edit tx: Tx, requests: sql.Writable<Requests, sql.Everyone>) {
  claim if succeeds { is_none_missed() }

  // Each batch is routed by today's plans.
  claim before reroute_batch(_, _, given, day, _, _) {
    last days.today returned today
      and day == today
      and last plans.load(_, today, today) returned loaded
      and identical(loaded, given)
  }

  today = days.today()
  current_plans = plans.load(edit tx, today, today)
  var last_sent = Clock.monotonic()
  long_ids = tx.all<Int>("select id from {requests} where {is_long} order by id")
  short = requests.read_only().where("not ({is_long})")
  reroute_batch(edit tx, requests, current_plans, today, short, edit last_sent)
  for ids in long_ids.chunks(batch_size) {
    long = requests.read_only().where("id = any({ids})")
    reroute_batch(edit tx, requests, current_plans, today, long, edit last_sent)
  }

  // The database checks each holder against the plans for this day.
  tx.execute("update {requests} set routed_on = {today} where routed_on is distinct from {today}")
}

fn reroute_batch(
  edit tx: Tx,
  requests: sql.Writable<Requests, sql.Everyone>,
  current_plans: Plans,
  day: Date,
  wanted: sql.Rows<Requests>,
  edit last_sent: MonotonicTime,
) {
  // Each request that was read was in the right place already, or has been moved.
  claim if succeeds {
    last read_stored returned batch and every open in batch { is_settled(current_plans, day, open) }
  }

  // A request is only moved to the right place.
  claim before Tx.save<Requests, sql.Everyone, Placed>(_, _, _, moved) {
    last read_stored returned batch and any open in batch {
      open.id == moved.id and places.is_right(current_plans, day, open.purchase, moved.place)
    }
  }

  batch = read_stored(edit tx, wanted)
  for at, open in batch {
    invariant every done in batch[..at] { is_settled(current_plans, day, done) }

    keep_alive(edit tx, edit last_sent)
    place = places.find(current_plans, day, open.purchase)
    if place != open.place {
      tx.save(requests, Placed { id: open.id, place: open.place }, Placed { id: open.id, place })
    }
  }
}

// The place is right by the plans that were last loaded, and those are today's.
pub spec fn is_right_today(purchase: Purchase, place: Place) -> Bool {
  last days.today returned today
    and last plans.load(_, today, today) returned loaded
    and places.is_right(loaded, today, purchase, place)
}

// Every batch that was begun was finished.
spec fn is_none_missed() -> Bool { reroute_batch returned _ and not (reroute_batch failed _) }

spec fn is_settled(current_plans: Plans, day: Date, open: Stored) -> Bool {
  places.is_right(current_plans, day, open.purchase, open.place)
    or any Tx.save<Requests, sql.Everyone, Placed>(_, _, _, moved) returned _ {
      moved.id == open.id
    }
}

// The database rolls back a transaction that's silent for 3 s, and with a whole office away, the
// searches can take longer than that. The wait also lets this core answer other callers.
fn keep_alive(edit tx: Tx, edit last_sent: MonotonicTime) {
  if Clock.monotonic() - last_sent < 100ms { return }
  _ = tx.one<Int>("select 1")
  last_sent = Clock.monotonic()
}

// Absences begin and end with no change of plans, so this runs at startup and each midnight.
pub fn start_day(edit tx: Tx) {
  claim if succeeds { reroute returned _ }

  turn = access.take_turn(edit tx)
  reroute(edit tx, turn)
}

// Once at midnight isn't enough, since a copy whose clock is behind can still route by yesterday's
// plans after that.
pub fn start_each_day() { jobs_sql.every("catch up with the day", 10s, catch_up) }

fn catch_up(edit tx: Tx) {
  if access.is_any_routed_for_another_day(edit tx, days.today()) { start_day(edit tx) }
}

// Keeps each open request where today's plans put it.
import error
import sql { Row }
import time { Date }
import server/db { Tx }
import server/jobs_sql
import ./access { Requests, Turn }
import ./days
import ./places { Place }
import ./plans
import ./routing { Plans, Purchase }

// ## When requests are rerouted

// Changes employees, absences or stand-ins, and moves the requests in the same transaction. A claim
// in main.stet rules out any other way to change them.
pub fn change_plans<T: Owned>(
  edit tx: Tx,
  turn: Turn,
  change: fn(edit Tx) -> T fails error.Error,
) -> T {
  claim if succeeds { reroute returned _ }

  changed = change(edit tx)
  reroute(edit tx, turn)
  changed
}

// Absences begin and end with no change of plans, so this runs at startup and each midnight.
pub fn start_day(edit tx: Tx) {
  claim if succeeds { reroute returned _ }

  turn = access.take_turn(edit tx)
  reroute(edit tx, turn)
}

// Once at midnight isn't enough, since a copy whose clock is behind can still route by yesterday's
// plans after that.
pub fn start_each_day() { jobs_sql.every("catch up with the day", 10s, catch_up) }

fn catch_up(edit tx: Tx) {
  if access.is_any_routed_for_another_day(edit tx, days.today()) { start_day(edit tx) }
}

// ## Rerouting

// An open request, and the place that it was last routed to.
pub data Routed is Row { id: Int, purchase: Purchase, place: Place }

// The part of it that a move saves.
data Placed is Row { id: Int, place: Place }

// The open ones among these, each with the approver that its line starts from.
pub fn open_among(requests: sql.Rows<Requests>) -> sql.Rows<Routed> {
  """
    select request.id, author_id, kind_id, amount,
      coalesce(assigned_approver_id, employee.approver_id) as approver_id,
      status, holder_id, chain, chain_limit, reason, passed_over
    from {requests} join {access.employees()} on employee.id = author_id
    where {access.is_open}
    """
}

// What rerouting promises: each request that it read, in any batch, ends up in a place that's right
// by today's plans. That the batches have every request between them is only tested.
spec fn are_all_read_settled() -> Bool {
  last days.today returned today
    and last plans.load(_, today, today) returned loaded
    and read_batch returned _
    and not (read_batch failed _)
    and are_batches_settled(loaded, today)
}

spec fn are_batches_settled(loaded: Plans, day: Date) -> Bool {
  after read_batch returned batch {
    every request in batch { is_settled(loaded, day, request) }
  }
}

// It was in the right place already, or has been moved to one.
spec fn is_settled(loaded: Plans, day: Date, request: Routed) -> Bool {
  places.is_right(loaded, day, request.purchase, request.place)
    or any Tx.save<Requests, sql.Everyone, Placed>(_, _, _, moved) returned _ {
      moved.id == request.id and places.is_right(loaded, day, request.purchase, moved.place)
    }
}

// The place is right by the plans that were last loaded, and those are today's.
pub spec fn is_right_today(purchase: Purchase, place: Place) -> Bool {
  last days.today returned today
    and last plans.load(_, today, today) returned loaded
    and places.is_right(loaded, today, purchase, place)
}

fn reroute(edit tx: Tx, turn: Turn) {
  claim if succeeds { are_all_read_settled() }

  reroute_rows(edit tx, access.open_requests(turn))
}

// This does nothing unless `id` is an open request's.
pub fn reroute_one(edit tx: Tx, turn: Turn, id: Int) {
  claim if succeeds { are_all_read_settled() }

  reroute_rows(edit tx, access.open_requests(turn).where("id = {id}"))
}

fn reroute_rows(edit tx: Tx, requests: sql.Writable<Requests, sql.Everyone>) {
  claim if succeeds { are_all_read_settled() }

  // Nothing is moved to a wrong place on the way.
  claim before Tx.save<Requests, sql.Everyone, Placed>(_, _, _, moved) {
    last read_batch returned batch and any request in batch {
      request.id == moved.id and is_right_today(request.purchase, moved.place)
    }
  }

  today = days.today()
  current_plans = plans.load(edit tx, today, today)
  var last_sent = Clock.monotonic()
  for done, rows in batches_of(edit tx, requests.read_only()) {
    invariant done == 0 or read_batch returned _
    invariant are_batches_settled(current_plans, today)

    batch = read_batch(edit tx, rows)
    for at, request in batch {
      invariant after read_batch returned earlier {
        every i, each in earlier {
          is_settled(current_plans, today, each) or (identical(earlier, batch) and i >= at)
        }
      }

      keep_alive(edit tx, edit last_sent)
      place = places.find(current_plans, today, request.purchase)
      if place != request.place {
        id = request.id
        tx.save(requests, Placed { id, place: request.place }, Placed { id, place })
      }
    }
  }

  // The database checks each holder against the plans for this day.
  tx.execute("update {requests} set routed_on = {today} where routed_on is distinct from {today}")
}

const is_long: Sql = "cardinality(passed_over) + cardinality(chain) > 50"
const long_batch_size = 500

// A place can list the whole office, so long ones are read a few hundred at a time. The rest, which
// is usually all of them, are quicker to read together. They come first, since a move can turn a
// long place into a short one.
fn batches_of(edit tx: Tx, requests: sql.Rows<Requests>) -> List<sql.Rows<Requests>> {
  claim if succeeds { result.size > 0 }

  var batches: List<sql.Rows<Requests>> = [requests.where("not ({is_long})")]
  long_ids = tx.all<Int>("select id from {requests} where {is_long} order by id")
  for ids in long_ids.chunks(long_batch_size) { batches.push(requests.where("id = any({ids})")) }
  batches
}

fn read_batch(edit tx: Tx, rows: sql.Rows<Requests>) -> List<Routed> {
  tx.all<Routed>("select * from {open_among(rows)}")
}

// The database rolls back a transaction that's silent for 3 s, and with a whole office away, the
// searches can take longer than that. The wait also lets this core answer other callers.
fn keep_alive(edit tx: Tx, edit last_sent: MonotonicTime) {
  if Clock.monotonic() - last_sent < 100ms { return }
  _ = tx.one<Int>("select 1")
  last_sent = Clock.monotonic()
}

// The calendar of the days when chains loop or run out, and climbing doesn't help. Managers see all
// of it, and everyone sees their own part.
part calendar_proof

import error
import json { Json }
import sql { Row }
import time { Date }
import server/db { Tx }
import server/http
import server/verbs { Verbs }
import ./access { Overseer, Viewer }
import ./calendar_size { Budget }
import ./days
import ./dispatch
import ./gaps { Gap, Team }
import ./lines
import ./money { Amount }
import ./plans
import ./routing { Plans, Purchase }

pub fn add_routes(edit router: http.Router<access.Credential>) {
  // With 2,000 people and 10,000 requests, each day on which everyone is away can take 5 s. A
  // large reply takes several times its size in memory, and is slow just to copy.
  router.with(http.Options { time_limit: 10m, cpu: 10s, memory: 4 << 30 }, group => {
    group.read("GET /calendar", show_calendar)
    group.read("GET /me/calendar", show_own_calendar)
  })
}

type DayCount = Int where 1 <= it <= 366

// `amount` leaves out the gaps that only larger requests would fall into.
data Wanted is http.Query {
  from: Date? = none,
  days: DayCount = 90,
  amount: Amount = money.max_amount,
}

data Calendar is Json {
  first_day: Date,
  last_day: Date,
  days: List<BadDay>,
  without_approver: List<Int>,  // Employees whose new requests are stuck whatever the day
}

// `request_ids` are the requests that would be stuck for lack of cover, if they're still open then.
data BadDay is Json { day: Date, gaps: List<Gap>, request_ids: List<Int> }

data Member is Row { id: Int, approver_id: Int? }

// An open request. Its place can list the whole office, and no calendar needs that.
data OpenPurchase is Row { id: Int, purchase: Purchase }

// All that the calendar is worked out from, as it was at one moment.
data Snapshot { plans: Plans, members: List<Member>, kind_ids: List<Int>, open: List<OpenPurchase> }

fn show_calendar(overseer: Overseer, request: http.Request, wanted: Wanted) -> http.Response {
  send_calendar(overseer.viewer, :whole_office, request, wanted)
}

fn show_own_calendar(viewer: Viewer, request: http.Request, wanted: Wanted) -> http.Response {
  send_calendar(viewer, :people_of(viewer.id), request, wanted)
}

// Whose trouble a calendar shows.
type Scope = whole_office | people_of(Int)

fn send_calendar(
  viewer: Viewer,
  scope: Scope,
  request: http.Request,
  wanted: Wanted,
) -> http.Response {
  (first_day, last_day) = wanted.first_and_last_day()
  snapshot = load_snapshot(viewer, first_day, last_day)
  http.json(200, request.compute(() => {
    calendar_json(snapshot, scope, first_day, last_day, wanted.amount, calendar_size.max_bytes)
  }))
}

fn calendar_json(
  snapshot: Snapshot,
  scope: Scope,
  first_day: Date,
  last_day: Date,
  most: Amount,
  max_bytes: Int,
) -> Text {
  calendar_size.json_within(max_bytes, budget => match scope {
    :whole_office => calendar_of(snapshot, first_day, last_day, most, edit budget)
    :people_of(own_id) => own_calendar_of(snapshot, own_id, first_day, last_day, most, edit budget)
  })
}

fn Wanted.first_and_last_day(self) -> (Date, Date) {
  today = days.today()
  first_day = @from else today
  error.check(first_day >= today, "The calendar begins today or later.", code: "in_the_past")
  last_day = error.check_field("days", first_day.plus_days(@days - 1), "goes past the year 9999")
  (first_day, last_day)
}

// This has only the requests that the viewer may see. Being further up a request's line isn't
// enough, since a calendar that lists it gives away its amount to anyone who varies `amount`.
fn load_snapshot(viewer: Viewer, first_day: Date, last_day: Date) -> Snapshot {
  db.snapshot(tx => Snapshot {
    plans: plans.load(edit tx, first_day, last_day),
    members: tx.all<Member>(
      "select id, approver_id from {access.employees()} where not has_left order by id"
    ),
    kind_ids: tx.all<Int>("select id from {access.kinds()} order by id"),
    open: tx.all<OpenPurchase>("""
      select id, author_id, approver_id, kind_id, amount
      from {dispatch.open_among(access.visible_requests(viewer))} order by id
      """),
  })
}

fn calendar_of(
  snapshot: Snapshot,
  first_day: Date,
  last_day: Date,
  most: Amount,
  edit budget: Budget,
) -> Calendar {
  // No day is a false alarm.
  claim if succeeds {
    every shown in result.days {
      first_day.through(last_day).has(shown.day)
        and is_true(snapshot, most, shown)
        and (shown.gaps.size > 0 or shown.request_ids.size > 0)
    }
  }

  // No trouble is left out, on any of the days.
  claim if succeeds {
    every day in first_day.through(last_day) { is_reported(snapshot, most, result.days, day) }
  }

  (teams, without_approver) = teams_of(snapshot)
  dates = first_day.through(last_day)
  var bad_days = List<BadDay>()
  for at, day in dates {
    invariant every done in dates[..at] { is_reported(snapshot, most, bad_days, done) }

    found = trouble_on(snapshot, teams, day, most, edit budget)
    if not found.gaps.is_empty() or not found.request_ids.is_empty() { bad_days.push(found) }
  }

  Calendar { first_day, last_day, days: bad_days, without_approver }
}

// Returns each approver's team, and the employees who have nobody on their line who could take a
// request.
fn teams_of(snapshot: Snapshot) -> (Map<Int, Team>, List<Int>) {
  claim are_teams(snapshot, snapshot.members, result.0)

  var teams = Map<Int, Team>(), without_approver = List<Int>()
  for at, member in snapshot.members {
    invariant are_teams(snapshot, snapshot.members[..at], teams)

    line = lines.line_of(snapshot.plans.escalations, member.id, member.approver_id)
    if member.approver_id is some(approver_id)
        and routing.first_with_authority(snapshot.plans, line, 0.01) is not none {
      teams.get_or_insert(approver_id, Team { approver_id, author_ids: [] }).author_ids
        .push(member.id)
    } else {
      without_approver.push(member.id)
    }
  }

  (teams, without_approver)
}

fn trouble_on(
  snapshot: Snapshot,
  teams: Map<Int, Team>,
  day: Date,
  most: Amount,
  edit budget: Budget,
) -> BadDay {
  proved require are_teams(snapshot, snapshot.members, teams)
  claim if succeeds {
    result.day == day and is_true(snapshot, most, result) and is_whole(snapshot, most, result)
  }

  var found = List<Gap>()
  for _, team in teams {
    invariant every approver_id, done in teams {
      _rest.has(approver_id) or every purchase: Purchase {
        if gaps.is_asked(purchase, done, snapshot.kind_ids, most)
            and gaps.lacks_cover(snapshot.plans, day, purchase) {
          any gap in found { gaps.falls_into(purchase, gap) }
        }
      }
    }

    found.append(gaps.gaps_of(snapshot.plans, day, team, snapshot.kind_ids, most, edit budget))
  }

  var request_ids = List<Int>()
  for open in snapshot.open {
    invariant every id in request_ids {
      any each in snapshot.open { each.id == id and is_at_stake(snapshot, most, day, each) }
    }

    if open.purchase.amount <= most and gaps.is_uncovered(snapshot.plans, day, open.purchase) {
      request_ids.push(open.id)
    }
  }

  budget.count_requests(request_ids)
  BadDay { day, gaps: found, request_ids }
}

// ## One person's part

fn own_calendar_of(
  snapshot: Snapshot,
  own_id: Int,
  first_day: Date,
  last_day: Date,
  most: Amount,
  edit budget: Budget,
) -> Calendar {
  // No day is a false alarm.
  claim if succeeds {
    every shown in result.days {
      first_day.through(last_day).has(shown.day)
        and is_true(snapshot, most, shown)
        and (shown.gaps.size > 0 or shown.request_ids.size > 0)
    }
  }

  // None of my people's trouble is left out, on any of the days.
  claim if succeeds {
    every day in first_day.through(last_day) {
      is_own_reported(snapshot, own_id, most, result.days, day)
    }
  }

  // It names nobody else as an author, and no request that couldn't come to me.
  claim if succeeds {
    every shown in result.days { is_only_own(snapshot, own_id, shown) }
  }

  claim if succeeds {
    every id in result.without_approver { is_own_person(snapshot, own_id, id) }
  }

  (nearby, people) = snapshot.around(own_id)
  whole = calendar_of(nearby, first_day, last_day, most, edit budget)
  own = whole.only_for(people)

  proof nothing_else_is_shown(snapshot, own_id, nearby, people, most, whole.days, own.days)
  prove every day in first_day.through(last_day) {
    is_own_reported(snapshot, own_id, most, own.days, day)
  } by {
    nothing_is_lost(snapshot, own_id, nearby, people, most, whole.days, own.days, day)
  }

  own
}

// Returns as much of the snapshot as this person's calendar needs, and the ids of their people.
fn Snapshot.around(self, own_id: Int) -> (Snapshot, Set<Int>) {
  claim is_around(self, own_id, result.0, result.1)

  below = lines.below(@plans.escalations, own_id)
  people = @members.filter(member => below.has_line(member.id, member.approver_id))
  approver_ids = Set.of(people.map(member => member.approver_id))

  // Other teams needn't be searched. These are kept whole, since a team's gaps are grouped and
  // ordered by all of its authors, and in a line that loops, only some of those may be our people.
  nearby = Snapshot {
    ..self,
    members: @members.filter(member => approver_ids.has(member.approver_id)),
    open: @open.filter(open => below.has_line(open.purchase.author_id, open.purchase.approver_id)),
  }

  (nearby, Set.of(people.map(member => member.id)))
}

fn Calendar.only_for(self, people: Set<Int>) -> Calendar {
  claim are_days_cut(@days, people, result.days)
  claim every id in result.without_approver { people.has(id) }

  Calendar {
    ..self,
    days: @days.filter_map(shown => shown.only_for(people)),
    without_approver: @without_approver.filter(id => people.has(id)),
  }
}

fn BadDay.only_for(self, people: Set<Int>) -> BadDay? {
  claim if result is some(cut) { is_day_cut(self, people, cut) } else { not concerns(self, people) }

  kept = @gaps.filter_map(gap => gap_for(gap, people))
  if kept.is_empty() and @request_ids.is_empty() { none } else { BadDay { ..self, gaps: kept } }
}

fn gap_for(gap: Gap, people: Set<Int>) -> Gap? {
  claim if result is some(cut) { is_gap_cut(gap, people, cut) } else { not names_any(gap, people) }

  author_ids = gap.author_ids.filter(id => people.has(id))
  if author_ids.is_empty() { none } else { Gap { ..gap, author_ids } }
}

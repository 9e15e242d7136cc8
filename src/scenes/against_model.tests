// Takes random steps in both the server and src/model.tests, and compares them after each one.
import json
import keys
import random
import server/scenarios { TestClient, day, move_clock, wait }
import /src/access
import /src/main { with_server }
import /src/model { Model }
import /src/money { Money }
import ./helpers {
  Colleague, ShownCalendar, ShownDay, ShownGap, add_kind, admin, ask_for_token, assign, change,
  decide, hire, managers_calendar, march, naming, period, set_escalates, test_keys, with_token,
}

with scenarios, Keys, keys.KeyChecks = test_keys()

// ## Comparing requests

data ShownPlace is json.Json {
  status: Text,
  holder_id: Int?,
  chain: List<Int>,
  chain_limit: Money?,
  reason: Text?,
  passed_over: List<Int>,
}

data ShownRequest is json.Json {
  id: Int,
  assigned_approver_id: Int?,
  place: ShownPlace,
  closed_by: Int?,
}

fn listed(client: TestClient, path: Str) -> List<ShownRequest> {
  json.decode<List<ShownRequest>>(client.get(path).json_at("items"))
}

fn as_shown(office: Model, request: model.Request) -> ShownRequest {
  model.Place { status, holder, chain, limit, reason, passed_over } = office.place(request)
  chain_limit = limit.map(whole => Money.units(whole * 100))
  ShownRequest {
    id: request.id,
    assigned_approver_id: request.assigned,
    place: ShownPlace { status, holder_id: holder, chain, chain_limit, reason, passed_over },
    closed_by: request.closed_by,
  }
}

fn expect_places(office: Model, people: [Colleague]) {
  all = office.requests.map(request => as_shown(office, request))
  expect listed(admin(), "/requests") == all.reversed()
  expect listed(admin(), "/exceptions") == all.filter(shown => shown.place.status == "exception")
  for Colleague { id, client } in people {
    held = all.filter(shown => shown.place.holder_id == some(id))
    if office.staff[id].has_left {
      expect client.get("/inbox").status() == 401
    } else {
      expect listed(client, "/inbox") == held
    }
  }
}

fn expect_visible(office: Model, person: Colleague) {
  if office.staff[person.id].has_left { return }
  visible = office.requests.filter(request => office.may_see(person.id, request))
  expect listed(person.client, "/requests")
    == visible.reversed().map(request => as_shown(office, request))
}

// ## Comparing calendars

// No limit in the model's office is above this.
const top_limit = 5

fn expect_calendar(office: Model, calendar: ShownCalendar) {
  authors = office.staff.keys().filter(id => not office.staff[id].has_left)
  expect calendar.without_approver == authors.filter(author => {
    not office.is_within_a_limit(model.Request { id: 0, author, kind: 1, amount: 1 })
  })

  expect calendar.days.all(shown => not shown.gaps.is_empty() or not shown.request_ids.is_empty())
  open = office.requests.filter(request => request.closed_by is none)
  for on in office.today..office.today + 4 {
    shown = copy calendar.days.first_where(each => each.day == march(on))
      else ShownDay { day: march(on), gaps: [], request_ids: [] }
    expect shown.request_ids
      == open.filter(each => office.is_uncovered(each, on)).map(each => each.id)
    expect shown.gaps.all(gap => gap.author_ids.all(id => authors.has(id)))
    for author in authors {
      for kind in 1..=2 { expect_gap(office, shown.gaps, author, kind, on) }
    }
  }
}

// Limits are whole units, so cover ends a cent above one.
fn expect_gap(office: Model, gaps: [ShownGap], author: Int, kind: Int, on: Int) {
  matching = gaps.filter(gap => gap.author_ids.has(author) and gap.kind_ids.has(kind))
  expect matching.all(gap => office.staff[author].approver == some(gap.approver_id))
  for amount in 1..=top_limit {
    request = model.Request { id: 0, author, kind, amount }
    if not office.is_uncovered(request, on) { continue }
    place = office.place_on(request, on)
    expect matching.map(gap => (gap.from_amount.units, some(copy gap.reason), copy gap.chain))
      == [((amount - 1) * 100 + 1, place.reason, place.chain)]
    return
  }

  expect matching.is_empty()
}

// It's the managers' calendar, cut down to this person's people and the requests that they may see.
fn expect_own_calendar(office: Model, managers: ShownCalendar, person: Colleague) {
  if office.staff[person.id].has_left {
    expect person.client.get("/me/calendar").status() == 401
    return
  }

  people = office.people_of(person.id)
  request_ids = office.requests
    .filter(request => office.is_on_line(person.id, request) and office.may_see(person.id, request))
    .map(request => request.id)
  days = managers.days.map(shown => ShownDay {
    day: shown.day,
    gaps: shown.gaps
      .map(gap => ShownGap { ..gap, author_ids: gap.author_ids.filter(id => people.has(id)) })
      .filter(gap => not gap.author_ids.is_empty()),
    request_ids: shown.request_ids.filter(id => request_ids.has(id)),
  })

  expect person.calendar("days=4") == ShownCalendar {
    days: days.filter(shown => not shown.gaps.is_empty() or not shown.request_ids.is_empty()),
    without_approver: managers.without_approver.filter(id => people.has(id)),
  }
}

// ## Taking steps

type Step =
  | go_away
  | move_absence
  | remove_absence
  | name_stand_in
  | remove_stand_in
  | change_limit
  | change_approver
  | change_escalates
  | leave_or_return
  | ask
  | decide
  | assign
  | next_day

table weight_of(step: Step) -> Size {
  :name_stand_in                 => 8
  :go_away or :decide or :assign => 4
  :ask or :change_escalates      => 3
  else                           => 1
}

fn pick<T: Copy>(edit rng: random.Rng, choices: [T]) -> T { choices[rng.below(choices.size)] }

// Takes one step, in both the server and the model. The first person never leaves.
fn take_step(edit office: Model, edit rng: random.Rng, edit people: List<Colleague>, step: Step) {
  person = pick(edit rng, people.filter(each => not office.staff[each.id].has_left))
  other = pick(edit rng, people.filter(each => each.id != person.id))
  (who, is_other_gone) = (person.id, office.staff[other.id].has_left)
  first = office.today + rng.below(3) / 2
  last = first + rng.below(3)
  (kind, amount, limit) = (1 + rng.below(2), 1 + rng.below(4), 2 + rng.below(top_limit - 1))

  match step {
    :go_away =>
      office.absences.push(model.Absence { id: person.goes_away(first, last), who, first, last })
    :move_absence => if not office.absences.is_empty() {
      edit moved = office.absences[rng.below(office.absences.size)]
      expect admin().put("/absences/{moved.id}", period(first, last).finish()).status() == 200
      moved.first = first
      moved.last = last
    }
    :remove_absence => if not office.absences.is_empty() {
      gone = office.absences.remove(rng.below(office.absences.size))
      expect admin().delete("/absences/{gone.id}").status() == 204
    }
    :name_stand_in => {
      only_kind: Int? = if rng.below(3) == 0 { kind } else { none }
      reply =
        person.client.post("/stand-ins", naming(other.id, limit, only_kind, first, last).finish())
      expect reply.status() == if is_other_gone { 400 } else { 201 }
      if is_other_gone { return }
      id = reply.int_at("id")
      office.stand_ins.push(model.StandIn {
        id,
        who,
        to: other.id,
        first,
        last,
        kind: only_kind,
        limit,
      })
    }
    :remove_stand_in => if not office.stand_ins.is_empty() {
      gone = office.stand_ins.remove(rng.below(office.stand_ins.size))
      expect admin().delete("/stand-ins/{gone.id}").status() == 204
    }
    :change_limit => {
      own_limit = rng.below(top_limit + 1)
      expect change(person, json.object().put("spending_limit", own_limit).finish()).status() == 200
      office.staff[who].limit = own_limit
    }
    :change_approver => {
      approver: Int? = if is_other_gone { none } else { other.id }
      expect change(person, "\{\"approver_id\":{json.encode(approver)}}").status() == 200
      office.staff[who].approver = approver
    }
    :change_escalates => {
      escalates = rng.below(3) > 0
      expect set_escalates(person, escalates).status() == 200
      office.staff[who].escalates = escalates
    }
    :leave_or_return => {
      mover = copy people.first_where(each => office.staff[each.id].has_left)
        else pick(edit rng, people[1..])
      has_left = not office.staff[mover.id].has_left
      expect change(mover, json.object().put("has_left", has_left).finish()).status() == 200
      office.staff[mover.id].has_left = has_left

      // Their old token has ended either way, and they only get another once they're back.
      expect mover.client.get("/me").status() == 401
      reply = ask_for_token(admin(), mover.id)
      expect reply.status() == if has_left { 409 } else { 201 }
      for edit each in people {
        if each.id == mover.id and not has_left {
          each.client = with_token("back as {mover.id}", reply.text_at("token"))
        }
      }
    }
    :ask => office.requests.push(model.Request {
      id: person.asks(kind, Money.units(amount * 100)),
      author: who,
      kind,
      amount,
    })
    :decide => {
      // The holder and the author try more often than the others.
      at = rng.below(office.requests.size)
      request = copy office.requests[at]
      decider_id =
        pick(edit rng, [office.place(request).holder else people[0].id, request.author, other.id])
      decider = people.first_where(each => each.id == decider_id) else panic("they work here")
      decision = pick(edit rng, ["approve", "reject", "withdraw"])
      expect decide(decider.client, request.id, decision).status()
        == office.decide(decider_id, at, decision)
    }
    :assign => {
      at = rng.below(office.requests.size)
      assigner = pick(edit rng, [copy people[0], copy people[0], copy person])
      expect assign(assigner.client, office.requests[at].id, other.id).status()
        == office.assign(assigner.id, at, other.id)
    }
    :next_day => {
      move_clock(day)
      wait(15s)
      office.today += 1
    }
  }
}

// Each person escalates to the next, and the last to the second. Their limits differ.
fn form_ring(edit office: Model, edit rng: random.Rng, people: [Colleague]) {
  for at, person in people {
    approver = people.get(at + 1) else people[1]
    limit = 1 + rng.below(top_limit)
    person.escalates_to(approver)
    expect change(person, json.object().put("spending_limit", limit).finish()).status() == 200
    office.staff[person.id] = model.Employee {
      ..office.staff[person.id],
      limit,
      approver: approver.id,
      escalates: true,
    }
  }
}

test "the places, inboxes, queue and calendars agree with a plain model after every step" {
  set_time_limit(5m)
  (may_climb, seed) = (each(false, true), each(1..=8))
  var rng = random.new(seed)
  with_server(() => {
    var people = List.filled_by(5, at => {
      hire("person {at}", top_limit, role: if at == 0 { "manager" } else { "employee" })
    })

    _ = (add_kind("travel"), add_kind("software"))
    var office = Model {}
    office.staff[access.admin_id] = model.Employee { limit: 0, approver: none, is_manager: true }
    for at, person in people {
      approver = people[if at == 1 { 2 } else { 1 }].id
      expect change(person, json.object().put("approver_id", approver).finish()).status() == 200
      office.staff[person.id] = model.Employee { limit: top_limit, approver, is_manager: at == 0 }
      office.requests.push(model.Request {
        id: person.asks(1, 2),
        author: person.id,
        kind: 1,
        amount: 2,
      })
    }

    if may_climb { form_ring(edit office, edit rng, people) }
    steps = Step.all
      .filter(step => may_climb or step is not :change_escalates)
      .flat_map(step => List.filled(weight_of(step), step))
    for _ in 0..80 {
      take_step(edit office, edit rng, edit people, pick(edit rng, steps))
      expect_places(office, people)
      expect_visible(office, pick(edit rng, people))
      calendar = managers_calendar("days=4")
      expect_calendar(office, calendar)
      for person in people { expect_own_calendar(office, calendar, person) }
    }
  })
}

import random
import ./routing { Period, Person, StandIn }

fn march(day: Int) -> Date { Date.of(2027, 3, day) else panic("that's a day in March") }

fn some_days(edit rng: random.Rng) -> Period {
  Period { first_day: march(1 + rng.below(2)), last_day: march(2 + rng.below(2)) }
}

// Each approver comes before their people, so no line loops.
fn random_snapshot(edit rng: random.Rng) -> Snapshot {
  var snapshot = Snapshot { plans: Plans {}, members: [], kind_ids: [1, 2, 3], open: [] }
  for id in 1..=12 {
    approver_id: Int? = if id == 1 { none } else { 1 + rng.below(id - 1) }
    snapshot.members.push(Member { id, approver_id })
    if approver_id is some(above) and rng.below(2) == 0 { snapshot.plans.escalations[id] = above }

    stand_ins = List.filled_by(rng.below(4), _ => StandIn {
      stand_in_id: 1 + rng.below(12),
      period: some_days(edit rng),
      kind_id: if rng.below(2) == 0 { 1 + rng.below(3) } else { none },
      limit: money.Money.units(1 + rng.below(5)),
    })

    absences = List.filled_by(rng.below(3), _ => some_days(edit rng))
    snapshot.plans.people[id] = Person { limit: 1, absences, stand_ins }
    purchase = Purchase { author_id: id, approver_id, kind_id: 1, amount: 0.03 }
    snapshot.open.push(OpenPurchase { id, purchase })
  }

  snapshot
}

fn reply(snapshot: Snapshot, scope: Scope, max_bytes: Int) -> Text {
  calendar_json(snapshot, scope, march(1), march(4), 1, max_bytes)
}

test "a calendar is refused if it's a byte over the limit, and is otherwise whole" (seed: u64) {
  var rng = random.new(seed)
  snapshot = random_snapshot(edit rng)
  for scope in [Scope.whole_office, :people_of(1), :people_of(2)] {
    whole = reply(snapshot, scope, calendar_size.max_bytes)
    expect reply(snapshot, scope, whole.size) == whole
    for bytes in [whole.size - 1, rng.below(whole.size)] {
      expect reply(snapshot, scope, bytes) fails error.Error { status: 400, .. }
    }
  }
}

test "the search stops as soon as its gaps or its requests don't fit" {
  var plans = Plans {}, budget = Budget { bytes_left: 2 }
  plans.people[1] = Person {
    limit: 1,
    absences: [Period { first_day: march(1), last_day: march(1) }],
  }

  purchase = Purchase { author_id: 2, approver_id: 1, kind_id: 1, amount: 1 }
  snapshot = each(
    Snapshot { plans, members: [Member { id: 2, approver_id: 1 }], kind_ids: [1], open: [] },
    Snapshot { plans, members: [], kind_ids: [1], open: [OpenPurchase { id: 1, purchase }] },
  )

  expect calendar_of(snapshot, march(1), march(1), 1, edit budget) fails error.Error {
    status: 400,
    ..,
  }
}

import random
import ./money { Limit, Money }
import ./routing { Period, Person, StandIn }

const day = Date { year: 2027, month: 3, day: 15 }
const all_day = Period { first_day: day, last_day: day }

fn names(stand_in_id: Int, limit: Limit = 1000, kind_id: Int? = none) -> StandIn {
  StandIn { stand_in_id, period: all_day, kind_id, limit }
}

fn all_gaps(plans: Plans, on: Date, team: Team, kind_ids: [Int], most: Amount) -> List<Gap> {
  var budget = Budget { bytes_left: 1_000_000 }
  gaps_of(plans, on, team, kind_ids, most, edit budget) catch _ { panic("these offices are small") }
}

// Person 1 is away, and approves for 2, 3 and 4. The kinds are 1 and 2.
fn gaps_with(stand_ins: List<StandIn>, most: Amount = 5000) -> List<Gap> {
  var plans = Plans {}
  plans.people[1] = Person { limit: 1000, absences: [all_day], stand_ins }
  for id in 2..=5 { plans.people[id] = Person { limit: 1000 } }
  all_gaps(plans, day, Team { approver_id: 1, author_ids: [2, 3, 4] }, [1, 2], most)
}

const no_cover = Gap {
  approver_id: 1,
  author_ids: [2, 3, 4],
  kind_ids: [1, 2],
  from_amount: 0.01,
  reason: :no_stand_in,
  chain: [1],
}

expect gaps_with([]) == [no_cover]
expect gaps_with([names(5)]) == []
expect gaps_with([names(5, kind_id: 1)]) == [Gap { ..no_cover, kind_ids: [2] }]
expect gaps_with([names(5, 300)]) == [Gap { ..no_cover, from_amount: 300.01, reason: :over_limit }]
expect gaps_with([names(5, 300)], most: 300) == []
expect gaps_with([names(2), names(3)]) == []

expect gaps_with([names(2)])
  == [Gap { ..no_cover, author_ids: [2], reason: :reaches_author, chain: [1, 2] }]

test "an author who is on the team's line has a shorter one" {
  var plans = Plans { escalations: Map.of_pairs([(1, 2), (2, 1)]) }
  plans.people[1] = Person { limit: 100, absences: [all_day] }
  plans.people[2] = Person { limit: 1000 }
  team = Team { approver_id: 1, author_ids: [2, 3, 4] }
  expect all_gaps(plans, day, team, [1, 2], 5000) == [Gap { ..no_cover, author_ids: [2] }]

  // The author's own limit is no cover that they lack.
  plans.people[1].absences = []
  plans.people[2].absences = [all_day]
  expect all_gaps(plans, day, team, [1, 2], 5000)
    == [Gap { ..no_cover, author_ids: [3, 4], from_amount: 100.01, chain: [2] }]
}

// The offices are small and their limits are a few cents, so that every request can be tried.
test "a request is in a gap exactly if routing leaves it stuck" (seed: u64) {
  var rng = random.new(seed), plans = Plans {}
  for id in 1..=6 {
    stand_ins = List.filled_by(rng.below(4), _ => {
      names(
        1 + rng.below(7),
        Money.units(1 + rng.below(5)),
        if rng.below(3) == 0 { 1 + rng.below(2) } else { none },
      )
    })

    absences: List<Period> = if id == 1 or rng.below(2) == 0 { [all_day] } else { [] }
    plans.people[id] = Person {
      limit: Money.units(if id == 1 { 4 } else { rng.below(7) }),
      absences,
      stand_ins,
    }
  }

  gaps = all_gaps(plans, day, Team { approver_id: 1, author_ids: [2, 3, 4, 5, 6] }, [1, 2], 1000)
  for author_id in 2..=6 {
    for kind_id in 1..=2 {
      matching = gaps.filter(gap => gap.author_ids.has(author_id) and gap.kind_ids.has(kind_id))
      expect matching.size <= 1
      for cents in 1..=4 {
        amount: Amount = Money.units(cents)
        purchase = Purchase { author_id, approver_id: 1, kind_id, amount }
        route = routing.route(plans, day, purchase)
        expect (route is :stuck(_)) == matching.any(gap => gap.from_amount <= amount)
        expect (route is :stuck(_)) == (amount > routing.highest_limit(plans, day, purchase))
        if matching.first() is some(gap) and gap.from_amount == amount {
          expect route == :stuck(DeadEnd { reason: gap.reason, chain: gap.chain })
        }
      }
    }
  }
}

// Anyone may be away or escalate to anyone, and 7 has left.
test "with lines, a request is in a gap exactly if it's stuck within a limit on its line" (
  seed: u64,
) {
  var rng = random.new(seed), plans = Plans {}
  for id in 1..=7 {
    if rng.below(4) > 0 { plans.escalations[id] = 1 + (id + rng.below(6)) % 7 }
    if id == 7 { continue }
    stand_ins =
      List.filled_by(rng.below(3), _ => names(1 + rng.below(7), Money.units(1 + rng.below(5))))
    absences: List<Period> = if rng.below(3) > 0 { [all_day] } else { [] }
    plans.people[id] = Person { limit: Money.units(rng.below(6)), absences, stand_ins }
  }

  approver_id = if rng.below(4) == 0 { 7 } else { 1 }
  gaps = all_gaps(plans, day, Team { approver_id, author_ids: [2, 3, 4, 5, 6] }, [1], 1000)
  for author_id in 2..=6 {
    matching = gaps.filter(gap => gap.author_ids.has(author_id))
    expect matching.size <= 1
    line = lines.line_of(plans.escalations, author_id, approver_id)
    for cents in 1..=6 {
      amount: Amount = Money.units(cents)
      purchase = Purchase { author_id, approver_id, kind_id: 1, amount }
      route = routing.route(plans, day, purchase)
      is_in_reach = line.any(id => id != 7 and amount <= plans.people[id].limit)
      expect (route is :stuck(_)) == (amount > routing.highest_limit(plans, day, purchase))
      expect is_uncovered(plans, day, purchase) == (is_in_reach and route is :stuck(_))
      expect matching.all(gap => gap.from_amount != amount) or is_in_reach
      if is_in_reach {
        expect (route is :stuck(_)) == matching.any(gap => gap.from_amount <= amount)
      }

      if matching.first() is some(gap) and gap.from_amount == amount {
        expect route is :stuck(end) and end.reason == gap.reason and end.chain == gap.chain
      }
    }
  }
}

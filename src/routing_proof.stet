// The terms of routing's claims, and the lemmas that prove them. None of this runs.
part of routing

// ## What a chain is
// The claims use these definitions, which share no code with the search.

pub spec fn is_absent(person: Person, day: Date) -> Bool {
  any absence in person.absences { absence.first_day <= day and day <= absence.last_day }
}

// This person may be on the chain of such a purchase, if it's for `amount`.
spec fn may_handle(plans: Plans, purchase: Purchase, amount: Limit, id: Int) -> Bool {
  id != purchase.author_id and plans.people.get(id) is some(person) and amount <= person.limit
}

spec fn is_in_force(named: StandIn, day: Date) -> Bool {
  named.period.first_day <= day and day <= named.period.last_day
}

// On that day, this person has an entry for `to` and just this kind.
spec fn has_kind_entry(person: Person, day: Date, kind_id: Int, to: Int) -> Bool {
  any named in person.stand_ins {
    named.stand_in_id == to and is_in_force(named, day) and named.kind_id == some(kind_id)
  }
}

// This entry of the person's counts for that day and kind.
spec fn counts(person: Person, named: StandIn, day: Date, kind_id: Int) -> Bool {
  is_in_force(named, day)
    and (named.kind_id == some(kind_id)
      or (named.kind_id is none and not has_kind_entry(person, day, kind_id, named.stand_in_id)))
}

// `from` is away, and has named `to` for this day, kind and amount.
spec fn hands_over(
  plans: Plans,
  day: Date,
  kind_id: Int,
  amount: Limit,
  from: Int,
  to: Int,
) -> Bool {
  plans.people.get(from) is some(person)
    and is_absent(person, day)
    and any named in person.stand_ins {
      named.stand_in_id == to and counts(person, named, day, kind_id) and amount <= named.limit
    }
}

pub spec fn is_on_line(plans: Plans, purchase: Purchase, id: Int) -> Bool {
  lines.is_on_line(plans.escalations, purchase.author_id, purchase.approver_id, id)
}

// These people can pass `amount` along from someone on the purchase's line.
spec fn is_path(plans: Plans, day: Date, purchase: Purchase, amount: Limit, path: [Int]) -> Bool {
  path.size > 0
    and is_on_line(plans, purchase, path[0])
    and (every id in path { may_handle(plans, purchase, amount, id) })
    and every i in 1..path.size {
      hands_over(plans, day, purchase.kind_id, amount, path[i - 1], path[i])
    }
}

// A chain is a path that ends with someone who is present.
pub spec fn is_chain(
  plans: Plans,
  day: Date,
  purchase: Purchase,
  amount: Limit,
  chain: [Int],
) -> Bool {
  is_path(plans, day, purchase, amount, chain)
    and plans.people.get(chain[chain.size - 1]) is some(holder)
    and not is_absent(holder, day)
}

// ## How far a purchase climbs

// The purchase's line begins with those who were passed over, and `start_id` is next.
pub spec fn climbs_to(plans: Plans, purchase: Purchase, passed_over: [Int], start_id: Int) -> Bool {
  lines.begins_line(
    plans.escalations,
    purchase.author_id,
    purchase.approver_id,
    passed_over + [start_id],
  )
}

// No chain from this person could take the purchase.
spec fn is_unable(plans: Plans, day: Date, purchase: Purchase, id: Int) -> Bool {
  every chain: List<Int> {
    if is_chain(plans, day, purchase, purchase.amount, chain) { chain[0] != id }
  }
}

pub spec fn are_unable(plans: Plans, day: Date, purchase: Purchase, ids: [Int]) -> Bool {
  every id in ids { is_unable(plans, day, purchase, id) }
}

// This person works here, and their own limit covers the amount.
pub spec fn has_authority(plans: Plans, amount: Limit, id: Int) -> Bool {
  plans.people.get(id) is some(person) and amount <= person.limit
}

// Someone on the purchase's line has that authority.
pub spec fn is_within_reach(plans: Plans, purchase: Purchase) -> Bool {
  any id: Int {
    is_on_line(plans, purchase, id) and has_authority(plans, purchase.amount, id)
  }
}

// This person escalates, and couldn't have approved the purchase themselves that day.
spec fn is_passed_fairly(plans: Plans, day: Date, purchase: Purchase, id: Int) -> Bool {
  plans.escalations.has(id)
    and if plans.people.get(id) is some(person) {
      is_absent(person, day) or person.limit < purchase.amount
    } else {
      true
    }
}

spec fn starts_right(plans: Plans, purchase: Purchase, end: DeadEnd) -> Bool {
  if is_within_reach(plans, purchase) {
    end.chain.first() is some(start_id)
      and has_authority(plans, purchase.amount, start_id)
      and climbs_to(plans, purchase, end.passed_over, start_id)
      and every id in end.passed_over { not has_authority(plans, purchase.amount, id) }
  } else {
    end.passed_over.is_empty()
      and (end.chain.is_empty() or end.chain.first() == purchase.approver_id)
  }
}

// ## Why a chain that's found is real

// The first visit is to someone on the line, and each other is one step on from an earlier one.
spec fn is_tree(plans: Plans, day: Date, purchase: Purchase, visits: [Visit]) -> Bool {
  visits.size > 0
    and is_on_line(plans, purchase, visits[0].person_id)
    and (every visit in visits {
      purchase.amount <= visit.limit and may_handle(plans, purchase, visit.limit, visit.person_id)
    })
    and every i in 1..visits.size {
      visits[i].from < i
        and visits[i].limit <= visits[visits[i].from].limit
        and hands_over(
          plans,
          day,
          purchase.kind_id,
          visits[i].limit,
          visits[visits[i].from].person_id,
          visits[i].person_id,
        )
    }
}

spec fn path_to(visits: [Visit], at: Int) -> [Int] {
  decreases max(at, 0)

  visit = visits.get(at) else return []
  if visit.from < at { path_to(visits, visit.from) + [visit.person_id] } else { [visit.person_id] }
}

proof fn path_carries(
  plans: Plans,
  day: Date,
  purchase: Purchase,
  visits: [Visit],
  at: Int,
  amount: Limit,
) {
  require 0 <= at < visits.size, is_tree(plans, day, purchase, visits), amount <= visits[at].limit
  claim is_path(plans, day, purchase, amount, path_to(visits, at))
  claim path_to(visits, at).first() == some(visits[0].person_id)
  claim path_to(visits, at).last() == some(visits[at].person_id)
  decreases at

  if at > 0 {
    path_carries(plans, day, purchase, visits, visits[at].from, amount)
  }
}

// ## Why no chain is missed

// This person is away, and everyone whom they could hand the purchase to has been seen.
spec fn is_exhausted(plans: Plans, day: Date, purchase: Purchase, seen: Set<Int>, id: Int) -> Bool {
  plans.people.get(id) is some(person)
    and is_absent(person, day)
    and every named in person.stand_ins {
      if counts(person, named, day, purchase.kind_id)
          and purchase.amount <= named.limit
          and may_handle(plans, purchase, purchase.amount, named.stand_in_id) {
        seen.has(named.stand_in_id)
      }
    }
}

// A chain that starts among exhausted people never leaves them, so it ends with someone who is
// away.
proof fn no_way_out(plans: Plans, day: Date, purchase: Purchase, seen: Set<Int>, chain: [Int]) {
  require every id in seen { is_exhausted(plans, day, purchase, seen, id) }
  claim if is_chain(plans, day, purchase, purchase.amount, chain) { not seen.has(chain[0]) }

  if is_chain(plans, day, purchase, purchase.amount, chain) and seen.has(chain[0]) {
    stays_seen(plans, day, purchase, seen, chain, chain.size - 1)
  }
}

proof fn stays_seen(
  plans: Plans,
  day: Date,
  purchase: Purchase,
  seen: Set<Int>,
  chain: [Int],
  at: Int,
) {
  require 0 <= at < chain.size, seen.has(chain[0])
  require is_chain(plans, day, purchase, purchase.amount, chain)
  require every id in seen { is_exhausted(plans, day, purchase, seen, id) }
  claim seen.has(chain[at])

  if at > 0 { stays_seen(plans, day, purchase, seen, chain, at - 1) }
}

// Finds the requests that would have nowhere to go on a given day, whether or not anyone has made
// them yet. It asks routing, so the calendar and the inboxes can't disagree about a rule.
part gaps_proof

import json { Json }
import time { Date }
import ./calendar_size { Budget }
import ./lines
import ./money { Amount, Limit }
import ./routing { DeadEnd, Hold, Plans, Purchase, Reason }

// An approver, and the employees whose requests go to them.
pub data Team { approver_id: Int, author_ids: List<Int> }

// A request from one of these authors, of one of these kinds, is stuck if it's for `from_amount` or
// more. The reason and the chain are those of a request for exactly that much.
pub data Gap is Json {
  approver_id: Int,
  author_ids: List<Int>,
  kind_ids: List<Int>,
  from_amount: Amount,
  reason: Reason,
  chain: List<Int>,
}

// Employees' ids begin at 1, so this author is on no chain or line.
const outsider_id = 0

// Returns the gaps that absences leave, for amounts of up to `most`. What's over every own limit on
// its line is stuck on every day, so that's no gap in their cover.
pub fn gaps_of(
  plans: Plans,
  day: Date,
  team: Team,
  kind_ids: [Int],
  most: Amount,
  edit budget: Budget,
) -> List<Gap> {
  require not plans.people.has(outsider_id), not plans.escalations.has(outsider_id)

  // No gap is a false alarm.
  claim if succeeds {
    every gap in result { is_real(plans, day, gap, most) and is_within(gap, team) }
  }

  // Whatever anyone in the team could ask for that would lack cover, a gap says so.
  claim if succeeds {
    every purchase: Purchase {
      if is_asked(purchase, team, kind_ids, most) and lacks_cover(plans, day, purchase) {
        any gap in result { falls_into(purchase, gap) }
      }
    }
  }

  if is_covered_in_person(plans, day, team) {
    prove every purchase: Purchase {
      if is_asked(purchase, team, kind_ids, most) { not lacks_cover(plans, day, purchase) }
    } by {
      takes_in_person(plans, day, purchase)
    }

    return []
  }

  kinds_by_gap(plans, day, team, kind_ids, most, edit budget)
    .map((gap, kinds) => Gap { ..gap, kind_ids: kinds })
}

// Returns whether someone on its line has the limit for this purchase, but nobody can take it.
pub fn is_uncovered(plans: Plans, day: Date, purchase: Purchase) -> Bool {
  claim result == lacks_cover(plans, day, purchase)

  proof takes_in_person(plans, day, purchase)
  prove if routing.is_within_reach(plans, purchase) {
    lines.up(plans.escalations, purchase.author_id, purchase.approver_id, 0) is some(id)
      and purchase.approver_id == some(id)
  }

  // This is asked of each request on each day, and most are settled without working out a line.
  if plans.people.get(purchase.approver_id else return false) is some(approver)
      and purchase.amount <= approver.limit
      and not approver.is_away(day) {
    return false
  }

  line = lines.line_of(plans.escalations, purchase.author_id, purchase.approver_id)
  at = routing.first_with_authority(plans, line, purchase.amount) else return false
  plans.people[line[at]].is_away(day) and routing.route(plans, day, purchase) is :stuck(_)
}

// Returns whether each author's line has someone present whose own limit is its highest. That's so
// on most days, which then need no search. Only an author who is on the team's line has another.
fn is_covered_in_person(plans: Plans, day: Date, team: Team) -> Bool {
  proved require is_stranger(plans, outsider_id)
  claim if result {
    every id in team.author_ids { has_top_present(plans, day, id, team.approver_id) }
  }

  usual = lines.line_of(plans.escalations, outsider_id, team.approver_id)
  if not is_top_present(plans, day, usual) { return false }
  for id in team.author_ids {
    if usual.has(id) {
      own = lines.line_of(plans.escalations, id, team.approver_id)
      if not is_top_present(plans, day, own) { return false }
    } else {
      proof lines.is_shared(plans.escalations, outsider_id, id, team.approver_id)
    }

    prove has_top_present(plans, day, id, team.approver_id)
  }

  true
}

fn is_top_present(plans: Plans, day: Date, line: [Int]) -> Bool {
  top = top_limit(plans, line)
  line.any(id => {
    plans.people.get(id) is some(person) and person.limit == top and not person.is_away(day)
  })
}

// The highest own limit among those on the line who work here, or 0 if there are none.
fn top_limit(plans: Plans, line: [Int]) -> Limit {
  claim every id in line {
    if plans.people.get(id) is some(person) { person.limit <= result }
  }

  claim result == 0 or any id in line { routing.has_authority(plans, result, id) }

  var top: Limit = 0
  for id in line {
    if plans.people.get(id) is some(person) { top = max(top, person.limit) }
  }

  top
}

// The authors who have each shortfall.
type Authors = Map<Shortfall, List<Int>>

// The kinds that have each gap. They're left out of the key, so that kinds which fare alike share
// one.
type Groups = Map<Gap, List<Int>>

fn kinds_by_gap(
  plans: Plans,
  day: Date,
  team: Team,
  kind_ids: [Int],
  amount: Amount,
  edit budget: Budget,
) -> Groups {
  proved require is_stranger(plans, outsider_id)
  claim if succeeds { are_groups_stuck(plans, day, team, amount, result) }
  claim if succeeds {
    every kind_id in kind_ids { is_kind_grouped(plans, day, team, amount, result, kind_id) }
  }

  var groups = Groups()
  for at, kind_id in kind_ids {
    invariant every done in kind_ids[..at] {
      is_kind_grouped(plans, day, team, amount, groups, done)
    }

    add_kind(edit groups, plans, day, team, kind_id, amount, edit budget)
  }

  groups
}

fn add_kind(
  edit groups: Groups,
  plans: Plans,
  day: Date,
  team: Team,
  kind_id: Int,
  amount: Amount,
  edit budget: Budget,
) {
  proved require is_stranger(plans, outsider_id), are_groups_stuck(plans, day, team, amount, groups)
  claim if succeeds { are_groups_stuck(plans, day, team, amount, groups) }
  claim if succeeds {
    keeps_all(old groups, groups) and is_kind_grouped(plans, day, team, amount, groups, kind_id)
  }

  outsiders = Purchase { author_id: outsider_id, approver_id: team.approver_id, kind_id, amount }
  authors = authors_by_shortfall(plans, day, outsiders, team.author_ids)
  for shortfall, author_ids in authors {
    invariant are_groups_stuck(plans, day, team, amount, groups) and keeps_all(old groups, groups)
    invariant every done, ids in authors {
      _rest.has(done) or (groups.get(gap_of(team, done, ids)) is some(kinds) and kinds.has(kind_id))
    }

    gap = gap_of(team, shortfall, author_ids)
    edit kinds = groups.get_or_insert(gap, [])
    if kinds.is_empty() { budget.count_gap(gap) }
    budget.count_kind()
    kinds.push(kind_id)
  }
}

fn gap_of(team: Team, shortfall: Shortfall, author_ids: [Int]) -> Gap {
  Gap {
    approver_id: team.approver_id,
    author_ids,
    kind_ids: [],
    from_amount: shortfall.from_amount,
    reason: shortfall.end.reason,
    chain: shortfall.end.chain,
  }
}

fn authors_by_shortfall(
  plans: Plans,
  day: Date,
  outsiders: Purchase,
  author_ids: [Int],
) -> Authors {
  proved require is_stranger(plans, outsiders.author_id)
  claim every shortfall, ids in result {
    are_stuck(plans, day, outsiders, author_ids, shortfall.from_amount, ids)
  }

  claim every author_id in author_ids { is_listed(plans, day, outsiders, result, author_id) }

  usual = cover(plans, day, outsiders)
  var authors = Authors()
  for at, author_id in author_ids {
    invariant every shortfall, ids in authors {
      are_stuck(plans, day, outsiders, author_ids, shortfall.from_amount, ids)
    }

    invariant every done in author_ids[..at] { is_listed(plans, day, outsiders, authors, done) }

    shortfall = shortfall_for(plans, day, outsiders, usual, author_id)
    if shortfall is some(found) { authors.get_or_insert(found, []).push(author_id) }
  }

  authors
}

// Authors fare the same as an outsider, unless they're on the outsider's line or chains.
fn shortfall_for(
  plans: Plans,
  day: Date,
  outsiders: Purchase,
  usual: Cover,
  author_id: Int,
) -> Shortfall? {
  proved require is_stranger(plans, outsiders.author_id), is_exact(plans, day, outsiders, usual)
  proved require lists_line(plans, outsiders, usual.line)
  claim is_first_stuck(plans, day, Purchase { ..outsiders, author_id }, result)

  purchase = Purchase { ..outsiders, author_id }
  if usual.involves(author_id) {
    own = cover(plans, day, purchase)
    proof nothing_less_is_stuck(plans, day, purchase, own)
    return own.shortfall
  }

  proof shares_answer(plans, day, outsiders, usual, author_id)
  copy usual.shortfall
}

data Shortfall { from_amount: Amount, end: DeadEnd }

// `best_chain` carries every amount that isn't stuck. It's empty if they all are.
data Cover { line: List<Int>, best_chain: List<Int>, shortfall: Shortfall? }

fn Cover.involves(self, id: Int) -> Bool {
  @line.has(id)
    or @best_chain.has(id)
    or (@shortfall is some(shortfall) and shortfall.end.chain.has(id))
}

// Looks for the least amount, up to the purchase's, that would lack cover.
fn cover(plans: Plans, day: Date, purchase: Purchase) -> Cover {
  claim is_exact(plans, day, purchase, result) and lists_line(plans, purchase, result.line)

  line = lines.line_of(plans.escalations, purchase.author_id, purchase.approver_id)
  most = Amount.of(min(purchase.amount, top_limit(plans, line)))
    else return Cover { line, best_chain: [], shortfall: none }

  var amount: Amount = 0.01, best_chain = List<Int>()
  loop {
    // The best chain so far carries every smaller amount.
    invariant amount == 0.01 or routing.is_chain(plans, day, purchase, amount - 0.01, best_chain)

    match routing.route(plans, day, Purchase { ..purchase, amount }) {
      :stuck(end) => return Cover {
        line,
        best_chain,
        shortfall: Shortfall { from_amount: amount, end },
      }
      :held(preferred) => {
        hold = widened(plans, day, Purchase { ..purchase, amount: most }, preferred)
        if hold.limit >= most {
          return Cover { line, best_chain: hold.chain, shortfall: none }
        }

        best_chain = hold.chain
        amount = hold.limit + 0.01
      }
    }
  }
}

// Skips to the chain with the highest limit, unless this one will do. Routing prefers low limits,
// so `cover` would otherwise search once for each. Its answer is the same either way.
fn widened(plans: Plans, day: Date, purchase: Purchase, hold: Hold) -> Hold {
  proved require routing.is_chain(plans, day, purchase, hold.limit, hold.chain)
  claim routing.is_chain(plans, day, purchase, result.limit, result.chain)

  if hold.limit < purchase.amount
      and Amount.of(routing.highest_limit(plans, day, purchase)) is some(amount)
      and amount > hold.limit
      and routing.route(plans, day, Purchase { ..purchase, amount }) is :held(wider) {
    return wider
  }

  hold
}

// Finds the requests that would have nowhere to go on a given day, whether or not anyone has made
// them yet. It asks routing, so the calendar and the inboxes can't disagree about a rule.
import json { Json }
import time { Date }
import ./money { Amount }
import ./routing { DeadEnd, Plans, Purchase, Reason }

// An approver, and the employees whose requests go to them.
pub data Team { approver_id: Int, author_ids: List<Int> }

// A request from one of these authors, of one of these kinds, is stuck if it's for `from_amount` or
// more. The reason and the chain are those of a request for exactly that much.
pub data Gap is Json {
  approver_id: Int,
  author_ids: List<Int>,
  kind_ids: List<Int>,
  from_amount: Amount,
  reason: Reason,
  chain: List<Int>,
}

// Employees' ids begin at 1, so this author is on no chain.
const outsider_id = 0

// Returns the gaps that the approver's absence leaves, for amounts of up to `most`. What's over the
// approver's own limit is stuck on every day, so that's no gap in their cover.
pub fn gaps_of(plans: Plans, day: Date, team: Team, kind_ids: [Int], most: Amount) -> List<Gap> {
  approver = plans.get(team.approver_id) else return []
  if not approver.is_away(day) { return [] }
  amount = Amount.of(min(most, approver.limit)) else return []

  var kinds_by_gap = Map<(Shortfall, List<Int>), List<Int>>()
  for kind_id in kind_ids {
    purchase = Purchase { author_id: outsider_id, approver_id: team.approver_id, kind_id, amount }
    for shortfall, author_ids in authors_by_shortfall(plans, day, purchase, team.author_ids) {
      kinds_by_gap.get_or_insert((shortfall, author_ids), []).push(kind_id)
    }
  }

  kinds_by_gap.map(((shortfall, author_ids), kinds) => Gap {
    approver_id: team.approver_id,
    author_ids,
    kind_ids: kinds,
    from_amount: shortfall.from_amount,
    reason: shortfall.end.reason,
    chain: shortfall.end.chain,
  })
}

// Returns whether the approver could take this purchase, but is away, and nobody else can.
pub fn is_uncovered(plans: Plans, day: Date, purchase: Purchase) -> Bool {
  approver = plans.get(purchase.approver_id else return false) else return false
  approver.is_away(day)
    and purchase.amount <= approver.limit
    and routing.route(plans, day, purchase) is :stuck(_)
}

// Authors fare the same as an outsider, unless they're on one of the outsider's chains.
fn authors_by_shortfall(
  plans: Plans,
  day: Date,
  outsiders: Purchase,
  author_ids: [Int],
) -> Map<Shortfall, List<Int>> {
  usual = cover(plans, day, outsiders)
  var authors = Map<Shortfall, List<Int>>()
  for author_id in author_ids {
    shortfall = if usual.involves(author_id) {
      cover(plans, day, Purchase { ..outsiders, author_id }).shortfall
    } else {
      copy usual.shortfall
    }

    if shortfall is some(found) { authors.get_or_insert(found, []).push(author_id) }
  }

  authors
}

data Shortfall { from_amount: Amount, end: DeadEnd }

// `best_chain` carries every amount that isn't stuck. It's empty if they all are.
data Cover { best_chain: List<Int>, shortfall: Shortfall? }

fn Cover.involves(self, id: Int) -> Bool {
  @best_chain.has(id) or (@shortfall is some(shortfall) and shortfall.end.chain.has(id))
}

// Looks for the least amount, up to the purchase's, that would be stuck.
fn cover(plans: Plans, day: Date, purchase: Purchase) -> Cover {
  claim if result.shortfall is none {
    routing.is_chain(plans, day, purchase, purchase.amount, result.best_chain)
  }

  // No chain carries that amount, and one carries a cent less.
  claim if result.shortfall is some(Shortfall { from_amount, .. }) {
    from_amount <= purchase.amount
      and (every chain: List<Int> {
        not routing.is_chain(plans, day, purchase, from_amount, chain)
      })
      and (from_amount == 0.01
        or routing.is_chain(plans, day, purchase, from_amount - 0.01, result.best_chain))
  }

  var amount: Amount = 0.01, best_chain = List<Int>()
  loop {
    invariant amount == 0.01 or routing.is_chain(plans, day, purchase, amount - 0.01, best_chain)

    match routing.route(plans, day, Purchase { ..purchase, amount }) {
      :stuck(end) => return Cover { best_chain, shortfall: Shortfall { from_amount: amount, end } }
      :held(hold) => {
        if hold.limit >= purchase.amount {
          return Cover { best_chain: hold.chain, shortfall: none }
        }

        best_chain = hold.chain
        amount = hold.limit + 0.01
      }
    }
  }
}

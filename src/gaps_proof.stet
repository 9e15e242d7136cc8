// The terms of the calendar's claims, and the lemmas that prove them. None of this runs.
part of gaps

// ## What a gap is

spec fn is_stuck(plans: Plans, day: Date, purchase: Purchase) -> Bool {
  every chain: List<Int> {
    not routing.is_chain(plans, day, purchase, purchase.amount, chain)
  }
}

// Someone on its line works here and has the limit for this purchase, but no chain can take it.
pub spec fn lacks_cover(plans: Plans, day: Date, purchase: Purchase) -> Bool {
  routing.is_within_reach(plans, purchase) and is_stuck(plans, day, purchase)
}

pub spec fn falls_into(purchase: Purchase, gap: Gap) -> Bool {
  purchase.approver_id == some(gap.approver_id)
    and gap.author_ids.has(purchase.author_id)
    and gap.kind_ids.has(purchase.kind_id)
    and gap.from_amount <= purchase.amount
}

// The gap names someone and something, and all that it names does lack cover.
pub spec fn is_real(plans: Plans, day: Date, gap: Gap, most: Amount) -> Bool {
  gap.from_amount <= most
    and gap.author_ids.size > 0
    and gap.kind_ids.size > 0
    and every author_id in gap.author_ids {
      every kind_id in gap.kind_ids {
        lacks_cover(plans, day, Purchase {
          author_id,
          approver_id: gap.approver_id,
          kind_id,
          amount: gap.from_amount,
        })
      }
    }
}

pub spec fn is_within(gap: Gap, team: Team) -> Bool {
  gap.approver_id == team.approver_id and every id in gap.author_ids { team.author_ids.has(id) }
}

// Someone in the team could make this purchase.
pub spec fn is_asked(purchase: Purchase, team: Team, kind_ids: [Int], most: Amount) -> Bool {
  purchase.approver_id == some(team.approver_id)
    and team.author_ids.has(purchase.author_id)
    and kind_ids.has(purchase.kind_id)
    and purchase.amount <= most
}

// ## Why most days need no search

// Someone on the author's line is present, and nobody on it has a higher limit.
spec fn has_top_present(plans: Plans, day: Date, author_id: Int, approver_id: Int) -> Bool {
  any top_id: Int {
    lines.is_on_line(plans.escalations, author_id, approver_id, top_id)
      and plans.people.get(top_id) is some(top)
      and not routing.is_absent(top, day)
      and every id: Int {
        if lines.is_on_line(plans.escalations, author_id, approver_id, id)
            and plans.people.get(id) is some(person) {
          person.limit <= top.limit
        }
      }
  }
}

// Whoever is on the line, is present and has the limit is a whole chain.
proof fn takes_in_person(plans: Plans, day: Date, purchase: Purchase) {
  claim if lacks_cover(plans, day, purchase) {
    every id: Int {
      if routing.is_on_line(plans, purchase, id) and plans.people.get(id) is some(person) {
        routing.is_absent(person, day) or person.limit < purchase.amount
      }
    }
  } by {
    prove every id: Int {
      if routing.is_on_line(plans, purchase, id) and plans.people.get(id) is some(person) {
        routing.is_absent(person, day) or person.limit < purchase.amount
      }
    } by {
      prove not routing.is_chain(plans, day, purchase, purchase.amount, [id])
    }
  }
}

// ## Why authors can share an outsider's answer

spec fn is_stranger(plans: Plans, id: Int) -> Bool {
  not plans.people.has(id) and not plans.escalations.has(id)
}

// No chain carries the shortfall's amount, and the best one carries a cent less. With no shortfall,
// it carries as much of the purchase as anyone on the line has the limit for.
spec fn is_exact(plans: Plans, day: Date, purchase: Purchase, found: Cover) -> Bool {
  match found.shortfall {
    none => every amount: Amount {
      if amount <= purchase.amount
          and routing.is_within_reach(plans, Purchase { ..purchase, amount }) {
        routing.is_chain(plans, day, purchase, amount, found.best_chain)
      }
    }
    some(Shortfall { from_amount, .. }) => from_amount <= purchase.amount
      and lacks_cover(plans, day, Purchase { ..purchase, amount: from_amount })
      and (from_amount == 0.01
        or routing.is_chain(plans, day, purchase, from_amount - 0.01, found.best_chain))
  }
}

// Any author's chain would do for an outsider, and an outsider's does for anyone who isn't on it.
proof fn shares_answer(plans: Plans, day: Date, outsiders: Purchase, usual: Cover, author_id: Int) {
  require is_stranger(plans, outsiders.author_id), is_exact(plans, day, outsiders, usual)
  require not usual.best_chain.has(author_id), not routing.is_on_line(plans, outsiders, author_id)
  claim is_exact(plans, day, Purchase { ..outsiders, author_id }, usual)

  lines.is_shared(plans.escalations, outsiders.author_id, author_id, outsiders.approver_id)
}

spec fn lists_line(plans: Plans, purchase: Purchase, line: [Int]) -> Bool {
  every id: Int { line.has(id) == routing.is_on_line(plans, purchase, id) }
}

// This is the least amount, up to the purchase's, that lacks cover.
spec fn is_first_stuck(plans: Plans, day: Date, purchase: Purchase, first: Shortfall?) -> Bool {
  (if first is some(Shortfall { from_amount, .. }) {
    from_amount <= purchase.amount
      and lacks_cover(plans, day, Purchase { ..purchase, amount: from_amount })
  } else {
    true
  })
    and every amount: Amount {
      if amount <= purchase.amount and lacks_cover(plans, day, Purchase { ..purchase, amount }) {
        first is some(shortfall) and shortfall.from_amount <= amount
      }
    }
}

proof fn nothing_less_is_stuck(plans: Plans, day: Date, purchase: Purchase, found: Cover) {
  require is_exact(plans, day, purchase, found)
  claim is_first_stuck(plans, day, purchase, found.shortfall)

  prove every amount: Amount {
    if amount <= purchase.amount and lacks_cover(plans, day, Purchase { ..purchase, amount }) {
      found.shortfall is some(shortfall) and shortfall.from_amount <= amount
    }
  }
}

// ## Gathering the authors

// All of these authors are in the team, and their purchases lack cover from that amount.
spec fn are_stuck(
  plans: Plans,
  day: Date,
  purchase: Purchase,
  team_ids: [Int],
  from_amount: Amount,
  author_ids: [Int],
) -> Bool {
  author_ids.size > 0 and from_amount <= purchase.amount and every author_id in author_ids {
    team_ids.has(author_id)
      and lacks_cover(plans, day, Purchase { ..purchase, author_id, amount: from_amount })
  }
}

// Each amount at which this author's purchase lacks cover falls under a shortfall that lists them.
spec fn is_listed(
  plans: Plans,
  day: Date,
  purchase: Purchase,
  authors: Authors,
  author_id: Int,
) -> Bool {
  every amount: Amount {
    if amount <= purchase.amount
        and lacks_cover(plans, day, Purchase { ..purchase, author_id, amount }) {
      any shortfall, ids in authors { ids.has(author_id) and shortfall.from_amount <= amount }
    }
  }
}

// ## Gathering the kinds

spec fn are_groups_stuck(
  plans: Plans,
  day: Date,
  team: Team,
  amount: Amount,
  groups: Groups,
) -> Bool {
  every gap, kinds in groups {
    gap.approver_id == team.approver_id and kinds.size > 0 and every kind_id in kinds {
      outsiders = Purchase {
        author_id: outsider_id,
        approver_id: team.approver_id,
        kind_id,
        amount,
      }

      are_stuck(plans, day, outsiders, team.author_ids, gap.from_amount, gap.author_ids)
    }
  }
}

// Each of the team's purchases of this kind that lacks cover falls into a group.
spec fn is_kind_grouped(
  plans: Plans,
  day: Date,
  team: Team,
  most: Amount,
  groups: Groups,
  kind_id: Int,
) -> Bool {
  every author_id in team.author_ids {
    every amount: Amount {
      purchase = Purchase { author_id, approver_id: team.approver_id, kind_id, amount }
      if amount <= most and lacks_cover(plans, day, purchase) {
        any gap, kinds in groups {
          gap.author_ids.has(author_id) and kinds.has(kind_id) and gap.from_amount <= amount
        }
      }
    }
  }
}

spec fn keeps_all(before: Groups, now: Groups) -> Bool {
  every gap, kinds in before {
    now.get(gap) is some(more) and every kind_id in kinds { more.has(kind_id) }
  }
}

// The terms of the claims about a whole calendar, and the lemmas that prove them. None of this
// runs.
part of calendar

spec fn reports_to(members: [Member], author_id: Int, approver_id: Int?) -> Bool {
  any member in members { member.id == author_id and member.approver_id == approver_id }
}

// Someone could make this purchase, and it would lack cover on that day.
spec fn would_be_stuck(snapshot: Snapshot, most: Amount, day: Date, purchase: Purchase) -> Bool {
  reports_to(snapshot.members, purchase.author_id, purchase.approver_id)
    and snapshot.kind_ids.has(purchase.kind_id)
    and purchase.amount <= most
    and gaps.lacks_cover(snapshot.plans, day, purchase)
}

spec fn is_at_stake(snapshot: Snapshot, most: Amount, day: Date, open: OpenPurchase) -> Bool {
  open.purchase.amount <= most and gaps.lacks_cover(snapshot.plans, day, open.purchase)
}

spec fn is_true_gap(snapshot: Snapshot, most: Amount, day: Date, gap: Gap) -> Bool {
  gaps.is_real(snapshot.plans, day, gap, most)
    and every id in gap.author_ids { reports_to(snapshot.members, id, gap.approver_id) }
}

// Each gap and each request that's shown does lack cover.
spec fn is_true(snapshot: Snapshot, most: Amount, shown: BadDay) -> Bool {
  (every gap in shown.gaps { is_true_gap(snapshot, most, shown.day, gap) })
    and every id in shown.request_ids {
      any open in snapshot.open {
        open.id == id and is_at_stake(snapshot, most, shown.day, open)
      }
    }
}

// Whatever lacks cover on that day is shown.
spec fn is_whole(snapshot: Snapshot, most: Amount, shown: BadDay) -> Bool {
  (every purchase: Purchase {
    if would_be_stuck(snapshot, most, shown.day, purchase) {
      any gap in shown.gaps { gaps.falls_into(purchase, gap) }
    }
  })
    and every open in snapshot.open {
      if is_at_stake(snapshot, most, shown.day, open) { shown.request_ids.has(open.id) }
    }
}

// The day is shown with all of its trouble, unless it has none.
spec fn is_reported(snapshot: Snapshot, most: Amount, bad_days: [BadDay], day: Date) -> Bool {
  (any shown in bad_days { shown.day == day and is_whole(snapshot, most, shown) })
    or ((every purchase: Purchase { not would_be_stuck(snapshot, most, day, purchase) })
      and every open in snapshot.open { not is_at_stake(snapshot, most, day, open) })
}

// A team has only its approver's people, and has each whose line can approve anything.
spec fn are_teams(snapshot: Snapshot, members: [Member], teams: Map<Int, Team>) -> Bool {
  (every approver_id, team in teams {
    team.approver_id == approver_id
      and every id in team.author_ids { reports_to(snapshot.members, id, approver_id) }
  })
    and every member in members {
      if member.approver_id is some(approver_id) and any id: Int {
        lines.is_on_line(snapshot.plans.escalations, member.id, approver_id, id)
          and routing.has_authority(snapshot.plans, 0.01, id)
      } {
        teams.get(approver_id) is some(team) and team.author_ids.has(member.id)
      }
    }
}

// ## One person's part

spec fn is_own_person(snapshot: Snapshot, own_id: Int, id: Int) -> Bool {
  any member in snapshot.members {
    member.id == id and lines.is_on_line(snapshot.plans.escalations, id, member.approver_id, own_id)
  }
}

spec fn is_only_own(snapshot: Snapshot, own_id: Int, shown: BadDay) -> Bool {
  (every gap in shown.gaps {
    every id in gap.author_ids { is_own_person(snapshot, own_id, id) }
  })
    and every id in shown.request_ids {
      any open in snapshot.open {
        open.id == id and routing.is_on_line(snapshot.plans, open.purchase, own_id)
      }
    }
}

// Whatever lacks cover on that day is shown, if this person is on its line.
spec fn is_own_reported(
  snapshot: Snapshot,
  own_id: Int,
  most: Amount,
  bad_days: [BadDay],
  day: Date,
) -> Bool {
  (every purchase: Purchase {
    if would_be_stuck(snapshot, most, day, purchase)
        and routing.is_on_line(snapshot.plans, purchase, own_id) {
      any shown in bad_days {
        shown.day == day and any gap in shown.gaps { gaps.falls_into(purchase, gap) }
      }
    }
  })
    and every open in snapshot.open {
      if is_at_stake(snapshot, most, day, open)
          and routing.is_on_line(snapshot.plans, open.purchase, own_id) {
        any shown in bad_days { shown.day == day and shown.request_ids.has(open.id) }
      }
    }
}

// ## Why cutting a calendar down gives that part

// `nearby` has all of this person's people, and just the requests whose line they're on.
spec fn is_around(snapshot: Snapshot, own_id: Int, nearby: Snapshot, people: Set<Int>) -> Bool {
  identical(nearby.plans, snapshot.plans)
    and nearby.kind_ids == snapshot.kind_ids
    and (every id in people { is_own_person(snapshot, own_id, id) })
    and (every member in nearby.members { snapshot.members.has(member) })
    and (every member in snapshot.members {
      if lines.is_on_line(snapshot.plans.escalations, member.id, member.approver_id, own_id) {
        people.has(member.id) and nearby.members.has(member)
      }
    })
    and (every open in nearby.open {
      snapshot.open.has(open) and routing.is_on_line(snapshot.plans, open.purchase, own_id)
    })
    and every open in snapshot.open {
      if routing.is_on_line(snapshot.plans, open.purchase, own_id) { nearby.open.has(open) }
    }
}

spec fn names_any(gap: Gap, people: Set<Int>) -> Bool {
  any id in gap.author_ids { people.has(id) }
}

spec fn concerns(shown: BadDay, people: Set<Int>) -> Bool {
  shown.request_ids.size > 0 or any gap in shown.gaps { names_any(gap, people) }
}

spec fn is_gap_cut(gap: Gap, people: Set<Int>, cut: Gap) -> Bool {
  cut == Gap { ..gap, author_ids: cut.author_ids }
    and cut.author_ids.size > 0
    and (every id in cut.author_ids { gap.author_ids.has(id) and people.has(id) })
    and every id in gap.author_ids {
      if people.has(id) { cut.author_ids.has(id) }
    }
}

spec fn is_day_cut(shown: BadDay, people: Set<Int>, cut: BadDay) -> Bool {
  cut.day == shown.day
    and cut.request_ids == shown.request_ids
    and (cut.gaps.size > 0 or cut.request_ids.size > 0)
    and (every kept in cut.gaps {
      any gap in shown.gaps { is_gap_cut(gap, people, kept) }
    })
    and every gap in shown.gaps {
      if names_any(gap, people) {
        any kept in cut.gaps { is_gap_cut(gap, people, kept) }
      }
    }
}

spec fn are_days_cut(whole: [BadDay], people: Set<Int>, own: [BadDay]) -> Bool {
  (every cut in own {
    any shown in whole { is_day_cut(shown, people, cut) }
  })
    and every shown in whole {
      if concerns(shown, people) {
        any cut in own { is_day_cut(shown, people, cut) }
      }
    }
}

proof fn nothing_else_is_shown(
  snapshot: Snapshot,
  own_id: Int,
  nearby: Snapshot,
  people: Set<Int>,
  most: Amount,
  whole: [BadDay],
  own: [BadDay],
) {
  require is_around(snapshot, own_id, nearby, people), are_days_cut(whole, people, own)
  require every shown in whole { is_true(nearby, most, shown) }
  claim every cut in own {
    is_true(snapshot, most, cut) and is_only_own(snapshot, own_id, cut)
  }
}

proof fn nothing_is_lost(
  snapshot: Snapshot,
  own_id: Int,
  nearby: Snapshot,
  people: Set<Int>,
  most: Amount,
  whole: [BadDay],
  own: [BadDay],
  day: Date,
) {
  require is_around(snapshot, own_id, nearby, people), are_days_cut(whole, people, own)
  require is_reported(nearby, most, whole, day)
  claim is_own_reported(snapshot, own_id, most, own, day)
}

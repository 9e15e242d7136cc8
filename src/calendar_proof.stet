// The terms of the claims about a whole calendar. None of this runs.
part of calendar

spec fn reports_to(members: [Member], author_id: Int, approver_id: Int?) -> Bool {
  any member in members { member.id == author_id and member.approver_id == approver_id }
}

// Someone could make this purchase, and it would lack cover on that day.
spec fn would_be_stuck(office: Office, most: Amount, day: Date, purchase: Purchase) -> Bool {
  reports_to(office.members, purchase.author_id, purchase.approver_id)
    and office.kind_ids.has(purchase.kind_id)
    and purchase.amount <= most
    and gaps.lacks_cover(office.plans, day, purchase)
}

spec fn is_at_stake(office: Office, most: Amount, day: Date, open: Open) -> Bool {
  open.purchase.amount <= most and gaps.lacks_cover(office.plans, day, open.purchase)
}

spec fn is_true_gap(office: Office, most: Amount, day: Date, gap: Gap) -> Bool {
  gaps.is_real(office.plans, day, gap, most)
    and every id in gap.author_ids { reports_to(office.members, id, gap.approver_id) }
}

// Each gap and each request that's shown does lack cover.
spec fn is_true(office: Office, most: Amount, shown: BadDay) -> Bool {
  (every gap in shown.gaps { is_true_gap(office, most, shown.day, gap) })
    and every id in shown.request_ids {
      any open in office.open { open.id == id and is_at_stake(office, most, shown.day, open) }
    }
}

// Whatever lacks cover on that day is shown.
spec fn is_whole(office: Office, most: Amount, shown: BadDay) -> Bool {
  (every purchase: Purchase {
    if would_be_stuck(office, most, shown.day, purchase) {
      any gap in shown.gaps { gaps.falls_into(purchase, gap) }
    }
  })
    and every open in office.open {
      if is_at_stake(office, most, shown.day, open) { shown.request_ids.has(open.id) }
    }
}

// The day is shown with all of its trouble, unless it has none.
spec fn is_reported(office: Office, most: Amount, bad_days: [BadDay], day: Date) -> Bool {
  (any shown in bad_days { shown.day == day and is_whole(office, most, shown) })
    or ((every purchase: Purchase { not would_be_stuck(office, most, day, purchase) })
      and every open in office.open { not is_at_stake(office, most, day, open) })
}

// A team has only its approver's people, and has each whose line can approve anything.
spec fn are_teams(office: Office, members: [Member], teams: Map<Int, Team>) -> Bool {
  (every approver_id, team in teams {
    team.approver_id == approver_id
      and every id in team.author_ids { reports_to(office.members, id, approver_id) }
  })
    and every member in members {
      if member.approver_id is some(approver_id) and any id: Int {
        lines.is_on_line(office.plans.escalations, member.id, approver_id, id)
          and routing.has_authority(office.plans, 0.01, id)
      } {
        teams.get(approver_id) is some(team) and team.author_ids.has(member.id)
      }
    }
}

// The managers' calendar, and each approver's own part of it.
import keys
import server/scenarios { anonymous, day, move_clock }
import ./helpers {
  Colleague, ShownCalendar, ShownDay, ShownGap, add_kind, admin, assign, change, decide, hire,
  managers_calendar, march, place_of, route_of, set_escalates, test_keys, travel,
}
import ./offices { Firm, Team, with_ann_away, with_firm, with_team }

with scenarios, Keys, keys.KeyChecks = test_keys()

// ## The managers' calendar

fn bad_days(query: Str = "") -> List<Text> {
  managers_calendar(query).days.map(shown => copy shown.day)
}

test "the calendar shows the days when a chain loops or runs out, and the requests at stake" {
  with_team(team => {
    Team { ann, bo, eve, .. } = team
    id = eve.asks(travel)
    expect bad_days() == []
    _ = (ann.goes_away(10, 14), ann.names(bo, last: 13), bo.goes_away(11, 11), bo.names(ann))
    expect bad_days() == [march(11), march(14)]

    calendar = admin().get("/calendar")
    expect calendar.json_at("days.0.gaps")
      == `[{"approver_id":2,"author_ids":[5],"kind_ids":[1],"from_amount":0.01,"reason":"loops","chain":[2,3,2]}]`
    expect calendar.text_at("days.1.gaps.0.reason") == "no_stand_in"
    expect calendar.json_at("days.1.request_ids") == "[{id}]"
    expect calendar.json_at("without_approver") == "[1,2,3,4]"
    expect place_of(id) == "ann"

    expect bad_days("from={march(11)}&days=3") == [march(11)]
    expect bad_days("from={march(12)}&days=3") == [march(14)]
  })
}

test "the calendar says from what amount, and can leave out larger requests" {
  with_team(team => {
    Team { ann, bo, eve, .. } = team
    _ = (ann.goes_away(2, 2), ann.names(bo, 300), eve.asks(travel, 300), eve.asks(travel, 1001))
    id = eve.asks(travel, 301)
    calendar = admin().get("/calendar")
    expect calendar.json_at("days.0.gaps.0.from_amount") == "300.01"
    expect calendar.json_at("days.0.request_ids") == "[{id}]"
    expect bad_days("amount=300") == [] and bad_days("amount=300.01") == [march(2)]
  })
}

test "the calendar follows a request to the approver whom a manager gave it" {
  with_team(team => {
    Team { bo, cy, .. } = team
    id = bo.asks(travel)
    _ = (assign(admin(), id, cy.id), cy.goes_away(7, 7))
    expect admin().get("/calendar").json_at("days")
      == `[{"day":"2027-03-07","gaps":[],"request_ids":[1]}]`
  })
}

test "the calendar is for managers, and for up to a year of days to come" {
  with_team(team => {
    expect team.ann.client.get("/calendar").status() == 403
    for query in ["from=2027-02-28", "days=0", "days=367", "from=9999-12-31&days=2"] {
      expect admin().get("/calendar?{query}").status() == 400
    }

    expect admin().get("/calendar?days=366").text_at("last_day") == "2028-02-29"
    expect bad_days("from=9999-12-31&days=1") == []
  })
}

test "the calendar shows a limit for one kind on just the days that it covers" {
  with_ann_away(team => {
    Team { ann, bo, eve, .. } = team
    _ = (ann.names(bo, 1000, last: 2), ann.names(bo, 100, travel, first: 2, last: 2))
    id = eve.asks(travel, 500)
    expect route_of(id) == "bo [ann bo] 1000.00 past []"

    gap = ShownGap {
      approver_id: ann.id,
      author_ids: [eve.id],
      kind_ids: [1, 2],
      from_amount: 1000.01,
      reason: "over_limit",
      chain: [ann.id],
    }

    expect managers_calendar().days == [
      ShownDay { day: march(1), gaps: [gap], request_ids: [] },
      ShownDay {
        day: march(2),
        gaps: [
          ShownGap { ..gap, kind_ids: [1], from_amount: 100.01 },
          ShownGap { ..gap, kind_ids: [2] },
        ],
        request_ids: [id],
      },
    ]

    move_clock(day)
    expect decide(bo.client, id, "approve").status() == 404
  })
}

// Each day with a gap for this author, with that gap and the day's requests.
fn trouble_for(author: Colleague, query: Str = "") -> List<(Text, ShownGap, List<Int>)> {
  managers_calendar(query).days.flat_map(shown => {
    shown.gaps
      .filter(gap => gap.author_ids.has(author.id))
      .map(gap => (copy shown.day, copy gap, copy shown.request_ids))
  })
}

test "the calendar shows only what would have nowhere to go after climbing" {
  with_firm(firm => {
    Firm { ann, bo, dee, eve, flo, .. } = firm
    _ = (ann.goes_away(1, 2), ann.names(bo, 500, last: 2), dee.goes_away(2, 3), flo.goes_away(2, 3))
    id = eve.asks(travel, 800)
    expect place_of(id) == "dee"

    tomorrow = ShownGap {
      approver_id: ann.id,
      author_ids: [eve.id],
      kind_ids: [1],
      from_amount: 500.01,
      reason: "over_limit",
      chain: [ann.id],
    }

    after = ShownGap { ..tomorrow, from_amount: 5000.01, reason: "no_stand_in", chain: [dee.id] }
    expect trouble_for(eve) == [(march(2), tomorrow, [id]), (march(3), after, [])]
    expect trouble_for(eve, "amount=5000") == [(march(2), tomorrow, [id])]
    expect bad_days() == [march(2), march(3)]
  })
}

// ## An approver's own calendar

// In this firm only Ann escalates, and the scene is also given Gil, whose approver is Cy. Ann, Dee
// and Cy are away tomorrow, when Bo stands in for Ann up to 500.
fn with_gaps_tomorrow(scene: fn(Firm, Colleague)) {
  with_firm(firm => {
    Firm { ann, bo, cy, dee, .. } = firm
    _ = (set_escalates(dee, false), ann.names(bo, 500, first: 2, last: 2))
    _ = (ann.goes_away(2, 2), dee.goes_away(2, 2), cy.goes_away(2, 2))
    scene(firm, hire("gil", 0, cy.id))
  })
}

fn only_tomorrow(gaps: List<ShownGap>, request_ids: List<Int> = []) -> List<ShownDay> {
  [ShownDay { day: march(2), gaps, request_ids }]
}

// The gap that an absent approver leaves by naming nobody.
fn bare_gap(author: Colleague, approver: Colleague) -> ShownGap {
  ShownGap {
    approver_id: approver.id,
    author_ids: [author.id],
    kind_ids: [1],
    from_amount: 0.01,
    reason: "no_stand_in",
    chain: [approver.id],
  }
}

fn Firm.eves_gap(self) -> ShownGap {
  ShownGap { ..bare_gap(@eve, @ann), from_amount: 500.01, reason: "over_limit" }
}

test "my calendar has the gaps of those whose line I'm on" {
  with_gaps_tomorrow((firm, gil) => {
    Firm { ann, bo, cy, dee, eve, flo } = firm
    expect ann.calendar().days == only_tomorrow([firm.eves_gap()])
    expect cy.calendar().days == only_tomorrow([bare_gap(gil, cy)])
    expect dee.calendar().days == only_tomorrow([bare_gap(ann, dee), firm.eves_gap()])
    for nobodys in [flo, bo, eve] {
      expect nobodys.client.get("/me/calendar").body
        == `{"first_day":"2027-03-01","last_day":"2027-05-29","days":[],"without_approver":[]}`
    }

    _ = set_escalates(ann, false)
    expect dee.calendar().days == only_tomorrow([bare_gap(ann, dee)])
  })
}

test "my calendar lists my people's requests that are at stake, and takes the same query" {
  with_gaps_tomorrow((firm, gil) => {
    Firm { ann, cy, eve, .. } = firm
    (large, _, gils) = (eve.asks(travel, 800), eve.asks(travel, 100), gil.asks(travel, 50))
    expect ann.calendar().days == only_tomorrow([firm.eves_gap()], [large])
    expect cy.calendar().days == only_tomorrow([bare_gap(gil, cy)], [gils])
    expect ann.calendar("amount=500").days == [] and ann.calendar("days=1").days == []
  })
}

test "my calendar shows a gap that's further up my people's line" {
  with_gaps_tomorrow((firm, _) => {
    Firm { ann, dee, flo, .. } = firm
    _ = ann.names(flo, 5000, first: 2, last: 2)
    expect ann.calendar().days == only_tomorrow([
      ShownGap { ..firm.eves_gap(), from_amount: 5000.01, reason: "no_stand_in", chain: [dee.id] },
    ])

    absence_id = dee.client.get("/absences").int_at("items.0.id")
    expect dee.client.delete("/absences/{absence_id}").status() == 204
    expect ann.calendar().days == [] and dee.calendar().days == []
  })
}

test "an assigned request is on the calendar of its new line, and not of its old one" {
  with_gaps_tomorrow((firm, gil) => {
    Firm { ann, cy, .. } = firm
    id = gil.asks(travel, 4000)
    expect assign(admin(), id, ann.id).status() == 200
    expect ann.calendar().days == only_tomorrow([firm.eves_gap()], [id])
    expect cy.calendar().days == only_tomorrow([bare_gap(gil, cy)])
  })
}

test "my calendar says which of my people have no approver" {
  with_gaps_tomorrow((firm, gil) => {
    expect change(firm.cy, `{"spending_limit":0}`).status() == 200
    expect firm.cy.calendar() == ShownCalendar { days: [], without_approver: [gil.id] }
    expect firm.ann.calendar().without_approver == []
  })
}

test "a manager's own calendar is like anyone's, and it refuses what the managers' does" {
  with_gaps_tomorrow((firm, gil) => {
    Firm { ann, cy, eve, .. } = firm
    _ = (change(cy, `{"role":"manager"}`), eve.asks(travel, 800))
    expect cy.calendar().days == only_tomorrow([bare_gap(gil, cy)])
    for query in ["from=2027-02-28", "days=0", "days=367", "from=9999-12-31&days=2", "amount=0"] {
      reply = cy.client.get("/me/calendar?{query}")
      expect reply.status() == 400 and reply.body == admin().get("/calendar?{query}").body
    }

    expect anonymous().get("/me/calendar").status() == 401
    expect ann.client.get("/calendar").status() == 403
  })
}

test "my calendar lists a request from further down only once I may see it" {
  with_gaps_tomorrow((firm, _) => {
    Firm { ann, dee, eve, .. } = firm
    (id, gaps) = (eve.asks(travel, 800), [bare_gap(ann, dee), firm.eves_gap()])
    expect dee.client.get("/requests/{id}").status() == 404
    expect dee.calendar().days == only_tomorrow(gaps)

    _ = change(dee, `{"role":"manager"}`)
    expect dee.calendar().days == only_tomorrow(gaps, [id])

    _ = (change(dee, `{"role":"employee"}`), ann.goes_away(1, 1))
    expect place_of(id) == "dee"
    expect dee.calendar().days == only_tomorrow(gaps, [id])
    expect ann.calendar().days.map(shown => copy shown.request_ids) == [[id]]
  })
}

test "a request stays on my calendar after its author has left" {
  with_gaps_tomorrow((firm, _) => {
    id = firm.eve.asks(travel, 800)
    _ = change(firm.eve, `{"has_left":true}`)
    expect firm.ann.calendar().days == only_tomorrow([], [id])
  })
}

fn ShownCalendar.authors_and_kinds(self) -> List<(List<Int>, List<Int>)> {
  @days.flat_map(shown => shown.gaps.map(gap => (copy gap.author_ids, copy gap.kind_ids)))
}

// Ann and Dee escalate to each other, so Dee is in Ann's team, but isn't one of her own people. Eve
// is covered up to 500 for both kinds, and Dee only for travel.
test "where a line loops, my calendar leaves me out of a gap, and merges none" {
  with_firm(firm => {
    Firm { ann, bo, dee, eve, .. } = firm
    dee.escalates_to(ann)
    _ = (ann.goes_away(2, 2), ann.names(bo, 500), ann.names(bo, 100, add_kind("software")))
    _ = (dee.goes_away(2, 2), dee.names(bo, 500))
    expect managers_calendar().authors_and_kinds()
      == [([dee.id, eve.id], [1]), ([dee.id], [2]), ([eve.id], [2]), ([ann.id], [1, 2])]
    expect dee.calendar().authors_and_kinds()
      == [([eve.id], [1]), ([eve.id], [2]), ([ann.id], [1, 2])]
  })
}

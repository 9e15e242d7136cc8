// Whom a request goes to, and why it's an exception if there's nobody.
import keys
import server/scenarios
import ./helpers {
  add_kind, admin, assign, change, decide, hire, managers_calendar, place_of, route_of,
  set_escalates, software, test_keys, travel,
}
import ./offices { Firm, Team, with_ann_away, with_firm, with_team }

with scenarios, Keys, keys.KeyChecks = test_keys()

// ## Chains of stand-ins

test "a request follows the chain to someone present, with the tightest limit" {
  with_team(team => {
    Team { ann, bo, cy, eve } = team
    _ = (ann.goes_away(), bo.goes_away(), ann.names(bo, 300), bo.names(cy, 800))

    id = eve.asks(travel, 300)
    expect eve.client.get("/requests/{id}").json_at("place")
      == `{"status":"waiting","holder_id":4,"chain":[2,3,4],"chain_limit":300.00,"reason":null,"passed_over":[]}`
    expect cy.client.get("/inbox").int_at("items.0.id") == id
    expect ann.client.get("/inbox").int_at("items.size") == 0
    expect admin().get("/exceptions").int_at("items.size") == 0

    too_much = eve.asks(travel, 301)
    expect place_of(too_much) == "over_limit"
    expect admin().get("/exceptions").int_at("items.0.id") == too_much
    expect cy.client.get("/inbox").int_at("items.size") == 1
  })
}

test "a stand-in for one kind is preferred, then the lower limit, then the newer" {
  with_team(team => {
    Team { ann, bo, cy, eve } = team
    (di, _) = (hire("di"), add_kind("software"))
    _ = (ann.goes_away(), ann.names(bo, 900, travel), ann.names(cy, 50), ann.names(di, 500))
    expect place_of(eve.asks(travel, 10)) == "bo"
    expect place_of(eve.asks(software, 10)) == "cy"
    expect place_of(eve.asks(software, 51)) == "di"
    _ = ann.names(bo, 500)
    expect place_of(eve.asks(software, 51)) == "bo"
  })
}

test "a request is an exception if its author is the stand-in, or has no approver" {
  with_team(team => {
    Team { ann, bo, eve, .. } = team
    _ = (ann.goes_away(), ann.names(eve))
    expect place_of(eve.asks(travel)) == "reaches_author"
    expect eve.client.get("/inbox").int_at("items.size") == 0
    expect place_of(bo.asks(travel)) == "no_approver"
  })
}

// ## A limit for one kind

test "a limit for one kind binds at once, and until it's deleted" {
  with_ann_away(team => {
    Team { ann, bo, eve, .. } = team
    _ = ann.names(bo, 1000)
    id = eve.asks(travel, 500)
    expect route_of(id) == "bo [ann bo] 1000.00 past []"

    for_travel = ann.names(bo, 100, travel)
    expect route_of(id) == "over_limit [ann] null past []"
    expect decide(bo.client, id, "approve").status() == 404
    expect route_of(eve.asks(travel, 100)) == "bo [ann bo] 100.00 past []"
    expect route_of(eve.asks(travel, 100.01)) == "over_limit [ann] null past []"
    expect route_of(eve.asks(software, 500)) == "bo [ann bo] 1000.00 past []"

    expect ann.client.delete("/stand-ins/{for_travel}").status() == 204
    expect route_of(id) == "bo [ann bo] 1000.00 past []"
  })
}

test "a limit for one kind leaves the entries for other stand-ins" {
  with_ann_away(team => {
    Team { ann, bo, cy, eve } = team
    _ = (ann.names(bo, 1000), ann.names(bo, 10, travel), ann.names(cy, 1500))
    expect route_of(eve.asks(travel, 50)) == "cy [ann cy] 1500.00 past []"
    expect route_of(eve.asks(software, 50)) == "bo [ann bo] 1000.00 past []"
  })
}

test "any of several entries for one stand-in and kind may carry a request" {
  with_ann_away(team => {
    Team { ann, bo, eve, .. } = team
    _ = (ann.names(bo, 200), ann.names(bo, 100, travel), ann.names(bo, 800, travel))
    id = eve.asks(travel, 500)
    expect route_of(id) == "bo [ann bo] 800.00 past []"
    expect decide(bo.client, id, "approve").status() == 200
  })
}

test "a limit for one kind binds at each step, but only the person who gave it" {
  with_ann_away(team => {
    Team { ann, bo, cy, eve } = team
    _ = (bo.goes_away(1, 2), ann.names(bo, 1000), ann.names(cy, 100, travel), bo.names(cy, 900))
    (id, approved_id) = (eve.asks(travel, 500), eve.asks(travel, 500))
    expect route_of(id) == "cy [ann bo cy] 900.00 past []"
    expect decide(cy.client, approved_id, "approve").status() == 200

    _ = bo.names(cy, 300, travel)
    expect route_of(id) == "over_limit [ann bo] null past []"
    expect route_of(approved_id) == "approved [ann bo cy] 900.00 past []"
  })
}

test "assigning doesn't get round a limit for one kind" {
  with_ann_away(team => {
    Team { bo, cy, eve, .. } = team
    _ = (bo.goes_away(), bo.names(cy, 100, travel), bo.names(cy, 1000))
    expect assign(admin(), eve.asks(travel, 101), bo.id).text_at("code") == "still_stuck"
    expect assign(admin(), eve.asks(travel, 100), bo.id).json_at("place.chain_limit") == "100.00"
  })
}

// ## Climbing the line

test "a request climbs to the first limit that covers it, for as long as people escalate" {
  with_firm(firm => {
    Firm { dee, eve, .. } = firm
    expect route_of(eve.asks(travel, 5000)) == "ann [ann] 5000.00 past []"
    (for_dee, for_flo) = (eve.asks(travel, 5000.01), eve.asks(travel, 30_000))
    expect route_of(for_dee) == "dee [dee] 25000.00 past [ann]"
    expect route_of(for_flo) == "flo [flo] 100000.00 past [ann dee]"
    expect route_of(eve.asks(travel, 100_000.01)) == "over_limit [ann] null past []"

    expect dee.client.patch("/employees/{dee.id}", `{"escalates":false}`).status() == 403
    expect set_escalates(dee, false).status() == 200
    expect route_of(for_flo) == "over_limit [ann] null past []"
    expect route_of(for_dee) == "dee [dee] 25000.00 past [ann]"
  })
}

test "someone who was passed over sees the request but can't decide it, until it comes back down" {
  with_firm(firm => {
    Firm { ann, bo, dee, eve, flo, .. } = firm
    ann_is_away = ann.goes_away(1, 1)
    _ = ann.names(bo, 500)
    (small, large) = (eve.asks(travel, 500), eve.asks(travel, 800))
    expect route_of(small) == "bo [ann bo] 500.00 past []"
    expect route_of(large) == "dee [dee] 25000.00 past [ann]"
    expect ann.client.get("/requests/{large}").status() == 200
    for decision in ["approve", "reject", "withdraw"] {
      expect decide(ann.client, large, decision).status() == 403
    }

    expect bo.client.get("/requests/{large}").status() == 404
    expect flo.client.get("/requests/{large}").status() == 404

    expect ann.client.delete("/absences/{ann_is_away}").status() == 204
    for id in [small, large] { expect route_of(id) == "ann [ann] 5000.00 past []" }
    expect decide(dee.client, large, "approve").status() == 404
  })
}

test "stand-ins act up the line too, and a closed request keeps whom it passed over" {
  with_firm(firm => {
    Firm { ann, bo, cy, dee, eve, .. } = firm
    ann_is_away = ann.goes_away(1, 1)
    _ = (dee.goes_away(1, 1), ann.names(bo, 500), dee.names(cy, 10_000))
    (small, large) = (eve.asks(travel, 800), eve.asks(travel, 3000.01))
    expect route_of(small) == "cy [dee cy] 3000.00 past [ann]"
    expect route_of(large) == "flo [flo] 100000.00 past [ann dee]"

    expect decide(cy.client, small, "approve").status() == 200
    expect ann.client.delete("/absences/{ann_is_away}").status() == 204
    expect route_of(large) == "ann [ann] 5000.00 past []"
    expect route_of(small) == "approved [dee cy] 3000.00 past [ann]"
    expect ann.client.get("/requests/{small}").status() == 200
  })
}

test "a line goes on past someone who has left, and not to their stand-ins" {
  with_firm(firm => {
    Firm { ann, bo, dee, eve, .. } = firm
    if each(false, true) { _ = (ann.goes_away(), ann.names(bo)) }
    expect change(ann, `{"has_left":true}`).status() == 200
    (id, approved_id) = (eve.asks(travel, 50), eve.asks(travel, 50))
    expect route_of(id) == "dee [dee] 25000.00 past [ann]"
    expect decide(dee.client, approved_id, "approve").status() == 200
    expect not managers_calendar().without_approver.has(eve.id)

    expect set_escalates(ann, false).status() == 200
    expect route_of(id) == "no_approver [] null past []"
    expect managers_calendar().without_approver.has(eve.id)
  })
}

test "a line that loops ends before the author, or before anyone who is on it" {
  with_firm(firm => {
    Firm { ann, dee, eve, flo, .. } = firm
    flo.escalates_to(ann)
    expect route_of(eve.asks(travel, 100_000.01)) == "over_limit [ann] null past []"
    expect route_of(flo.asks(travel, 30_000)) == "over_limit [ann] null past []"

    _ = flo.goes_away(1, 1)
    id = dee.asks(travel, 50)
    expect route_of(id) == "ann [ann] 5000.00 past [flo]"
    _ = ann.goes_away(1, 1)
    expect route_of(id) == "no_stand_in [flo] null past []"
  })
}

test "assigning starts a new line" {
  with_firm(firm => {
    Firm { ann, bo, cy, dee, flo, .. } = firm
    bo.escalates_to(ann)
    flo_is_away = flo.goes_away(1, 1)
    (id, approved_id) = (dee.asks(travel, 4000), dee.asks(travel, 4000))
    expect place_of(id) == "no_stand_in"
    refused = assign(admin(), id, cy.id)
    expect refused.status() == 409 and refused.text_at("code") == "still_stuck"
    expect assign(admin(), id, bo.id).status() == 200
    expect route_of(id) == "ann [ann] 5000.00 past [bo]"
    expect assign(admin(), approved_id, bo.id).status() == 200
    expect decide(ann.client, approved_id, "approve").status() == 200

    _ = ann.goes_away(1, 1)
    expect flo.client.delete("/absences/{flo_is_away}").status() == 204
    expect route_of(id) == "no_stand_in [ann] null past [bo]"
  })
}

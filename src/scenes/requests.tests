// Making requests, deciding them, and handing out exceptions.
import keys
import server/scenarios { day, move_clock }
import /src/main { with_server }
import ./helpers { add_kind, admin, assign, decide, hire, place_of, purchase, test_keys, travel }
import ./offices { Team, with_team }

with scenarios, Keys, keys.KeyChecks = test_keys()

// ## Kinds of request

test "managers add each kind once, and everyone can list them" {
  with_server(() => {
    (ann, id) = (hire("ann"), add_kind("travel"))
    expect ann.client.get("/kinds").int_at("items.0.id") == id
    expect ann.client.post("/kinds", `{"name":"toys"}`).status() == 403
    expect admin().post("/kinds", `{"name":"travel"}`).status() == 409
    expect admin().post("/kinds", `{"name":"Travel"}`).status() == 201
  })
}

// ## Requests

test "a request is seen by its author, its chain and managers" {
  with_team(team => {
    Team { ann, bo, cy, eve } = team
    _ = (ann.goes_away(), ann.names(bo))
    id = eve.asks(travel)
    for client in [eve.client, ann.client, bo.client, admin()] {
      expect client.get("/requests?status=waiting&author_id={eve.id}").int_at("items.0.id") == id
    }

    expect admin().get("/requests?status=exception").int_at("items.size") == 0
    expect admin().get("/requests?author_id={ann.id}").int_at("items.size") == 0
    expect cy.client.get("/requests/{id}").status() == 404
    expect cy.client.get("/requests").int_at("items.size") == 0
    expect cy.client.get("/exceptions").status() == 403
  })
}

test "a request needs a real kind and an amount above zero" {
  with_team(team => {
    expect team.eve.client.post("/requests", purchase(99, 1)).status() == 400
    expect team.eve.client.post("/requests", purchase(travel, 0)).status() == 400
  })
}

test "a retry doesn't make a second request, even if a reply is lost" {
  with_team(team => {
    eve = team.eve.client.with_header("idempotency-key", "k")
    _ = simulate(only: [:lost_reply], () => eve.post("/requests", purchase(travel, 5)))
    expect eve.post("/requests", purchase(travel, 5)).status() == 201
    expect team.ann.client.get("/inbox").int_at("items.size") == 1
  })
}

// ## Decisions

test "only the holder decides, and the decision is final" {
  with_team(team => {
    Team { ann, bo, cy, eve } = team
    ann_is_away = ann.goes_away()
    _ = ann.names(bo, 300)
    (id, other_id) = (eve.asks(travel), eve.asks(travel))
    for decision in ["approve", "reject"] {
      for client in [eve.client, ann.client, admin()] {
        expect decide(client, id, decision).status() == 403
      }

      expect decide(cy.client, id, decision).status() == 404
    }

    approved = bo.client.post("/requests/{id}/decision", `{"decision":"approve","note":"Have fun"}`)
    expect approved.int_at("closed_by") == bo.id and approved.text_at("note") == "Have fun"
    expect decide(bo.client, other_id, "reject").status() == 200
    expect decide(bo.client, id, "reject").status() == 409
    expect decide(eve.client, id, "withdraw").status() == 409

    expect ann.client.delete("/absences/{ann_is_away}").status() == 204
    expect ann.client.get("/requests/{id}").json_at("place")
      == `{"status":"approved","holder_id":null,"chain":[2,3],"chain_limit":300.00,"reason":null,"passed_over":[]}`
    expect place_of(other_id) == "rejected"
  })
}

test "only the author withdraws, and a manager can reject an exception but not approve it" {
  with_team(team => {
    Team { ann, eve, .. } = team
    (id, exception_id) = (eve.asks(travel), eve.asks(travel, 5000))
    expect decide(ann.client, id, "withdraw").status() == 403
    expect decide(admin(), id, "withdraw").status() == 403
    expect decide(eve.client, id, "withdraw").text_at("place.status") == "withdrawn"

    expect decide(ann.client, exception_id, "approve").status() == 403
    expect decide(ann.client, exception_id, "reject").status() == 403
    expect decide(admin(), exception_id, "approve").status() == 403
    expect decide(admin(), exception_id, "reject").text_at("place.status") == "rejected"
  })
}

test "yesterday's stand-in can't approve, even before the midnight job has run" {
  with_team(team => {
    Team { ann, bo, eve, .. } = team
    _ = (ann.goes_away(1, 1), ann.names(bo))
    id = eve.asks(travel)
    move_clock(day)
    expect place_of(id) == "bo"
    expect decide(bo.client, id, "approve").status() == 404
    expect decide(ann.client, id, "approve").status() == 200
  })
}

// ## The exception queue

test "an exception stays with the approver whom a manager gives it, and follows their stand-ins" {
  with_team(team => {
    Team { ann, bo, cy, eve } = team
    ann_is_away = ann.goes_away()
    id = eve.asks(travel)
    expect assign(ann.client, id, bo.id).status() == 403
    expect assign(admin(), id, bo.id).int_at("place.holder_id") == bo.id
    expect assign(admin(), id, cy.id).text_at("code") == "not_an_exception"
    expect admin().get("/exceptions").int_at("items.size") == 0

    expect ann.client.delete("/absences/{ann_is_away}").status() == 204 and place_of(id) == "bo"
    _ = (bo.goes_away(), bo.names(cy))
    expect decide(cy.client, id, "approve").json_at("place.chain") == "[3,4]"
  })
}

test "assigning gets round no rule" {
  with_team(team => {
    Team { ann, bo, cy, eve } = team
    (meg, junior) = (hire("meg", role: "manager"), hire("junior", limit: 99))
    _ = (ann.goes_away(), bo.goes_away(), bo.names(eve))
    id = eve.asks(travel, 100)
    expect assign(admin(), id, eve.id).text_at("code") == "own_approver"
    expect assign(admin(), id, 99).status() == 400
    expect assign(admin(), id, junior.id).text_at("code") == "still_stuck"
    expect assign(admin(), id, bo.id).text_at("code") == "still_stuck"
    expect admin().get("/requests/{id}").json_at("assigned_approver_id") == "null"
    expect assign(meg.client, id, meg.id).status() == 200 and place_of(id) == "meg"

    megs_own = meg.asks(travel)
    expect assign(meg.client, megs_own, cy.id).text_at("code") == "own_request"
    expect assign(admin(), megs_own, cy.id).status() == 200
  })
}

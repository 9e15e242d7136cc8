// These tests run the real server beside an empty database, on a simulated network and clock. The
// clock starts on Monday 2027-03-01, just after 09:00 UTC.
import json
import sql
import server/db { Schema }
import server/scenarios { Reply, anonymous, day, move_clock }
import server/test_db
import ./scenes/helpers {
  add_kind, admin, ask_for_token, assign, change, decide, hire, march, naming, period, place_of,
  purchase, test_keys, travel, with_token,
}
import ./scenes/offices { Team, with_team }

with scenarios, Keys, KeyChecks = test_keys()

// The server starts on the tables that these migrations make, with these rows in them, and runs any
// later migrations itself.
pub fn with_database(steps: [db.Step], inserts: [Sql], scene: fn()) {
  test_db.run(main, steps, inserts: inserts, scene)
}

pub fn with_rows(rows: Sql, scene: fn()) { with_database(database.Migrations.steps, [rows], scene) }

pub fn with_server(scene: fn()) { with_database(database.Migrations.steps, [], scene) }

// ## Employees

test "the admin's token signs in the first manager, and no other token works" {
  with_server(() => {
    expect admin().get("/me").text_at("role") == "manager"
    expect anonymous().get("/me").status() == 401
    expect with_token("stranger", "a guess at the admin's token").get("/me").status() == 401
  })
}

test "only managers add and change employees, and an employee can't hand out tokens" {
  with_server(() => {
    (ann, meg) = (hire("ann"), hire("meg", role: "manager"))
    expect ann.client.get("/employees").int_at("items.size") == 3
    expect ann.client.post("/employees", `{"name":"x","role":"manager","spending_limit":1}`)
        .status()
      == 403
    expect ann.client.patch("/employees/{ann.id}", `{"spending_limit":9999}`).status() == 403
    expect ask_for_token(ann.client, meg.id).status() == 403

    expect meg.client.patch("/employees/{ann.id}", `{"spending_limit":12.5}`).status() == 200
    expect ann.client.get("/me").json_at("spending_limit") == "12.50"
    expect change(meg, `{"role":"employee"}`).status() == 200
    expect meg.client.patch("/employees/{ann.id}", `{"spending_limit":1}`).status() == 403
  })
}

fn stored_tokens() -> List<List<Text?>> {
  test_db.rows("select token_hash::text from employee order by id")
}

test "only ADMIN_TOKEN itself is given tokens" {
  with_server(() => {
    cy = hire("cy")
    mia = hire("mia", approver_id: cy.id, role: "manager")
    before = stored_tokens()
    for id in [cy.id, access.admin_id, mia.id, 99] {
      expect ask_for_token(mia.client, id).status() == 403
      expect ask_for_token(cy.client, id).status() == 403
    }

    expect stored_tokens() == before
    expect cy.client.get("/me").status() == 200 and mia.client.get("/me").status() == 200

    reply = ask_for_token(admin(), access.admin_id)
    expect reply.status() == 201
    first = with_token("employee 1", reply.text_at("token"))
    expect ask_for_token(first, each(cy.id, access.admin_id)).status() == 403
    expect first.get("/me").int_at("id") == access.admin_id and cy.client.get("/me").status() == 200
    expect ask_for_token(admin(), 99).status() == 404
  })
}

test "a token ends when it's replaced, or when its owner leaves" {
  with_server(() => {
    (ann, bo) = (hire("ann"), hire("bo"))
    expect ask_for_token(admin(), ann.id).status() == 201
    expect change(bo, `{"has_left":true}`).status() == 200
    expect ann.client.get("/me").status() == 401 and bo.client.get("/me").status() == 401
    expect admin().patch("/employees/1", `{"has_left":true}`).status() == 409
    expect admin().patch("/employees/1", `{"role":"employee"}`).status() == 409
  })
}

test "leaving ends a token for good, and no other change does" {
  with_server(() => {
    (bo, mia) = (hire("bo"), hire("mia", role: "manager"))
    path = "/employees/{bo.id}"
    expect mia.client.patch(path, `{"has_left":true}`).status() == 200
    refused = ask_for_token(admin(), bo.id)
    expect refused.status() == 409 and refused.text_at("code") == "has_left"
    expect ask_for_token(mia.client, bo.id).status() == 403
    expect mia.client.patch(path, `{"has_left":false}`).status() == 200
    expect bo.client.get("/me").status() == 401

    reply = ask_for_token(admin(), bo.id)
    expect reply.status() == 201
    renewed = with_token("bo again", reply.text_at("token"))
    for body in [
      `{"spending_limit":5}`,
      `{"has_left":false}`,
      `{"name":"Bo","role":"manager","approver_id":1}`,
      `{"role":"employee"}`,
    ] {
      expect mia.client.patch(path, body).status() == 200
      expect renewed.get("/me").status() == 200 and bo.client.get("/me").status() == 401
    }

    // A dismissal that's refused ends nothing.
    expect mia.client.patch(path, `{"has_left":true,"approver_id":99}`).status() == 400
    expect renewed.get("/me").status() == 200
  })
}

test "an approver is another current employee, and a limit is whole cents" {
  with_server(() => {
    (ann, bo) = (hire("ann"), hire("bo"))
    expect change(ann, `{"approver_id":2}`).text_at("code") == "own_approver"
    expect change(ann, `{"approver_id":99}`).text_at("field") == "approver_id"
    expect change(ann, `{"approver_id":3}`).int_at("approver_id") == bo.id
    expect change(bo, `{"has_left":true}`).status() == 200
    expect change(ann, `{"name":"Ann"}`).status() == 200
    expect change(ann, `{"approver_id":null}`).json_at("approver_id") == "null"
    expect change(ann, `{"approver_id":3}`).status() == 400

    for limit in ["-1", "0.001", "1000000000000"] {
      expect change(ann, "\{\"spending_limit\":{limit}}").status() == 400
    }
  })
}

test "nobody escalates until a manager says so, and everyone can see who does" {
  with_server(() => {
    ann = hire("ann")
    expect ann.client.patch("/employees/{ann.id}", `{"escalates":true}`).status() == 403
    expect ann.client.get("/me").json_at("escalates") == "false"
    expect change(ann, `{"escalates":true}`).json_at("escalates") == "true"
    expect change(ann, `{"name":"Ann"}`).json_at("escalates") == "true"
    expect change(ann, each(`{"escalates":null}`, `{"escalates":"no"}`)).status() == 400

    bo = `{"name":"bo","role":"employee","spending_limit":1,"escalates":true}`
    expect admin().post("/employees", bo).json_at("escalates") == "true"
    expect ann.client.get("/employees").json_at("items.2.escalates") == "true"
  })
}

// ## Kinds of request

test "managers add each kind once, and everyone can list them" {
  with_server(() => {
    (ann, id) = (hire("ann"), add_kind("travel"))
    expect ann.client.get("/kinds").int_at("items.0.id") == id
    expect ann.client.post("/kinds", `{"name":"toys"}`).status() == 403
    expect admin().post("/kinds", `{"name":"travel"}`).status() == 409
  })
}

// ## Absences

test "an absence is kept by its employee or a manager, and hidden from colleagues" {
  with_server(() => {
    (ann, bo) = (hire("ann"), hire("bo"))
    id = ann.goes_away()
    for_ann = period(8, 9).put("employee_id", ann.id).finish()
    expect bo.client.post("/absences", for_ann).status() == 403
    expect bo.client.put("/absences/{id}", period(2, 3).finish()).status() == 404
    expect bo.client.delete("/absences/{id}").status() == 404
    expect bo.client.get("/absences?employee_id={ann.id}").int_at("items.size") == 0

    expect admin().post("/absences", for_ann).status() == 201
    expect admin().get("/absences?employee_id={ann.id}").int_at("items.size") == 2
    expect admin().get("/absences?employee_id={bo.id}").int_at("items.size") == 0
    expect ann.client.put("/absences/{id}", period(10, 11).finish()).status() == 200
    expect ann.client.get("/absences").text_at("items.1.last_day") == march(11)
    expect ann.client.delete("/absences/{id}").status() == 204
    expect ann.client.get("/absences").int_at("items.size") == 1
  })
}

test "an absence runs forwards, on real days that aren't over" {
  with_server(() => {
    ann = hire("ann")
    expect ann.client.post("/absences", period(3, 2).finish()).text_at("code") == "backwards"
    for (first_day, last_day, status) in [
      ("2027-02-01", "2027-02-28", 400),
      ("2027-02-29", "2027-03-01", 400),
      ("0000-01-01", "2027-03-01", 400),
      ("2027-02-01", "2027-03-01", 201),
      ("0001-01-01", "9999-12-31", 201),
    ] {
      body = json.object().put("first_day", first_day).put("last_day", last_day).finish()
      expect ann.client.post("/absences", body).status() == status
    }

    expect ann.client.get("/absences").text_at("items.0.last_day") == "9999-12-31"
  })
}

// ## Stand-ins

test "a stand-in sees that they've been named, but can't name themselves or remove it" {
  with_server(() => {
    (ann, bo, cy) = (hire("ann"), hire("bo"), hire("cy"))
    id = ann.names(bo)
    expect bo.client.get("/stand-ins").int_at("items.0.employee_id") == ann.id
    expect cy.client.get("/stand-ins").int_at("items.size") == 0
    expect bo.client.delete("/stand-ins/{id}").status() == 404

    cy_for_ann = naming(cy.id).put("employee_id", ann.id).finish()
    expect cy.client.post("/stand-ins", cy_for_ann).status() == 403
    expect admin().post("/stand-ins", cy_for_ann).status() == 201
    expect ann.client.delete("/stand-ins/{id}").status() == 204
    expect admin().get("/stand-ins?employee_id={ann.id}").int_at("items.0.stand_in_id") == cy.id
    expect admin().get("/stand-ins?employee_id={cy.id}").int_at("items.size") == 0
  })
}

test "a stand-in is another current employee, with a limit, a real kind and real days" {
  with_server(() => {
    (ann, bo, cy) = (hire("ann"), hire("bo"), hire("cy"))
    expect change(cy, `{"has_left":true}`).status() == 200
    for body in [
      naming(ann.id).finish(),
      naming(cy.id).finish(),
      naming(99).finish(),
      naming(bo.id, limit: 0).finish(),
      naming(bo.id, kind_id: 99).finish(),
      naming(bo.id, first: 3, last: 2).finish(),
      period(1, 2).put("stand_in_id", bo.id).finish(),
    ] {
      expect ann.client.post("/stand-ins", body).status() == 400
    }
  })
}

// ## Requests

test "a request is seen by its author, its chain and managers" {
  with_team(team => {
    Team { ann, bo, cy, eve } = team
    _ = (ann.goes_away(), ann.names(bo))
    id = eve.asks(travel)
    for client in [eve.client, ann.client, bo.client, admin()] {
      expect client.get("/requests?status=waiting&author_id={eve.id}").int_at("items.0.id") == id
    }

    expect admin().get("/requests?status=exception").int_at("items.size") == 0
    expect admin().get("/requests?author_id={ann.id}").int_at("items.size") == 0
    expect cy.client.get("/requests/{id}").status() == 404
    expect cy.client.get("/requests").int_at("items.size") == 0
    expect cy.client.get("/exceptions").status() == 403
  })
}

test "a request needs a real kind and an amount above zero" {
  with_team(team => {
    expect team.eve.client.post("/requests", purchase(99, 1)).status() == 400
    expect team.eve.client.post("/requests", purchase(travel, 0)).status() == 400
  })
}

test "a retry doesn't make a second request, even if a reply is lost" {
  with_team(team => {
    eve = team.eve.client.with_header("idempotency-key", "k")
    _ = simulate(only: [:lost_reply], () => eve.post("/requests", purchase(travel, 5)))
    expect eve.post("/requests", purchase(travel, 5)).status() == 201
    expect team.ann.client.get("/inbox").int_at("items.size") == 1
  })
}

// ## Blank text

// Sends it as a new employee's name, a patched name, a kind's name and a description.
fn send_text(team: Team, text: Str) -> List<(Text, Reply)> {
  employee = json.object().put("name", text).put("role", "employee").put("spending_limit", 1)
  name = json.object().put("name", text).finish()
  request = json.object().put("kind_id", travel).put("amount", 5).put("description", text)
  [
    ("name", admin().post("/employees", employee.finish())),
    ("name", change(team.bo, name)),
    ("name", admin().post("/kinds", name)),
    ("description", team.eve.client.post("/requests", request.finish())),
  ]
}

fn stored_texts() -> List<List<Text?>> {
  test_db.rows("""
    select name from employee union all select name from kind
    union all select description from request order by 1
    """)
}

fn expect_text_refused(team: Team, text: Str) {
  before = stored_texts()
  for (field, reply) in send_text(team, text) {
    expect reply.status() == 400 and reply.text_at("field") == field
  }

  expect stored_texts() == before
}

fn expect_text_kept(team: Team, text: Str) {
  for (field, reply) in send_text(team, text) {
    expect reply.status() < 300 and reply.text_at(field) == text
  }
}

test "a name or a description can't be blank, and keeps the spaces around it" {
  with_team(team => {
    for blank in ["", " ", "\t\n", "\u{A0}"] { expect_text_refused(team, blank) }
    expect_text_kept(team, " a ")
  })
}

// Unicode's White_Space, and characters that aren't, though some libraries take them for it.
const white_space: Str = "\t\n\u{B}\u{C}\r \u{85}\u{A0}\u{1680}\u{2000}\u{2001}\u{2002}\u{2003}\u{2004}\u{2005}\u{2006}\u{2007}\u{2008}\u{2009}\u{200A}\u{2028}\u{2029}\u{202F}\u{205F}\u{3000}"

const near_misses: Str =
  "a\u{1C}\u{1F}\u{AD}\u{180E}\u{200B}\u{200C}\u{200D}\u{2060}\u{2800}\u{FEFF}"

test "text is refused as blank exactly if each of its characters is white space" {
  with_team(team => {
    expect_text_refused(team, white_space)
    for space in white_space.chars { expect_text_refused(team, "{space}") }
    for other in near_misses.chars {
      expect_text_kept(team, "{other}")
      expect_text_kept(team, "{white_space}{other}{white_space}")
    }
  })
}

// ## Decisions

test "only the holder decides, and the decision is final" {
  with_team(team => {
    Team { ann, bo, cy, eve } = team
    ann_is_away = ann.goes_away()
    _ = ann.names(bo, 300)
    (id, other_id) = (eve.asks(travel), eve.asks(travel))
    for decision in ["approve", "reject"] {
      for client in [eve.client, ann.client, admin()] {
        expect decide(client, id, decision).status() == 403
      }

      expect decide(cy.client, id, decision).status() == 404
    }

    approved = bo.client.post("/requests/{id}/decision", `{"decision":"approve","note":"Have fun"}`)
    expect approved.int_at("closed_by") == bo.id and approved.text_at("note") == "Have fun"
    expect decide(bo.client, other_id, "reject").status() == 200
    expect decide(bo.client, id, "reject").status() == 409
    expect decide(eve.client, id, "withdraw").status() == 409

    expect ann.client.delete("/absences/{ann_is_away}").status() == 204
    expect ann.client.get("/requests/{id}").json_at("place")
      == `{"status":"approved","holder_id":null,"chain":[2,3],"chain_limit":300.00,"reason":null,"passed_over":[]}`
    expect place_of(other_id) == "rejected"
  })
}

test "only the author withdraws, and a manager can reject an exception but not approve it" {
  with_team(team => {
    Team { ann, eve, .. } = team
    (id, exception_id) = (eve.asks(travel), eve.asks(travel, 5000))
    expect decide(ann.client, id, "withdraw").status() == 403
    expect decide(admin(), id, "withdraw").status() == 403
    expect decide(eve.client, id, "withdraw").text_at("place.status") == "withdrawn"

    expect decide(ann.client, exception_id, "approve").status() == 403
    expect decide(ann.client, exception_id, "reject").status() == 403
    expect decide(admin(), exception_id, "approve").status() == 403
    expect decide(admin(), exception_id, "reject").text_at("place.status") == "rejected"
  })
}

test "yesterday's stand-in can't approve, even before the midnight job has run" {
  with_team(team => {
    Team { ann, bo, eve, .. } = team
    _ = (ann.goes_away(1, 1), ann.names(bo))
    id = eve.asks(travel)
    move_clock(day)
    expect place_of(id) == "bo"
    expect decide(bo.client, id, "approve").status() == 404
    expect decide(ann.client, id, "approve").status() == 200
  })
}

// ## The exception queue

test "an exception stays with the approver whom a manager gives it, and follows their stand-ins" {
  with_team(team => {
    Team { ann, bo, cy, eve } = team
    ann_is_away = ann.goes_away()
    id = eve.asks(travel)
    expect assign(ann.client, id, bo.id).status() == 403
    expect assign(admin(), id, bo.id).int_at("place.holder_id") == bo.id
    expect assign(admin(), id, cy.id).text_at("code") == "not_an_exception"
    expect admin().get("/exceptions").int_at("items.size") == 0

    expect ann.client.delete("/absences/{ann_is_away}").status() == 204 and place_of(id) == "bo"
    _ = (bo.goes_away(), bo.names(cy))
    expect decide(cy.client, id, "approve").json_at("place.chain") == "[3,4]"
  })
}

test "assigning gets round no rule" {
  with_team(team => {
    Team { ann, bo, cy, eve } = team
    (meg, junior) = (hire("meg", role: "manager"), hire("junior", limit: 99))
    _ = (ann.goes_away(), bo.goes_away(), bo.names(eve))
    id = eve.asks(travel, 100)
    expect assign(admin(), id, eve.id).text_at("code") == "own_approver"
    expect assign(admin(), id, 99).status() == 400
    expect assign(admin(), id, junior.id).text_at("code") == "still_stuck"
    expect assign(admin(), id, bo.id).text_at("code") == "still_stuck"
    expect admin().get("/requests/{id}").json_at("assigned_approver_id") == "null"
    expect assign(meg.client, id, meg.id).status() == 200 and place_of(id) == "meg"

    megs_own = meg.asks(travel)
    expect assign(meg.client, megs_own, cy.id).text_at("code") == "own_request"
    expect assign(admin(), megs_own, cy.id).status() == 200
  })
}

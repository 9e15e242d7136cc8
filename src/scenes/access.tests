// Who may call each route, and what a colleague can't find out.
import json
import keys
import server/access_test { Customer }
import server/scenarios { anonymous }
import server/test_db
import server/two_worlds
import /src/main { with_server }
import ./helpers {
  add_kind, admin, assign, change, decide, hire, purchase, set_escalates, test_keys, travel,
}

with scenarios, Keys, keys.KeyChecks = test_keys()

// ## Every route, as every kind of caller

fn set_up_office(name: Str) -> Customer {
  approver = hire("{name} approver")
  (author, bystander) = (hire("{name} author", approver_id: approver.id), hire("{name} bystander"))
  (stand_in, kind_id) = (hire("{name} stand-in"), add_kind("{name} travel"))
  _ = (
    approver.goes_away(10, 12),
    approver.names(stand_in),
    author.goes_away(),
    author.names(stand_in),
  )
  secret =
    json.object().put("kind_id", kind_id).put("amount", 5).put("description", "{name} secret")
  _ = author.client.post("/requests", secret.finish())
  _ = (author.asks(kind_id), decide(author.client, author.asks(kind_id), "withdraw"))
  _ = assign(admin(), stand_in.asks(kind_id), approver.id)
  _ = (stand_in.asks(kind_id), decide(approver.client, author.asks(kind_id), "approve"))

  // Each list gets a second page, so that its cursor is tried too.
  _ = (approver.goes_away(20, 21), approver.names(author), add_kind("{name} software"))
  for path in ["/absences", "/employees", "/inbox", "/kinds", "/requests", "/stand-ins"] {
    first = approver.client.get("{path}?limit=1")
    second = approver.client.get("{path}?limit=1&after={first.text_at("next")}")
    expect second.int_at("items.0.id") != first.int_at("items.0.id")
  }

  Customer {
    people: [approver.client, author.client, bystander.client],
    staff: [admin()],
    staff_only: [
      "POST /employees", "/employees/:id", "/employees/:id/token", "POST /kinds", "/exceptions",
      "/calendar", "/requests/:id/assign",
    ],
    never_changes: [
      ([bystander.client], "select * from absence where employee_id <> {bystander.id}"),
      ([bystander.client], "select * from stand_in where employee_id <> {bystander.id}"),
      ([bystander.client], "select * from request where author_id <> {bystander.id}"),
      ([approver.client, author.client], "select employee::text from employee"),
      (
        [author.client],
        "select id from request where status = 'approved' and author_id = {author.id}",
      ),
    ],
    never_sees: [
      (
        [bystander.client],
        "select description from request where author_id = {author.id} and description like '%secret'",
      ),
    ],
  }
}

// This finds each route by itself. The two "customers" are teams in one office.
test "each route keeps one team's plans and requests from another" {
  set_time_limit(5m)
  access_test.run(
    with_server,
    set_up_office,
    [
      :shared("GET /employees"),
      :shared("GET /kinds"),
      :shared_input("GET /me/calendar", "days"),  // It's a count, and nobody's id.
      :shared_input("POST /requests", "kind_id"),
      :shared_input("POST /stand-ins", "kind_id"),
      :shared_input("POST /stand-ins", "stand_in_id"),
    ],
    read_rows: test_db.rows,
  )
}

// ## What a colleague can't find out

// Ids count up, so a colleague's own new request shows how many have been made, but no more.
test "a colleague who has no part in a request can't tell who made it, for what, or how it ended" {
  set_time_limit(5m)
  two_worlds.run(with_server, worlds => {
    (ann, bo, cy) = (hire("ann"), hire("bo"), hire("cy"))
    (eve, _) = (hire("eve", approver_id: ann.id), add_kind("travel"))
    _ = (
      change(cy, `{"approver_id":2}`),
      cy.asks(travel),
      ann.names(cy, first: 2),
      cy.goes_away(3, 4),
    )
    _ = worlds.secretly_either(
      owner: admin(),
      outsiders: [cy.client, anonymous()],
      () => decide(ann.client, eve.asks(travel, 123), "approve"),
      () => bo.client.post("/requests", purchase(travel, 5000)),
    )

    for decision in ["approve", "reject", "withdraw"] {
      expect decide(cy.client, 2, decision).status() == 404
    }

    worlds.also_get([
      "/requests/2",
      "/requests?limit=1",
      "/requests?status=approved",
      "/requests?status=exception",
      "/requests?author_id={eve.id}",
      "/requests?author_id={bo.id}",
    ])
  })
}

test "someone further up a request's line can't tell from their calendar who made it, or for what" {
  set_time_limit(5m)
  two_worlds.run(with_server, worlds => {
    dee = hire("dee")
    ann = hire("ann", approver_id: dee.id)
    (eve, gil) = (hire("eve", approver_id: ann.id), hire("gil"))
    _ = (add_kind("travel"), set_escalates(ann, true), ann.goes_away(2, 2), dee.goes_away(2, 2))
    _ = worlds.secretly_either(
      owner: admin(),
      outsiders: [dee.client],
      () => eve.client.post("/requests", purchase(travel, 800)),
      () => gil.client.post("/requests", purchase(travel, 900)),
    )

    worlds.also_get(["/me/calendar?amount=799.99", "/me/calendar?amount=800"])
  })
}

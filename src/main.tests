// These tests run the real server beside an empty database, on a simulated network and clock. The
// clock starts on Monday 2027-03-01, just after 09:00 UTC.
import json
import keys { FakeKeys }
import server/db { Schema }
import server/scenarios { Reply, TestClient, anonymous, as_user }
import server/test_db

with scenarios

const admin_token: Str = "the admin's token for tests"

// The test database accepts any client, so its password is empty.
with Keys, KeyChecks =
  FakeKeys.with_keys([("DATABASE_URL", "".bytes), ("ADMIN_TOKEN", admin_token.bytes)])

fn with_server(scene: fn()) { test_db.run(main, database.Migrations.steps, scene) }

fn with_token(name: Str, token: Str) -> TestClient {
  as_user(name).with_header("authorization", "Bearer {token}")
}

fn admin() -> TestClient { with_token("admin", admin_token) }

// Someone whom a test has hired.
data Colleague { id: Int, client: TestClient }

fn hire(
  name: Str,
  limit: Int = 1000,
  approver_id: Int? = none,
  role: Str = "employee",
) -> Colleague {
  body = json.object()
    .put("name", name)
    .put("role", role)
    .put("spending_limit", limit)
    .put("approver_id", approver_id)
  id = admin().post("/employees", body.finish()).int_at("id")
  Colleague {
    id,
    client: with_token(name, admin().post("/employees/{id}/token", "").text_at("token")),
  }
}

fn change(colleague: Colleague, body: Str) -> Reply {
  admin().patch("/employees/{colleague.id}", body)
}

// ## Employees

test "the admin's token signs in the first manager, and no other token works" {
  with_server(() => {
    expect admin().get("/me").text_at("role") == "manager"
    expect anonymous().get("/me").status() == 401
    expect with_token("stranger", "a guess at the admin's token").get("/me").status() == 401
  })
}

test "only managers add and change employees, or hand out tokens" {
  with_server(() => {
    (ann, meg) = (hire("ann"), hire("meg", role: "manager"))
    expect ann.client.get("/employees").int_at("items.size") == 3
    expect ann.client.post("/employees", `{"name":"x","role":"manager","spending_limit":1}`)
        .status()
      == 403
    expect ann.client.patch("/employees/{ann.id}", `{"spending_limit":9999}`).status() == 403
    expect ann.client.post("/employees/{meg.id}/token", "").status() == 403

    expect meg.client.patch("/employees/{ann.id}", `{"spending_limit":12.5}`).status() == 200
    expect ann.client.get("/me").json_at("spending_limit") == "12.50"
    expect change(meg, `{"role":"employee"}`).status() == 200
    expect meg.client.patch("/employees/{ann.id}", `{"spending_limit":1}`).status() == 403
  })
}

test "a token ends when it's replaced, or when its owner leaves" {
  with_server(() => {
    (ann, bo) = (hire("ann"), hire("bo"))
    expect admin().post("/employees/{ann.id}/token", "").status() == 201
    expect change(bo, `{"has_left":true}`).status() == 200
    expect ann.client.get("/me").status() == 401 and bo.client.get("/me").status() == 401
    expect admin().patch("/employees/1", `{"has_left":true}`).status() == 409
    expect admin().patch("/employees/1", `{"role":"employee"}`).status() == 409
  })
}

test "an approver is another current employee, and a limit is whole cents" {
  with_server(() => {
    (ann, bo) = (hire("ann"), hire("bo"))
    expect change(ann, `{"approver_id":2}`).text_at("code") == "own_approver"
    expect change(ann, `{"approver_id":99}`).text_at("field") == "approver_id"
    expect change(ann, `{"approver_id":3}`).int_at("approver_id") == bo.id
    expect change(bo, `{"has_left":true}`).status() == 200
    expect change(ann, `{"name":"Ann"}`).status() == 200
    expect change(ann, `{"approver_id":null}`).json_at("approver_id") == "null"
    expect change(ann, `{"approver_id":3}`).status() == 400

    for limit in ["-1", "0.001", "1000000000000"] {
      expect change(ann, "\{\"spending_limit\":{limit}}").status() == 400
    }
  })
}

// ## Kinds of request

fn add_kind(name: Str) -> Int {
  admin().post("/kinds", json.object().put("name", name).finish()).int_at("id")
}

test "managers add each kind once, and everyone can list them" {
  with_server(() => {
    (ann, travel) = (hire("ann"), add_kind("travel"))
    expect ann.client.get("/kinds").int_at("items.0.id") == travel
    expect ann.client.post("/kinds", `{"name":"toys"}`).status() == 403
    expect admin().post("/kinds", `{"name":"travel"}`).status() == 409
  })
}

// The calls that scenes make, and the ways in which they read the answers.
import json
import keys { FakeKeys }
import server/scenarios { Reply, TestClient, as_user }
import server/test_db
import /src/money { Money }

// ## Callers

const admin_token: Str = "the admin's token for tests"

// The test database accepts any client, so its password is empty.
pub fn test_keys() -> FakeKeys {
  FakeKeys.with_keys([("DATABASE_URL", "".bytes), ("ADMIN_TOKEN", admin_token.bytes)])
}

pub fn with_token(name: Str, token: Str) -> TestClient {
  as_user(name).with_header("authorization", "Bearer {token}")
}

pub fn admin() -> TestClient { with_token("admin", admin_token) }

// Someone who was loaded by SQL, with their name as their token.
pub fn signed_in(name: Str) -> TestClient { with_token(name, name) }

// ## Employees and kinds

// Someone whom a test has hired.
pub data Colleague { id: Int, client: TestClient }

pub fn hire(
  name: Str,
  limit: Int = 1000,
  approver_id: Int? = none,
  role: Str = "employee",
) -> Colleague {
  body = json.object()
    .put("name", name)
    .put("role", role)
    .put("spending_limit", limit)
    .put("approver_id", approver_id)
  id = admin().post("/employees", body.finish()).int_at("id")
  Colleague { id, client: with_token(name, ask_for_token(admin(), id).text_at("token")) }
}

pub fn ask_for_token(client: TestClient, id: Int) -> Reply {
  client.post("/employees/{id}/token", "")
}

pub fn change(colleague: Colleague, body: Str) -> Reply {
  admin().patch("/employees/{colleague.id}", body)
}

pub fn set_escalates(colleague: Colleague, escalates: Bool) -> Reply {
  change(colleague, json.object().put("escalates", escalates).finish())
}

pub fn Colleague.escalates_to(self, approver: Colleague) {
  body = json.object().put("approver_id", approver.id).put("escalates", true).finish()
  expect change(self, body).status() == 200
}

// The ids of the kinds that an office adds first and second.
pub const travel = 1
pub const software = 2

pub fn add_kind(name: Str) -> Int {
  admin().post("/kinds", json.object().put("name", name).finish()).int_at("id")
}

// ## Plans

pub fn march(day_of_month: Int) -> Text { "2027-03-{day_of_month.zero_pad(2)}" }

pub fn period(first: Int, last: Int) -> json.Writer {
  json.object().put("first_day", march(first)).put("last_day", march(last))
}

// Returns the absence's id.
pub fn Colleague.goes_away(self, first: Int = 1, last: Int = 5) -> Int {
  @client.post("/absences", period(first, last).finish()).int_at("id")
}

pub fn naming(
  stand_in_id: Int,
  limit: Int = 1000,
  kind_id: Int? = none,
  first: Int = 1,
  last: Int = 31,
) -> json.Writer {
  period(first, last)
    .put("stand_in_id", stand_in_id)
    .put("spending_limit", limit)
    .put("kind_id", kind_id)
}

// Returns the entry's id.
pub fn Colleague.names(
  self,
  stand_in: Colleague,
  limit: Int = 1000,
  kind_id: Int? = none,
  first: Int = 1,
  last: Int = 31,
) -> Int {
  @client.post("/stand-ins", naming(stand_in.id, limit, kind_id, first, last).finish()).int_at("id")
}

// ## Requests

pub fn purchase(kind_id: Int, amount: Money) -> Text {
  json.object()
    .put("kind_id", kind_id)
    .put("amount", amount)
    .put("description", "a train ticket")
    .finish()
}

// Returns the request's id.
pub fn Colleague.asks(self, kind_id: Int, amount: Money = 100) -> Int {
  @client.post("/requests", purchase(kind_id, amount)).int_at("id")
}

pub fn decide(client: TestClient, request_id: Int, decision: Str) -> Reply {
  client.post("/requests/{request_id}/decision", json.object().put("decision", decision).finish())
}

pub fn assign(client: TestClient, request_id: Int, approver_id: Int) -> Reply {
  client.post(
    "/requests/{request_id}/assign",
    json.object().put("approver_id", approver_id).finish(),
  )
}

// The name of the request's holder, or why it's an exception, or how it was closed.
pub fn place_of(request_id: Int) -> Text {
  request = admin().get("/requests/{request_id}")
  match request.text_at("place.status") {
    "waiting" => name_of(request.int_at("place.holder_id"))
    "exception" => request.text_at("place.reason")
    else => request.text_at("place.status")
  }
}

// That place, and then the request's chain, its limit and whom it passed over, as in
// "cy [dee cy] 3000.00 past [ann]".
pub fn route_of(request_id: Int) -> Text {
  request = admin().get("/requests/{request_id}")
  names = ["chain", "passed_over"].map(field => {
    json.decode<List<Int>>(request.json_at("place.{field}")).map(id => name_of(id)).join(" ")
  })

  "{place_of(request_id)} [{names[0]}] {request.json_at("place.chain_limit")} past [{names[1]}]"
}

fn name_of(id: Int) -> Text { admin().get("/employees").text_at("items.{id - 1}.name") }

// Each request's status and chain, straight from the database.
pub fn stored_places() -> List<Text> {
  test_db.rows("select status || ' ' || chain::text from request order by id")
    .map(row => copy row[0] else "")
}

// ## Calendars

pub data ShownGap is json.Json {
  approver_id: Int,
  author_ids: List<Int>,
  kind_ids: List<Int>,
  from_amount: Money,
  reason: Text,
  chain: List<Int>,
}

pub data ShownDay is json.Json { day: Text, gaps: List<ShownGap>, request_ids: List<Int> }

pub data ShownCalendar is json.Json { days: List<ShownDay>, without_approver: List<Int> }

pub fn managers_calendar(query: Str = "") -> ShownCalendar {
  json.decode<ShownCalendar>(admin().get("/calendar?{query}").body)
}

pub fn Colleague.calendar(self, query: Str = "") -> ShownCalendar {
  json.decode<ShownCalendar>(@client.get("/me/calendar?{query}").body)
}

// These tests run the real server beside an empty database, on a simulated network and clock. The
// clock starts on Monday 2027-03-01, just after 09:00 UTC.
import keys { FakeKeys }
import server/db { Schema }
import server/scenarios { TestClient, anonymous, as_user }
import server/test_db

with scenarios

const admin_token: Str = "the admin's token for tests"

// The test database accepts any client, so its password is empty.
with Keys, KeyChecks =
  FakeKeys.with_keys([("DATABASE_URL", "".bytes), ("ADMIN_TOKEN", admin_token.bytes)])

fn with_server(scene: fn()) { test_db.run(main, database.Migrations.steps, scene) }

fn with_token(name: Str, token: Str) -> TestClient {
  as_user(name).with_header("authorization", "Bearer {token}")
}

fn admin() -> TestClient { with_token("admin", admin_token) }

// ## Employees

test "the admin's token signs in the first manager, and no other token works" {
  with_server(() => {
    expect admin().get("/me").text_at("role") == "manager"
    expect anonymous().get("/me").status() == 401
    expect with_token("stranger", "a guess at the admin's token").get("/me").status() == 401
  })
}

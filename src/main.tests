// These tests run the real server beside an empty database, on a simulated network and clock.
import keys { FakeKeys }
import server/db { Schema }
import server/scenarios { TestClient, anonymous, as_user }
import server/test_db

with scenarios

const admin_token: Str = "the admin's token for tests"

// The test database accepts any client, so its password is empty.
with Keys, KeyChecks =
  FakeKeys.with_keys([("DATABASE_URL", "".bytes), ("ADMIN_TOKEN", admin_token.bytes)])

fn with_server(scene: fn()) { test_db.run(main, database.Migrations.steps, scene) }

fn with_token(name: Str, token: Str) -> TestClient {
  as_user(name).with_header("authorization", "Bearer {token}")
}

fn admin() -> TestClient { with_token("admin", admin_token) }

test "the admin adds hotels and laundries, each under its own name" {
  with_server(() => {
    grand = `{"name":"Grand","kind":"hotel"}`
    expect anonymous().post("/organizations", grand).status() == 401
    expect with_token("eve", "a guess").post("/organizations", grand).status() == 401
    expect admin().post("/organizations", grand).body == `{"id":1,"name":"Grand","kind":"hotel"}`
    expect admin().post("/organizations", grand).text_at("code") == "name_taken"
    expect admin().post("/organizations", `{"name":" ","kind":"hotel"}`).status() == 400
    expect admin().post("/organizations", `{"name":"Spa","kind":"spa"}`).status() == 400
  })
}

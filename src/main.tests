// These tests run the real server beside an empty database, on a simulated network and clock.
import json
import keys { FakeKeys }
import server/db { Schema }
import server/scenarios { TestClient, anonymous, as_user }
import server/test_db

with scenarios

const admin_token: Str = "the admin's token for tests"

// The test database accepts any client, so its password is empty.
with Keys, KeyChecks =
  FakeKeys.with_keys([("DATABASE_URL", "".bytes), ("ADMIN_TOKEN", admin_token.bytes)])

fn with_server(scene: fn()) { test_db.run(main, database.Migrations.steps, scene) }

// ## Staff

fn with_token(name: Str, token: Str) -> TestClient {
  as_user(name).with_header("authorization", "Bearer {token}")
}

fn admin() -> TestClient { with_token("admin", admin_token) }

// Returns a client that's signed in as the new member of staff, and their id.
fn hire(name: Str, role: Str = "assistant") -> (TestClient, Int) {
  reply = admin().post("/staff", json.object().put("name", name).put("role", role).finish())
  (with_token(name, reply.text_at("token")), reply.int_at("id"))
}

test "only managers add staff" {
  with_server(() => {
    ((ann, _), (meg, _)) = (hire("ann"), hire("meg", "manager"))
    body = `{"name":"bo","role":"assistant"}`
    expect anonymous().post("/staff", body).status() == 401
    expect ann.post("/staff", body).status() == 403
    expect meg.post("/staff", body).status() == 201
    expect meg.post("/staff", `{"name":" ","role":"assistant"}`).status() == 400
  })
}

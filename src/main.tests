// These tests run the real server beside an empty database, on a simulated network and clock.
import json
import keys { FakeKeys }
import server/db { Schema }
import server/scenarios { TestClient, anonymous, as_user }
import server/test_db

with scenarios

const admin_token: Str = "the admin's token for tests"

// The test database accepts any client, so its password is empty.
with Keys, KeyChecks =
  FakeKeys.with_keys([("DATABASE_URL", "".bytes), ("ADMIN_TOKEN", admin_token.bytes)])

fn with_server(scene: fn()) { test_db.run(main, database.Migrations.steps, scene) }

// ## Staff

fn with_token(name: Str, token: Str) -> TestClient {
  as_user(name).with_header("authorization", "Bearer {token}")
}

fn admin() -> TestClient { with_token("admin", admin_token) }

// Returns a client that's signed in as the new member of staff, and their id.
fn hire(name: Str, role: Str = "assistant") -> (TestClient, Int) {
  reply = admin().post("/staff", json.object().put("name", name).put("role", role).finish())
  (with_token(name, reply.text_at("token")), reply.int_at("id"))
}

fn set_status(person: Int, status: Str) {
  body = json.object().put("status", status).finish()
  expect admin().put("/staff/{person}/status", body).status() == 204
}

test "only managers add staff" {
  with_server(() => {
    ((ann, _), (meg, _)) = (hire("ann"), hire("meg", "manager"))
    body = `{"name":"bo","role":"assistant"}`
    expect anonymous().post("/staff", body).status() == 401
    expect ann.post("/staff", body).status() == 403
    expect meg.post("/staff", body).status() == 201
    expect meg.post("/staff", `{"name":" ","role":"assistant"}`).status() == 400
  })
}

test "a token works until its holder has left, and doesn't come back with them" {
  with_server(() => {
    (ann, id) = hire("ann")
    set_status(id, "leaving")
    expect ann.get("/staff").text_at("items.1.status") == "leaving"
    expect ann.put("/staff/{id}/status", `{"status":"active"}`).status() == 403

    set_status(id, "left")
    expect ann.get("/staff").status() == 401
    expect admin().post("/staff/{id}/token", "").text_at("code") == "has_left"

    set_status(id, "active")
    expect ann.get("/staff").status() == 401
  })
}

test "a new token ends the last one" {
  with_server(() => {
    (ann, id) = hire("ann")
    renewed = with_token("ann", admin().post("/staff/{id}/token", "").text_at("token"))
    expect ann.get("/staff").status() == 401 and renewed.get("/staff").status() == 200
  })
}

test "the admin can't be dismissed, or given a second token" {
  with_server(() => {
    expect admin().put("/staff/1/status", `{"status":"left"}`).text_at("code") == "is_admin"
    expect admin().post("/staff/1/token", "").text_at("code") == "is_admin"
  })
}

// ## Clients

// Returns the client's path.
fn add_client(name: Str) -> Text {
  "/clients/{admin().post("/clients", json.object().put("name", name).finish()).int_at("id")}"
}

test "managers add clients, and all staff see them" {
  with_server(() => {
    (ann, _) = hire("ann")
    _ = add_client("Acme")
    expect ann.post("/clients", `{"name":"Bolt"}`).status() == 403
    expect ann.get("/clients").json_at("items") == `[{"id":1,"name":"Acme"}]`
  })
}

test "a retry doesn't add a client twice, even if a reply is lost" {
  with_server(() => {
    manager = admin().with_header("idempotency-key", "k")
    _ = simulate(only: [:lost_reply], () => manager.post("/clients", `{"name":"Acme"}`))
    expect manager.post("/clients", `{"name":"Acme"}`).status() == 201
    expect admin().get("/clients").int_at("items.size") == 1
  })
}

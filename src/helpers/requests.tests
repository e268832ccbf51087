// Requests that change the records. The admin sends each, unless it takes a sender. One whose name
// begins with `try_` may be refused, and any other has to succeed.
import json
import server/scenarios { Reply, TestClient, as_user }
import ../access
import ../devices { Holder }
import ../main { admin_token }
import ./replies { all_records, texts_in }

// ## Staff

pub fn with_token(name: Str, token: Str) -> TestClient {
  as_user(name).with_header("authorization", "Bearer {token}")
}

pub fn admin() -> TestClient { with_token("admin", admin_token) }

// Returns a client that's signed in as the new member of staff, and their id.
pub fn hire_as(manager: TestClient, name: Str, role: Str = "assistant") -> (TestClient, Int) {
  reply = manager.post("/staff", json.object().put("name", name).put("role", role).finish())
  expect reply.status() == 201
  (with_token(name, reply.text_at("token")), reply.int_at("id"))
}

pub fn hire(name: Str, role: Str = "assistant") -> (TestClient, Int) {
  hire_as(admin(), name, role)
}

// Returns a client that's signed in with the new token.
pub fn replace_token_as(manager: TestClient, person: Int) -> TestClient {
  with_token("person {person}", manager.post("/staff/{person}/token", "").text_at("token"))
}

pub fn set_status(person: Int, status: Str) {
  body = json.object().put("status", status).finish()
  expect admin().put("/staff/{person}/status", body).status() == 204
}

// ## Owners
// An owner is named by its path. Acme and Birch are the first two clients that a test adds.

pub const agency: Str = "/agency"

pub const acme_path: Str = "/clients/1"

pub const birch_path: Str = "/clients/2"

// Returns the client's path.
pub fn add_client(name: Str) -> Text {
  "/clients/{admin().post("/clients", json.object().put("name", name).finish()).int_at("id")}"
}

// ## Devices and accounts

// The phone is with the client, unless a member of staff is named.
pub fn add_phone(owner: Str, name: Str, staff: Int? = none, is_personal: Bool = false) -> Int {
  body = json.object()
    .put("name", name)
    .put("kind", "phone")
    .put("holder", Holder.of(staff))
    .put("is_personal", is_personal)
    .finish()
  admin().post("{owner}/devices", body).int_at("id")
}

pub fn change_device(id: Int, patch: Str) {
  expect admin().patch("/devices/{id}", patch).status() == 204
}

pub fn try_add_account(owner: Str, name: Str) -> Reply {
  admin().post("{owner}/accounts", json.object().put("name", name).finish())
}

pub fn add_account(owner: Str, name: Str) -> Int { try_add_account(owner, name).int_at("id") }

pub fn try_rename(path: Str, name: Str) -> Reply {
  admin().patch(path, json.object().put("name", name).finish())
}

pub fn try_move(account: Int, owner: Str) -> Reply {
  body = if owner.strip_prefix("/clients/") is some(id) { "\{\"client\":{id}}" } else { `"agency"` }
  admin().put("/accounts/{account}/owner", "\{\"owner\":{body}}")
}

pub fn move(account: Int, owner: Str) { expect try_move(account, owner).status() == 204 }

// ## Methods

pub fn try_link_as(sender: TestClient, account: Int, take needs: List<Int>) -> Reply {
  sender.post("/accounts/{account}/methods", json.object().put("needs", needs).finish())
}

pub fn try_link(account: Int, take needs: List<Int>) -> Reply {
  try_link_as(admin(), account, needs)
}

pub fn link(account: Int, take needs: List<Int>) -> Int { try_link(account, needs).int_at("id") }

// ## Steps that check themselves

// The move has to get 409, and change nothing.
pub fn refusal_of_move(account: Int, owner: Str) -> Reply {
  before = all_records()
  reply = try_move(account, owner)
  expect reply.status() == 409 and all_records() == before
  reply
}

// Records each step of a list that was fetched earlier, as its manager would. The admin keeps the
// agency's devices.
pub fn follow(owner: Str, list: Reply, after_each_step: fn()) {
  keeper: Int? = if owner == agency { access.admin_id } else { none }
  var new_phone: Int? = none
  for at, action in texts_in(list, "steps", "action") {
    step = "steps.{at}"
    match action {
      "get_phone" => new_phone = add_phone(owner, "New phone", keeper)
      "hand_over" => {
        patch = json.object().put("holder", Holder.of(keeper)).finish()
        change_device(list.int_at("{step}.device_id"), patch)
      }
      "add_method" | "reclaim" => {
        _ = link(list.int_at("{step}.account_id"), [new_phone else list.int_at("{step}.device_id")])
      }
      else => expect admin().delete("/methods/{list.int_at("{step}.method_id")}").status() == 204
    }

    after_each_step()
  }
}

// Rules that hold on every route, including any that's added later.
import json
import tasks
import server/access_test { Customer }
import server/request_search
import server/scenarios { anonymous, checkpoint, wait }
import server/test_db
import server/two_worlds
import ../devices { Holder }
import ../helpers/races { held_up, overtake }
import ../helpers/replies { standings_of }
import ../helpers/requests {
  add_account, add_client, add_phone, admin, agency, hire, link, move, set_status, try_link,
}
import ../helpers/writes { every_write }
import ../main { with_server }

with main

// ## Passwords

test "no write takes a password, and none that's sent is kept, logged or sent back" {
  with_server(() => {
    since = checkpoint()
    writes = every_write()
    nested = admin().patch("/devices/2", `{"holder":{"staff":2,"password":"hunter2"}}`)
    expect nested.status() == 400 and not nested.contains("hunter2")

    for at, write in writes {
      manager = admin().with_header("idempotency-key", "key-{at}")
      if write.fields is some(fields) {
        refused = manager.call(write.method, write.path, "\{{fields},\"password\":\"hunter2\"}")
        expect refused.status() == 400 and not refused.contains("hunter2")

        // The same request works without it.
        reply = manager.call(write.method, "{write.path}?password=hunter2", "\{{fields}}")
        expect reply.status() is 201 | 204
      } else {
        reply = manager.call(write.method, write.path, `{"password":"hunter2"}`)
        expect reply.status() is 201 | 204 and not reply.contains("hunter2")
      }
    }

    expect since.places_reached("Store") == [:peer("sql")]
    expect since.places_reached("hunter2").is_empty()
  })
}

// ## Tokens that end during a request

type Revocation = replaced | left | left_and_came_back

fn revoke(person: Int, how: Revocation) {
  match how {
    :replaced => expect admin().post("/staff/{person}/token", "").status() == 201
    :left => set_status(person, "left")
    :left_and_came_back => for status in ["left", "active"] { set_status(person, status) }
  }
}

test "no write works if its token ends while its body is arriving" {
  how = each(Revocation.all)
  with_server(() => {
    for write in every_write() {
      (meg, id) = hire("meg", "manager")
      (status, _) = tasks.all(
        () => write.send_as(meg.with_slow_body(2s)),
        () => {
          wait(500ms)
          revoke(id, how)
        },
      )

      expect (write.route(), status) == (write.route(), 401)
      expect write.send_as(admin().with_slow_body(2s)) is 201 | 204
    }
  })
}

test "no slow write is saved after the end of its token has been confirmed" {
  how = each(Revocation.all)
  with_server(() => {
    for write in every_write() {
      (meg, id) = hire("meg", "manager")
      sender = meg.with_header("idempotency-key", "k")
      status = overtake(
        () => held_up(:what_every_write_needs, () => write.send_as(sender)),
        () => revoke(id, how),
      )

      // Either it came first, or it was refused and is still there to be done.
      expect (if status == 401 { write.send_as(admin()) } else { status }) is 201 | 204
    }
  })
}

test "a slow delete isn't saved once its sender has been marked as left" {
  with_server(() => {
    ((meg, id), acme) = (hire("meg", "manager"), add_client("Acme"))
    shop = add_account(acme, "Shop")
    (deletion, shown) = tasks.all(
      () => held_up(:asset(shop), () => meg.delete("/accounts/{shop}").status()),
      () => {
        wait(200ms)
        set_status(id, "left")
        standings_of(acme)
      },
    )

    expect deletion == if shown.contains("Shop") { 401 } else { 204 }
    expect standings_of(acme) == shown
  })
}

// ## Who may call

test "someone who has left can't tell what's recorded afterward" {
  set_time_limit(5m)
  two_worlds.run(with_server, worlds => {
    ((former, id), acme) = (hire("meg", "manager"), add_client("Acme"))
    set_status(id, "left")
    _ = worlds.secretly(owner: admin(), outsiders: [former, anonymous()], () => {
      try_link(add_account(acme, "Shop"), [add_phone(acme, "Phone")])
    })
  })
}

fn set_up_callers(name: Str) -> Customer {
  (manager, _) = hire("{name} manager", "manager")
  (assistant, assistant_id) = hire("{name} assistant")
  (former, former_id) = hire("{name} former manager", "manager")
  (_, spare_id) = hire("{name} spare")
  for owner in [add_client(name), copy agency] {
    // This has no optional field, so it's the plainest request with a member of staff as holder.
    plain = json.object()
      .put("name", "{name} plain phone")
      .put("kind", "phone")
      .put("holder", Holder.of(spare_id))
    expect manager.post("{owner}/devices", plain.finish()).status() == 201

    account = add_account(owner, "{name} shop")
    old_phone = add_phone(owner, "{name} old phone", former_id)
    _ = link(account, [old_phone])
    _ = link(account, [add_phone(owner, "{name} phone", assistant_id)])
    _ = link(account, [old_phone, add_account(owner, "{name} mail")])
    for kind in ["security_key", "backup_codes", "other"] {
      device = json.object()
        .put("name", "{name} {kind}")
        .put("kind", kind)
        .put("holder", Holder.of(spare_id))
        .put("is_lost", kind != "other")
      expect admin().post("{owner}/devices", device.finish()).status() == 201
    }
  }

  second = add_client("{name} two")
  _ = add_phone(second, "{name} own phone")
  misfiled = add_account(agency, "{name} misfiled")
  for owner in [second, copy agency] { move(misfiled, owner) }
  set_status(former_id, "left")
  _ = manager.get("/handovers?after={manager.get("/handovers?limit=1").text_at("next")}")
  Customer {
    // The generated tests copy only what these people send, and the admin sent most of the above.
    people: [admin(), manager, assistant],
    refused: [
      (former, "/* except /healthz"),
      (assistant, "POST PUT /staff/*"),
      (assistant, "POST /clients"),
      (assistant, "DELETE /accounts/:id"),
      (assistant, "PUT /accounts/:id/owner"),
      (assistant, "POST /methods/:id/write-off"),
      (assistant, "GET /handovers"),
      (assistant, "GET /agency/handover"),
      (assistant, "GET /clients/:id/handover"),
      (assistant, "GET /agency/weak-points"),
      (assistant, "GET /clients/:id/weak-points"),
    ],
    never_changes: [
      ([assistant], "select staff::text from staff"),
      ([assistant], "select * from client"),
    ],
  }
}

test "no route serves someone who has left, and assistants can't use managers' routes" {
  set_time_limit(5m)
  access_test.run(with_server, set_up_callers, [:shared("/*")], read_rows: test_db.rows)
}

test "no sequence of requests causes a panic or a 500" (seed: request_search.Seed) {
  set_time_limit(5m)
  request_search.run(with_server, seed, set_up_callers, requests: 150)
}

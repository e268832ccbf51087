// These tests run the real server beside an empty database, on a simulated network and clock.
import json
import random
import sql
import tasks
import server/access_test { Customer }
import server/db { Schema }
import server/request_search
import server/scenarios { anonymous, checkpoint, wait }
import server/test_db
import server/two_worlds
import ./helpers/races { held_up, overtake }
import ./helpers/replies { standings_of }
import ./helpers/requests {
  add_account, add_client, add_phone, admin, agency, hire, link, move, set_status, try_link,
}
import ./helpers/writes { every_write }
import ./mirror { Mirror }
import ./model
import ./tokens

with main

// The server starts on an empty database.
pub fn with_server(scene: fn()) { test_db.run(main, database.Migrations.steps, scene) }

// Each is a database that an older build left, with the number of migrations that it had run.
pub table OldDatabase          | migrations: Size {
  before_issuers_were_recorded | 7
  before_names_were_strict     | 7  // A name could have white space at an end, or a control character.
  before_capitals_clashed      | 10
}

// The server starts on an old database that has these rows.
pub fn with_upgraded_server(from: OldDatabase, rows: Sql, scene: fn()) {
  test_db.run(main, database.Migrations.steps[..from.migrations], inserts: [rows], scene)
}

// ## Removing methods

test "a slow delete isn't saved once its sender has been marked as left" {
  with_server(() => {
    ((meg, id), acme) = (hire("meg", "manager"), add_client("Acme"))
    shop = add_account(acme, "Shop")
    (deletion, shown) = tasks.all(
      () => held_up(:asset(shop), () => meg.delete("/accounts/{shop}").status()),
      () => {
        wait(200ms)
        set_status(id, "left")
        standings_of(acme)
      },
    )

    expect deletion == if shown.contains("Shop") { 401 } else { 204 }
    expect standings_of(acme) == shown
  })
}

// ## Against a model

test "standings, lists, counts and refusals agree with the model" (seed: u64) {
  set_time_limit(5m)
  with_server(() => {
    var rng = random.new(seed), both = Mirror(admin())
    both.fill(edit rng)
    for _ in 0..6 {
      for _ in 0..3 { both.change_at_random(edit rng) }
      both.compare()
    }
  })
}

test "what stays open through the agency's safe accounts agrees with the model" (seed: u64) {
  set_time_limit(5m)
  with_server(() => {
    var rng = random.new(seed), both = Mirror(admin())
    both.fill(edit rng)
    office = both.add_device(model.Device { owner: :agency, holder: access.admin_id })
    for account in both.world.accounts_of(:agency) { _ = both.link(account, [office]) }

    // At least one of those accounts is open to Ann.
    ann = mirror.assistants[0]
    anns = both.add_device(model.Device { owner: :agency, holder: ann })
    _ = both.link(both.world.accounts_of(:agency)[0], [anns])
    _ = both.change(:set_status(ann, :leaving))
    for _ in 0..4 {
      both.change_at_random(edit rng)
      both.compare()
    }
  })
}

test "moves agree with the model, and change no method or standing" (seed: u64) {
  set_time_limit(5m)
  with_server(() => {
    var rng = random.new(seed), both = Mirror(admin())
    both.fill(edit rng)
    _ = both.change(:set_status(mirror.assistants[0], :leaving))

    // With fewer methods, more of the accounts are free to move.
    for way in copy both.world.ways {
      if rng.below(2) == 0 { _ = both.change(:write_off(way.id)) }
    }

    before = copy both.world
    for _ in 0..4 {
      for _ in 0..4 { both.move_at_random(edit rng) }
      both.compare()
    }

    both.compare_weak_points()
    expect both.world.ways == before.ways
    expect before.accounts.all(
      account => both.world.standing(account.id) == before.standing(account.id)
    )
  })
}

test "a name is refused exactly when its owner has another that's the same in capitals" (
  seed: u64,
) {
  set_time_limit(5m)
  with_server(() => {
    var rng = random.new(seed), both = Mirror(admin())
    for _ in 0..60 { both.name_at_random(edit rng) }
    both.compare()
  })
}

test "an assistant removes a method exactly when its account is safe without it" (seed: u64) {
  set_time_limit(5m)
  with_server(() => {
    var rng = random.new(seed), both = Mirror(admin())
    both.fill(edit rng)
    var ways = copy both.world.ways
    rng.shuffle(edit ways)
    for way in ways {
      both.change_at_random(edit rng)
      before = copy both.world
      if both.change(:remove_as_assistant(way.id)) == 204 {
        expect both.world.standing(way.account) is :safe and not both.world.is_worse_than(before)
      }
    }

    both.compare()
  })
}

test "everyone's lists can be followed at once, and shut out only the leavers" (seed: u64) {
  set_time_limit(5m)
  with_server(() => {
    var rng = random.new(seed), both = Mirror(admin())
    both.fill(edit rng)
    _ = both.change(:set_status(mirror.assistants[0], :leaving))
    for _ in 0..rng.below(6) { both.change_at_random(edit rng) }
    both.follow_lists(edit rng)

    for person, status in copy both.world.statuses {
      if status is :leaving { _ = both.change(:set_status(person, :left)) }
    }

    both.compare()
    expect both.steps_to_do() == 0
    expect both.world.accounts.all(account => both.world.standing(account.id) is :safe)
    expect both.world.ways.all(way => way.needs.all(need => both.world.standing(need) is :safe))
  })
}

test "weak points agree with losing each person and device in the model" (seed: u64) {
  set_time_limit(5m)
  with_server(() => {
    var rng = random.new(seed), both = Mirror(admin())
    both.fill(edit rng)
    for _ in 0..6 {
      both.compare_weak_points()
      for _ in 0..3 { both.change_at_random(edit rng) }
    }
  })
}

test "a rehearsal changes nothing, and gives the replies that the real events then do" (seed: u64) {
  set_time_limit(5m)
  with_server(() => {
    var rng = random.new(seed), both = Mirror(admin())
    both.fill(edit rng)
    for _ in 0..3 {
      both.rehearse_and_record(both.suppose_at_random(edit rng))
      for _ in 0..3 { both.change_at_random(edit rng) }
    }
  })
}

test "rehearsed lists can be followed early, whether or not the events happen" (seed: u64) {
  set_time_limit(5m)
  with_server(() => {
    var rng = random.new(seed), both = Mirror(admin())
    both.fill(edit rng)
    for _ in 0..rng.below(6) { both.change_at_random(edit rng) }
    supposed = both.suppose_at_random(edit rng)
    both.follow_lists(edit rng, supposed)

    for event in both.world.events(supposed) { _ = both.change(event) }
    both.compare()
    expect both.steps_to_do() == 0
    expect both.world.accounts.all(account => both.world.standing(account.id) is :safe)
  })
}

test "a token works until it's replaced, or its holder or anyone who knew it has left" (seed: u64) {
  set_time_limit(5m)
  with_server(() => {
    var rng = random.new(seed), history = tokens.History(admin())
    for _ in 0..24 {
      history.change_at_random(edit rng)
      history.compare()
    }
  })
}

test "three changes at once act as if they took turns" {
  third = each(0..6)
  with_server(() => {
    // Each of two phones opens a ring of two shared mailboxes. The shop has one, and its own phone.
    var both = Mirror(admin())
    (ann, bo) = (mirror.assistants[0], mirror.assistants[1])
    (work, home) = (both.add_account(:agency), both.add_account(:agency))
    (shop, phone) = (both.add_account(:acme), both.add_device(model.Device { owner: :acme }))
    anns = both.add_device(model.Device { owner: :agency, holder: ann })
    bos = both.add_device(model.Device { owner: :agency, holder: bo })
    links = [(work, anns), (home, bos), (shop, phone), (shop, work), (work, home), (home, work)]
    ways = links.map(((account, need)) => both.link(account, [need]) else panic("it's allowed"))
    others: List<model.Change> = [
      :remove(ways[1]),
      :remove(ways[3]),
      :remove(ways[4]),
      :write_off(ways[1]),
      :set_lost(bos, true),
      :set_status(bo, :left),
    ]
    both.race([:remove(ways[0]), :remove(ways[2]), others[third]])
  })
}

// ## Every route

test "no write takes a password, and none that's sent is kept, logged or sent back" {
  with_server(() => {
    since = checkpoint()
    writes = every_write()
    nested = admin().patch("/devices/2", `{"holder":{"staff":2,"password":"hunter2"}}`)
    expect nested.status() == 400 and not nested.contains("hunter2")

    for at, write in writes {
      manager = admin().with_header("idempotency-key", "key-{at}")
      if write.fields is some(fields) {
        refused = manager.call(write.method, write.path, "\{{fields},\"password\":\"hunter2\"}")
        expect refused.status() == 400 and not refused.contains("hunter2")

        // The same request works without it.
        reply = manager.call(write.method, "{write.path}?password=hunter2", "\{{fields}}")
        expect reply.status() is 201 | 204
      } else {
        reply = manager.call(write.method, write.path, `{"password":"hunter2"}`)
        expect reply.status() is 201 | 204 and not reply.contains("hunter2")
      }
    }

    expect since.places_reached("Store") == [:peer("sql")]
    expect since.places_reached("hunter2").is_empty()
  })
}

type Revocation = replaced | left | left_and_came_back

fn revoke(person: Int, how: Revocation) {
  match how {
    :replaced => expect admin().post("/staff/{person}/token", "").status() == 201
    :left => set_status(person, "left")
    :left_and_came_back => for status in ["left", "active"] { set_status(person, status) }
  }
}

test "no write works if its token ends while its body is arriving" {
  how = each(Revocation.all)
  with_server(() => {
    for write in every_write() {
      (meg, id) = hire("meg", "manager")
      (status, _) = tasks.all(
        () => write.send_as(meg.with_slow_body(2s)),
        () => {
          wait(500ms)
          revoke(id, how)
        },
      )

      expect (write.route(), status) == (write.route(), 401)
      expect write.send_as(admin().with_slow_body(2s)) is 201 | 204
    }
  })
}

test "no slow write is saved after the end of its token has been confirmed" {
  how = each(Revocation.all)
  with_server(() => {
    for write in every_write() {
      (meg, id) = hire("meg", "manager")
      sender = meg.with_header("idempotency-key", "k")
      status = overtake(
        () => held_up(:what_every_write_needs, () => write.send_as(sender)),
        () => revoke(id, how),
      )

      // Either it came first, or it was refused and is still there to be done.
      expect (if status == 401 { write.send_as(admin()) } else { status }) is 201 | 204
    }
  })
}

test "someone who has left can't tell what's recorded afterward" {
  set_time_limit(5m)
  two_worlds.run(with_server, worlds => {
    ((former, id), acme) = (hire("meg", "manager"), add_client("Acme"))
    set_status(id, "left")
    _ = worlds.secretly(owner: admin(), outsiders: [former, anonymous()], () => {
      try_link(add_account(acme, "Shop"), [add_phone(acme, "Phone")])
    })
  })
}

fn set_up_agency(name: Str) -> Customer {
  (manager, _) = hire("{name} manager", "manager")
  (assistant, assistant_id) = hire("{name} assistant")
  (former, former_id) = hire("{name} former manager", "manager")
  (_, spare_id) = hire("{name} spare")
  for owner in [add_client(name), copy agency] {
    // This has no optional field, so it's the plainest request with a member of staff as holder.
    plain = json.object()
      .put("name", "{name} plain phone")
      .put("kind", "phone")
      .put("holder", devices.Holder.of(spare_id))
    expect manager.post("{owner}/devices", plain.finish()).status() == 201

    account = add_account(owner, "{name} shop")
    old_phone = add_phone(owner, "{name} old phone", former_id)
    _ = link(account, [old_phone])
    _ = link(account, [add_phone(owner, "{name} phone", assistant_id)])
    _ = link(account, [old_phone, add_account(owner, "{name} mail")])
    for kind in ["security_key", "backup_codes", "other"] {
      device = json.object()
        .put("name", "{name} {kind}")
        .put("kind", kind)
        .put("holder", devices.Holder.of(spare_id))
        .put("is_lost", kind != "other")
      expect admin().post("{owner}/devices", device.finish()).status() == 201
    }
  }

  second = add_client("{name} two")
  _ = add_phone(second, "{name} own phone")
  misfiled = add_account(agency, "{name} misfiled")
  for owner in [second, copy agency] { move(misfiled, owner) }
  set_status(former_id, "left")
  _ = manager.get("/handovers?after={manager.get("/handovers?limit=1").text_at("next")}")
  Customer {
    // The generated tests copy only what these people send, and the admin sent most of the above.
    people: [admin(), manager, assistant],
    refused: [
      (former, "/* except /healthz"),
      (assistant, "POST PUT /staff/*"),
      (assistant, "POST /clients"),
      (assistant, "DELETE /accounts/:id"),
      (assistant, "PUT /accounts/:id/owner"),
      (assistant, "POST /methods/:id/write-off"),
      (assistant, "GET /handovers"),
      (assistant, "GET /agency/handover"),
      (assistant, "GET /clients/:id/handover"),
      (assistant, "GET /agency/weak-points"),
      (assistant, "GET /clients/:id/weak-points"),
    ],
    never_changes: [
      ([assistant], "select staff::text from staff"),
      ([assistant], "select * from client"),
    ],
  }
}

test "no route serves someone who has left, and assistants can't use managers' routes" {
  set_time_limit(5m)
  access_test.run(with_server, set_up_agency, [:shared("/*")], read_rows: test_db.rows)
}

test "no sequence of requests causes a panic or a 500" (seed: request_search.Seed) {
  set_time_limit(5m)
  request_search.run(with_server, seed, set_up_agency, requests: 150)
}

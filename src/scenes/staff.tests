// Adding staff, and how long their tokens work.
import error
import sql
import tasks
import server/db
import server/scenarios { TestClient, anonymous, checkpoint, wait }
import server/test_db
import ../helpers/agencies { SmallAgency, set_up_small_agency }
import ../helpers/replies { standings_of, texts_in }
import ../helpers/requests {
  add_account, add_phone, admin, agency, hire, hire_as, link, replace_token_as, set_status,
  with_token,
}
import ../main { admin_token, with_server, with_upgraded_server }

with main

// ## People

test "only managers add staff" {
  with_server(() => {
    ((ann, _), (meg, _)) = (hire("ann"), hire("meg", "manager"))
    body = `{"name":"bo","role":"assistant"}`
    expect anonymous().post("/staff", body).status() == 401
    expect ann.post("/staff", body).status() == 403
    expect meg.post("/staff", body).status() == 201
    expect meg.post("/staff", `{"name":" ","role":"assistant"}`).status() == 400
  })
}

test "the admin can't be dismissed, or given a second token" {
  with_server(() => {
    expect admin().put("/staff/1/status", `{"status":"left"}`).text_at("code") == "is_admin"
    expect admin().post("/staff/1/token", "").text_at("code") == "is_admin"
  })
}

// ## Tokens

test "a token works until its holder has left, and doesn't come back with them" {
  with_server(() => {
    (ann, id) = hire("ann")
    set_status(id, "leaving")
    expect ann.get("/staff").text_at("items.1.status") == "leaving"
    expect ann.put("/staff/{id}/status", `{"status":"active"}`).status() == 403

    set_status(id, "left")
    expect ann.get("/staff").status() == 401
    expect admin().post("/staff/{id}/token", "").text_at("code") == "has_left"

    set_status(id, "active")
    expect ann.get("/staff").status() == 401
  })
}

test "a new token ends the last one" {
  with_server(() => {
    (ann, id) = hire("ann")
    renewed = replace_token_as(admin(), id)
    expect ann.get("/staff").status() == 401 and renewed.get("/staff").status() == 200
  })
}

test "a stolen token that's been replaced can't finish a slow request for another" {
  with_server(() => {
    (thief, id) = hire("meg", "manager")
    (stolen, renewed) = tasks.all(
      () => thief.with_slow_body(2s).post("/staff/{id}/token", `{"slowly":true}`),
      () => {
        wait(1s)
        admin().post("/staff/{id}/token", "")
      },
    )

    expect stolen.status() == 401
    expect with_token("meg", renewed.text_at("token")).get("/staff").status() == 200
  })
}

test "a token is never kept or logged, even for a retry" {
  with_server(() => {
    since = checkpoint()
    manager = admin().with_header("idempotency-key", "k")
    body = `{"name":"Ann","role":"assistant"}`
    first = manager.post("/staff", body).text_at("token")
    expect not manager.post("/staff", body).contains(first)

    second = manager.post("/staff/2/token", "").text_at("token")
    expect with_token("ann", first).get("/staff").status() == 401
    expect with_token("ann", second).get("/staff").status() == 200
    for token in [first, second, copy admin_token] { expect since.places_reached(token).is_empty() }
  })
}

// ## Tokens that a leaver knew

fn answers_to(people: [TestClient]) -> List<Int> {
  people.map(person => person.get("/clients").status())
}

test "a manager who has left can't get in by the tokens that they issued" {
  with_server(() => {
    ((mia, mia_id), (_, di_id)) = (hire("Mia", "manager"), hire("Di", "manager"))
    ((ghost, _), di) = (hire_as(mia, "Ghost", "manager"), replace_token_as(mia, di_id))
    set_status(mia_id, "leaving")
    expect answers_to([ghost, di]) == [200, 200]

    set_status(mia_id, "left")
    expect answers_to([ghost, di]) == [401, 401]
  })
}

test "replacing a manager's token doesn't end those that it issued, but her departure does" {
  with_server(() => {
    SmallAgency { ann, .. } = set_up_small_agency()
    (meg, meg_id) = hire("Meg", "manager")

    // Two members of staff may have one name.
    (other_ann, _) = hire_as(meg, "Ann", "manager")
    _ = replace_token_as(admin(), meg_id)
    expect answers_to([meg, other_ann]) == [401, 200]

    set_status(meg_id, "left")
    expect answers_to([other_ann, ann]) == [401, 200]
  })
}

test "a departure ends tokens through any number of others, and their holders keep all else" {
  with_server(() => {
    ((mia, mia_id), (cy, _)) = (hire("Mia", "manager"), hire("Cy"))
    (bo, bo_id) = hire_as(mia, "Bo")
    _ = link(add_account(agency, "Mail"), [add_phone(agency, "Bo's", bo_id)])
    (first_ghost, ghost_id) = hire_as(mia, "Ghost", "manager")
    set_status(mia_id, "leaving")
    (second, _) = hire_as(first_ghost, "Second", "manager")
    everyone = [admin(), mia, cy, bo, replace_token_as(first_ghost, ghost_id), second]
    expect answers_to(everyone) == [200, 200, 200, 200, 200, 200]

    set_status(mia_id, "left")
    expect answers_to(everyone) == [200, 401, 200, 401, 401, 401]
    listed = admin().get("/staff")
    expect List.filled_by(6, at => listed.json_at("items.{at}.has_token"))
      == ["true", "false", "true", "false", "false", "false"]
    expect texts_in(listed, "items", "status")
      == ["active", "left", "active", "active", "active", "active"]
    expect standings_of(agency) == "Mail safe"
  })
}

test "what counts is who knew the latest token, and a return revives none" {
  with_server(() => {
    ((mia, mia_id), (_, di_id)) = (hire("Mia", "manager"), hire("Di", "manager"))
    ((_, bo_id), di) = (hire_as(mia, "Bo"), replace_token_as(mia, di_id))
    bo = replace_token_as(admin(), bo_id)
    set_status(mia_id, "left")
    expect answers_to([bo, di]) == [200, 401]

    set_status(mia_id, "active")
    expect answers_to([di]) == [401]
    expect answers_to([replace_token_as(admin(), di_id)]) == [200]
  })
}

test "a departure can end its sender's token, and those issued with one that's since been replaced" {
  with_server(() => {
    (mia, mia_id) = hire("Mia", "manager")
    ((first_eve, eve_id), (hal, _)) =
      (hire_as(mia, "Eve", "manager"), hire_as(mia, "Hal", "manager"))
    (flo, _) = hire_as(first_eve, "Flo")
    eve = replace_token_as(admin(), eve_id)
    (gus, _) = hire_as(eve, "Gus")
    expect hal.put("/staff/{mia_id}/status", `{"status":"left"}`).status() == 204
    expect answers_to([hal, flo, eve, gus]) == [401, 401, 200, 200]
  })
}

test "no token that's issued during a departure outlasts it" {
  with_server(() => {
    ((mia, mia_id), (di, di_id)) = (hire("Mia", "manager"), hire("Di"))
    (ghost, _) = hire_as(mia, "Ghost", "manager")
    (added, replaced, _) = simulate(only: [], () => {
      tasks.all(
        () => ghost.post("/staff", `{"name":"Second","role":"manager"}`),
        () => ghost.post("/staff/{di_id}/token", ""),
        () => set_status(mia_id, "left"),
      )
    })

    expect answers_to([di]) == [if replaced.status() == 401 { 200 } else { 401 }]
    for reply in [added, replaced] {
      expect reply.status() == 401
        or answers_to([with_token("new", reply.text_at("token"))]) == [401]
    }
  })
}

test "the database itself refuses a departure that leaves a known token working" {
  with_server(() => {
    (mia, mia_id) = hire("Mia", "manager")
    _ = hire_as(mia, "Bo")
    with db.Pool = db.new_pool(), db.Db = test_db.of_scene() {
      expect db.execute(
        "update staff set status = 'left', token_hash = null where id = {mia_id}"
      ) fails error.Error { status: 500, .. }
    }
  })
}

test "a token from before issuers were recorded counts as the admin's" {
  old_staff: Sql = """
    insert into staff (name, role, token_hash) values
      ('Mia', 'manager', sha256(repeat('a', 64)::bytea)),
      ('Bo', 'assistant', sha256(repeat('b', 64)::bytea))
    """
  with_upgraded_server(:before_issuers_were_recorded, old_staff, () => {
    (mia, bo) = (with_token("Mia", "a".repeat(64)), with_token("Bo", "b".repeat(64)))
    (cy, _) = hire_as(mia, "Cy")
    set_status(2, "left")
    expect answers_to([mia, bo, cy]) == [401, 200, 401]
  })
}

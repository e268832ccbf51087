// Recording clients, devices, accounts and methods.
import error
import server/db
import server/test_db
import ../helpers/requests {
  add_account, add_client, add_phone, admin, agency, change_device, hire, link, try_link,
}
import ../main { with_server }

with main

// ## Clients

test "managers add clients, and all staff see them" {
  with_server(() => {
    (ann, _) = hire("ann")
    _ = add_client("Acme")
    expect ann.post("/clients", `{"name":"Bolt"}`).status() == 403
    expect ann.get("/clients").json_at("items") == `[{"id":1,"name":"Acme"}]`
  })
}

test "a retry doesn't add a client twice, even if a reply is lost" {
  with_server(() => {
    manager = admin().with_header("idempotency-key", "k")
    _ = simulate(only: [:lost_reply], () => manager.post("/clients", `{"name":"Acme"}`))
    expect manager.post("/clients", `{"name":"Acme"}`).status() == 201
    expect admin().get("/clients").int_at("items.size") == 1
  })
}

// ## Devices

test "a device changes hands, is lost and is deleted" {
  with_server(() => {
    ((ann, ann_id), acme) = (hire("ann"), add_client("Acme"))
    phone = add_phone(acme, "Shop phone", ann_id)
    expect ann.get("{acme}/devices").json_at("items.0.holder") == `{"staff":2}`
    expect ann.get("{agency}/devices").int_at("items.size") == 0

    change_device(phone, `{"is_lost":true}`)
    change_device(phone, `{"holder":"client"}`)
    expect ann.get("{acme}/devices").json_at("items.0")
      == `{"id":1,"name":"Shop phone","kind":"phone","holder":"client","is_personal":false,"is_lost":true}`

    change_device(phone, `{"holder":{"staff":1}}`)
    expect ann.get("{acme}/devices").int_at("items.0.holder.staff") == 1
    expect ann.delete("/devices/{phone}").status() == 204
    expect ann.patch("/devices/{phone}", `{"is_lost":false}`).status() == 404
  })
}

test "a device needs a real owner, a holder who can have it, and a name of its own" {
  with_server(() => {
    acme = add_client("Acme")
    with_client = `{"name":"KEY","kind":"security_key","holder":"client"}`
    expect admin().post("/clients/9/devices", with_client).status() == 404
    expect admin().post("{agency}/devices", with_client).text_at("code") == "bad_holder"
    expect admin().post("{acme}/devices", `{"name":"Key","kind":"other"}`).status() == 400

    id = add_phone(acme, "Key")
    expect admin().post("{acme}/devices", with_client).status() == 409
    expect admin().patch("/devices/{id}", `{"holder":{"staff":9}}`).text_at("code") == "bad_holder"
    expect admin().patch("/devices/{id}", `{"is_personal":true}`).text_at("code") == "not_personal"
  })
}

// ## Accounts and methods

test "a password is refused, and isn't kept or sent back" {
  with_server(() => {
    reply = admin().post("{agency}/accounts", `{"name":"Mail","password":"hunter2"}`)
    expect reply.status() == 400 and not reply.contains("hunter2")
    expect test_db.rows("select * from asset").is_empty()
  })
}

test "a method needs one or two things, each of them its own client's or the agency's" {
  with_server(() => {
    (acme, bolt) = (add_client("Acme"), add_client("Bolt"))
    (shop, phone) = (add_account(acme, "Shop"), add_phone(acme, "Phone"))
    (shared, foreign) = (add_account(agency, "Mail"), add_account(bolt, "Mail"))
    refused: List<List<Int>> = [
      [],
      [shop],
      [99],
      [foreign],
      [phone, foreign],
      [phone, phone],
      [phone, shared, 99],
    ]
    for needs in refused { expect try_link(shop, needs).status() == 400 }
    expect try_link(shared, [phone]).status() == 400
    expect try_link(phone, [shop]).status() == 404

    expect try_link(shop, [shared, phone]).status() == 201
    expect try_link(shop, [phone, shared]).text_at("code") == "duplicate"
  })
}

test "the database itself refuses a link between clients" {
  with_server(() => {
    (acme, bolt) = (add_client("Acme"), add_client("Bolt"))
    _ = link(add_account(acme, "Shop"), [add_phone(acme, "Phone")])
    _ = link(add_account(acme, "Blog"), [add_account(acme, "Inbox")])
    foreign = add_account(bolt, "Mail")
    with db.Pool = db.new_pool(), db.Db = test_db.of_scene() {
      expect db.execute("update method set first_id = {foreign}") fails error.Error {
        status: 500,
        ..,
      }

      expect db.execute("update method set second_id = {foreign}") fails error.Error {
        status: 500,
        ..,
      }

      expect db.execute("update method set account_id = {foreign}") fails error.Error {
        status: 500,
        ..,
      }

      // Nor can a link be made to cross by changing what's at either end of it.
      expect db.execute("update asset set client_id = 2 where name = 'Phone'") fails error.Error {
        status: 500,
        ..,
      }

      expect db.execute("update asset set client_id = 2 where name = 'Inbox'") fails error.Error {
        status: 500,
        ..,
      }

      expect db.execute("update asset set client_id = null where name = 'Shop'") fails error.Error {
        status: 500,
        ..,
      }

      // A device has no methods, which the proof that a lost one is shut out relies on.
      expect db.execute("update asset set kind = 'phone' where name = 'Shop'") fails error.Error {
        status: 500,
        ..,
      }

      expect db.execute("update method set second_id = null") == 2
    }
  })
}

test "the database itself lets an account change owner, and never a device" {
  with_server(() => {
    ((_, ann), acme, _) = (hire("ann"), add_client("Acme"), add_client("Bolt"))
    (shop, phone, office) =
      (add_account(acme, "Shop"), add_phone(acme, "Phone", ann), add_phone(agency, "Office", ann))
    with db.Pool = db.new_pool(), db.Db = test_db.of_scene() {
      moves: List<(Int, Int?)> = [(phone, 2), (phone, none), (office, 2)]
      for (device, client) in moves {
        expect db.execute(
          "update asset set client_id = {client} where id = {device}"
        ) fails error.Error { status: 500, .. }
      }

      expect db.execute("update asset set client_id = 2 where id = {shop}") == 1
    }
  })
}

test "nothing that a method needs can be deleted" {
  with_server(() => {
    ((ann, _), acme) = (hire("ann"), add_client("Acme"))
    (shop, mail, phone) =
      (add_account(acme, "Shop"), add_account(acme, "Mail"), add_phone(acme, "Phone"))
    _ = link(shop, [mail, phone])
    expect admin().delete("/accounts/{mail}").text_at("code") == "in_use"
    expect admin().delete("/devices/{phone}").text_at("code") == "in_use"
    expect ann.delete("/accounts/{shop}").status() == 403
    expect ann.delete("/devices/{shop}").status() == 404

    expect admin().delete("/accounts/{shop}").status() == 204
    expect admin().delete("/accounts/{mail}").status() == 204
  })
}

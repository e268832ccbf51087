// How departures and losses change the standing of each account.
import server/scenarios { kill, start }
import ../helpers/replies { standings_of }
import ../helpers/requests {
  add_account, add_client, add_phone, admin, agency, change_device, hire, link, set_status,
}
import ../main { with_server }

with main

test "a departure reaches each client whose chain passes through the assistant's phone" {
  with_server(() => {
    ((_, ann), acme, bolt) = (hire("ann"), add_client("Acme"), add_client("Bolt"))
    mail = add_account(agency, "Mail")
    _ = link(mail, [add_phone(agency, "Ann's phone", ann, is_personal: true)])
    _ = link(add_account(acme, "Shop"), [mail])
    bolts_phone = add_phone(bolt, "Phone")
    _ = link(add_account(bolt, "Bank"), [mail, bolts_phone])
    _ = link(add_account(bolt, "Blog"), [bolts_phone])
    expect standings_of(acme) == "Shop safe" and standings_of(bolt) == "Bank safe, Blog safe"

    set_status(ann, "leaving")
    expect standings_of(agency) == "Mail at_risk"
    expect standings_of(acme) == "Shop at_risk" and standings_of(bolt) == "Bank at_risk, Blog safe"

    set_status(ann, "left")
    expect standings_of(acme) == "Shop locked_out"
    expect standings_of(bolt) == "Bank locked_out, Blog safe"
  })
}

test "two mailboxes that recover each other are only as safe as the phone behind them" {
  with_server(() => {
    acme = add_client("Acme")
    (work, home, phone) =
      (add_account(acme, "Work"), add_account(acme, "Home"), add_phone(acme, "Phone"))
    _ = link(work, [home])
    _ = link(home, [work])
    expect standings_of(acme) == "Work locked_out, Home locked_out"

    _ = link(home, [phone])
    expect standings_of(acme) == "Work safe, Home safe"
    expect admin().get("{acme}/accounts").json_at("items.1.methods")
      == `[{"id":2,"needs":[1]},{"id":3,"needs":[3]}]`

    change_device(phone, `{"is_lost":true}`)
    expect admin().patch("/accounts/{work}", `{"name":"Office"}`).status() == 204
    kill()
    start([])
    expect standings_of(acme) == "Office locked_out, Home locked_out"
  })
}

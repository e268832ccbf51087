// The people and devices whose loss alone would cost a safe account.
import server/scenarios { anonymous }
import ../helpers/agencies { set_up_tangled_agency }
import ../helpers/replies { texts_in, weak_points_of }
import ../helpers/requests {
  acme_path, add_account, add_client, add_phone, admin, agency, birch_path, change_device, hire,
  link,
}
import ../main { with_server }

with main

test "weak points show what hangs on one person or device, now or with something supposed" {
  with_server(() => {
    ann = set_up_tangled_agency()
    expect weak_points_of(acme_path)
      == ["Ann 4: Mail, Shop, Bank, Domain", "Ann mobile 3: Mail, Shop, Bank", "Mobile 1: Bank"]
    expect texts_in(admin().get("{acme_path}/weak-points"), "devices", "owner")
      == ["agency", "client"]
    expect weak_points_of(birch_path) == ["Phone 1: Blog"]
    expect admin().get("{agency}/weak-points").body == `{"people":[],"devices":[]}`

    expect weak_points_of(acme_path, "leaving=3") == [
      "Ann 5: Mail, Shop, Bank, Domain, Ads",
      "Ann mobile 4: Mail, Shop, Bank, Ads",
      "Mobile 1: Bank",
    ]
    rehearsed = admin().get("{acme_path}/weak-points?leaving=2")
    expect rehearsed.json_at("people")
      == `[{"id":3,"name":"Bo","count":1,"accounts":[{"id":10,"name":"Ads"}]}]`
    expect rehearsed.json_at("devices")
      == `[{"id":2,"name":"Office","owner":"agency","count":1,"accounts":[{"id":10,"name":"Ads"}]}]`
    expect rehearsed.json_at("supposing") == `{"leaving":[2],"left":[],"lost":[]}`

    change_device(2, `{"holder":{"staff":1}}`)
    expect weak_points_of(acme_path, "leaving=2") == ["Office 1: Ads"]

    expect ann.get("{acme_path}/weak-points").status() == 403
    expect anonymous().get("{acme_path}/weak-points").status() == 401
    expect admin().get("/clients/3/weak-points").status() == 404
  })
}

test "a weak point counts all of its accounts and lists the first 20, and a tie goes to the lower id" {
  with_server(() => {
    client = add_client("Core")
    (a, b) = (add_phone(client, "A"), add_phone(client, "B"))
    names = List.filled_by(21, at => "Account {21 - at}")
    for name in names { _ = link(add_account(client, name), [b, a]) }
    expect weak_points_of(client) == ["A", "B"].map(phone => "{phone} 21: {names[..20].join(", ")}")
  })
}

test "a person is a weak point when their devices only cover for each other" {
  with_server(() => {
    ((_, ann), (_, bo), acme) = (hire("Ann"), hire("Bo"), add_client("Acme"))
    for (name, holder) in [("Shop", bo), ("Blog", ann)] {
      account = add_account(acme, name)
      for owner in [acme, copy agency] {
        _ = link(account, [add_phone(owner, "{name} phone", holder)])
      }
    }

    expect weak_points_of(acme) == ["Ann 1: Blog", "Bo 1: Shop"]
  })
}

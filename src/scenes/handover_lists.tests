// The handover lists, and the overview of them.
import json
import ../access
import ../devices { Holder }
import ../helpers/agencies { SmallAgency, set_up_small_agency }
import ../helpers/replies { instructions_for, rehearse, standings_of, texts_in }
import ../helpers/requests {
  acme_path, add_account, add_client, add_phone, admin, agency, change_device, follow, hire, link,
  set_status,
}
import ../main { with_server }

with main

// ## Steps

test "once the lists are followed, in either order, a departure locks nobody out" {
  is_agency_first = each(true, false)
  with_server(() => {
    ((assistant, ann), acme) = (hire("Ann"), add_client("Acme"))
    anns_phone = add_phone(agency, "Ann's phone", ann, is_personal: true)
    shop_phone = add_phone(acme, "Shop phone", ann)
    (shared, ads) = (add_account(agency, "Shared mail"), add_account(acme, "Ads"))
    (bank, mail) = (add_account(acme, "Bank"), add_account(acme, "Mail"))
    _ = link(shared, [anns_phone])
    _ = link(ads, [shared])
    _ = link(bank, [mail, shop_phone])
    _ = link(mail, [anns_phone])
    expect instructions_for(acme).is_empty()

    set_status(ann, "leaving")
    expect assistant.get("{acme}/handover").status() == 403
    expect texts_in(admin().get("{acme}/handover"), "at_risk", "name") == ["Ads", "Bank", "Mail"]
    expect instructions_for(agency) == [
      "Record a new phone that a colleague who is staying holds.",
      "Sign in to ‘Shared mail’, and add recovery by the new phone.",
      "Sign in to ‘Shared mail’, and remove recovery by ‘Ann's phone’.",
    ]
    expect instructions_for(acme) == [
      "Have Ann hand ‘Shop phone’ to the client.",
      "Sign in to ‘Ads’, and add recovery by ‘Shop phone’.",
      "Sign in to ‘Mail’, and add recovery by ‘Shop phone’.",
      "Sign in to ‘Ads’, and remove recovery by the agency's ‘Shared mail’.",
      "Sign in to ‘Mail’, and remove recovery by the agency's ‘Ann's phone’.",
    ]

    owners: List<Text> = if is_agency_first { [agency, acme] } else { [acme, agency] }
    lists = owners.map(owner => admin().get("{owner}/handover"))
    for at, owner in owners {
      follow(owner, lists[at], () => {
        expect not (standings_of(acme) + standings_of(agency)).contains("locked_out")
      })
    }

    set_status(ann, "left")
    expect standings_of(acme) == "Ads safe, Bank safe, Mail safe"
    expect instructions_for(acme).is_empty() and instructions_for(agency).is_empty()
  })
}

test "a lost phone is cut off at once where there's another way in, and the rest is reclaimed" {
  with_server(() => {
    acme = add_client("Acme")
    (lost, spare) = (add_phone(acme, "Old"), add_phone(acme, "Spare"))
    (shop, mail, blog) =
      (add_account(acme, "Shop"), add_account(acme, "Mail"), add_account(acme, "Blog"))
    _ = link(shop, [mail])
    _ = link(mail, [lost, spare])
    _ = link(blog, [lost])
    _ = link(blog, [spare])
    change_device(lost, `{"is_lost":true}`)

    list = admin().get("{acme}/handover")
    expect texts_in(list, "locked_out", "name") == ["Shop", "Mail"]
    expect texts_in(list, "steps", "instruction") == [
      "Sign in to ‘Blog’, and remove recovery by ‘Old’.",
      "Ask the provider to restore ‘Mail’, and add recovery by ‘Spare’. It has a method that needs two things, so pair the phone with a second if you can.",
      "Sign in to ‘Mail’, and remove recovery by ‘Old’ with ‘Spare’.",
    ]

    follow(acme, list, () => { expect standings_of(acme).contains("Blog safe") })
    expect standings_of(acme) == "Shop safe, Mail safe, Blog safe"
  })
}

test "two people who leave together don't count as each other's spare" {
  with_server(() => {
    ((_, ann), (_, bo), acme) = (hire("Ann"), hire("Bo"), add_client("Acme"))
    shop = add_account(acme, "Shop")
    _ = link(shop, [add_phone(agency, "Ann's", ann, is_personal: true)])
    _ = link(shop, [add_phone(agency, "Office", bo)])
    set_status(ann, "leaving")
    expect instructions_for(acme)
      == ["Sign in to ‘Shop’, and remove recovery by the agency's ‘Ann's’."]

    set_status(bo, "leaving")
    expect texts_in(admin().get("{acme}/handover"), "steps", "action")
      == ["get_phone", "add_method", "remove_method", "remove_method"]

    // The agency's list shortens the client's.
    expect instructions_for(agency) == ["Have Bo hand ‘Office’ to a colleague who is staying."]
    follow(agency, admin().get("{agency}/handover"), () => {})
    expect instructions_for(acme)
      == ["Sign in to ‘Shop’, and remove recovery by the agency's ‘Ann's’."]
  })
}

test "new methods use the first phone that the client has, or else one that's handed over" {
  with_server(() => {
    SmallAgency { ann_id, mobile, .. } = set_up_small_agency()
    (_, landline) = (add_phone(acme_path, "Held", ann_id), add_phone(acme_path, "Landline"))
    choices: List<(Text, Text)> = [
      ("", "Mobile"),
      ("&lost={mobile}", "Landline"),
      ("&lost={mobile},{landline}", "Held"),
    ]
    for (lost, phone) in choices {
      steps = texts_in(rehearse("leaving={ann_id}{lost}"), "steps", "instruction")
      expect steps.size == 5
        and steps[..3] == [
          "Have Ann hand ‘Held’ to the client.",
          "Sign in to ‘Shop’, and add recovery by ‘{phone}’.",
          "Sign in to ‘Blog’, and add recovery by ‘{phone}’.",
        ]
    }
  })
}

// ## Instructions

test "a client's list tells the client's phone from the agency's of the same name" {
  with_server(() => {
    ((_, ann), acme) = (hire("Ann"), add_client("Acme"))
    shop = add_account(acme, "Shop")
    _ = link(shop, [add_phone(acme, "Mobile")])
    _ = link(shop, [add_phone(agency, "Mobile", ann)])
    set_status(ann, "leaving")
    expect instructions_for(acme)
      == ["Sign in to ‘Shop’, and remove recovery by the agency's ‘Mobile’."]
  })
}

test "backup codes are replaced once they're handed over, and no other device is" {
  (owner, keeper) = each(("/clients/1", "the client"), ("/agency", "a colleague who is staying"))
  other_kind = each("security_key", "phone", "other")
  with_server(() => {
    ((_, ann), _) = (hire("Ann"), add_client("Acme"))
    for (name, kind) in [("Codes", "backup_codes"), ("Key", other_kind)] {
      device = json.object().put("name", name).put("kind", kind).put("holder", Holder.of(ann))
      expect admin().post("{owner}/devices", device.finish()).status() == 201
    }

    set_status(ann, "leaving")
    expect instructions_for(owner) == [
      "Have Ann hand ‘Codes’ to {keeper}. Then have them replaced with new codes, since Ann may have kept a copy.",
      "Have Ann hand ‘Key’ to {keeper}.",
    ]
  })
}

test "a step warns that its one phone stands in for two things" {
  (is_lost, opening) =
    each((false, "Sign in to ‘Bank’"), (true, "Ask the provider to restore ‘Bank’"))
  with_server(() => {
    SmallAgency { ann_id, anns_phone, mobile, .. } = set_up_small_agency()
    query = if is_lost { "lost={anns_phone}" } else { "leaving={ann_id}" }
    key = admin()
      .post("{acme_path}/devices", `{"name":"Key","kind":"security_key","holder":"client"}`)
      .int_at("id")
    before = texts_in(rehearse(query), "steps", "instruction")
    bank = add_account(acme_path, "Bank")
    _ = link(bank, [anns_phone, key])
    removal = "Sign in to ‘Bank’, and remove recovery by the agency's ‘Ann mobile’ with ‘Key’."
    warned = "{opening}, and add recovery by ‘Mobile’. It has a method that needs two things, so pair the phone with a second if you can."
    expect texts_in(rehearse(query), "steps", "instruction")
      == before[..2] + [warned] + before[2..] + [copy removal]
    expect before.size == 4 and not before.any(step => step.contains("two things"))

    _ = link(bank, [mobile, key])
    steps = texts_in(rehearse(query), "steps", "instruction")
    expect steps.sorted() == (before + [removal]).sorted()
  })
}

test "a step that adds a new phone has that warning too, and no device's id" {
  with_server(() => {
    SmallAgency { ann_id, anns_phone, inbox, .. } = set_up_small_agency()
    key = admin()
      .post("{agency}/devices", `{"name":"Key","kind":"security_key","holder":{"staff":1}}`)
      .int_at("id")
    _ = link(inbox, [anns_phone, key])
    list = admin().get("{agency}/handover?leaving={ann_id}")
    expect texts_in(list, "steps", "action")
      == ["get_phone", "add_method", "remove_method", "remove_method"]
    expect list.text_at("steps.1.instruction")
      == "Sign in to ‘Inbox’, and add recovery by the new phone. It has a method that needs two things, so pair the phone with a second if you can."
    expect not list.json_at("steps.1").contains("device_id")
  })
}

// ## What's still open

fn still_open_for(owner: Str) -> List<Text> {
  texts_in(admin().get("{owner}/handover"), "still_open", "name")
}

type SharedMailbox { acme: Text, ann: Int, anns_phone: Int, by_office: Int }

// Ann's phone and the office's each recover a mailbox of the agency's, which Acme's chains use.
fn set_up_shared_mailbox() -> SharedMailbox {
  ((_, ann), acme) = (hire("Ann"), add_client("Acme"))
  anns_phone = add_phone(agency, "Ann mobile", ann, is_personal: true)
  (shared, mobile) = (add_account(agency, "Shared"), add_phone(acme, "Mobile"))
  (shop, ads) = (add_account(acme, "Shop"), add_account(acme, "Ads"))
  (bank, blog) = (add_account(acme, "Bank"), add_account(acme, "Blog"))
  by_office = link(shared, [add_phone(agency, "Office", access.admin_id)])
  _ = link(shared, [anns_phone])
  _ = link(shop, [shared])
  _ = link(ads, [shop])
  _ = link(bank, [shared, mobile])
  _ = link(blog, [anns_phone])
  _ = link(blog, [mobile])
  SharedMailbox { acme, ann, anns_phone, by_office }
}

test "a client's list shows what stays open through the agency, until the agency's list is done" {
  mishap = each("leaving", "left", "lost")
  with_server(() => {
    SharedMailbox { acme, ann, anns_phone, .. } = set_up_shared_mailbox()
    expect still_open_for(acme).is_empty()

    if mishap == "lost" {
      change_device(anns_phone, `{"is_lost":true}`)
    } else {
      set_status(ann, mishap)
    }

    list = admin().get("{acme}/handover")
    expect list.json_at("at_risk") == "[]" and list.json_at("locked_out") == "[]"
    expect list.json_at("still_open") == `[{"id":4,"name":"Shop"},{"id":5,"name":"Ads"}]`
    expect instructions_for(acme)
      == ["Sign in to ‘Blog’, and remove recovery by the agency's ‘Ann mobile’."]
    expect still_open_for(agency).is_empty()

    follow(acme, list, () => {})
    expect instructions_for(acme).is_empty() and still_open_for(acme) == ["Shop", "Ads"]
    expect admin().get("/handovers").json_at("clients.0.counts")
      == `{"at_risk":0,"locked_out":0,"steps":0,"still_open":2}`

    expect instructions_for(agency).size == 1
    follow(agency, admin().get("{agency}/handover"), () => {})
    expect still_open_for(acme).is_empty()
  })
}

test "nothing stays open through an account of the agency's that the client's list cuts off" {
  with_server(() => {
    SharedMailbox { acme, ann, by_office, .. } = set_up_shared_mailbox()
    expect admin().delete("/methods/{by_office}").status() == 204
    set_status(ann, "leaving")
    expect texts_in(admin().get("{acme}/handover"), "at_risk", "name") == ["Shop", "Ads", "Bank"]
    expect instructions_for(acme) == [
      "Sign in to ‘Shop’, and add recovery by ‘Mobile’.",
      "Sign in to ‘Bank’, and add recovery by ‘Mobile’. It has a method that needs two things, so pair the phone with a second if you can.",
      "Sign in to ‘Shop’, and remove recovery by the agency's ‘Shared’.",
      "Sign in to ‘Bank’, and remove recovery by the agency's ‘Shared’ with ‘Mobile’.",
      "Sign in to ‘Blog’, and remove recovery by the agency's ‘Ann mobile’.",
    ]
    expect still_open_for(acme).is_empty()
  })
}

// ## The overview

fn steps_by_client(path: Str) -> List<Int> {
  reply = admin().get(path)
  List.filled_by(reply.int_at("clients.size"), at => reply.int_at("clients.{at}.counts.steps"))
}

test "the overview shows each client that a lost phone affects" {
  with_server(() => {
    (assistant, ann) = hire("Ann")
    anns_phone = add_phone(agency, "Ann's", ann, is_personal: true)
    for name in ["Acme", "Bolt", "Core", "Dart", "Echo"] {
      client = add_client(name)
      phone = if name is "Bolt" | "Echo" { anns_phone } else { add_phone(client, "Phone") }
      _ = link(add_account(client, "Shop"), [phone])
    }

    expect assistant.get("/handovers").status() == 403
    expect steps_by_client("/handovers") == [0, 0, 0, 0, 0]

    change_device(anns_phone, `{"is_lost":true}`)
    expect steps_by_client("/handovers") == [0, 3, 0, 0, 3]

    first = admin().get("/handovers?limit=2")
    expect first.json_at("agency") == `{"at_risk":0,"locked_out":0,"steps":0,"still_open":0}`
    expect first.json_at("clients.1")
      == `{"id":2,"name":"Bolt","counts":{"at_risk":0,"locked_out":1,"steps":3,"still_open":0}}`
    expect steps_by_client("/handovers?after={first.text_at("next")}") == [0, 0, 3]
  })
}

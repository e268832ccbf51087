// What someone who's leaving may still do. staff.tests has what happens once they've left.
import ../helpers/agencies { SmallAgency, set_up_small_agency }
import ../helpers/races { held_up, overtake }
import ../helpers/replies { all_records, instructions_for, names_in, standings_of }
import ../helpers/requests {
  acme_path, add_account, add_client, add_phone, admin, agency, change_device, hire, set_status,
  try_link_as,
}
import ../helpers/writes { every_write }
import ../main { with_server }

with main

test "someone who's leaving can report a loss, but can't clear the warnings about herself" {
  with_server(() => {
    SmallAgency { ann, ann_id, anns_phone, blog, birchs_phone, .. } = set_up_small_agency()
    set_status(ann_id, "leaving")
    for patch in [
      `{"holder":{"staff":1}}`,
      `{"is_personal":false}`,
      `{"is_lost":true,"holder":{"staff":1}}`,
    ] {
      expect (patch, ann.patch("/devices/{anns_phone}", patch).status()) == (patch, 403)
    }

    expect ann.patch("/accounts/{blog}", `{"name":"Diary"}`).status() == 403
    expect ann.delete("/devices/{birchs_phone}").status() == 403
    list = admin().get("{acme_path}/handover")
    expect names_in(list, "at_risk") == "Shop, Blog" and list.int_at("steps.size") == 4

    expect ann.patch("/devices/{anns_phone}", `{"is_lost":true}`).status() == 204
    expect ann.patch("/devices/{anns_phone}", `{"is_lost":false}`).status() == 403
    expect standings_of(acme_path) == "Shop locked_out, Blog locked_out"

    set_status(ann_id, "active")
    expect ann.patch("/devices/{anns_phone}", `{"is_lost":false}`).status() == 204
  })
}

test "someone who's leaving can read and add, but can't remove the method that needs her phone" {
  with_server(() => {
    SmallAgency { ann, ann_id, anns_phone, mobile, blog, blog_by_ann, .. } = set_up_small_agency()
    set_status(ann_id, "leaving")
    expect ann.get("{acme_path}/accounts").status() == 200
    forum = ann.post("{acme_path}/accounts", `{"name":"Forum"}`)
    expect forum.status() == 201
    expect try_link_as(ann, forum.int_at("id"), [anns_phone]).status() == 201
    expect try_link_as(ann, blog, [mobile]).status() == 201

    expect ann.delete("/methods/{blog_by_ann}").status() == 403
    expect instructions_for(acme_path)
      .has("Sign in to ‘Blog’, and remove recovery by the agency's ‘Ann mobile’.")
  })
}

test "a manager who's leaving can read the lists, but can't manage" {
  with_server(() => {
    SmallAgency { ann, ann_id, blog, blog_by_ann, .. } = set_up_small_agency()
    (meg, id) = hire("Meg", "manager")
    set_status(id, "leaving")
    for path in ["/handovers", "/clients/1/handover", "/clients/1/weak-points"] {
      expect meg.get(path).status() == 200
    }

    for person in [id, ann_id] {
      expect meg.put("/staff/{person}/status", `{"status":"active"}`).status() == 403
    }

    expect meg.post("/staff", `{"name":"Bo","role":"assistant"}`).status() == 403
    expect meg.post("/clients", `{"name":"Core"}`).status() == 403
    expect meg.post("/staff/{ann_id}/token", "").status() == 403
    expect meg.post("/methods/{blog_by_ann}/write-off", "").status() == 403
    expect meg.put("/accounts/{blog}/owner", `{"owner":"agency"}`).status() == 403
    expect meg.delete("/accounts/{blog}").status() == 403
    expect ann.get("/staff").text_at("items.2.status") == "leaving"
  })
}

test "the only patch that someone who's leaving can send is a loss, and it changes nothing else" {
  role = each("assistant", "manager")
  with_server(() => {
    ((leaver, id), acme) = (hire("Lee", role), add_client("Acme"))
    (phone, _) = (add_phone(acme, "Phone", id), add_phone(acme, "Spare"))
    repeater = leaver.with_header("idempotency-key", "k")
    expect repeater.patch("/devices/{phone}", `{"kind":"other"}`).status() == 204
    change_device(phone, `{"kind":"phone"}`)
    set_status(id, "leaving")
    (records, listed) = (all_records(), admin().get("{acme}/devices").body)

    // It makes no difference whether a value is new, is the stored one, or is invalid.
    var refused: List<Text> = ["", "null", "[]", `{}`, `{"is_lost":null}`, `{"is_lost":"true"}`]
    for field in [
      `"name":"Mine"`,
      `"name":"Phone"`,
      `"name":" "`,
      `"kind":"other"`,
      `"holder":"client"`,
      `"holder":{"staff":2}`,
      `"holder":{"staff":9}`,
      `"is_personal":false`,
      `"is_lost":false`,
      `"unknown":null`,
    ] {
      refused += ["\{{field}}", "\{{field},\"is_lost\":true}", "\{\"is_lost\":true,{field}}"]
    }

    for patch in refused {
      for device in [phone, 99] {
        expect (patch, leaver.patch("/devices/{device}", patch).status()) == (patch, 403)
      }
    }

    // A retry is told that the patch was saved before the notice, and it isn't saved again.
    expect repeater.patch("/devices/{phone}", `{"kind":"other"}`).status() == 204
    for missing in [99, add_account(agency, "Mail")] {
      expect leaver.patch("/devices/{missing}", `{"is_lost":true}`).status() == 404
    }

    expect Set.of(all_records()).has_all(Set.of(records))
    for _ in 0..2 {
      expect leaver.patch("/devices/{phone}", `{ "is_lost": true }`).status() == 204
      expect admin().get("{acme}/devices").body
        == listed.replace(`"is_lost":false},`, `"is_lost":true},`)
    }
  })
}

test "a bad patch gets 400 until its sender is leaving, and a loss may be sent as a merge patch" {
  with_server(() => {
    SmallAgency { ann, ann_id, anns_phone, .. } = set_up_small_agency()
    (path, repeated) = ("/devices/{anns_phone}", `{"is_lost": true, "is_lost": true}`)
    expect ann.patch(path, repeated).status() == 400

    set_status(ann_id, "leaving")
    expect ann.patch(path, repeated).status() == 403
    merging = ann.with_header("content-type", "application/merge-patch+json")
    expect merging.call_with_bytes("PATCH", path, `{"is_lost": true}`).status() == 204
    expect standings_of(acme_path) == "Shop locked_out, Blog locked_out"
  })
}

// ## On every route

// Any other write is refused to someone who's leaving, including one that's added later.
const routes_that_add: List<Text> = [
  "POST /clients/:id/devices",
  "POST /agency/devices",
  "POST /clients/:id/accounts",
  "POST /agency/accounts",
  "POST /accounts/:id/methods",
]

test "someone who's leaving can only add, on any route, until they're active again" {
  role = each("assistant", "manager")
  with_server(() => {
    writes = every_write()
    (leaver, id) = hire("Lee", role)
    for write in writes {
      set_status(id, "leaving")
      before = Set.of(all_records())
      answer = (write.route(), write.send_as(leaver))
      after = Set.of(all_records())
      expect after.has_all(before)
      if routes_that_add.has(write.route()) {
        expect answer == (write.route(), 201) and after.size == before.size + 1
      } else {
        expect answer == (write.route(), 403) and after.size == before.size
        set_status(id, "active")
        expect write.send_as(if role == "manager" { leaver } else { admin() }) is 201 | 204
      }
    }
  })
}

test "no slow change is saved after its sender's notice has been confirmed" {
  is_body_slow = each(true, false)
  with_server(() => {
    for write in every_write() {
      (meg, id) = hire("meg", "manager")
      if routes_that_add.has(write.route()) {
        expect write.send_as(meg) == 201
        continue
      }

      sender = meg.with_header("idempotency-key", "k")
      status = overtake(
        () => if is_body_slow {
          write.send_as(sender.with_slow_body(2s))
        } else {
          held_up(:what_every_write_needs, () => write.send_as(sender))
        },
        () => set_status(id, "leaving"),
      )

      expect (if status == 403 { write.send_as(admin()) } else { status }) is 201 | 204
    }
  })
}

// Removing a method, which must never take away a last way in.
import tasks
import server/scenarios { wait }
import ../access
import ../helpers/agencies { SmallAgency, set_up_small_agency }
import ../helpers/races { overtake, remove_slowly }
import ../helpers/replies { refusal_in, standings_of }
import ../helpers/requests {
  acme_path, add_account, add_client, add_phone, admin, agency, change_device, hire, link,
  set_status, try_link_as,
}
import ../helpers/writes { every_write }
import ../main { with_server }

with main

test "the last way in can't be removed, though a manager can write it off" {
  with_server(() => {
    ((_, ann_id), (bo, _), acme) = (hire("ann"), hire("bo"), add_client("Acme"))
    shop = add_account(acme, "Shop")
    by_client = link(shop, [add_phone(acme, "Phone")])
    by_ann = link(shop, [add_phone(agency, "Ann's phone", ann_id)])
    set_status(ann_id, "leaving")
    expect bo.delete("/methods/{by_client}").text_at("code") == "last_way_in"
    expect bo.delete("/methods/{by_ann}").status() == 204
    expect admin().delete("/methods/{by_client}").text_at("code") == "last_way_in"
    expect bo.post("/methods/{by_client}/write-off", "").status() == 403
    expect standings_of(acme) == "Shop safe"

    expect admin().post("/methods/{by_client}/write-off", "").status() == 204
    expect standings_of(acme) == "Shop locked_out"
  })
}

test "an agency method that's a client's last way in can't be removed" {
  with_server(() => {
    ((_, ann_id), (bo, bo_id), acme) = (hire("ann"), hire("bo"), add_client("Acme"))
    (mail, vault) = (add_account(agency, "Mail"), add_account(agency, "Vault"))
    by_ann = link(vault, [add_phone(agency, "Ann's phone", ann_id, is_personal: true)])
    by_vault = link(mail, [vault])
    _ = link(add_account(acme, "Shop"), [mail, add_phone(acme, "Phone")])
    for method in [by_ann, by_vault] {
      expect bo.delete("/methods/{method}").text_at("code") == "last_way_in"
    }

    // It's kept even when it only works until Ann goes, and a leaver's phone is no spare.
    set_status(ann_id, "leaving")
    expect bo.delete("/methods/{by_ann}").text_at("code") == "last_way_in"
    expect standings_of(acme) == "Shop at_risk"
    by_bo = link(vault, [add_phone(agency, "Office phone", bo_id)])
    expect bo.delete("/methods/{by_bo}").text_at("code") == "last_way_in"
    expect bo.delete("/methods/{by_ann}").status() == 204
    expect standings_of(acme) == "Shop safe"
  })
}

test "an assistant and a manager are refused a last way in with one code, in different words" {
  with_server(() => {
    SmallAgency { ann, blog_by_ann, .. } = set_up_small_agency()
    replies = [ann, admin()].map(sender => sender.delete("/methods/{blog_by_ann}"))
    for reply in replies { expect refusal_in(reply) == (409, "last_way_in") }
    expect replies.map(reply => reply.text_at("error")) == [
      "The account wouldn't be safe without that method. Add another method, or ask a manager.",
      "The account would be less safe without that method. Add another first.",
    ]
  })
}

test "an assistant can't drop a last way in while its phone is marked as lost" {
  with_server(() => {
    SmallAgency { ann, anns_phone, mobile, blog, shop_by_inbox, blog_by_ann, .. } =
      set_up_small_agency()
    expect ann.patch("/devices/{anns_phone}", `{"is_lost":true}`).status() == 204
    for method in [blog_by_ann, shop_by_inbox] {
      refusal = ann.delete("/methods/{method}")
      expect refusal.status() == 409 and refusal.text_at("code") == "last_way_in"
      expect refusal.text_at("error").ends_with("Add another method, or ask a manager.")
    }

    expect try_link_as(ann, blog, [mobile]).status() == 201
    expect ann.delete("/methods/{blog_by_ann}").status() == 204
    expect admin().delete("/methods/{shop_by_inbox}").status() == 204
    expect standings_of(acme_path) == "Shop locked_out, Blog safe"
  })
}

// ## Races

test "when three people each remove one of three methods at once, one method is kept" {
  with_server(() => {
    acme = add_client("Acme")
    shop = add_account(acme, "Shop")
    people = ["ann", "bo", "cy"].map(name => hire(name).0)
    ways = ["One", "Two", "Three"].map(name => link(shop, [add_phone(acme, name)]))
    statuses = tasks.map_index(3, at => people[at].delete("/methods/{ways[at]}").status())
    expect statuses.sorted() == [204, 204, 409]
    expect standings_of(acme) == "Shop safe"
  })
}

test "two accounts that recover each other keep one phone, when both are removed at once" {
  owner = each(agency, "/clients/1")
  with_server(() => {
    ((ann, ann_id), (bo, bo_id), _) = (hire("ann"), hire("bo"), add_client("Acme"))
    (work, home) = (add_account(owner, "Work"), add_account(owner, "Home"))
    _ = link(work, [home])
    _ = link(home, [work])
    by_ann = link(work, [add_phone(owner, "One", ann_id)])
    by_bo = link(home, [add_phone(owner, "Two", bo_id)])
    statuses = simulate(only: [], () => {
      tasks.all(
        () => ann.delete("/methods/{by_ann}").status(),
        () => bo.delete("/methods/{by_bo}").status(),
      )
    })

    expect statuses == (204, 409) or statuses == (409, 204)
    expect standings_of(owner) == "Work safe, Home safe"
  })
}

type Mishap = lost | given_to_leaver | leaving | left | written_off

test "an account that's shown as safe after a loss or a departure isn't undone by a slow removal" {
  mishap = each(Mishap.all)
  spares_owner = each(agency, "/clients/1")
  with_server(() => {
    ((_, ann), (_, bo), acme) = (hire("ann"), hire("bo"), add_client("Acme"))
    set_status(bo, "left")
    (shop, spare) = (add_account(acme, "Shop"), add_phone(spares_owner, "Spare", ann))
    mail = add_account(spares_owner, "Mail")
    (by_client, by_spare) = (link(shop, [add_phone(acme, "Phone")]), link(mail, [spare]))
    _ = link(shop, [mail])
    (removal, shown) = tasks.all(
      () => remove_slowly(by_client),
      () => {
        wait(200ms)
        match mishap {
          :lost => change_device(spare, `{"is_lost":true}`)
          :given_to_leaver => change_device(spare, "\{\"holder\":\{\"staff\":{bo}}}")
          :leaving | :left => set_status(ann, mishap.name)
          :written_off => expect admin().post("/methods/{by_spare}/write-off", "").status() == 204
        }

        standings_of(acme)
      },
    )

    // Either the removal came first, and the manager sees the harm, or it's refused.
    expect removal == if shown.contains("Shop safe") { 409 } else { 204 }
    expect standings_of(acme) == shown
  })
}

test "an account that's shown as safe after a repair isn't undone by a slow removal" {
  is_by_return = each(true, false)
  with_server(() => {
    ((_, ann), acme) = (hire("ann"), add_client("Acme"))
    (shop, mail) = (add_account(acme, "Shop"), add_account(agency, "Mail"))
    office_phone = add_phone(agency, "Office", access.admin_id)
    _ = link(mail, [add_phone(agency, "Ann's", ann)])
    by_mail = link(shop, [mail])
    set_status(ann, "left")
    (removal, shown) = tasks.all(
      () => remove_slowly(by_mail),
      () => {
        wait(200ms)
        if is_by_return { set_status(ann, "active") } else { _ = link(mail, [office_phone]) }
        standings_of(acme)
      },
    )

    expect removal == if shown == "Shop safe" { 409 } else { 204 }
    expect standings_of(acme) == shown
  })
}

test "no write is answered before a slow removal that didn't take it into account" {
  with_server(() => {
    writes = every_write()
    core = add_client("Core")
    (blog, lost) = (add_account(core, "Blog"), add_phone(core, "Lost"))
    change_device(lost, `{"is_lost":true}`)
    for write in writes {
      method = link(blog, [lost])
      status =
        overtake(() => remove_slowly(method), () => { expect write.send_as(admin()) is 201 | 204 })

      expect status == 204
    }
  })
}

// What a name may be, and when two of an owner's clash.
import json
import sql
import tasks
import ../helpers/agencies { SmallAgency, set_up_small_agency }
import ../helpers/replies {
  instructions_for, names_in, one_method, refusal_in, standings_of, weak_points_of,
}
import ../helpers/requests {
  acme_path, add_account, add_client, add_phone, admin, agency, birch_path, change_device, link,
  move, refusal_of_move, try_add_account, try_move, try_rename,
}
import ../helpers/writes { Write, every_write }
import ../main { with_server, with_upgraded_server }

with main

// ## What a name may be

test "no write takes a name with white space at an end, or with a control character" {
  with_server(() => {
    for write in every_write() {
      // Each name is its body's first field.
      rest = (write.fields else continue).strip_prefix(`"name":"`) else continue
      others = rest.cut('"').1 else panic("a name ends")
      for name in [
        "Mail ",
        " Mail",
        "a\nb",
        "a\tb",
        "a\0b",
        "a\u{7f}b",
        "a\u{9f}b",
        "Mail\u{a0}",
        "\u{3000}Mail",
        "",
      ] {
        named = Write { ..write, fields: "\"name\":{json.quote(name)}{others}" }
        expect (write.route(), name, named.send_as(admin())) == (write.route(), name, 400)
      }

      accepted = Write { ..write, fields: "\"name\":\"Acme mail {rest}" }
      expect accepted.send_as(admin()) is 201 | 204
    }
  })
}

test "a name may have 200 characters, however many bytes those take" {
  with_server(() => {
    acme = add_client("Acme")
    expect try_add_account(acme, "🔑".repeat(200)).status() == 201
    expect try_add_account(acme, "x".repeat(201)).status() == 400
  })
}

test "names that were stored before they'd be refused keep working" {
  old_rows: Sql = """
    insert into staff (name, role) values (' Ann', 'assistant');
    insert into client (name) values ('Acme ');
    insert into asset (client_id, name, kind, holder_id)
    values (1, 'Phone ', 'phone', 2), (1, 'a' || chr(10) || 'b', 'account', null)
    """
  with_upgraded_server(:before_names_were_strict, old_rows, () => {
    _ = link(2, [1])
    change_device(1, `{"is_lost":true}`)
    expect admin().get("/clients/1/devices").text_at("items.0.name") == "Phone "
    expect admin().get("/staff").text_at("items.1.name") == " Ann"
    expect admin().get("/handovers").text_at("clients.0.name") == "Acme "
    expect standings_of("/clients/1") == "a\nb locked_out"
    expect instructions_for("/clients/1").has("Sign in to ‘a\nb’, and remove recovery by ‘Phone ’.")

    for patch in [`{"name":"Phone "}`, `{"name":null}`] {
      expect admin().patch("/devices/1", patch).status() == 400
    }

    change_device(1, `{"name":"Acme mail"}`)
    expect admin().get("/clients/1/devices").text_at("items.0.name") == "Acme mail"
  })
}

// ## Names that clash

test "names that are the same in capitals clash, in adding, renaming and moving" {
  (name, other) =
    each(("Κώστας", "ΚΏΣΤΑΣ"), ("Straße", "STRASSE"), ("ışık", "IŞIK"), ("École", "éCOLE"))
  with_server(() => {
    SmallAgency { mobile, blog, .. } = set_up_small_agency()
    (account, _) = (add_account(acme_path, name), add_phone(birch_path, other))
    expect refusal_of_move(account, birch_path).text_at("code") == "name_taken"
    expect try_add_account(acme_path, other).status() == 409
    expect try_rename("/accounts/{blog}", other).status() == 409
    expect try_rename("/devices/{mobile}", other).status() == 409
    expect try_rename("/accounts/{account}", other).status() == 204
  })
}

test "an add or a rename that clashes has no code, and any other refusal comes first" {
  with_server(() => {
    SmallAgency { mobile, blog, .. } = set_up_small_agency()
    for reply in [
      try_add_account(acme_path, "shop"),
      try_rename("/accounts/{blog}", "SHOP"),
      try_rename("/devices/{mobile}", "shop"),
    ] {
      expect reply.status() == 409 and reply.body == `{"error":"it already exists"}`
    }

    personal = admin().patch("/devices/{mobile}", `{"name":"shop","is_personal":true}`)
    expect refusal_in(personal) == (400, "not_personal")
    expect try_rename("/accounts/{mobile}", "Mobile").status() == 404
  })
}

test "a move is refused for a method before it's refused for a name" {
  with_server(() => {
    SmallAgency { mobile, blog, .. } = set_up_small_agency()
    _ = add_phone(birch_path, "BLOG")
    expect refusal_of_move(blog, birch_path).text_at("code") == "name_taken"

    method = link(blog, [mobile])
    refusal = refusal_of_move(blog, birch_path)
    expect refusal.text_at("code") == "bad_need" and refusal.contains("method {method} needs")
  })
}

test "an accent makes a name different, and names that are only the same in lower case still clash" {
  with_server(() => {
    SmallAgency { blog, .. } = set_up_small_agency()
    for name in ["Resume", "Résumé", "Straße"] {
      expect try_add_account(birch_path, name).status() == 201
    }

    // The capital sharp s is its own capital, where the small one's is SS.
    expect try_add_account(birch_path, "STRAẞE").status() == 409
    expect try_rename("/accounts/{blog}", "STRAẞE").status() == 204
    expect refusal_of_move(blog, birch_path).text_at("code") == "name_taken"
  })
}

test "an account can't move to an owner who uses its name, in any case" {
  owner = each(birch_path, agency)
  with_server(() => {
    SmallAgency { ann_id, anns_phone, blog, blog_by_ann, .. } = set_up_small_agency()
    device = add_phone(owner, "BLOG", ann_id)
    expect refusal_of_move(blog, owner).text_at("code") == "name_taken"
    expect admin().get("{acme_path}/accounts").json_at("items.1.methods")
      == one_method(blog_by_ann, anns_phone)

    change_device(device, `{"name":"Tablet"}`)
    move(blog, owner)
  })
}

test "an account that moves to the agency frees its name" {
  with_server(() => {
    SmallAgency { blog, .. } = set_up_small_agency()
    move(blog, agency)
    expect standings_of(agency) == "Inbox safe, Blog safe"
    expect weak_points_of(agency) == ["Ann 2: Inbox, Blog", "Ann mobile 2: Inbox, Blog"]
    expect admin().post("{acme_path}/accounts", `{"name":"Blog"}`).status() == 201
  })
}

test "when an add, a rename and a move each want one name at once, only one gets it" {
  with_server(() => {
    SmallAgency { mobile, .. } = set_up_small_agency()
    account = add_account(birch_path, "Maße")
    statuses = simulate(only: [], () => {
      tasks.all(
        () => try_add_account(acme_path, "MASSE").status(),
        () => try_rename("/devices/{mobile}", "Maſſe").status(),
        () => try_move(account, acme_path).status(),
      )
    })

    expect statuses is (201, 409, 409) | (409, 204, 409) | (409, 409, 204)
  })
}

test "two names that were stored before they clashed keep working" {
  old_rows: Sql = """
    insert into client (name) values ('Acme');
    insert into asset (client_id, name, kind)
    values (1, 'Mobile', 'phone'), (1, 'Straße', 'phone'), (1, 'STRASSE', 'account')
    """
  with_upgraded_server(:before_capitals_clashed, old_rows, () => {
    expect names_in(admin().get("{acme_path}/devices"), "items") == "Mobile, Straße"
    change_device(2, `{"is_lost":true}`)
    _ = link(3, [1])
    expect standings_of(acme_path) == "STRASSE safe"
    expect try_add_account(acme_path, "strasse").status() == 409

    // Each can be sent the name that it has, but no other that clashes.
    change_device(2, `{"name":"Straße","is_lost":false}`)
    expect try_rename("/accounts/3", "STRASSE").status() == 204
    move(3, acme_path)
    expect try_rename("/accounts/3", "Strasse").status() == 409

    expect try_rename("/devices/2", "Spare").status() == 204
    expect try_rename("/devices/2", "Straße").status() == 409
  })
}

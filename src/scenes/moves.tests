// Moving an account to another owner. names.tests has the moves whose names clash.
import tasks
import server/db
import server/scenarios { anonymous }
import server/test_db
import ../access
import ../helpers/agencies { SmallAgency, set_up_small_agency }
import ../helpers/replies {
  all_records, counts_json, names_in, one_method, standings_of, texts_in, weak_points_of,
}
import ../helpers/requests {
  acme_path, add_account, add_phone, admin, agency, birch_path, change_device, follow, link, move,
  refusal_of_move, set_status, try_link, try_move,
}
import ../main { with_server }

with main

test "an account moves to another client with its methods, and moving it again changes nothing" {
  with_server(() => {
    SmallAgency { anns_phone, blog, blog_by_ann, .. } = set_up_small_agency()
    expect weak_points_of(acme_path) == ["Ann 2: Shop, Blog", "Ann mobile 2: Shop, Blog"]
    expect weak_points_of(birch_path).is_empty()

    move(blog, birch_path)
    expect admin().get("{birch_path}/accounts").json_at("items")
      == "[\{\"id\":{blog},\"name\":\"Blog\",\"standing\":\"safe\",\"methods\":{one_method(blog_by_ann, anns_phone)}}]"
    expect standings_of(acme_path) == "Shop safe"
    expect weak_points_of(acme_path) == ["Ann 1: Shop", "Ann mobile 1: Shop"]
    expect weak_points_of(birch_path) == ["Ann 1: Blog", "Ann mobile 1: Blog"]

    before = all_records()
    move(blog, birch_path)
    expect all_records() == before
  })
}

test "a moved account is on its new owner's list, and keeps its last way in" {
  with_server(() => {
    SmallAgency { ann_id, blog, blog_by_ann, .. } = set_up_small_agency()
    move(blog, birch_path)
    list = admin().get("{birch_path}/handover?leaving={ann_id}")
    expect names_in(list, "at_risk") == "Blog"
    expect texts_in(list, "steps", "instruction") == [
      "Sign in to ‘Blog’, and add recovery by ‘Phone’.",
      "Sign in to ‘Blog’, and remove recovery by the agency's ‘Ann mobile’.",
    ]
    expect list.int_at("steps.1.method_id") == blog_by_ann

    refused = admin().delete("/methods/{blog_by_ann}")
    expect refused.status() == 409 and refused.text_at("code") == "last_way_in"
    follow(birch_path, list, () => { expect standings_of(birch_path) == "Blog safe" })
  })
}

fn accounts_and_lists() -> List<Text> {
  [agency, acme_path, birch_path].flat_map(owner => {
    [admin().get("{owner}/accounts").body, admin().get("{owner}/handover").body]
  })
}

test "the agency's mailbox moves to the one client that it recovers, and back again" {
  with_server(() => {
    SmallAgency { ann_id, inbox, inbox_by_ann, blog_by_ann, .. } = set_up_small_agency()
    set_status(ann_id, "leaving")
    overview = admin().get("/handovers")
    expect overview.json_at("agency") == counts_json(1, 0, 3, 0)
    expect overview.json_at("clients.0.counts") == counts_json(2, 0, 4, 0)
    before = accounts_and_lists()

    move(inbox, acme_path)
    expect admin().get("/handovers").json_at("agency") == counts_json(0, 0, 0, 0)
    list = admin().get("{acme_path}/handover")
    expect names_in(list, "at_risk") == "Inbox, Shop, Blog"
    expect texts_in(list, "steps", "instruction") == [
      "Sign in to ‘Inbox’, and add recovery by ‘Mobile’.",
      "Sign in to ‘Blog’, and add recovery by ‘Mobile’.",
      "Sign in to ‘Inbox’, and remove recovery by the agency's ‘Ann mobile’.",
      "Sign in to ‘Blog’, and remove recovery by the agency's ‘Ann mobile’.",
    ]
    expect (list.int_at("steps.2.method_id"), list.int_at("steps.3.method_id"))
      == (inbox_by_ann, blog_by_ann)

    move(inbox, agency)
    expect accounts_and_lists() == before
  })
}

// ## Refusals

test "an account can't move away from a client's thing that it needs" {
  owner = each(birch_path, agency)
  with_server(() => {
    SmallAgency { ann_id, mobile, shop, blog, .. } = set_up_small_agency()
    (office, lost) = (add_phone(agency, "Office", ann_id), add_phone(acme_path, "Lost"))
    change_device(lost, `{"is_lost":true}`)
    clients_things: List<List<Int>> = [[mobile], [shop], [mobile, office], [office, lost]]
    for needs in clients_things {
      method = link(blog, needs)
      refusal = refusal_of_move(blog, owner)
      expect refusal.text_at("code") == "bad_need" and refusal.contains("method {method} needs")

      move(blog, acme_path)
      expect admin().delete("/methods/{method}").status() == 204
    }

    move(blog, owner)
  })
}

test "an account that only its client's phone recovers can move by way of the agency's, and stays safe" {
  with_server(() => {
    SmallAgency { mobile, birchs_phone, .. } = set_up_small_agency()
    (forum, office) =
      (add_account(acme_path, "Forum"), add_phone(agency, "Office", access.admin_id))
    by_mobile = link(forum, [mobile])
    expect refusal_of_move(forum, birch_path).text_at("code") == "bad_need"

    by_office = link(forum, [office])
    expect admin().delete("/methods/{by_mobile}").status() == 204
    move(forum, birch_path)
    expect standings_of(birch_path) == "Forum safe"

    _ = link(forum, [birchs_phone])
    expect admin().delete("/methods/{by_office}").status() == 204
    expect weak_points_of(birch_path) == ["Phone 1: Forum"]
  })
}

test "an account can't move to a client while it recovers anyone else's" {
  with_server(() => {
    SmallAgency { anns_phone, inbox, shop, shop_by_inbox, .. } = set_up_small_agency()
    expect refusal_of_move(inbox, birch_path).text_at("error")
      == "Method {shop_by_inbox} needs this to recover account {shop}, which isn't that client's."

    // The agency counts too, since any client's chain may pass through its accounts.
    ways: List<List<Int>> = [[inbox], [anns_phone, inbox]]
    for owner in [birch_path, agency] {
      for needs in ways {
        other = add_account(owner, "Other")
        _ = link(other, needs)
        expect refusal_of_move(inbox, acme_path).text_at("code") == "in_use"
        expect admin().delete("/accounts/{other}").status() == 204
      }
    }

    move(inbox, acme_path)
    expect refusal_of_move(inbox, birch_path).text_at("code") == "in_use"
  })
}

test "a move is refused unless it's well formed, names an account and comes from a manager" {
  with_server(() => {
    SmallAgency { ann, mobile, blog, .. } = set_up_small_agency()
    (before, path) = (all_records(), "/accounts/{blog}/owner")
    expect ann.put(path, `{"owner":"agency"}`).status() == 403
    expect anonymous().put(path, `{"owner":"agency"}`).status() == 401
    for id in [99, mobile] {
      for owner in [agency, acme_path, birch_path] { expect try_move(id, owner).status() == 404 }
    }

    refused: List<Text> = [
      `{}`,
      `{"owner":null}`,
      `{"owner":"client"}`,
      `{"owner":{"client":99}}`,
      `{"owner":{"client":0}}`,
      `{"owner":{"client":-1}}`,
      `{"owner":{"client":9223372036854775808}}`,
      `{"owner":{"client":null}}`,
      `{"owner":{"client":"2"}}`,
      `{"owner":{"client":[2]}}`,
      `{"owner":{"client":2,"password":"hunter2"}}`,
      `{"owner":{"agency":2}}`,
      `{"owner":{"agency":null}}`,
      `{"owner":{"staff":2}}`,
      `{"owner":{}}`,
      `{"owner":2}`,
      `{"owner":"Agency"}`,
      "",
    ]
    for body in refused {
      expect (body, admin().put(path, body).status()) == (body, 400)
    }

    expect all_records() == before
  })
}

// ## Races

test "of a move and a new method that would mix two clients' things, only one is accepted" {
  is_needed = each(true, false)
  with_server(() => {
    SmallAgency { mobile, shop, blog, .. } = set_up_small_agency()
    (account, need) = if is_needed { (shop, blog) } else { (blog, mobile) }
    statuses = simulate(only: [], () => {
      tasks.all(() => try_move(blog, birch_path).status(), () => try_link(account, [need]).status())
    })

    expect statuses == (204, 400) or statuses == (409, 201)
    expect standings_of(birch_path) == if statuses.0 == 204 { "Blog safe" } else { "" }
  })
}

test "a read during a move sees it either done or not begun" {
  route = each("/clients/1/accounts", "/clients/1/weak-points", "/handovers?leaving=ANN")
  (source, target) = each((agency, acme_path), (acme_path, agency))
  with_server(() => {
    SmallAgency { ann_id, inbox, .. } = set_up_small_agency()
    path = route.replace("ANN", "{ann_id}")
    move(inbox, source)
    before = admin().get(path).body
    (during, _) = simulate(only: [], () => {
      tasks.all(() => admin().get(path).body, () => move(inbox, target))
    })

    expect during == before or during == admin().get(path).body
  })
}

// ## Quotas

// Adds accounts to client 2, or to the agency, by SQL. Their methods each need one of the others.
fn fill(owner: Str, accounts: Int, methods: Int) {
  client: Int? = if owner == agency { none } else { 2 }
  with db.Pool = db.new_pool(), db.Db = test_db.of_scene() {
    expect db.execute("""
      insert into asset (client_id, name, kind)
      select {client}, 'Filler ' || n, 'account' from generate_series(1, {accounts}) n
      """)
      == accounts
    expect db.execute("""
      with filler as (select id from asset where name like 'Filler %' order by id limit 200)
      insert into method (client_id, account_id, first_id)
      select {client}, account.id, need.id from filler account, filler need
      where account.id <> need.id order by need.id, account.id limit {methods}
      """)
      == methods
  }
}

test "an account can't move to an owner with 2,000 devices and accounts, but can stay with one" {
  // Birch starts with one of those, and the agency with two.
  (owner, room) = each((birch_path, 1_999), (agency, 1_998))
  with_server(() => {
    SmallAgency { blog, birchs_phone, .. } = set_up_small_agency()
    fill(owner, accounts: room, methods: 0)
    first_filler = birchs_phone + 1
    expect refusal_of_move(blog, owner).text_at("code") == "quota"

    expect admin().delete("/accounts/{first_filler}").status() == 204
    move(blog, owner)
    move(blog, owner)
    expect admin().post("{owner}/accounts", `{"name":"More"}`).text_at("code") == "quota"

    move(blog, acme_path)
    expect admin().post("{owner}/accounts", `{"name":"More"}`).status() == 201
  })
}

test "an account moves only if all of its methods fit in the new owner's 10,000" {
  set_time_limit(2m)
  (owner, room) = each((birch_path, 10_000), (agency, 9_999))
  with_server(() => {
    SmallAgency { inbox, blog, blog_by_ann, .. } = set_up_small_agency()
    fill(owner, accounts: 200, methods: room)
    expect refusal_of_move(blog, owner).text_at("code") == "quota"
    empty = add_account(acme_path, "No methods")
    move(empty, owner)

    // There's now room for one method, and not for two.
    first_filler = blog_by_ann + 1
    expect admin().post("/methods/{first_filler}/write-off", "").status() == 204
    second = link(blog, [inbox])
    expect refusal_of_move(blog, owner).text_at("code") == "quota"
    expect admin().delete("/methods/{second}").status() == 204
    move(blog, owner)
    move(blog, owner)
    expect try_link(empty, [inbox]).text_at("code") == "quota"

    move(blog, acme_path)
    expect try_link(empty, [inbox]).status() == 201
  })
}

test "when two accounts are moved into the last place at once, one is refused" {
  set_time_limit(2m)
  with_server(() => {
    SmallAgency { shop, blog, .. } = set_up_small_agency()
    fill(birch_path, accounts: 1_998, methods: 0)
    statuses = simulate(only: [], () => {
      tasks.map([shop, blog], account => try_move(account, birch_path).status())
    })

    expect statuses.sorted() == [204, 409]
    expect test_db.rows("select count(*) from asset where client_id = 2") == [["2000"]]
  })
}

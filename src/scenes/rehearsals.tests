// Asking what a departure or a loss would mean, without recording it.
import tasks
import server/scenarios { Reply, anonymous }
import ../access
import ../helpers/agencies { SmallAgency, set_up_small_agency, set_up_tangled_agency }
import ../helpers/replies {
  all_records, counts_json, names_in, refusal_in, rehearse, standings_of, texts_in, weak_points_of,
}
import ../helpers/requests {
  acme_path, add_account, add_phone, admin, agency, follow, hire, link, set_status,
}
import ../main { with_server }

with main

// The body of a rehearsal's reply, as it would be with no `supposing`.
fn without_supposing(reply: Reply) -> Text {
  reply.body.replace(",\"supposing\":{reply.json_at("supposing")}", "")
}

test "a departure can be rehearsed, which changes nothing and gives the list that the real one does" {
  with_server(() => {
    ann = set_up_tangled_agency()
    before = all_records()
    leaving = rehearse("leaving=2")
    expect names_in(leaving, "at_risk") == "Mail, Shop, Bank, Domain"
    expect names_in(leaving, "locked_out") == "" and names_in(leaving, "still_open") == "Ads"
    expect texts_in(leaving, "steps", "instruction") == [
      "Have Ann hand ‘Key’ to the client.",
      "Sign in to ‘Mail’, and add recovery by ‘Mobile’.",
      "Sign in to ‘Mail’, and remove recovery by the agency's ‘Ann mobile’.",
      "Sign in to ‘Domain’, and remove recovery by the agency's ‘Ann mobile’.",
    ]

    left = rehearse("left=2")
    expect names_in(left, "at_risk") == ""
    expect names_in(left, "locked_out") == "Mail, Shop, Bank, Domain"
    expect left.int_at("steps.size") == 5
    expect texts_in(left, "steps", "instruction")[..2] == [
      "Ask the provider to restore ‘Mail’, and add recovery by ‘Mobile’.",
      "Ask the provider to restore ‘Domain’, and add recovery by ‘Mobile’.",
    ]

    expect ann.get("/staff").text_at("items.1.status") == "active" and all_records() == before
    expect rehearse("").body == `{"at_risk":[],"locked_out":[],"still_open":[],"steps":[]}`

    set_status(2, "leaving")
    expect admin().get("{acme_path}/handover").body == without_supposing(leaving)
  })
}

test "a loss can be supposed along with a departure, and another client's makes no difference" {
  with_server(() => {
    _ = set_up_tangled_agency()
    list = rehearse("leaving=2,2&lost=11,4")
    expect list.json_at("supposing") == `{"leaving":[2],"left":[],"lost":[4,11]}`
    expect names_in(list, "at_risk") == "Mail, Shop, Domain"
    expect names_in(list, "locked_out") == "Bank" and names_in(list, "still_open") == "Ads"
    expect list.int_at("steps.size") == 7 and list.text_at("steps.1.action") == "get_phone"
    expect rehearse("leaving=2,2&lost=4").body == list.body.replace("[4,11]", "[4]")

    // A client's library may escape the commas.
    expect rehearse("lost=11%2C4&leaving=2").body == list.body
  })
}

test "supposing that someone is leaving doesn't undo their having left" {
  with_server(() => {
    _ = set_up_tangled_agency()
    (left, both) = (without_supposing(rehearse("left=2")), rehearse("leaving=2&left=2"))
    expect both.json_at("supposing") == `{"leaving":[2],"left":[2],"lost":[]}`
    expect without_supposing(both) == left

    set_status(2, "left")
    expect without_supposing(rehearse("leaving=2")) == left
    expect weak_points_of(acme_path) == ["Bo 1: Ads", "Office 1: Ads"]
  })
}

test "a manager may suppose their own departure, and keeps their token" {
  with_server(() => {
    (meg, id) = hire("Meg", "manager")
    _ = link(add_account(agency, "Mail"), [add_phone(agency, "Office", id)])
    expect names_in(meg.get("{agency}/handover?left={id}"), "locked_out") == "Mail"
    expect names_in(meg.get("{agency}/handover"), "locked_out") == ""
  })
}

test "rehearsals and plain requests at the same time don't affect one another" {
  with_server(() => {
    _ = set_up_tangled_agency()
    queries: List<Text> = ["leaving=2", "", "left=3&lost=4"]
    alone = queries.map(query => rehearse(query).body)
    expect simulate(only: [], () => tasks.map_index(3, at => rehearse(queries[at]).body)) == alone
  })
}

test "a rehearsed list can be followed while nobody is leaving" {
  with_server(() => {
    _ = set_up_tangled_agency()
    follow(acme_path, rehearse("leaving=2"), () => {
      expect standings_of(acme_path) == "Mail safe, Shop safe, Bank safe, Domain safe, Ads safe"
    })

    expect rehearse("leaving=2").int_at("steps.size") == 0
    expect weak_points_of(acme_path) == ["Mobile 3: Mail, Shop, Bank", "Key 1: Domain"]
  })
}

test "the overview can be rehearsed, a page at a time" {
  with_server(() => {
    _ = set_up_tangled_agency()
    whole = admin().get("/handovers?leaving=2")
    expect whole.json_at("supposing") == `{"leaving":[2],"left":[],"lost":[]}`
    expect whole.json_at("agency") == counts_json(0, 0, 1, 0)
    expect whole.json_at("clients.0.counts") == counts_json(4, 0, 4, 1)
    expect whole.json_at("clients.1.counts") == counts_json(0, 0, 0, 0)

    first = admin().get("/handovers?leaving=2&limit=1")
    expect first.json_at("clients") == "[{whole.json_at("clients.0")}]"
    second = admin().get("/handovers?after={first.text_at("next")}&leaving=2")
    expect second.json_at("clients") == "[{whole.json_at("clients.1")}]"

    // Only the overview has pages.
    expect rehearse("limit=1").status() == 400 and rehearse("after=").status() == 400

    set_status(3, "leaving")
    plain = admin().get("/handovers")
    expect plain.json_at("clients.0.counts") == counts_json(0, 0, 0, 1)
    expect not plain.contains("supposing")
  })
}

test "a rehearsal is refused unless it's well formed, could happen and comes from a manager" {
  path = each(
    "/clients/1/handover",
    "/agency/handover",
    "/handovers",
    "/clients/1/weak-points",
    "/agency/weak-points",
  )
  with_server(() => {
    ann = set_up_tangled_agency()
    hundred = "2" + ",3".repeat(99)
    refused: List<Text> = [
      "leaving=",
      "leaving=2,",
      "leaving=x",
      "leaving=99",
      "left=1",
      "lost=6",
      "lost=99",
      "leaving=2&leaving=3",
      "leavng=2",
      "leaving",
      "left=",
      "lost=",
      "lost=,4",
      "lost=4,,5",
      "lost=-4",
      "lost=%2B4",
      "lost=4,+5",
      "lost=4.0",
      "lost=0",
      "lost=%FF",
      "lost=9223372036854775807",
      "lost=9223372036854775808",
      "leaving=1",
      "left=2,99",
      "left=4",
      "lost=4,6",
      "leaving=2,{hundred}",
      "lost=4&lost=4",
      "left=&left=2",
      "left=2&%6Ceft=3",
      "leaving=2&Lost=4",
      "leaving=2&x",
      "=2",
      "leaving=2;left=3",
    ]
    for query in refused {
      expect (query, admin().get("{path}?{query}").status()) == (query, 400)
    }

    expect admin().get("{path}?%6Ceaving={hundred}&").json_at("supposing.leaving") == "[2,3]"
    for query in ["leaving=2", "leaving=99", "leavng=2"] {
      expect ann.get("{path}?{query}").status() == 403
      expect anonymous().get("{path}?{query}").status() == 401
    }
  })
}

test "a rehearsal's caller is checked first, then its owner, and then each part of its query" {
  with_server(() => {
    SmallAgency { ann, ann_id, shop, .. } = set_up_small_agency()
    for path in [
      "/clients/99/handover?leavng={ann_id}",
      "/clients/99/weak-points?left={access.admin_id}",
    ] {
      expect admin().get(path).status() == 404 and ann.get(path).status() == 403
    }

    expect refusal_in(rehearse("leavng={ann_id}")) == (400, "unknown_parameter")
    expect refusal_in(rehearse("left={access.admin_id}&lost=99")) == (400, "is_admin")
    expect refusal_in(rehearse("left=99&lost=99")) == (400, "no_such_person")
    expect refusal_in(rehearse("lost={shop}")) == (400, "no_such_device")
    expect admin().get("{acme_path}/accounts?leavng={ann_id}").status() == 200
  })
}

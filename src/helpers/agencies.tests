// Two agencies that many tests start from. Each needs a new server.
import server/scenarios { TestClient }
import ./requests { add_account, add_client, add_phone, admin, agency, hire, link }

// Ann is an assistant, and all of the accounts hang on her personal phone.
pub data SmallAgency {
  ann: TestClient,
  ann_id: Int,

  // These are the agency's.
  anns_phone: Int,
  inbox: Int,

  // These are Acme's, and it holds its own phone. So does Birch, which has nothing else.
  mobile: Int,
  shop: Int,
  blog: Int,
  birchs_phone: Int,

  // These are the methods.
  inbox_by_ann: Int,
  shop_by_inbox: Int,
  blog_by_ann: Int,
}

pub fn set_up_small_agency() -> SmallAgency {
  ((ann, ann_id), acme, birch) = (hire("Ann"), add_client("Acme"), add_client("Birch"))
  anns_phone = add_phone(agency, "Ann mobile", ann_id, is_personal: true)
  (inbox, mobile) = (add_account(agency, "Inbox"), add_phone(acme, "Mobile"))
  (shop, blog) = (add_account(acme, "Shop"), add_account(acme, "Blog"))
  birchs_phone = add_phone(birch, "Phone")
  (inbox_by_ann, shop_by_inbox, blog_by_ann) =
    (link(inbox, [anns_phone]), link(shop, [inbox]), link(blog, [anns_phone]))
  expect [anns_phone, inbox, mobile, shop, blog, birchs_phone] == [1, 2, 3, 4, 5, 6]
  expect [inbox_by_ann, shop_by_inbox, blog_by_ann] == [1, 2, 3]
  SmallAgency {
    ann,
    ann_id,
    anns_phone,
    inbox,
    mobile,
    shop,
    blog,
    birchs_phone,
    inbox_by_ann,
    shop_by_inbox,
    blog_by_ann,
  }
}

// This one has a ring, and a method that needs two things. Its tests spell out queries and replies,
// so its ids are fixed: Ann is person 2, Bo is person 3, and the rest are listed below. Returns a
// client that's signed in as Ann.
pub fn set_up_tangled_agency() -> TestClient {
  ((assistant, ann), (_, bo)) = (hire("Ann"), hire("Bo"))
  (acme, birch) = (add_client("Acme"), add_client("Birch"))
  anns = add_phone(agency, "Ann mobile", ann, is_personal: true)
  (office, shared) = (add_phone(agency, "Office", bo), add_account(agency, "Shared"))
  mobile = add_phone(acme, "Mobile")
  key = admin()
    .post("{acme}/devices", `{"name":"Key","kind":"security_key","holder":{"staff":2}}`)
    .int_at("id")
  (mail, shop, bank) =
    (add_account(acme, "Mail"), add_account(acme, "Shop"), add_account(acme, "Bank"))
  (domain, ads) = (add_account(acme, "Domain"), add_account(acme, "Ads"))
  (phone, blog) = (add_phone(birch, "Phone"), add_account(birch, "Blog"))
  expect [anns, office, shared, mobile, key, mail, shop, bank, domain, ads, phone, blog]
    == [1, 2, 3, 4, 5, 6, 7, 8, 9, 10, 11, 12]

  for (account, need) in [
    (shared, anns),
    (shared, office),
    (mail, anns),
    (mail, shop),
    (shop, mail),
  ] {
    _ = link(account, [need])
  }

  _ = link(bank, [mail, mobile])
  for (account, need) in [(domain, key), (domain, anns), (ads, shared), (blog, phone)] {
    _ = link(account, [need])
  }

  assistant
}

// Reads back what the server says, in forms that are short to compare.
import server/scenarios { Reply }
import server/test_db
import ./requests { acme_path, admin }

pub fn texts_in(reply: Reply, list: Str, field: Str) -> List<Text> {
  List.filled_by(reply.int_at("{list}.size"), at => reply.text_at("{list}.{at}.{field}"))
}

pub fn names_in(reply: Reply, list: Str) -> Text { texts_in(reply, list, "name").join(", ") }

pub fn refusal_in(reply: Reply) -> (Int, Text) { (reply.status(), reply.text_at("code")) }

pub fn counts_json(at_risk: Int, locked_out: Int, steps: Int, still_open: Int) -> Text {
  "\{\"at_risk\":{at_risk},\"locked_out\":{locked_out},\"steps\":{steps},\"still_open\":{still_open}}"
}

// An account's `methods`, as they're listed when it has just this one.
pub fn one_method(id: Int, need: Int) -> Text { "[\{\"id\":{id},\"needs\":[{need}]}]" }

pub fn standings_of(owner: Str) -> Text {
  reply = admin().get("{owner}/accounts")
  List
    .filled_by(reply.int_at("items.size"), at => {
      "{reply.text_at("items.{at}.name")} {reply.text_at("items.{at}.standing")}"
    })
    .join(", ")
}

pub fn instructions_for(owner: Str) -> List<Text> {
  texts_in(admin().get("{owner}/handover"), "steps", "instruction")
}

pub fn rehearse(query: Str) -> Reply { admin().get("{acme_path}/handover?{query}") }

// The people, and then the devices.
pub fn weak_points_of(owner: Str, query: Str = "") -> List<Text> {
  reply = admin().get("{owner}/weak-points?{query}")
  ["people", "devices"].flat_map(list => {
    List.filled_by(reply.int_at("{list}.size"), at => {
      entry = "{list}.{at}"
      "{reply.text_at("{entry}.name")} {reply.int_at("{entry}.count")}: {names_in(reply, "{entry}.accounts")}"
    })
  })
}

pub fn all_records() -> List<List<Text?>> {
  test_db.rows("""
    select staff::text from staff union all select client::text from client
    union all select asset::text from asset union all select method::text from method order by 1
    """)
}

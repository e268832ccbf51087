// A plain model of who could have seen each token, written from NOTES.md. It makes each change on a
// running server too. It keeps every token with the one that issued it, where the server keeps only
// each person's latest.
import json { Json }
import random
import server/scenarios { TestClient }
import ../helpers/requests { with_token }
import ./model { Status }

const admin = 1

// `issued_with` is the position of the token that was on the request. The admin's has none.
type Token { client: TestClient, holder: Int, issued_with: Size?, has_ended: Bool = false }
type Person { is_manager: Bool, status: Status = :active }

pub type History { tokens: List<Token>, people: Map<Int, Person> }

// The server has to be new.
pub fn History.new(take client: TestClient) -> History {
  History {
    tokens: [Token { client, holder: admin, issued_with: none }],
    people: Map.of_pairs([(admin, Person { is_manager: true })]),
  }
}

fn History.is_known_to(self, token: Int, person: Int) -> Bool {
  issuer = @tokens[token].issued_with else return false
  @tokens[issuer].holder == person or @is_known_to(issuer, person)
}

// ## Changes
// Each is sent with the token at `sender`, which has to work, and be a staying manager's.

fn History.keep(edit self, sender: Size, holder: Int, token: Str) {
  client = with_token("token {@tokens.size}", token)
  @tokens.push(Token { client, holder, issued_with: sender })
}

fn History.add_person(edit self, sender: Size, is_manager: Bool) {
  role = if is_manager { "manager" } else { "assistant" }
  body = json.object().put("name", "Someone").put("role", role).finish()
  reply = @tokens[sender].client.post("/staff", body)
  @people[reply.int_at("id")] = Person { is_manager }
  @keep(sender, reply.int_at("id"), reply.text_at("token"))
}

fn History.replace_token(edit self, sender: Size, person: Int) {
  reply = @tokens[sender].client.post("/staff/{person}/token", "")
  if @people[person].status is :left {
    expect reply.status() == 409
    return
  }

  for edit token in @tokens {
    if token.holder == person { token.has_ended = true }
  }

  @keep(sender, person, reply.text_at("token"))
}

fn History.set_status(edit self, sender: Size, person: Int, status: Status) {
  body = json.object().put("status", status.name).finish()
  expect @tokens[sender].client.put("/staff/{person}/status", body).status() == 204
  @people[person].status = status
  if status is not :left { return }
  for at in 0..@tokens.size {
    if @tokens[at].holder == person or @is_known_to(at, person) { @tokens[at].has_ended = true }
  }
}

// Half of the changes are sent with the newest token that could, so that long chains are common.
pub fn History.change_at_random(edit self, edit rng: random.Rng) {
  var senders = List<Size>()
  for at, token in reverse @tokens {
    holder = @people[token.holder]
    if token.has_ended or not holder.is_manager { continue }
    if holder.status is :active {
      senders.push(at)
    } else {
      expect token.client.post("/staff/{token.holder}/token", "").status() == 403
    }
  }

  sender = senders[if rng.below(2) == 0 { 0 } else { rng.below(senders.size) }]
  if @people.size < 4 { return @add_person(sender, is_manager: true) }

  person = admin + 1 + rng.below(@people.size - 1)
  match rng.below(10) {
    0..=2 => @add_person(sender, is_manager: rng.below(4) > 0)
    3..=5 => @replace_token(sender, person)
    6 => @set_status(sender, person, :active)
    7 => @set_status(sender, person, :leaving)
    else => @set_status(sender, person, :left)
  }
}

// ## Comparing

data ListedPerson { id: Int, status: Text, has_token: Bool }
data Staff is Json { items: List<ListedPerson> }

// Tries every token that has ever been issued, and reads who's said to have one.
pub fn History.compare(self) {
  expect @tokens.map(token => token.client.get("/clients").status())
    == @tokens.map(token => if token.has_ended { 401 } else { 200 })

  expected = @people.map((id, person) => ListedPerson {
    id,
    status: person.status.name,
    has_token: @tokens.any(token => token.holder == id and not token.has_ended),
  })

  expect json.decode<Staff>(@tokens[0].client.get("/staff").body).items == expected
}

// The agency's assistants and managers.
import error
import json { Json }
import sql { Row }
import server/auth
import server/db { Page, Tx }
import server/http
import server/row
import server/verbs { Verbs }
import ./access { Credential, Member, Role, Status, StayingManager }
import ./api { Paging }
import ./names { Name }

pub fn add_routes(edit router: http.Router<Credential>) {
  router.query("GET /staff", list_people)
  router.change("POST /staff", add_person)
  router.change("PUT /staff/:id/status", set_status)

  // A token is never stored, so a retry can't be sent the same one. It gets a new one.
  router.change("POST /staff/:id/token", replace_token, key: :ignored)
}

data Person is Json, Row { id: Int, name: Text, role: Role, status: Status, has_token: Bool }

fn list_people(member: Member, edit tx: Tx, paging: Paging) -> Page<Person> {
  // The admin's token isn't stored.
  people: sql.Rows<Person> = """
    select id, name, role, status, id = {access.admin_id} or token_hash is not null as has_token
    from {access.staff(member)}
    """
  tx.page<Person>(people, "id", paging.page())
}

data NewPerson is Json { name: Name, role: Role }

// The token is shown once, and only its hash is kept.
fn add_person(manager: StayingManager, edit tx: Tx, new: NewPerson) -> http.Response {
  token = auth.new_token()
  known_to = who_sees_a_new_token(manager.member, edit tx)
  id = row.required(tx.execute_one<Int>("""
    insert into {access.editable_staff(manager)} (name, role, token_hash, token_known_to)
    values ({new.name}, {new.role}, {token.hash}, {known_to}::bigint[]) returning id
    """))
  http.json(201, json.object().put("id", id).finish()).with_token("token", token)
}

data NewStatus is Json { status: Status }

// A departure is a fact, so it's recorded even if the handover isn't finished, or it ends the
// caller's own token.
fn set_status(manager: StayingManager, edit tx: Tx, id: Int, new: NewStatus) {
  refuse_admin(id)
  people = access.editable_staff(manager)
  if new.status is :left {
    tx.execute("""
      update {people} set token_hash = null
      where token_hash is not null and (id = {id} or {id} = any(token_known_to))
      """)
  }

  tx.must_change("update {people} set status = {new.status} where id = {id}")
}

fn replace_token(manager: StayingManager, edit tx: Tx, id: Int) -> http.Response {
  refuse_admin(id)
  people = access.editable_staff(manager)
  if error.found(tx.one<Status>("select status from {people} where id = {id}")) is :left {
    fail error.conflict("That person has left.", code: "has_left")
  }

  token = auth.new_token()
  known_to = who_sees_a_new_token(manager.member, edit tx)
  tx.must_change("""
    update {people} set token_hash = {token.hash}, token_known_to = {known_to}::bigint[]
    where id = {id}
    """)
  http.json_with_token(201, "token", token)
}

// Anyone who knows the issuer's token could be the one who sent this request.
fn who_sees_a_new_token(issuer: Member, edit tx: Tx) -> List<Int> {
  var known_to =
    tx.all<Int>("select unnest(token_known_to) from {access.staff(issuer)} where id = {issuer.id}")
  known_to.push_unique(issuer.id)
  known_to
}

// The admin always stays, so that the agency can't lock itself out of this service.
fn refuse_admin(id: Int) {
  if id == access.admin_id {
    fail error.conflict("The admin is set up by the server's operator.", code: "is_admin")
  }
}

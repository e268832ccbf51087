// The agency's assistants and managers.
import error
import json { Json }
import sql { Row }
import server/auth
import server/db { Page, Tx }
import server/http
import server/row
import server/verbs { Verbs }
import ./access { Credential, Manager, Member, Role, Status }
import ./api { Name, Paging }

pub fn add_routes(edit router: http.Router<Credential>) {
  router.query("GET /staff", list_people)
  router.change("POST /staff", add_person)
  router.change("PUT /staff/:id/status", set_status)

  // A token is never stored, so a retry can't be sent the same one. It gets a new one.
  router.change("POST /staff/:id/token", replace_token, key: :ignored)
}

data Person is Json, Row { id: Int, name: Text, role: Role, status: Status }

fn list_people(member: Member, edit tx: Tx, paging: Paging) -> Page<Person> {
  tx.page<Person>(access.staff(member), "id", paging.page())
}

data NewPerson is Json { name: Name, role: Role }

// The token is shown once, and only its hash is kept.
fn add_person(manager: Manager, edit tx: Tx, new: NewPerson) -> http.Response {
  token = auth.new_token()
  id = row.required(tx.execute_one<Int>("""
    insert into {access.editable_staff(manager)} (name, role, token_hash)
    values ({new.name}, {new.role}, {token.hash}) returning id
    """))
  http.json(201, json.object().put("id", id).finish()).with_token("token", token)
}

data NewStatus is Json { status: Status }

// A departure is a fact, so it's recorded even if the handover isn't finished.
fn set_status(manager: Manager, edit tx: Tx, id: Int, new: NewStatus) {
  refuse_admin(id)
  var changes: sql.Assign<access.Staff, sql.Everyone> = "status = {new.status}"
  if new.status is :left { changes.add("token_hash = null") }
  tx.must_change("update {access.editable_staff(manager)} set {changes} where id = {id}")
}

fn replace_token(manager: Manager, edit tx: Tx, id: Int) -> http.Response {
  refuse_admin(id)
  people = access.editable_staff(manager)
  if error.found(tx.find<Person>(people, id)).status is :left {
    fail error.conflict("That person has left.", code: "has_left")
  }

  token = auth.new_token()
  tx.must_change("update {people} set token_hash = {token.hash} where id = {id}")
  http.json_with_token(201, "token", token)
}

// The admin always stays, so that the agency can't lock itself out of this service.
fn refuse_admin(id: Int) {
  if id == access.admin_id {
    fail error.conflict("The admin is set up by the server's operator.", code: "is_admin")
  }
}

// The agency's assistants and managers.
import json { Json }
import server/auth
import server/db { Tx }
import server/http
import server/row
import server/verbs { Verbs }
import ./access { Manager, Role }
import ./api { Name }

pub fn add_routes(edit router: http.Router<Text>) { router.change("POST /staff", add_person) }

data NewPerson is Json { name: Name, role: Role }

// The token is shown once, and only its hash is kept.
fn add_person(manager: Manager, edit tx: Tx, new: NewPerson) -> http.Response {
  token = auth.new_token()
  id = row.required(tx.execute_one<Int>("""
    insert into {access.editable_staff(manager)} (name, role, token_hash)
    values ({new.name}, {new.role}, {token.hash}) returning id
    """))
  http.json(201, json.object().put("id", id).finish()).with_token("token", token)
}

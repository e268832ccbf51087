// The agency's clients.
import json { Json }
import sql { Row }
import server/db { Page, Tx }
import server/http { Created }
import server/row
import server/verbs { Verbs }
import ./access { Credential, Member, StayingManager }
import ./api { Added, Paging }
import ./names { Name }

pub fn add_routes(edit router: http.Router<Credential>) {
  router.query("GET /clients", list_clients)
  router.change("POST /clients", add_client)
}

pub data Client { id: Int, name: Text }
pub Client is Json
pub Client is Row

fn list_clients(member: Member, edit tx: Tx, paging: Paging) -> Page<Client> {
  tx.page<Client>(access.clients(member), "id", paging.page())
}

data NewClient is Json { name: Name }

fn add_client(manager: StayingManager, edit tx: Tx, new: NewClient) -> Created<Added> {
  Created(
    row.required(
      tx.execute_one<Added>(
        "insert into {access.editable_clients(manager)} (name) values ({new.name}) returning id"
      )
    )
  )
}

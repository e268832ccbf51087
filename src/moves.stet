// Moves an account that's filed under the wrong owner, along with its methods.
import error
import json { Json }
import sql { Row }
import server/db { Tx }
import server/http
import server/row
import server/verbs { Verbs }
import ./access { Credential, Member, StayingManager }
import ./assets { Entry }
import ./methods
import ./names
import ./owners { Owner }

pub fn add_routes(edit router: http.Router<Credential>) {
  router.change("PUT /accounts/:id/owner", move_account)
}

data Move is Json { owner: Owner }

fn move_account(manager: StayingManager, edit tx: Tx, id: Int, move: Move) {
  member = manager.member
  account = error.found(tx.find<Entry>(access.accounts(member), id))
  if not move.owner.exists(member, edit tx) {
    fail error.bad_request("There's no such client.", code: "no_such_client")
  }

  if move.owner == account.owner() { return }

  check_links(member, edit tx, id, move.owner)
  assets.check_quota(member, edit tx, move.owner)
  own_methods = access.editable_methods(manager.staying).where("account_id = {id}")
  moving = row.required(tx.one<Int>("select count(*) from {own_methods}"))
  methods.check_quota(member, edit tx, move.owner, adding: moving)
  names.check_free(member, edit tx, move.owner, account.name, stored: account)

  client_id = move.owner.client_id()
  tx.must_change(
    "update {access.editable_accounts(manager.staying)} set client_id = {client_id} where id = {id}"
  )
  tx.execute("update {own_methods} set client_id = {client_id}")
}

data Link is Row { id: Int, account_id: Int }

// Refuses a move after which a client's thing would recover an account that isn't theirs. The
// database would refuse it too, but couldn't say which method is in the way.
fn check_links(member: Member, edit tx: Tx, id: Int, new_owner: Owner) {
  // Whatever the account needs that isn't the agency's belongs to its present client.
  needing_client = tx.one<Int>("""
    select method.id from {access.methods(member)}
    join {access.assets(member)} on asset.id in (method.first_id, method.second_id)
    where method.account_id = {id} and asset.client_id is not null order by method.id limit 1
    """)
  if needing_client is some(method) {
    fail error.conflict(
      "This account's method {method} needs something of its client's, which can only recover that client's accounts.",
      code: "bad_need",
    )
  }

  // The agency's things may recover anyone's accounts.
  :client(client) = new_owner else return
  outside = tx.one<Link>("""
    select id, account_id from {assets.methods_needing(member, id)}
    where client_id is distinct from {client} order by id limit 1
    """)
  if outside is some(method) {
    fail error.conflict(
      "Method {method.id} needs this to recover account {method.account_id}, which isn't that client's.",
      code: "in_use",
    )
  }
}

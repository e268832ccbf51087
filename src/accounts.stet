// Online accounts, including mailboxes. There's nowhere to put a password.
import error
import json { Json }
import server/db { Tx }
import server/http { Created }
import server/row
import server/verbs { Verbs }
import ./access { Credential, Member, Staying, StayingManager }
import ./api { Added }
import ./assets { Entry }
import ./names { Name }
import ./owners { Owner }

pub fn add_routes(edit router: http.Router<Credential>) {
  router.change("POST /clients/:id/accounts", add_for_client)
  router.change("POST /agency/accounts", add_for_agency)
  router.change("PATCH /accounts/:id", rename)
  router.change("DELETE /accounts/:id", delete)
}

data Details is Json { name: Name }

fn add_for_client(member: Member, edit tx: Tx, id: Int, new: Details) -> Created<Added> {
  add(member, edit tx, :client(id), new)
}

fn add_for_agency(member: Member, edit tx: Tx, new: Details) -> Created<Added> {
  add(member, edit tx, :agency, new)
}

fn add(member: Member, edit tx: Tx, owner: Owner, new: Details) -> Created<Added> {
  owner.check_exists(member, edit tx)
  assets.check_quota(member, edit tx, owner)
  names.check_free(member, edit tx, owner, new.name)
  Created(row.required(tx.execute_one<Added>("""
    insert into {access.new_assets(member)} (client_id, name, kind)
    values ({owner.client_id()}, {new.name}, 'account') returning id
    """)))
}

fn rename(staying: Staying, edit tx: Tx, id: Int, new: Details) {
  account = error.found(tx.find<Entry>(access.accounts(staying.member), id))
  names.check_free(staying.member, edit tx, account.owner(), new.name, stored: account)
  tx.must_change("update {access.editable_accounts(staying)} set name = {new.name} where id = {id}")
}

// This is for managers, since it takes the account off every handover list.
fn delete(manager: StayingManager, edit tx: Tx, id: Int) {
  assets.delete(manager.member, edit tx, access.editable_accounts(manager.staying), id)
}

// Recovery methods, which are the links of the chains.
import error
import json { Json }
import server/db { Tx }
import server/http { Created }
import server/row
import server/verbs { Verbs }
import ./access { Credential, Member, Role, Staying, StayingManager }
import ./api { Added }
import ./assets { Entry }
import ./inventory
import ./owners { Owner }
import ./records { Records }

const max_methods_per_owner = 10_000

pub fn add_routes(edit router: http.Router<Credential>) {
  router.change("POST /accounts/:id/methods", add)
  router.change("DELETE /methods/:id", remove)
  router.change("POST /methods/:id/write-off", write_off)
}

pub fn check_quota(member: Member, edit tx: Tx, owner: Owner, adding: Int) {
  count = row.required(tx.one<Int>("select count(*) from {owner.methods(member)}"))
  if count + adding > max_methods_per_owner {
    fail error.conflict("This owner has too many methods.", code: "quota")
  }
}

type Needs = List<Int>
  where it.size == 1 or it.size == 2 and it[0] != it[1], "must be one id, or two different ones"

data NewMethod is Json { needs: Needs }

fn add(member: Member, edit tx: Tx, id: Int, new: NewMethod) -> Created<Added> {
  account = error.found(tx.find<Entry>(access.accounts(member), id))
  for need in new.needs { check_need(member, edit tx, account, need) }
  check_quota(member, edit tx, account.owner(), adding: 1)

  needs = new.needs.sorted()
  second: Int? = needs.get(1)
  added = tx.execute_one<Added>("""
    insert into {access.new_methods(member)} (client_id, account_id, first_id, second_id)
    values ({account.client_id}, {id}, {needs[0]}, {second})
    on conflict do nothing returning id
    """)
  Created(added else fail error.conflict("That method is already recorded.", code: "duplicate"))
}

fn check_need(member: Member, edit tx: Tx, account: Entry, id: Int) {
  if id == account.id {
    fail error.bad_request("An account can't recover itself.", code: "bad_need")
  }

  need = tx.find<Entry>(access.assets(member), id)
    else fail error.bad_request("There's no such device or account.", code: "bad_need")
  if need.owner() is not :agency and need.owner() != account.owner() {
    fail error.bad_request(
      "A client's things can only recover that client's accounts.",
      code: "bad_need",
    )
  }
}

// Only the method's own owner is checked. If the agency loses nothing, then nor does a client whose
// chains pass through its accounts, as records.stet proves.
fn remove(staying: Staying, edit tx: Tx, id: Int) {
  claim before Tx.must_change { last may_remove(staying.member.role, _, id) returned true }

  member = staying.member
  client_id =
    error.found(tx.one<Int?>("select client_id from {access.methods(member)} where id = {id}"))
  known = inventory.load(member, edit tx, Owner.of(client_id)).records()
  if not may_remove(member.role, known, id) {
    fail error.conflict(why_refused(member.role), code: "last_way_in")
  }

  tx.must_change("delete from {access.editable_methods(staying)} where id = {id}")
}

// Nobody removes a last way in. An assistant's check is stricter, and so covers that too. It keeps
// a method that can't work now but may be a last way in again, as when its phone is found.
fn may_remove(role: Role, known: Records, id: Int) -> Bool {
  claim if known.is_last_way(id) returns is_last {
    if role is :manager { result == not is_last } else { not (result and is_last) }
  }

  claim if role is :assistant { result == known.is_safe_without(id) }

  match role {
    :manager => not known.is_last_way(id)
    :assistant => {
      proof known.safe_without_is_no_last_way(id)
      known.is_safe_without(id)
    }
  }
}

table why_refused(role: Role) -> error.Sentence {
  :manager   => "The account would be less safe without that method. Add another first."
  :assistant => "The account wouldn't be safe without that method. Add another method, or ask a manager."
}

// Deletes a method that doesn't really work. Keeping it would make its account look safe.
fn write_off(manager: StayingManager, edit tx: Tx, id: Int) {
  tx.must_change("delete from {access.editable_methods(manager.staying)} where id = {id}")
}

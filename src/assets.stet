// What devices and accounts have in common. Both are called assets.
import error
import sql { Row }
import server/db { Tx }
import server/row
import ./access { Assets, Member, Methods }
import ./owners { Owner }

const max_assets_per_owner = 2_000

// Whose an asset is, and what they call it.
pub data Entry { id: Int, client_id: Int?, name: Text }
pub Entry is Row

pub fn Entry.owner(self) -> Owner { Owner.of(@client_id) }

pub fn check_quota(member: Member, edit tx: Tx, owner: Owner) {
  count = row.required(tx.one<Int>("select count(*) from {owner.assets(member)}"))
  if count >= max_assets_per_owner {
    fail error.conflict("This owner has too many devices and accounts.", code: "quota")
  }
}

pub fn methods_needing(member: Member, id: Int) -> sql.Rows<Methods> {
  access.methods(member).where_any(["first_id = {id}", "second_id = {id}"])
}

// Deletes one of `rows`, unless an account's recovery needs it.
pub fn delete(member: Member, edit tx: Tx, rows: sql.Writable<Assets, sql.Everyone>, id: Int) {
  _ = error.found(tx.one<Int>("select id from {rows} where id = {id}"))
  if tx.one<Int>("select id from {methods_needing(member, id)} limit 1") is not none {
    fail error.conflict("A recovery method needs this.", code: "in_use")
  }

  tx.must_change("delete from {rows} where id = {id}")
}

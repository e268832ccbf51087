// What devices and accounts have in common: an owner, and a name that the owner uses only once.
import error
import sql { Row }
import unicode
import server/db { Tx }
import server/row
import ./access { Assets, Member, Methods }
import ./owners { Owner }

const max_assets_per_owner = 2_000

pub fn check_quota(member: Member, edit tx: Tx, owner: Owner) {
  count = row.required(tx.one<Int>("select count(*) from {owner.assets(member)}"))
  if count >= max_assets_per_owner {
    fail error.conflict("This owner has too many devices and accounts.", code: "quota")
  }
}

pub fn methods_needing(member: Member, id: Int) -> sql.Rows<Methods> {
  access.methods(member).where_any(["first_id = {id}", "second_id = {id}"])
}

// Deletes one of `rows`, unless an account's recovery needs it.
pub fn delete(member: Member, edit tx: Tx, rows: sql.Writable<Assets, sql.Everyone>, id: Int) {
  _ = error.found(tx.one<Int>("select id from {rows} where id = {id}"))
  if tx.one<Int>("select id from {methods_needing(member, id)} limit 1") is not none {
    fail error.conflict("A recovery method needs this.", code: "in_use")
  }

  tx.must_change("delete from {rows} where id = {id}")
}

// ## Names

data OtherName is Row { name: Text, is_same_in_lower_case: Bool }

// Whether this clashes with the name of any of `rows`. Postgres's upper() depends on the database's
// locale, and leaves ß as it is, so capitals are compared here. Writes take turns, so the answer
// still holds at the commit. The unique index covers only lower case.
pub fn is_name_taken(edit tx: Tx, rows: sql.Rows<Assets>, name: Str) -> Bool {
  capitals = unicode.upper(name)
  others = tx.all<OtherName>(
    "select name, lower(name) = lower({name}) as is_same_in_lower_case from {rows}"
  )
  others.any(other => other.is_same_in_lower_case or unicode.upper(other.name) == capitals)
}

pub fn check_new_name(member: Member, edit tx: Tx, owner: Owner, name: Str) {
  check_name(edit tx, owner.assets(member), name)
}

data Named is Row { client_id: Int?, name: Text }

// Fails with 404 if it isn't one of `rows`. A stored name may be older than the rule for capitals,
// so an asset can always keep its own.
pub fn check_rename(member: Member, edit tx: Tx, rows: sql.Rows<Assets>, id: Int, name: Str) {
  asset = error.found(tx.one<Named>("select client_id, name from {rows} where id = {id}"))
  if name == asset.name { return }
  check_name(edit tx, Owner.of(asset.client_id).assets(member).where("id <> {id}"), name)
}

// These are the words that the library has for a clash in a unique index.
fn check_name(edit tx: Tx, rows: sql.Rows<Assets>, name: Str) {
  if is_name_taken(edit tx, rows, name) { fail error.conflict("it already exists") }
}

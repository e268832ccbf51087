// What a name may be, and the rule that an owner uses each only once.
import error
import sql { Row }
import unicode
import server/db { Tx }
import ./access { Member }
import ./assets { Entry }
import ./owners { Owner }

// A name in a request. Stored names may be older than this rule, so read those as Text.
pub type Name = Text
  where it.char_count() <= 200 and not unicode.trim(it).is_empty(),
    "must have 1 to 200 characters, and not be blank",
    unicode.trim(it) == it and not it.has_controls(),
    "must not begin or end with white space, or hold a control character"

data Other is Row { name: Text, is_same_in_lower_case: Bool }

// Fails with 409 if the name would clash with that of another of the owner's devices or accounts.
// For a rename or a move, `stored` is the asset as it is now. Writes take turns, so the answer
// still holds at the commit.
pub fn check_free(member: Member, edit tx: Tx, owner: Owner, name: Str, stored: Entry? = none) {
  // A stored name may be older than the rule for capitals, so an asset can always stay as it is.
  if stored is some(asset) and asset.owner() == owner and asset.name == name { return }

  // Postgres's upper() depends on the database's locale, and leaves ß as it is, so capitals are
  // compared here. The unique index covers only lower case.
  capitals = unicode.upper(name)
  others = tx.all<Other>("""
    select name, lower(name) = lower({name}) as is_same_in_lower_case from {owner.assets(member)}
    where id is distinct from {stored?.id}
    """)
  if others.any(other => other.is_same_in_lower_case or unicode.upper(other.name) == capitals) {
    fail refusal(is_move: stored is some(asset) and asset.owner() != owner)
  }
}

fn refusal(is_move: Bool) -> error.Error {
  // These are the words that the library has for a clash in a unique index.
  if not is_move { return error.conflict("it already exists") }
  error.conflict(
    "The new owner already has a device or an account of that name.",
    code: "name_taken",
  )
}

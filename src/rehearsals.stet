// Reads the departures and losses that a request supposes.
import error
import json { Json }
import sql
import url
import server/db { Tx }
import server/http
import ./access { Member }

// Each is a list of ids, such as "2,5".
pub data Asked { leaving: Text?, left: Text?, lost: Text? }
pub Asked is http.Query { null_is_none = false }

// `leaving` and `left` have staff, and `lost` has devices. Each is in ascending order.
pub data Supposition { leaving: Set<Int>, left: Set<Int>, lost: Set<Int> }
pub Supposition is Json

// What a reply has as its `supposing`.
pub fn Supposition.shown(self) -> Supposition? {
  if @leaving.is_empty() and @left.is_empty() and @lost.is_empty() { none } else { self }
}

// Fails with 400 if it couldn't be recorded, or the query has a name that the route doesn't take.
pub fn Asked.checked(
  self,
  member: Member,
  edit tx: Tx,
  request: http.Request,
  other_names: [Str] = [],
) -> Supposition {
  // The library would ignore a misspelled name, and the reply would then read as all clear.
  names = url.parse_query(request.target().cut('?').1 else "").map(param => param.name)
  if names.any(name => name is not "leaving" | "left" | "lost" and not other_names.has(name)) {
    fail error.bad_request("This route doesn't take that parameter.", code: "unknown_parameter")
  }

  (leaving, left, lost) =
    (ids_in("leaving", @leaving), ids_in("left", @left), ids_in("lost", @lost))
  people = leaving.union(left)
  if people.has(access.admin_id) {
    fail error.bad_request("The admin can't leave.", code: "is_admin")
  }

  if not has_all(edit tx, access.staff(member), people) {
    fail error.bad_request("There's no such member of staff.", code: "no_such_person")
  }

  if not has_all(edit tx, access.devices(member), lost) {
    fail error.bad_request("There's no such device.", code: "no_such_device")
  }

  Supposition { leaving, left, lost }
}

fn ids_in(name: Str, value: Text?) -> Set<Int> {
  text = value else return Set()
  ids = error.check_field(name, parse_ids(text), "must be 1 to 100 ids, separated by commas")
  Set.of(ids.sorted())
}

fn parse_ids(text: Str) -> List<Int>? {
  var ids = List<Int>()
  for part in text.split(',') { ids.push(try Int.of(try part.to_u64())) }
  if ids.size <= 100 { ids } else { none }
}

fn has_all<T: sql.Named>(edit tx: Tx, rows: sql.Rows<T>, ids: Set<Int>) -> Bool {
  ids.is_empty()
    or tx.all<Int>("select id from {rows} where id = any({ids.keys()}::bigint[])").size == ids.size
}

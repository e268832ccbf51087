// Types that several routes share.
import json { Json }
import sql { Row }
import server/owned

// Reads a list's `after` and `limit` from the query string.
pub type Paging = owned.Wanted<100>

pub data Added { id: Int }
pub Added is Json
pub Added is Row

pub data NamedAccount { id: Int, name: Text }

// A list that a quota keeps short enough to send whole.
pub data Items<T> { items: List<T> }
pub Items<T: Json> is Json

// Types that several routes share.
import json { Json }
import sql { Row }
import unicode
import server/owned

// A name in a request. Stored names may be older than this rule, so read those as Text.
pub type Name = Text
  where it.char_count() <= 200 and not unicode.trim(it).is_empty(),
    "must have 1 to 200 characters, and not be blank",
    unicode.trim(it) == it and not it.has_controls(),
    "must not begin or end with white space, or hold a control character"

// Reads a list's `after` and `limit` from the query string.
pub type Paging = owned.Wanted<100>

pub data Added { id: Int }
pub Added is Json
pub Added is Row

// A list that a quota keeps short enough to send whole.
pub data Items<T> { items: List<T> }
pub Items<T: Json> is Json

// The query of a link.

// Each pair is percent-encoded, and is `key=value` or a bare `key`. Those of a parsed address keep
// their spelling, since a signature may cover it. So a `?` with nothing after it is [""].
pub type Query { pub readonly pairs: List<Text> }

pub fn Query.parse(written: Str?) -> Query {
  text = written else return Query { pairs: [] }
  Query { pairs: text.split('&').map(pair => Text(pair)) }
}

// Returns the query with its `?`, or nothing if there's no query.
pub fn Query.text(self) -> Text {
  if @pairs.is_empty() { "" } else { "?" + @pairs.join("&") }
}

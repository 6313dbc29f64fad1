// The query of a link.

// Each pair is percent-encoded, and is `key=value` or a bare `key`. Those of a parsed address keep
// their spelling, since a signature may cover it. So a `?` with nothing after it is [""].
pub type Query { pub readonly pairs: List<Text> }

pub fn Query.parse(written: Str?) -> Query {
  text = written else return Query { pairs: [] }
  Query { pairs: text.split('&').map(pair => Text(pair)) }
}

pub fn Query.add(edit self, take added: List<Text>) {
  // A base that ends in ? or & already has the separator for the next pair.
  if not added.is_empty() and @pairs.last() == "" { _ = @pairs.pop() }
  @pairs.append(added)
}

// Removes the pairs that belong to the name, and puts the new ones where the first of those was.
pub fn Query.replace(edit self, name: Str, take added: List<Text>) {
  first = @pairs.find_where(pair => belongs_to(pair, name)) else return @add(added)
  var later = @pairs.split_off(first)
  later.retain(pair => not belongs_to(pair, name))
  @pairs.append(added)
  @pairs.append(later)
}

// Whether the pair's key is the name or a part of it, such as `name[0]`. The key is compared as a
// server would read it, since a parsed address may spell it another way.
fn belongs_to(pair: Str, name: Str) -> Bool {
  key = pair.cut('=').0.percent_decode_lenient(plus_is_space: true)
  key.starts_with(name) and key.get(name.size) is none | some('[')
}

// Returns the query with its `?`, or nothing if there's no query.
pub fn Query.text(self) -> Text {
  if @pairs.is_empty() { "" } else { "?" + @pairs.join("&") }
}

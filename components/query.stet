// The query of a link.
import ../proofs/splitting

// Each pair is percent-encoded, and is `key=value` or a bare `key`. Those of a parsed address keep
// their spelling, since a signature may cover it. So a `?` with nothing after it is [""].
pub type Query { pub readonly pairs: List<Text> }
  claim are_pairs(@pairs)

pub spec fn is_pair(written: [u8]) -> Bool { not written.has('&') and not written.has('#') }

pub spec fn are_pairs(pairs: [[u8]]) -> Bool {
  every pair in pairs { is_pair(pair) }
}

// What a reader should find after the `?`.
pub spec fn Query.component(self) -> [u8]? {
  claim not (result else []).has('#') by { splitting.joined_lacks(@pairs, "&", '#') }

  if @pairs.size == 0 { none } else { some(@pairs.join("&")) }
}

pub fn Query.parse(written: Str?) -> Query {
  proved require not (written else "").has('#')

  text = written else return Query { pairs: [] }
  proof splitting.parts_lack(text, '&', '&')
  proof splitting.parts_lack(text, '&', '#')
  Query { pairs: text.split('&').map(pair => Text(pair)) }
}

pub fn Query.add(edit self, take added: List<Text>) {
  proved require are_pairs(added)

  // A base that ends in ? or & already has the separator for the next pair.
  if not added.is_empty() and @pairs.last() == "" { _ = @pairs.pop() }
  @pairs.append(added)
}

// Removes the pairs that belong to the name, and puts the new ones where the first of those was.
pub fn Query.replace(edit self, name: Str, take added: List<Text>) {
  proved require are_pairs(added)

  first = @pairs.find_where(pair => belongs_to(pair, name)) else return @add(added)
  var later = @pairs.split_off(first)
  later.retain(pair => not belongs_to(pair, name))
  @pairs.append(added)
  @pairs.append(later)
}

// Whether the pair's key is the name or a part of it, such as `name[0]`. The key is compared as a
// server would read it, since a parsed address may spell it another way.
fn belongs_to(pair: Str, name: Str) -> Bool {
  key = pair.cut('=').0.percent_decode_lenient(plus_is_space: true)
  key.starts_with(name) and key.get(name.size) is none | some('[')
}

// Returns the query with its `?`, or nothing if there's no query.
pub fn Query.text(self) -> Text {
  if @pairs.is_empty() { "" } else { "?" + @pairs.join("&") }
}

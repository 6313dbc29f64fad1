// How a server reads a query as a form's pairs, and which pairs this package counts as a name's.
// RFC 3986 says neither. The claims use these definitions, and the code doesn't.
import ./reader { Components, split }
import ./tidiness { has_only_url_bytes }

// The pairs of a URL's query, still encoded. As in a form, an empty one doesn't count.
pub spec fn pairs_in(address: [u8]) -> [[u8]] {
  without_blanks((split(address).query else []).parts('&'))
}

pub spec fn without_blanks(pairs: [[u8]]) -> [[u8]] { pairs.filter(pair => pair.size > 0) }

// As in a form, a + is read as a space.
pub spec fn form_decoded(text: [u8]) -> [u8] { text.percent_decoded_leniently(true) }

pub spec fn key_of(pair: [u8]) -> [u8] { form_decoded(pair.cut('=').0) }

// Returns none for a bare key.
pub spec fn value_of(pair: [u8]) -> [u8]? {
  if pair.cut('=').1 is some(value) { some(form_decoded(value)) } else { none }
}

// A pair as a server has it, after decoding.
pub spec data Param { key: List<u8>, value: List<u8>? }

pub spec fn params_of(pairs: [[u8]]) -> [Param] {
  pairs.map(pair => Param { key: key_of(pair), value: value_of(pair) })
}

// Whether the pair is for the name, or for an item or a field of it.
pub spec fn is_for(pair: [u8], name: [u8]) -> Bool {
  key_of(pair) == name or key_of(pair).starts_with(name + "[")
}

pub spec fn pairs_for(pairs: [[u8]], name: [u8]) -> [[u8]] {
  pairs.filter(pair => is_for(pair, name))
}

pub spec fn has_pair_for(pairs: [[u8]], name: [u8]) -> Bool {
  any pair in pairs { is_for(pair, name) }
}

// Where the name's first pair is, or the end if it has none.
pub spec fn place_of(pairs: [[u8]], name: [u8]) -> Int {
  pairs.find_where(pair => is_for(pair, name)) else pairs.size
}

pub spec fn other_pairs(pairs: [[u8]], name: [u8]) -> [[u8]] {
  pairs.filter(pair => not is_for(pair, name))
}

// Whether the decoded key is the name, or that of an item or a field of it.
pub spec fn is_under(key: [u8], name: [u8]) -> Bool { key == name or key.starts_with(name + "[") }

pub spec fn params_under(params: [Param], name: [u8]) -> [Param] {
  params.filter(param => is_under(param.key, name))
}

pub spec fn is_pair(written: [u8]) -> Bool { not written.has('&') and has_only_url_bytes(written) }

pub spec fn are_pairs(pairs: [[u8]]) -> Bool {
  every pair in pairs { is_pair(pair) }
}

// Whether each pair can stand in a query, isn't blank, and is for the key. `params_for` says what
// they decode to.
pub spec fn are_pairs_for(pairs: [[u8]], key: [u8]) -> Bool {
  are_pairs(pairs) and every written in pairs { written.size > 0 and is_for(written, key) }
}

// Whether the name's pairs are together in `after`, where its first was in `before`, or else last.
pub spec fn is_in_place(before: [[u8]], after: [[u8]], name: [u8]) -> Bool {
  first = place_of(before, name)
  after == before[..first] + pairs_for(after, name) + other_pairs(before[first..], name)
}

pub spec fn differs_only_in_query(before: [u8], after: [u8]) -> Bool {
  split(after) == Components { ..split(before), query: split(after).query }
}

// A bare `?` counts as a blank, and so does an `&` at either end or beside another.
pub spec fn has_blank(address: [u8]) -> Bool {
  split(address).query is some(query) and query.parts('&').has("")
}

// The query of a link.
import ../proofs/repairing
import ../proofs/sifting
import ../proofs/sorting
import ../proofs/splitting
import ../spec/queries {
  are_pairs, has_pair_for, is_for, is_in_place, key_of, other_pairs, pairs_for, without_blanks,
}
import ../spec/sorting as sorting_terms { are_in_key_order, ask_the_same }
import ../spec/tidiness { has_only_url_bytes }

// Each pair is percent-encoded, and is `key=value` or a bare `key`. Those of a parsed address keep
// their spelling, since a signature may cover it. So a `?` with nothing after it is [""].
pub type Query { pub readonly pairs: List<Text> }
  claim are_pairs(@pairs)

// What a reader should find after the `?`.
pub spec fn Query.component(self) -> [u8]? {
  claim has_only_url_bytes(result else []) by { repairing.pairs_join(@pairs, "&") }
  claim not (result else []).has('#') by { splitting.joined_lacks(@pairs, "&", '#') }

  if @pairs.size == 0 { none } else { some(@pairs.join("&")) }
}

// The query of a link that has no `?`.
pub fn Query.absent() -> Query { Query { pairs: [] } }

pub fn Query.parse(written: Str?) -> Query {
  proved require has_only_url_bytes(written else "")
  claim result.component() == if written is some(text) { some(text.bytes) } else { none }

  text = written else return Query.absent()
  proof parts_rejoin(text, text.bytes.parts('&'), "&")
  Query { pairs: text.split('&').map(pair => Text(pair)) }
}

pub fn Query.add(edit self, take added: List<Text>) {
  proved require are_pairs(added)
  claim without_blanks(@pairs) == without_blanks(old @pairs) + without_blanks(old added)

  // A base that ends in ? or & already has the separator for the next pair.
  if not added.is_empty() and @pairs.last() == "" { _ = @pairs.pop() }
  @pairs.append(added)
}

// Removes the pairs that belong to the name, and puts the new ones where the first of those was.
// If there were any, it also drops the blanks.
pub fn Query.replace(edit self, name: Str, take added: List<Text>) {
  proved require are_pairs(added)
  proved require every pair in added { pair.size > 0 and is_for(pair, name) }
  claim other_pairs(without_blanks(@pairs), name) == other_pairs(without_blanks(old @pairs), name)
  claim pairs_for(without_blanks(@pairs), name) == old added
  claim if has_pair_for(without_blanks(old @pairs), name) { not @pairs.has("") }

  // The empty name is left out, since its first pair may be a blank, and a blank has no place.
  claim if name != "" {
    is_in_place(without_blanks(old @pairs), without_blanks(@pairs), name)
  }

  first = @pairs.find_where(pair => belongs_to(pair, name)) else {
    proof sifting.adds_a_new_name(@pairs, added, name)
    return @add(added)
  }

  proof sifting.replaces_a_name(@pairs, first, added, name)
  later = of_other_names(@pairs.split_off(first), name)

  // None of the earlier pairs is the name's, so their keys needn't be decoded again.
  @pairs.retain(is_nonblank)
  @pairs.append(added)
  @pairs.append(later)
}

// Keeps the pairs that are neither the name's nor blank.
fn of_other_names(take pairs: List<Text>, name: Str) -> List<Text> {
  claim result == other_pairs(without_blanks(old pairs), name)

  var kept = List<Text>()
  for pair in take pairs {
    if is_nonblank(pair) and not belongs_to(pair, name) { kept.push(pair) }
  }

  kept
}

// A blank is the empty text that `a&&b`, `a&` or a bare `?` leaves among a query's pairs.
fn is_nonblank(pair: Text) -> Bool { not pair.is_empty() }

pub fn nonblank_pairs(pairs: [Text]) -> List<Text> {
  claim result == without_blanks(pairs)

  pairs.filter(is_nonblank)
}

// Drops the blanks, and sorts the pairs by key. Values aren't compared and the sort is stable,
// since the order of a repeated key's pairs is the order of its list.
pub fn Query.sorted(self) -> Query {
  claim is_permutation(result.pairs, without_blanks(@pairs))
  claim are_in_key_order(result.pairs) and without_blanks(result.pairs) == result.pairs
  claim ask_the_same(result.pairs, without_blanks(@pairs))

  var pairs = nonblank_pairs(@pairs)
  spec given = pairs
  pairs.sort_by(pair => decoded_key(pair))
  proof sorting.a_stable_sort_asks_the_same(pairs, given)
  Query { pairs }
}

// Whether the pair's key is the name or a part of it, such as `name[0]`.
pub fn belongs_to(pair: Str, name: Str) -> Bool {
  claim result == is_for(pair, name)

  key = decoded_key(pair)
  key.starts_with(name) and key.get(name.size) is none | some('[')
}

// Keys are compared as a server would read them, since a parsed address may spell one another way.
fn decoded_key(pair: Str) -> List<u8> {
  claim result == key_of(pair)

  pair.cut('=').0.percent_decode_lenient(plus_is_space: true)
}

// Returns the query with its `?`, or nothing if there's no query.
pub fn Query.text(self) -> Text {
  if @pairs.is_empty() { "" } else { "?" + @pairs.join("&") }
}

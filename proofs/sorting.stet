// Lemmas about sorting a query's pairs by key.
import ../spec/queries { key_of }
import ../spec/sorting { are_in_key_order, ask_the_same, has_smaller_key, pairs_with_key }

pub proof fn has_one_sorted_order(a: [[u8]], b: [[u8]]) {
  require are_in_key_order(a), are_in_key_order(b), ask_the_same(a, b)
  decreases a.size
  claim a == b

  if a.size > 0 { prove pairs_with_key(b, key_of(a[0])).first() == some(a[0]) }
  if b.size > 0 { prove pairs_with_key(a, key_of(b[0])).first() == some(b[0]) }
  if a.size > 0 and b.size > 0 {
    // Each list has the other's first pair, so neither of those has the smaller key.
    prove key_of(a[0]) == key_of(b[0])
    has_one_sorted_order(a[1..], b[1..])
  }
}

pub proof fn sorts_alike(a: [[u8]], b: [[u8]], sorted_a: [[u8]], sorted_b: [[u8]]) {
  require are_in_key_order(sorted_a), ask_the_same(sorted_a, a)
  require are_in_key_order(sorted_b), ask_the_same(sorted_b, b)
  claim (sorted_a == sorted_b) == ask_the_same(a, b)

  if ask_the_same(a, b) { has_one_sorted_order(sorted_a, sorted_b) }
}

// std says that a sort is stable by where each item came from, and the laws by each key's pairs.
pub proof fn a_stable_sort_asks_the_same(sorted: [Text], given: [Text]) {
  require keeps_ties(sorted, given, (a, b) => has_smaller_key(a, b))
  claim ask_the_same(sorted, given)

  prove any sources: [Int] {
    is_gathered(sorted, given, sources) and has_ties_in_order(sorted, sources)
  }

  prove every sources: [Int] {
    every key: [u8] {
      if is_gathered(sorted, given, sources) and has_ties_in_order(sorted, sources) {
        pairs_with_key(sorted, key) == pairs_with_key(given, key)
      }
    }
  } by {
    gathers_a_keys_pairs(sorted, given, sources, key)
  }
}

spec fn has_ties_in_order(sorted: [Text], sources: [Int]) -> Bool {
  sources.size == sorted.size and every j in 0..sorted.size {
    every i in 0..j {
      sources[i] < sources[j] or key_of(sorted[i]) != key_of(sorted[j])
    }
  }
}

spec fn pairs_at(pairs: [[u8]], places: [Int]) -> [[u8]] { places.map(at => pairs.get(at) else []) }

spec fn places_with_key(pairs: [[u8]], places: [Int], key: [u8]) -> [Int] {
  places.filter(at => key_of(pairs.get(at) else []) == key)
}

proof fn sifts_by_place(pairs: [[u8]], places: [Int], key: [u8]) {
  claim pairs_with_key(pairs_at(pairs, places), key)
    == pairs_at(pairs, places_with_key(pairs, places, key))
}

// The places that a key's pairs came from are all of its places, in ascending order.
proof fn gathers_a_keys_pairs(sorted: [Text], given: [Text], sources: [Int], key: [u8]) {
  require is_gathered(sorted, given, sources), has_ties_in_order(sorted, sources)
  claim pairs_with_key(sorted, key) == pairs_with_key(given, key)

  spec places = range_list(0, given.size)
  spec gathered = places_with_key(given, sources, key)
  spec original = places_with_key(given, places, key)
  prove pairs_at(given, sources) == sorted
  prove pairs_at(given, places) == given
  prove every at in places { sources.has(at) }
  prove every at in sources { places.has(at) }
  prove gathered.strictly_sorted((a, b) => a < b)
  prove original.strictly_sorted((a, b) => a < b)
  same_members_sorted(gathered, original, (a, b) => a < b)
  sifts_by_place(given, sources, key)
  sifts_by_place(given, places, key)
}

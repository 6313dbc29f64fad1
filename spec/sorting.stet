// What a sorted query is, written from README.md. The claims use these definitions, and the code
// doesn't.
import ./queries { key_of }

pub spec fn has_smaller_key(a: [u8], b: [u8]) -> Bool { key_of(a).less(key_of(b)) }

pub spec fn are_in_key_order(pairs: [[u8]]) -> Bool {
  pairs.sorted((a, b) => has_smaller_key(a, b))
}

// Unlike `pairs_for`, this leaves out the key's items and fields.
pub spec fn pairs_with_key(pairs: [[u8]], key: [u8]) -> [[u8]] {
  pairs.filter(pair => key_of(pair) == key)
}

// Whether two queries differ at most in how the pairs of different keys are interleaved.
pub spec fn ask_the_same(a: [[u8]], b: [[u8]]) -> Bool {
  every key: [u8] { pairs_with_key(a, key) == pairs_with_key(b, key) }
}

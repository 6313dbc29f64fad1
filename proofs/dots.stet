// Lemmas about dot segments.
import url
import ../spec/paths { climbs }

pub proof fn removing_dots_adds_nothing(path: Str, c: u8) {
  require c is '?' | '#', not path.has(c)
  claim not url.remove_dot_segments(path).has(c)

  decoding_dots_adds_nothing(path, c)
  moving_segments_adds_nothing(url.decode_dot_segments(path, true), "", c)
}

proof fn decoding_dots_adds_nothing(path: [u8], c: u8) {
  require c is '?' | '#'
  claim if not path.has(c) { not url.decode_dot_segments(path, true).has(c) }
}

proof fn moving_segments_adds_nothing(input: [u8], output: [u8], c: u8) {
  require c != '/', not input.has(c), not output.has(c)
  claim not url.remove_dot_segments_spec(input, output).has(c)
}

pub spec fn is_parent_step_at(plain: [u8], at: Int) -> Bool {
  appears_at(plain, "..", at)
    and (at == 0 or plain[at - 1] is '/' | '\\' | ';')
    and (at + 2 == plain.size or plain[at + 2] is '/' | '\\' | ';')
}

// Where the first `..` that's a whole part begins, in a text that has one.
pub spec fn first_parent_step(plain: [u8]) -> Int {
  decreases plain.size
  claim if climbs(plain) { is_parent_step_at(plain, result) }

  end = plain.find_where(c => c is '/' | '\\' | ';') else return 0
  if plain[..end] == ".." { 0 } else { end + 1 + first_parent_step(plain[end + 1..]) }
}

pub proof fn a_parent_step_climbs(plain: [u8], at: Int) {
  require is_parent_step_at(plain, at)
  decreases plain.size
  claim climbs(plain)

  if plain.find_where(c => c is '/' | '\\' | ';') is some(end) {
    if end < at { a_parent_step_climbs(plain[end + 1..], at - end - 1) }
  }
}

pub proof fn a_parent_between_slashes_climbs(plain: [u8]) {
  claim if plain.parts('/').has("..") { climbs(plain) }

  if plain.parts('/').has("..") {
    a_parent_step_climbs(plain, first_parent_between_slashes(plain))
  }
}

spec fn first_parent_between_slashes(plain: [u8]) -> Int {
  decreases plain.size
  claim if plain.parts('/').has("..") { is_parent_step_at(plain, result) }

  end = plain.find('/') else return 0
  if plain[..end] == ".." { 0 } else { end + 1 + first_parent_between_slashes(plain[end + 1..]) }
}

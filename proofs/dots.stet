// Lemmas about dot segments.
import url

pub proof fn removing_dots_adds_nothing(path: Str, c: u8) {
  require c is '?' | '#', not path.has(c)
  claim not url.remove_dot_segments(path).has(c)

  decoding_dots_adds_nothing(path, c)
  moving_segments_adds_nothing(url.decode_dot_segments(path, true), "", c)
}

proof fn decoding_dots_adds_nothing(path: [u8], c: u8) {
  require c is '?' | '#'
  claim if not path.has(c) { not url.decode_dot_segments(path, true).has(c) }
}

proof fn moving_segments_adds_nothing(input: [u8], output: [u8], c: u8) {
  require c != '/', not input.has(c), not output.has(c)
  claim not url.remove_dot_segments_spec(input, output).has(c)
}

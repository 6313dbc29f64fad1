// Lemmas about percent-encoding.
import url
import ../spec/reader { decoded }

pub proof fn decodes_back(plain: [u8], kept: AsciiSet) {
  require not kept.has('%')
  claim decoded(plain.percent_encoded(kept, false)) == plain

  url.percent_decoded_matches_spec(plain.percent_encoded(kept, false))
}

pub proof fn decodes_in_pieces(first: [u8], second: [u8]) {
  claim if first.percent_decoded(false) is some(a) and second.percent_decoded(false) is some(b) {
    (first + second).percent_decoded(false) == some(a + b)
  }
}

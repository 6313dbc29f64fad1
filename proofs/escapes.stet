// Lemmas about percent-encoding.
import url
import ../spec/reader { decoded, form_decoded }

pub proof fn decodes_back(plain: [u8], kept: AsciiSet) {
  require not kept.has('%')
  claim decoded(plain.percent_encoded(kept, false)) == plain
}

pub proof fn decodes_in_pieces(first: [u8], second: [u8]) {
  claim if first.percent_decoded(false) is some(a) and second.percent_decoded(false) is some(b) {
    (first + second).percent_decoded(false) == some(a + b)
  }
}

pub proof fn decodes_back_in_a_form(plain: [u8], kept: AsciiSet) {
  require not kept.has('%'), not kept.has('+')
  claim form_decoded(plain.percent_encoded(kept, false)) == plain

  url.percent_decoded_matches_spec(plain.percent_encoded(kept, false))
  only_a_plus_differs(plain.percent_encoded(kept, false))
}

proof fn only_a_plus_differs(text: [u8]) {
  require not text.has('+')
  claim text.percent_decoded_leniently(true) == text.percent_decoded_leniently(false)
}

// Lemmas about percent-encoding.
import url
import ../components/encoding { kept_in_fragment }
import ../spec/queries { form_decoded }
import ../spec/reader { decoded }

pub proof fn decodes_back(plain: [u8], kept: AsciiSet) {
  require not kept.has('%')
  claim decoded(plain.percent_encoded(kept, false)) == plain
}

pub proof fn fragment_decodes_back(plain: [u8]) {
  claim decoded(plain.percent_encoded(kept_in_fragment, false)) == plain
}

pub proof fn decodes_in_pieces(first: [u8], second: [u8]) {
  claim if first.percent_decoded(false) is some(a) and second.percent_decoded(false) is some(b) {
    (first + second).percent_decoded(false) == some(a + b)
  }
}

pub proof fn decodes_back_in_a_form(plain: [u8], kept: AsciiSet) {
  require not kept.has('%'), not kept.has('+')
  claim form_decoded(plain.percent_encoded(kept, false)) == plain

  url.percent_decoded_matches_spec(plain.percent_encoded(kept, false))
  only_a_plus_differs(plain.percent_encoded(kept, false))
}

proof fn only_a_plus_differs(text: [u8]) {
  require not text.has('+')
  claim text.percent_decoded_leniently(true) == text.percent_decoded_leniently(false)
}

// Whether `written` decodes to `plain` with no escape cut short, whatever a + is read as.
pub spec fn is_spelling(written: [u8], plain: [u8]) -> Bool {
  not written.has('+') and written.percent_decoded(false) == some(plain)
}

pub proof fn decodes_joined(items: [[u8]], separator: [u8], plains: [[u8]], plain_separator: [u8]) {
  require is_spelling(separator, plain_separator), items.size == plains.size
  require every at, item in items { is_spelling(item, plains[at]) }
  decreases items.size
  claim is_spelling(items.join(separator), plains.join(plain_separator))
  claim form_decoded(items.join(separator)) == plains.join(plain_separator)

  if items.size > 1 {
    last = items.size - 1
    decodes_joined(items[..last], separator, plains[..last], plain_separator)
    decodes_in_pieces(items[..last].join(separator), separator)
    decodes_in_pieces(items[..last].join(separator) + separator, items[last])
  }

  url.percent_decoded_matches_spec(items.join(separator))
  only_a_plus_differs(items.join(separator))
}

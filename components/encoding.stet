// The characters that each component leaves unencoded, and how one is decoded.
import url
import ../spec/queries { form_decoded }
import ../spec/reader { decoded }
import ./problem { Problem }

// Only the unreserved ones, since APIs give meanings to the others, as in /books/7:delete.
pub const kept_in_segment = unreserved_and("")

// A template's own text may use those meanings, so it keeps all that a segment can hold.
pub const kept_in_template = unreserved_and(":@!$&'()*+,;=")

// Not `+`, which forms read as a space, nor `,` and `;`, at which some servers split.
pub const kept_in_query = unreserved_and("/?:@")

// Not `'`, which could end an HTML attribute.
pub const kept_in_fragment = unreserved_and("/?:@!$&()*+,;=")

fn unreserved_and(others: Str) -> AsciiSet {
  ascii_set_where(c => c.is_letter() or c.is_digit() or "-._~".has(c) or others.has(c))
}

// Decodes each escape once, and keeps a `%` that begins none. It refuses what isn't UTF-8, since
// replacing those bytes would make different values read as the same.
pub fn decode(written: Str, plus_is_space: Bool = false) -> Text fails Problem {
  spec plain = if plus_is_space { form_decoded(written) } else { decoded(written) }

  claim succeeds == is_utf8(plain)
  claim if succeeds { result == plain }

  proof url.percent_decoded_matches_spec(written)
  written.percent_decode_lenient(plus_is_space).into_text() else fail :not_utf8
}

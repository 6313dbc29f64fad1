// The characters that each component leaves unencoded. A supplied segment leaves only the
// unreserved ones, which is `percent_encode`'s default.

// Not `+`, which forms read as a space, nor `,` and `;`, at which some servers split.
pub const kept_in_query = unreserved_and("/?:@")

// Not `'`, which could end an HTML attribute.
pub const kept_in_fragment = unreserved_and("/?:@!$&()*+,;=")

fn unreserved_and(others: Str) -> AsciiSet {
  ascii_set_where(c => c.is_letter() or c.is_digit() or "-._~".has(c) or others.has(c))
}

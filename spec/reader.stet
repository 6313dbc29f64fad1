// How the other side reads a URL, written from RFC 3986. The claims use these definitions, and the
// code doesn't.
import url

pub spec data Components {
  scheme: List<u8>?,
  authority: List<u8>?,
  path: List<u8>,
  query: List<u8>?,
  fragment: List<u8>?,
}

// Splits a URL or a relative reference (appendix B).
pub spec fn split(reference: [u8]) -> Components {
  opaque
  (before_fragment, fragment) = reference.cut('#')
  (before_query, query) = before_fragment.cut('?')
  (scheme, after_scheme) = cut_scheme(before_query)
  (authority, path) = cut_authority(after_scheme)
  Components { scheme, authority, path, query, fragment }
}

pub spec fn cut_scheme(text: [u8]) -> ([u8]?, [u8]) {
  (first, after_colon) = text.cut(':')
  if after_colon is some(rest) and not first.has('/') { (some(first), rest) } else { (none, text) }
}

pub spec fn cut_authority(text: [u8]) -> ([u8]?, [u8]) {
  if not text.starts_with("//") { return (none, text) }

  rest = text[2..]
  end = rest.find_or_end('/')
  (some(rest[..end]), rest[end..])
}

// Joins the components again (section 5.3).
pub spec fn recompose(parts: Components) -> [u8] {
  marked("", parts.scheme, ":")
    + marked("//", parts.authority, "")
    + parts.path
    + marked("?", parts.query, "")
    + marked("#", parts.fragment, "")
}

pub spec fn marked(before: [u8], component: [u8]?, after: [u8]) -> [u8] {
  if component is some(text) { before + text + after } else { [] }
}

pub spec fn decoded(text: [u8]) -> [u8] { url.percent_decode_spec(text) }

// As in browsers, a dot may be spelled %2e.
pub spec fn is_dot_segment(segment: [u8]) -> Bool {
  decoded(segment) == "." or decoded(segment) == ".."
}

// Whether the text has none of the delimiters that end a segment, a scheme or an authority.
pub spec fn is_undivided(text: [u8]) -> Bool {
  not text.has('/') and not text.has('?') and not text.has('#')
}

// The segments of a URL whose path begins with a slash. The last is empty if it ends with one.
pub spec fn segments_of(address: [u8]) -> [[u8]] { split(address).path.parts('/')[1..] }

// How the other side reads a URL, written from RFC 3986. The claims use these definitions, and the
// code doesn't.
import url

pub spec data Components {
  scheme: List<u8>?,
  authority: List<u8>?,
  path: List<u8>,
  query: List<u8>?,
  fragment: List<u8>?,
}

// Splits a URL or a relative reference (appendix B).
pub spec fn split(reference: [u8]) -> Components {
  opaque
  (before_fragment, fragment) = reference.cut('#')
  (before_query, query) = before_fragment.cut('?')
  (scheme, after_scheme) = cut_scheme(before_query)
  (authority, path) = cut_authority(after_scheme)
  Components { scheme, authority, path, query, fragment }
}

pub spec fn cut_scheme(text: [u8]) -> ([u8]?, [u8]) {
  (first, after_colon) = text.cut(':')
  if after_colon is some(rest) and not first.has('/') { (some(first), rest) } else { (none, text) }
}

pub spec fn cut_authority(text: [u8]) -> ([u8]?, [u8]) {
  if not text.starts_with("//") { return (none, text) }

  rest = text[2..]
  end = rest.find_or_end('/')
  (some(rest[..end]), rest[end..])
}

// The digits after an authority's host (section 3.2.3). A colon in the user or in an IPv6 address
// doesn't begin a port.
pub spec fn port_of(authority: [u8]) -> [u8]? {
  colon = authority.find_last(':') else return none
  after = authority[colon + 1..]
  if after.has('@') or after.has(']') { none } else { some(after) }
}

// What comes before an authority's `@`, with any password (section 3.2.1).
pub spec fn user_of(authority: [u8]) -> [u8]? {
  (before, after) = authority.cut('@')
  if after is none { none } else { some(before) }
}

pub spec fn host_of(authority: [u8]) -> [u8] {
  host_and_port = authority.cut('@').1 else authority
  host_and_port[..host_and_port.size - marked(":", port_of(host_and_port), "").size]
}

// Joins the components again (section 5.3).
pub spec fn recompose(parts: Components) -> [u8] {
  marked("", parts.scheme, ":")
    + marked("//", parts.authority, "")
    + parts.path
    + marked("?", parts.query, "")
    + marked("#", parts.fragment, "")
}

pub spec fn marked(before: [u8], component: [u8]?, after: [u8]) -> [u8] {
  if component is some(text) { before + text + after } else { [] }
}

// The characters that mean nothing in any component (section 2.3).
pub const unreserved =
  ascii_set("ABCDEFGHIJKLMNOPQRSTUVWXYZabcdefghijklmnopqrstuvwxyz0123456789-._~")

// All that a segment can hold unencoded (section 3.3).
pub const pchar = ascii_set_where(c => unreserved.has(c) or "!$&'()*+,;=:@".has(c))

pub spec fn decoded(text: [u8]) -> [u8] { url.percent_decode_spec(text) }

// A dot may be spelled %2e, like any unreserved character (section 6.2.2.2).
pub spec fn is_dot_segment(segment: [u8]) -> Bool {
  decoded(segment) == "." or decoded(segment) == ".."
}

// Whether the text has none of the delimiters that end a segment, a scheme or an authority.
pub spec fn is_undivided(text: [u8]) -> Bool {
  not text.has('/') and not text.has('?') and not text.has('#')
}

// The segments of a URL whose path begins with a slash. The last is empty if it ends with one.
pub spec fn segments_of(address: [u8]) -> [[u8]] { split(address).path.parts('/')[1..] }

// Returns the URL that a reference leads to from a page.
pub spec fn resolve(page: [u8], reference: [u8]) -> [u8] {
  recompose(follow(split(page), split(reference)))
}

// Section 5.2.2, for a page that has a host and a path. If the reference has a scheme and no host,
// as mailto:ann does, the result has no host either, and its path means nothing.
pub spec fn follow(page: Components, reference: Components) -> Components {
  if reference.scheme is none and reference.authority is none and reference.path == "" {
    query = if reference.query is none { page.query } else { reference.query }
    return Components { ..page, query, fragment: reference.fragment }
  }

  names_host = reference.scheme is not none or reference.authority is not none
  Components {
    ..reference,
    scheme: if reference.scheme is none { page.scheme } else { reference.scheme },
    authority: if names_host { reference.authority } else { page.authority },
    path: if reference.path == "" {
      []
    } else {
      "/" + walk(merge(page.path, reference.path)).join("/")
    },
  }
}

// Returns the steps from the root. A path with no slash in front replaces the page's last segment
// (section 5.2.3).
pub spec fn merge(page: [u8], path: [u8]) -> [[u8]] {
  if path.starts_with("/") {
    path[1..].parts('/')
  } else {
    all_but_last(page.parts('/')[1..]) + path.parts('/')
  }
}

// Returns the segments that the steps lead to. A dot segment at the end leaves a slash (section
// 5.2.4).
pub spec fn walk(steps: [[u8]]) -> [[u8]] {
  if steps.last() is some(last) and is_dot_segment(last) {
    without_dots(steps) + [""]
  } else {
    without_dots(steps)
  }
}

// The same for the path of a URL that has a host, where an empty path is the root.
pub spec fn segments_reached(path: [u8]) -> [[u8]] {
  if path == "" { [""] } else { walk(path[1..].parts('/')) }
}

pub spec fn without_dots(steps: [[u8]]) -> [[u8]] {
  last = steps.last() else return []
  before = without_dots(steps[..steps.size - 1])
  if decoded(last) == ".." {
    all_but_last(before)
  } else if decoded(last) == "." {
    before
  } else {
    before + [last]
  }
}

pub spec fn all_but_last(segments: [[u8]]) -> [[u8]] { segments[..max(segments.size - 1, 0)] }

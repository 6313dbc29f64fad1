// Lemmas that say that repairing makes an address tidy, and leaves a tidy one alone.
import url
import ../components/origin { Origin }
import ../spec/origins { has_refused_scheme, is_refused_scheme }
import ../spec/reader {
  Components, cut_scheme, host_of, marked, port_of, recompose, split, user_of, without_dots,
}
import ../spec/tidiness { are_tidy_parts, has_only_url_bytes, is_escaped, is_tidy, is_url_byte }
import ./splitting { splits_back }

pub proof fn escapes_join(first: [u8], second: [u8]) {
  claim if is_escaped(first) and is_escaped(second) { is_escaped(first + second) }
}

pub proof fn encoding_escapes(plain: [u8], kept: AsciiSet) {
  require not kept.has('%'), every c: u8 { not kept.has(c) or is_url_byte(c) }
  claim is_escaped(plain.percent_encoded(kept, false))
}

pub proof fn steps_join(steps: [[u8]]) {
  require every step in steps { is_escaped(step) }
  claim is_escaped(steps.join("/")) and is_escaped("/" + steps.join("/"))

  if steps.size > 1 { steps_join(steps[..steps.size - 1]) }
}

pub proof fn steps_split(path: [u8]) {
  require is_escaped(path)
  decreases path.size
  claim every step in path.parts('/') { is_escaped(step) }

  end = path.find_or_end('/')
  if end < path.size { steps_split(path[end + 1..]) }
}

pub proof fn walks_to_escaped_segments(steps: [[u8]]) {
  require every step in steps { is_escaped(step) }
  claim every segment in without_dots(steps) { is_escaped(segment) }

  if steps.size > 0 { walks_to_escaped_segments(steps[..steps.size - 1]) }
}

pub proof fn pairs_join(pairs: [[u8]], separator: [u8]) {
  require has_only_url_bytes(separator), every pair in pairs { has_only_url_bytes(pair) }
  claim has_only_url_bytes(pairs.join(separator))

  if pairs.size > 1 { pairs_join(pairs[..pairs.size - 1], separator) }
}

pub proof fn repairs_to_tidy_parts(address: [u8], parts: url.Parts) {
  spec repaired = url.repair_spec(address, false, false)

  require url.can_repair(address), are_absolute_parts_of(parts, repaired)

  claim are_tidy_parts(parts)

  spec found = split(repaired)
  repairs_to_tidy(address)
  splits_alike(repaired, parts)
  spec authority = found.authority else []
  if parts.userinfo is some(user) { is_escaped_before(authority, user.size) }
}

proof fn is_escaped_before(text: [u8], end: Int) {
  require is_escaped(text), 0 <= end <= text.size, end == text.size or digit_of(text[end]) >= 16
  claim is_escaped(text[..end])
}

proof fn repairs_to_tidy(address: [u8]) {
  require every c in address { c >= ' ' and c != 0x7f }
  claim is_tidy(split(url.repair_spec(address, false, false)))

  repairs_each_part(address, false, false)
  spec before_query = url.repair_spec(address, false, false).cut('#').0.cut('?').0
  spec rest = cut_scheme(before_query).1
  prove is_escaped(rest)
  if rest.starts_with("//") { is_escaped_before(rest[2..], rest[2..].find_or_end('/')) }
}

spec fn has_tidy_parts(text: [u8], in_query: Bool, in_fragment: Bool) -> Bool {
  if in_fragment { return is_escaped(text) }

  (before_fragment, fragment) = text.cut('#')
  has_only_url_bytes(before_fragment)
    and is_escaped(fragment else [])
    and (in_query or is_escaped(before_fragment.cut('?').0))
}

proof fn repairs_each_part(text: [u8], asks: Bool, hash: Bool) {
  require every c in text { c >= ' ' and c != 0x7f }
  decreases text.size
  claim has_tidy_parts(url.repair_spec(text, asks, hash), asks, hash)

  if text.size == 0 { return }

  c = text[0]
  repaired = url.repair_spec(text, asks, hash)
  if c == '%' and text.size >= 3 and digit_of(text[1]) < 16 and digit_of(text[2]) < 16 {
    repairs_each_part(text[3..], asks, hash)
    stays_tidy(text[..3], url.repair_spec(text[3..], asks, hash), asks, hash)
  } else if (c == '#' and not hash) or c == '?' {
    repairs_each_part(text[1..], asks or c == '?', hash or c == '#')
  } else {
    repairs_each_part(text[1..], asks, hash)
    rest = url.repair_spec(text[1..], asks, hash)
    first = repaired[..repaired.size - rest.size]
    stays_tidy(first, rest, asks, hash)
  }
}

proof fn stays_tidy(first: [u8], rest: [u8], asks: Bool, hash: Bool) {
  require has_tidy_parts(rest, asks, hash), has_only_url_bytes(first), not first.has('?')
  require (asks and not hash) or url.are_escapes_complete(first)
  claim has_tidy_parts(first + rest, asks, hash)

  prove (first + rest).cut('#').0 == first + rest.cut('#').0
}

pub proof fn needs_no_repair(parts: Components) {
  require is_tidy(parts)

  spec address = recompose(parts)

  claim address.trim() == address and url.repair_spec(address, false, false) == address

  spec scheme = marked("", parts.scheme, ":")
  spec authority = marked("//", parts.authority, "")
  spec query = marked("?", parts.query, "")
  spec fragment = marked("#", parts.fragment, "")
  spec before_query = scheme + authority + parts.path
  prove every asks: Bool { url.repair_spec(fragment, asks, false) == fragment } by {
    is_copied(parts.fragment else [], [], asks, true)
  }

  is_copied(parts.query else [], fragment, true, false)
  prove every asks: Bool {
    url.repair_spec(query + fragment, asks, false) == query + fragment
  }

  is_copied(before_query, query + fragment, false, false)
  prove every c in address { c > ' ' }
}

proof fn is_copied(text: [u8], rest: [u8], asks: Bool, hash: Bool) {
  require has_only_url_bytes(text), (asks and not hash) or url.are_escapes_complete(text)
  decreases text.size
  claim url.repair_spec(text + rest, asks, hash)
    == text + url.repair_spec(rest, asks or text.has('?'), hash)

  if text.size > 0 { is_copied(text[1..], rest, asks or text[0] == '?', hash) }
}

pub proof fn makes_no_refused_scheme(address: [u8], scheme: [u8]) {
  require url.repair_spec(address, false, false).starts_with(scheme + ":")
  claim if is_refused_scheme(scheme) { has_refused_scheme(address) }

  if is_refused_scheme(scheme) { writes_only_escapes(address, scheme + ":", false, false) }
}

proof fn writes_only_escapes(text: [u8], start: [u8], asks: Bool, hash: Bool) {
  require url.repair_spec(text, asks, hash).starts_with(start), not start.has('%')
  decreases text.size
  claim text.starts_with(start)

  if start.size > 0 and text.size > 0 {
    writes_only_escapes(text[1..], start[1..], asks or text[0] == '?', hash or text[0] == '#')
  }
}

pub spec fn are_absolute_parts_of(parts: url.Parts, address: [u8]) -> Bool {
  parts.raw_scheme is not none
    and parts.raw_host is not none
    and url.is_lossless_split(address, parts)
    and url.is_split_at_delimiters(parts)
}

// The standard library splits an absolute address where the reader does.
pub proof fn splits_alike(address: [u8], parts: url.Parts) {
  require are_absolute_parts_of(parts, address)

  spec found = components_of(parts, address)
  spec authority = found.authority else []
  spec before_port = marked("", bytes_of(parts.userinfo), "@") + (parts.raw_host else "").bytes

  claim split(address) == found and found.authority is not none
  claim authority.starts_with(before_port)
  claim user_of(authority) == bytes_of(parts.userinfo)
    and host_of(authority) == (parts.raw_host else "")
  claim if parts.port is some(port) {
    port_of(authority) is some(digits) and value_of_digits(digits, 10) == port
  } else {
    (port_of(authority) else []) == ""
  }

  prove recompose(found) == address
  prove authority.starts_with(before_port)
  spec after_host = authority[before_port.size..]
  prove after_host == ""
    or (after_host[0] == ':' and every c in after_host[1..] { digit_of(c) < 10 })
  splits_back(found)
  prove port_of((parts.raw_host else "").bytes) is none
  authority_splits_back(
    bytes_of(parts.userinfo),
    parts.raw_host else "",
    if after_host == "" { none } else { some(after_host[1..]) },
  )
}

proof fn authority_splits_back(user: [u8]?, host: [u8], port: [u8]?) {
  require not (user else []).has('@'), not host.has('@'), port_of(host) is none
  require every c in port else [] { digit_of(c) < 10 }

  spec authority = marked("", user, "@") + host + marked(":", port, "")

  claim user_of(authority) == user and port_of(authority) == port and host_of(authority) == host
}

spec fn components_of(parts: url.Parts, address: [u8]) -> Components {
  start = (parts.raw_scheme else "").size + 3
  end = address.size
    - (
      parts.path.bytes
        + marked("?", bytes_of(parts.query), "")
        + marked("#", bytes_of(parts.fragment), "")
    ).size
  Components {
    scheme: bytes_of(parts.raw_scheme),
    authority: if start <= end { some(address[start..end]) } else { none },
    path: parts.path.bytes,
    query: bytes_of(parts.query),
    fragment: bytes_of(parts.fragment),
  }
}

spec fn bytes_of(text: Str?) -> [u8]? {
  if text is some(present) { some(present.bytes) } else { none }
}

pub proof fn finds_its_origin(address: [u8], parts: url.Parts) {
  require are_absolute_parts_of(parts, address)
  claim every origin: Origin {
    if origin.is_written_in(split(address)) { origin.has_parts(parts) }
  } by {
    splits_alike(address, parts)

    // The digits that a port is written as are read as that port.
    if origin.port is some(port) { decimal_back(port) }
  }
}

// Lemmas that say when a reader finds the same parts that a writer joined.
import ../spec/reader {
  Components, cut_authority, cut_scheme, is_undivided, marked, recompose, split,
}

// No component has a delimiter that would end it, and the path can't be taken for the start of one.
pub spec fn is_unambiguous(parts: Components) -> Bool {
  (parts.scheme is none or parts.authority is not none)
    and is_undivided(parts.scheme else [])
    and not (parts.scheme else []).has(':')
    and is_undivided(parts.authority else [])
    and not parts.path.has('?')
    and not parts.path.has('#')
    and not (parts.query else []).has('#')
    and if parts.authority is none {
      is_relative_path(parts.path)
    } else {
      parts.path == "" or parts.path.starts_with("/")
    }
}

pub spec fn is_relative_path(path: [u8]) -> Bool {
  not path.starts_with("//") and cut_scheme(path).0 is none
}

pub proof fn splits_back(parts: Components) {
  require is_unambiguous(parts)
  claim split(recompose(parts)) == parts

  spec after_scheme = marked("//", parts.authority, "") + parts.path
  spec before_query = marked("", parts.scheme, ":") + after_scheme
  spec before_fragment = before_query + marked("?", parts.query, "")
  cuts_back(before_fragment, '#', parts.fragment)
  cuts_back(before_query, '?', parts.query)
  cut_join(parts.scheme else [], ':', after_scheme)
  prove cut_authority(after_scheme).0 == parts.authority
    and cut_authority(after_scheme).1 == parts.path
}

proof fn cuts_back(before: [u8], mark: u8, after: [u8]?) {
  require not before.has(mark)
  claim (before + marked([mark], after, "")).cut(mark).0 == before
  claim (before + marked([mark], after, "")).cut(mark).1 == after
}

pub proof fn joined_parts(items: [[u8]], separator: u8) {
  require items.size > 0, every item in items { not item.has(separator) }
  claim items.join([separator]).parts(separator) == items

  if items.size > 1 { joined_parts(items[..items.size - 1], separator) }
}

pub proof fn joined_lacks(items: [[u8]], separator: [u8], c: u8) {
  require not separator.has(c), every item in items { not item.has(c) }
  claim not items.join(separator).has(c)
}

pub proof fn parts_lack(text: [u8], separator: u8, c: u8) {
  require c == separator or not text.has(c)
  claim every part in text.parts(separator) { not part.has(c) }
}

// A path can't be taken for a scheme or a host if its first step has something other than a colon.
pub proof fn joins_as_relative_path(steps: [[u8]]) {
  require steps.size > 0, every step in steps { is_undivided(step) }
  require steps[0].size > 0, not steps[0].has(':')
  claim is_bare_path(steps.join("/")) and not steps.join("/").starts_with("/")
  claim steps.join("/").parts('/') == steps

  joined_parts(steps, '/')
  joined_lacks(steps, "/", '?')
  joined_lacks(steps, "/", '#')
}

pub proof fn joins_as_rooted_path(steps: [[u8]]) {
  require steps.size > 0, every step in steps { is_undivided(step) }
  claim if steps.size == 1 or steps[0].size > 0 { is_bare_path("/" + steps.join("/")) }
  claim steps.join("/").parts('/') == steps and ("/" + steps.join("/")).parts('/')[1..] == steps

  joined_parts(steps, '/')
  parts_join("", '/', steps.join("/"))
  joined_lacks(steps, "/", '?')
  joined_lacks(steps, "/", '#')
}

// Whether a reader takes the text for a path, and for nothing else.
pub spec fn is_bare_path(path: [u8]) -> Bool {
  path.size > 0 and is_relative_path(path) and not path.has('?') and not path.has('#')
}

// What's true of the path of anything that a reader has split.
pub spec fn is_as_split(parts: Components) -> Bool {
  parts.path == ""
    or if parts.authority is not none {
      parts.path.starts_with("/")
    } else {
      parts.scheme is not none or is_bare_path(parts.path)
    }
}

pub proof fn joins_back(text: [u8]) {
  claim recompose(split(text)) == text and is_as_split(split(text))
}

pub proof fn splits_at_delimiters(text: [u8]) {
  spec parts = split(text)

  claim is_undivided(parts.scheme else []) and is_undivided(parts.authority else [])
  claim not parts.path.has('?') and not parts.path.has('#') and not (parts.query else []).has('#')
}

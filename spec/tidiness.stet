// Which texts can stand in a URL as they are, so that parsing has nothing to repair.
import url
import ./reader { Components }

// The printable characters that a component can hold without being encoded.
pub spec fn is_url_byte(c: u8) -> Bool {
  '!' <= c <= '~' and c is not '"' | '#' | '<' | '>' | '\\' | '^' | '`' | '{' | '|' | '}'
}

// That's enough in a query, where a `%` needn't begin an escape.
pub spec fn has_only_url_bytes(text: [u8]) -> Bool {
  every c in text { is_url_byte(c) }
}

pub spec fn is_escaped(text: [u8]) -> Bool {
  has_only_url_bytes(text) and url.are_escapes_complete(text)
}

pub spec fn is_tidy(parts: Components) -> Bool {
  is_escaped(parts.scheme else [])
    and is_escaped(parts.authority else [])
    and is_escaped(parts.path)
    and has_only_url_bytes(parts.query else [])
    and is_escaped(parts.fragment else [])
}

pub spec fn are_tidy_parts(parts: url.Parts) -> Bool {
  has_only_url_bytes(parts.raw_scheme else "")
    and is_escaped(parts.userinfo else "")
    and has_only_url_bytes(parts.raw_host else "")
    and is_escaped(parts.path)
    and has_only_url_bytes(parts.query else "")
    and is_escaped(parts.fragment else "")
}

// The address as the standard library reads it, once what a URL can't hold has been encoded.
pub spec fn repaired(address: Str) -> [u8] { url.repair_spec(address.trim(), false, false) }

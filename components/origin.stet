// The part of a link before its path, which nothing changes once it has been parsed.
import url
import ../spec/reader { implied_port, is_undivided, port_of }
import ./problem { Problem }

// The authority is the host, with the user before it and the port after it if there are any.
pub type Origin { pub readonly scheme: Text, pub readonly authority: Text }
  claim is_undivided(@scheme) and not @scheme.has(':') and is_undivided(@authority)
  claim if port_of(@authority) is some(digits) {
    parsed_int(digits) is some(port) and implied_port(@scheme) != some(port)
  }

table default_port(scheme: Str) -> u16? {
  "http" or "ws"   => 80
  "https" or "wss" => 443
  "ftp"            => 21
  else             => none
}

pub fn Origin.from_parts(parts: url.Parts) -> Origin fails Problem {
  proved require url.is_split_at_delimiters(parts)
  claim if succeeds {
    port_of(result.authority)
      == if parts.port is some(port) and implied_port(result.scheme) != some(Int(port)) {
        some(signed_decimal(port))
      } else {
        none
      }
  }

  scheme = (parts.raw_scheme else fail :missing_host).lower_ascii()
  host = parts.raw_host else fail :missing_host

  // Browsers give drive letters and hosts their own rules in a file: URL, so a relative link there
  // could miss its target.
  if host.is_empty() or scheme == "file" { fail :missing_host }

  var authority = ""
  if parts.userinfo is some(user) { authority.add("{user}@") }

  // Other schemes, such as ipfs, may have hosts whose case matters.
  usual_port = default_port(scheme)
  if usual_port is none { authority.add(host) } else { authority.add(host.lower_ascii()) }
  if parts.port is some(port) and usual_port != port { authority.add(":{port}") }
  Origin { scheme, authority }
}

pub fn Origin.text(self) -> Text { "{@scheme}://{@authority}" }

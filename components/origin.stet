// The part of a link before its path, which nothing changes once it has been parsed.
import url
import ../spec/origins { has_refused_scheme, implied_port, is_refused_scheme }
import ../spec/reader { Components, host_of, is_undivided, port_of, user_of }
import ../spec/tidiness { are_tidy_parts, has_only_url_bytes, is_escaped }
import ./problem { Problem }

// The user includes any password. The port is none if it's the scheme's default.
pub type Origin {
  pub readonly scheme: Text,
  pub readonly user: Text?,
  pub readonly host: Text,
  pub readonly port: u16?,
}
  claim is_undivided(@scheme) and not @scheme.has(':')
  claim not is_refused_scheme(@scheme)
  claim is_undivided(@user else "") and not (@user else "").has('@')
  claim is_undivided(@host) and not @host.has('@') and port_of(@host) is none
  claim if @port is some(port) { implied_port(@scheme) != some(Int(port)) }
  claim has_only_url_bytes(@scheme) and not @scheme.has('%') and is_escaped(@user else "")
  claim has_only_url_bytes(@host) and not @host.has('%')
  claim is_lowercase(@scheme) and (implied_port(@scheme) is none or is_lowercase(@host))

spec fn is_lowercase(text: [u8]) -> Bool {
  every c in text { c is not 'A'..='Z' }
}

table default_port(scheme: Str) -> u16? {
  "http" or "ws"   => 80
  "https" or "wss" => 443
  "ftp"            => 21
  else             => none
}

// Fails if the address begins with a scheme that no link may have, whatever comes after it.
//
// In a page, a javascript:, vbscript: or data: URL can run a script. Browsers give drive letters
// and hosts their own rules in a file: URL, so a relative link there could miss its target.
pub fn check_scheme(address: Str) fails Problem {
  claim fails == has_refused_scheme(address)

  (written, some(_)) = address.cut(':') else return
  scheme = written.lower_ascii()
  if scheme is "javascript" | "vbscript" | "data" | "file" { fail :refused_scheme(scheme) }
}

pub fn Origin.from_parts(parts: url.Parts) -> Origin fails Problem {
  proved require not is_refused_scheme(parts.raw_scheme else "")
  proved require url.is_split_at_delimiters(parts)
  proved require parts.raw_scheme is none or parts.raw_host is none or are_tidy_parts(parts)
  claim if succeeds {
    port_of(result.written_authority())
      == if parts.port is some(port) and implied_port(result.scheme) != some(Int(port)) {
        some(signed_decimal(port))
      } else {
        none
      }
  }

  claim if succeeds {
    every origin: Origin {
      if origin.has_parts(parts) { result == origin }
    }
  }

  scheme = (parts.raw_scheme else fail :missing_host).lower_ascii()
  host = parts.raw_host else fail :missing_host
  if host.is_empty() { fail :missing_host }

  usual_port = default_port(scheme)
  Origin {
    scheme,
    user: parts.userinfo,
    // Other schemes, such as ipfs, may have hosts whose case matters.
    host: if usual_port is none { host } else { host.lower_ascii() },
    port: if parts.port == usual_port { none } else { parts.port },
  }
}

// A user other than the base's could take the place of the client's own credentials.
pub fn Origin.is_inside(self, base: Origin) -> Bool {
  @scheme == base.scheme
    and @host == base.host
    and @port == base.port
    and (@user is none or @user == base.user)
}

pub fn Origin.text_without_scheme(self) -> Text {
  claim result == "//" + @written_authority()

  var text = "//"
  @write_authority(edit text)
  text
}

pub fn Origin.text(self) -> Text {
  claim result == @scheme + "://" + @written_authority()

  var text = "{@scheme}://"
  @write_authority(edit text)
  text
}

// The authority is the host, with the user before it and the port after it if there are any.
fn Origin.write_authority(self, edit text: Text) {
  claim text == old text + @written_authority()

  if @user is some(user) {
    text.add(user)
    text.push('@')
  }

  text.add(@host)
  if @port is some(port) {
    text.push(':')
    text.add_int(port)
  }
}

// What a reader should find between the `//` and the path.
pub spec fn Origin.written_authority(self) -> [u8] {
  claim is_escaped(result)
  claim is_undivided(result) and host_of(result) == @host
  claim user_of(result) == if @user is some(user) { some(user.bytes) } else { none }
  claim port_of(result) == if @port is some(port) { some(signed_decimal(port)) } else { none }

  (if @user is some(user) { user.bytes + "@" } else { [] })
    + @host.bytes
    + (if @port is some(port) { ":" + signed_decimal(port) } else { [] })
}

pub spec fn Origin.is_written_in(self, address: Components) -> Bool {
  address.scheme == some(@scheme.bytes) and address.authority == some(@written_authority())
}

pub spec fn Origin.has_parts(self, parts: url.Parts) -> Bool {
  parts.raw_scheme == @scheme
    and parts.userinfo == @user
    and parts.raw_host == @host
    and parts.port == @port
}

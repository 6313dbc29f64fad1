// The part of a link before its path, which nothing changes once it has been parsed.
import url
import ../spec/reader { implied_port, is_undivided, port_of }
import ./problem { Problem }

// The user includes any password. The port is none if it's the scheme's default.
pub type Origin {
  pub readonly scheme: Text,
  pub readonly user: Text?,
  pub readonly host: Text,
  pub readonly port: u16?,
}
  claim is_undivided(@scheme) and not @scheme.has(':')
  claim is_undivided(@user else "") and not (@user else "").has('@')
  claim is_undivided(@host) and not @host.has('@') and port_of(@host) is none
  claim if @port is some(port) { implied_port(@scheme) != some(Int(port)) }

table default_port(scheme: Str) -> u16? {
  "http" or "ws"   => 80
  "https" or "wss" => 443
  "ftp"            => 21
  else             => none
}

pub fn Origin.from_parts(parts: url.Parts) -> Origin fails Problem {
  proved require url.is_split_at_delimiters(parts)
  claim if succeeds {
    port_of(result.authority())
      == if parts.port is some(port) and implied_port(result.scheme) != some(Int(port)) {
        some(signed_decimal(port))
      } else {
        none
      }
  }

  scheme = (parts.raw_scheme else fail :missing_host).lower_ascii()
  host = parts.raw_host else fail :missing_host

  // Browsers give drive letters and hosts their own rules in a file: URL, so a relative link there
  // could miss its target.
  if host.is_empty() or scheme == "file" { fail :missing_host }

  usual_port = default_port(scheme)
  Origin {
    scheme,
    user: parts.userinfo,
    // Other schemes, such as ipfs, may have hosts whose case matters.
    host: if usual_port is none { host } else { host.lower_ascii() },
    port: if parts.port == usual_port { none } else { parts.port },
  }
}

// A user other than the base's could take the place of the client's own credentials.
pub fn Origin.is_inside(self, base: Origin) -> Bool {
  @scheme == base.scheme
    and @host == base.host
    and @port == base.port
    and (@user is none or @user == base.user)
}

// The host, with the user before it and the port after it if there are any.
pub fn Origin.authority(self) -> Text {
  var authority = ""
  if @user is some(user) { authority.add("{user}@") }
  authority.add(@host)
  if @port is some(port) { authority.add(":{port}") }
  authority
}

pub fn Origin.text(self) -> Text { "{@scheme}://{@authority()}" }

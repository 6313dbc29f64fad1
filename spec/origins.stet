// Which port a link leads to, and which schemes this package refuses. The claims use these
// definitions, and the code doesn't.
import ./reader { cut_scheme, port_of, split }

// The port that a client connects to if the URL names none, from IANA's registry.
pub spec fn implied_port(scheme: [u8]) -> Int? {
  if scheme == "ftp" { return 21 }
  if scheme == "http" or scheme == "ws" { return 80 }
  if scheme == "https" or scheme == "wss" { return 443 }
  none
}

// The port that a client connects to.
pub spec fn port_reached(address: [u8]) -> Int? {
  digits = port_of(split(address).authority else [])
    else return implied_port(split(address).scheme else [])

  parsed_int(digits)
}

// Whether a browser would run the address, take it as the content itself, or read a local file.
pub spec fn is_refused_scheme(scheme: [u8]) -> Bool {
  name = scheme.lower_ascii()
  name == "javascript" or name == "vbscript" or name == "data" or name == "file"
}

pub spec fn has_refused_scheme(address: [u8]) -> Bool {
  cut_scheme(address).0 is some(scheme) and is_refused_scheme(scheme)
}

// What every link has, and what `Link.parse` keeps of an address.
import ../linkparts { Link }
import ../spec/origins { implied_port, is_refused_scheme, port_reached }
import ../spec/reader { marked, port_of, segments_of, segments_reached, split }
import ../spec/tidiness { repaired }

pub proof fn links_are_equal_if_their_texts_are(a: Link, b: Link) {
  claim (a == b) == (a.text() == b.text())
}

pub proof fn no_link_has_a_refused_scheme(link: Link) {
  claim split(link.text()).scheme is some(scheme) and not is_refused_scheme(scheme)
}

pub proof fn no_link_has_a_default_port(link: Link) {
  spec parts = split(link.text())

  claim if port_of(parts.authority else []) is some(digits) {
    parsed_int(digits) is some(port) and implied_port(parts.scheme else []) != some(port)
  }
}

pub proof fn a_base_leads_to_the_same_port(address: Str) {
  spec given = repaired(address)
  spec scheme = (given.url_scheme() else []).lower_ascii()

  claim if Link.parse(address) returns link {
    split(link.text()).scheme == some(scheme)
      and port_reached(link.text()) == (given.url_port() else implied_port(scheme))
  }
}

pub proof fn a_base_keeps_its_user_and_host(address: Str) {
  spec given = repaired(address)
  spec host = given.url_host() else []
  spec is_web = implied_port((given.url_scheme() else []).lower_ascii()) is not none
  spec user_and_host = marked("", given.url_user(), "@")
    + if is_web { host.lower_ascii() } else { host }

  claim if Link.parse(address) returns link {
    split(link.text()).authority is some(authority)
      and authority == user_and_host + marked(":", port_of(authority), "")
  }
}

pub proof fn a_base_keeps_its_query_and_fragment(address: Str) {
  claim if Link.parse(address) returns link {
    split(link.text()).query == repaired(address).url_query()
      and split(link.text()).fragment == repaired(address).url_fragment()
  }
}

pub proof fn a_base_keeps_its_path(address: Str) {
  claim if Link.parse(address) returns link {
    segments_of(link.text()) == segments_reached(repaired(address).url_path())
  }
}

// Where following a reference leads, with and without a base to stay inside.
import ../linkparts { Link }
import ../proofs/dots
import ../proofs/repairing
import ../proofs/splitting
import ../spec/finding { lies_inside }
import ../spec/origins { port_reached }
import ../spec/paths { added_segments, climbs }
import ../spec/reader { decoded, follow, resolve, split }

pub proof fn a_references_address_leads_where_it_does(page: Link, reference: Str) {
  claim split(page.address_of(reference)).scheme is not none
  claim resolve(page.text(), page.address_of(reference)) == resolve(page.text(), reference)
}

// Returns what `follow` gave, and what `parse` gave for that address.
pub fn a_reference_is_followed_to_its_address(page: Link, reference: Str) -> (Link?, Link?) {
  claim result.0 == result.1

  followed = some(page.follow(reference)) catch _ { none }
  parsed = some(Link.parse(page.address_of(reference.trim()))) catch _ { none }
  (followed, parsed)
}

// Equal texts make equal links, by a law in laws/bases.stet. That `follow` accepts the link is only
// tested.
pub proof fn a_relative_link_is_followed_to_its_target(target: Link, page: Link) {
  claim if target.relative_to(page) returns reference and page.follow(reference) returns reached {
    reached.text() == target.text()
  }

  if target.relative_to(page) returns reference and page.follow(reference) returns reached {
    splitting.joins_back(reference)
    repairing.needs_no_repair(split(reference))
    prove reference.trim() == reference
    if page.address_of(reference.trim()) returns address {
      splitting.joins_back(address)
      repairing.needs_no_repair(split(address))
      prove follow(page.components(), split(address)) == target.components()
      prove target.written_origin().is_written_in(split(address))
      prove reached.written_origin() == target.written_origin()
      prove reached.components() == target.components()
    }
  }
}

pub proof fn inside_is_as_a_reader_finds_it(link: Link, base: Link) {
  claim link.is_inside(base) == lies_inside(link.text(), base.text())
}

pub proof fn a_followed_link_never_leaves_its_base(page: Link, reference: Str, base: Link) {
  claim if page.follow_inside(reference, base) returns reached {
    lies_inside(reached.text(), base.text())
  }
}

// Returns what `follow` and `follow_inside` gave.
pub fn only_a_link_outside_is_refused(page: Link, reference: Str, base: Link) -> (Link?, Link?) {
  claim result.1
    == if result.0 is some(reached) and reached.is_inside(base) { result.0 } else { none }

  anywhere = some(page.follow(reference)) catch _ { none }
  inside = some(page.follow_inside(reference, base)) catch _ { none }
  (anywhere, inside)
}

// A token goes only to the base's server, and there no step leads up from the base's path, even if
// the server decodes the path before it splits it.
pub proof fn a_token_stays_with_its_api(page: Link, reference: Str, base: Link) {
  claim if page.follow_inside(reference, base) returns reached {
    reached.scheme() == base.scheme()
      and reached.host() == base.host()
      and port_reached(reached.text()) == port_reached(base.text())
      and every segment in added_segments(base.text(), reached.text()) {
        not decoded(segment).parts('/').has("..")
      }
  }

  a_followed_link_never_leaves_its_base(page, reference, base)
  prove every plain: [u8] { climbs(plain) or not plain.parts('/').has("..") } by {
    dots.a_parent_between_slashes_climbs(plain)
  }
}

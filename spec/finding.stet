// What a caller should find in a link that came back, written from README.md. The claims use these
// definitions, and the code doesn't.
import ../components/path { without_slash }
import ./reader { climbs, decoded, host_of, port_reached, segments_of, split, user_of }

pub spec fn lies_inside(address: [u8], base: [u8]) -> Bool {
  own = split(address).authority else []
  allowed = split(base).authority else []
  split(address).scheme == split(base).scheme
    and host_of(own) == host_of(allowed)
    and port_reached(address) == port_reached(base)
    and (user_of(own) is none or user_of(own) == user_of(allowed))
    and is_path_inside(segments_of(address), segments_of(base))
}

pub spec fn is_path_inside(segments: [[u8]], base: [[u8]]) -> Bool {
  count = without_slash(base).size
  count <= segments.size
    and (every at in 0..count { decoded(segments[at]) == decoded(base[at]) })
    and every at in count..segments.size { not climbs(decoded(segments[at])) }
}

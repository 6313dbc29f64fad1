// What a caller should find in a link that came back, written from README.md. The claims use these
// definitions, and the code doesn't.
import ../components/lookup { Pair }
import ../components/path { without_slash }
import ../components/value { Value }
import ./reader { Param, climbs, decoded, host_of, port_reached, segments_of, split, user_of }

pub spec fn lies_inside(address: [u8], base: [u8]) -> Bool {
  own = split(address).authority else []
  allowed = split(base).authority else []
  split(address).scheme == split(base).scheme
    and host_of(own) == host_of(allowed)
    and port_reached(address) == port_reached(base)
    and (user_of(own) is none or user_of(own) == user_of(allowed))
    and is_path_inside(segments_of(address), segments_of(base))
}

pub spec fn is_path_inside(segments: [[u8]], base: [[u8]]) -> Bool {
  count = without_slash(base).size
  count <= segments.size
    and (every at in 0..count { decoded(segments[at]) == decoded(base[at]) })
    and every at in count..segments.size { not climbs(decoded(segments[at])) }
}

pub spec fn are_utf8(params: [Param]) -> Bool {
  every param in params { is_utf8(param.key) and is_utf8(param.value else []) }
}

pub spec fn as_params(pairs: [Pair]) -> [Param] {
  pairs.map(pair => Param {
    key: pair.key.bytes,
    value: if pair.value is some(text) { some(text.bytes) } else { none },
  })
}

// Whether a name's params are at most one, which is for the name itself.
pub spec fn has_one_value(params: [Param], name: [u8]) -> Bool {
  params.size == 0 or (params.size == 1 and params[0].key == name)
}

pub spec fn is_value_in(value: Value, params: [Param]) -> Bool {
  match value {
    :absent => params.size == 0
    :flag => params.size == 1 and params[0].value is none
    :text(text) => params.size == 1 and params[0].value == some(text.bytes)
    :list(_) | :record(_) => false
  }
}

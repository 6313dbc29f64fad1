// What a caller should find in a link that came back, written from README.md. The claims use these
// definitions, and the code doesn't.
import ../components/lookup { Pair }
import ../components/pairs { ListStyle }
import ../components/value { Value }
import ./origins { port_reached }
import ./paths { climbs, without_slash }
import ./queries { Param }
import ./reader { decoded, host_of, segments_of, split, user_of }
import ./spelling { inner_key, separator_of }

pub spec fn lies_inside(address: [u8], base: [u8]) -> Bool {
  own = split(address).authority else []
  allowed = split(base).authority else []
  split(address).scheme == split(base).scheme
    and host_of(own) == host_of(allowed)
    and port_reached(address) == port_reached(base)
    and (user_of(own) is none or user_of(own) == user_of(allowed))
    and is_path_inside(segments_of(address), segments_of(base))
}

pub spec fn is_path_inside(segments: [[u8]], base: [[u8]]) -> Bool {
  count = without_slash(base).size
  count <= segments.size
    and (every at in 0..count { decoded(segments[at]) == decoded(base[at]) })
    and every at in count..segments.size { not climbs(decoded(segments[at])) }
}

pub spec fn are_utf8(params: [Param]) -> Bool {
  every param in params { is_utf8(param.key) and is_utf8(param.value else []) }
}

pub spec fn as_params(pairs: [Pair]) -> [Param] {
  pairs.map(pair => Param {
    key: pair.key.bytes,
    value: if pair.value is some(text) { some(text.bytes) } else { none },
  })
}

// Whether a name's params are at most one, which is for the name itself.
pub spec fn has_one_value(params: [Param], name: [u8]) -> Bool {
  params.size == 0 or (params.size == 1 and params[0].key == name)
}

pub spec fn is_value_in(value: Value, params: [Param]) -> Bool {
  match value {
    :absent => params.size == 0
    :flag => params.size == 1 and params[0].value is none
    :text(text) => params.size == 1 and params[0].value == some(text.bytes)
    :list(_) | :record(_) => false
  }
}

// A name's params, less its bare names.
pub spec fn items_in(params: [Param], name: [u8]) -> [Param] {
  params.filter(param => param.key != name or param.value is not none)
}

// The number after the name's bracket, if the key is an indexed item's.
pub spec fn index_of(key: [u8], name: [u8]) -> Int {
  if key.size < name.size + 2 { 0 } else { value_of_digits(key[name.size + 1..key.size - 1], 10) }
}

// Whether the style writes an item this way.
pub spec fn is_item(param: Param, name: [u8], style: ListStyle) -> Bool {
  param.value is not none
    and param.key == match style {
      :indexed => inner_key(name, signed_decimal(index_of(param.key, name)))
      :brackets => name + "[]"
      :repeat | :comma | :space | :pipe => name
    }
}

pub spec fn is_list(items: [Param], name: [u8], style: ListStyle) -> Bool {
  (every item in items { is_item(item, name, style) })
    and (style != :indexed or items.all_distinct(item => index_of(item.key, name)))
}

// Counts the items that have a smaller index.
pub spec fn rank_of(items: [Param], name: [u8], index: Int) -> Int {
  claim 0 <= result <= items.size

  items.count(item => index_of(item.key, name) < index)
}

pub spec fn are_texts_of(texts: [[u8]], items: [Param], name: [u8], style: ListStyle) -> Bool {
  if style == :indexed {
    return texts.size == items.size and every item in items {
      texts.get(rank_of(items, name, index_of(item.key, name))) == item.value
    }
  }

  values = items.map(item => item.value else [])
  if separator_of(style) is some(separator) {
    texts == values.flat_map(value => value.parts(separator))
  } else {
    texts == values
  }
}

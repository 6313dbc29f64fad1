// What a server should find in a query for each value, written from the table in README.md. The
// claims use these definitions, and the code doesn't.
import ../components/pairs { ListStyle }
import ../components/value { Field, Record, Value }
import ./queries { Param, has_pair_for, params_under }

// Whether the value is absent, or holds something and all that it holds is absent.
pub spec fn is_absent(value: Value, style: ListStyle) -> Bool {
  match value {
    :absent => true
    :flag | :text(_) => false
    :list(items) => style == :indexed
      and items.size > 0
      and every item in items { is_absent(item, style) }
    :record(record) => record.fields.size > 0
      and every field in record.fields { is_absent(field.value, style) }
  }
}

pub spec fn is_empty(value: Value) -> Bool { value is :list([]) | :record(Record { fields: [] }) }

// The decoded pairs for a value, in order. For `add`, `earlier` has the pairs that the query had.
// None of those can be under an indexed item's key, by `has_free_indexes`.
pub spec fn params_for(key: [u8], value: Value, style: ListStyle, earlier: [[u8]]) -> [Param] {
  if is_empty(value) {
    return if has_pair_for(earlier, key) { [] } else { [Param { key, value: none }] }
  }

  match value {
    :absent => []
    :flag => [Param { key, value: none }]
    :text(text) => [Param { key, value: some(text.bytes) }]
    :list(items) if style == :indexed => indexed_params(key, items, items.size)
    :list(items) => flat_params(key, items.map(item => text_of(item)), style)
    :record(record) => record.fields.flat_map(
      field => params_for(inner_key(key, field.name), field.value, style, earlier)
    )
  }
}

pub spec fn inner_key(key: [u8], name: [u8]) -> [u8] { key + "[" + name + "]" }

// The pairs for the first `count` items of an indexed list.
pub spec fn indexed_params(key: [u8], items: [Value], count: Int) -> [Param] {
  if not 0 < count <= items.size { return [] }

  indexed_params(key, items, count - 1)
    + params_for(inner_key(key, signed_decimal(count - 1)), items[count - 1], :indexed, [])
}

// The pairs for a list of texts, in any other style.
pub spec fn flat_params(key: [u8], texts: [[u8]], style: ListStyle) -> [Param] {
  if separator_of(style) is some(separator) {
    if texts.size == 0 { [] } else { [Param { key, value: some(texts.join([separator])) }] }
  } else {
    texts.map(text => Param {
      key: if style == :brackets { key + "[]" } else { key },
      value: some(text),
    })
  }
}

pub spec fn separator_of(style: ListStyle) -> u8? {
  match style {
    :comma => ','
    :space => ' '
    :pipe => '|'
    :repeat | :brackets | :indexed => none
  }
}

pub spec fn text_of(item: Value) -> [u8] {
  if item is :text(text) { text.bytes } else { [] }
}

// Whether the style can write the value so that a server finds each of its parts.
pub spec fn is_writable(value: Value, style: ListStyle) -> Bool {
  match value {
    :absent | :flag | :text(_) => true
    :list(items) if style == :indexed => every item in items { is_writable(item, style) }
    :list(items) => every item in items { is_flat_item(item, style) }
    :record(record) => every field in record.fields {
      is_field_name(field.name) and is_writable(field.value, style)
    }
  }
}

pub spec fn is_flat_item(item: Value, style: ListStyle) -> Bool {
  item is :text(text) and not (separator_of(style) is some(separator) and text.has(separator))
}

pub spec fn is_field_name(name: [u8]) -> Bool {
  name != "" and not name.has('[') and not name.has(']')
}

// An item or a field, with its full key.
pub spec data Part { key: List<u8>, value: Value, is_item: Bool }

// The items and fields that the indexed style writes, at any depth.
pub spec fn parts_in(key: [u8], value: Value) -> [Part] {
  claim every part in result { not is_absent(part.value, :indexed) }

  match value {
    :absent | :flag | :text(_) => []
    :list(items) => parts_in_list(key, items, items.size)
    :record(record) => parts_in_record(key, record.fields, record.fields.size)
  }
}

// The first `count` items, each after the parts that are inside it.
pub spec fn parts_in_list(key: [u8], items: [Value], count: Int) -> [Part] {
  claim every part in result { not is_absent(part.value, :indexed) }

  if not 0 < count <= items.size { return [] }

  own = inner_key(key, signed_decimal(count - 1))
  parts_in_list(key, items, count - 1)
    + parts_in(own, items[count - 1])
    + unless_absent(Part { key: own, value: items[count - 1], is_item: true })
}

// The same for the first `count` fields.
pub spec fn parts_in_record(key: [u8], fields: [Field], count: Int) -> [Part] {
  claim every part in result { not is_absent(part.value, :indexed) }

  if not 0 < count <= fields.size { return [] }

  own = inner_key(key, fields[count - 1].name)
  parts_in_record(key, fields, count - 1)
    + parts_in(own, fields[count - 1].value)
    + unless_absent(Part { key: own, value: fields[count - 1].value, is_item: false })
}

pub spec fn unless_absent(part: Part) -> [Part] {
  if is_absent(part.value, :indexed) { [] } else { [part] }
}

// Whether the part's own pairs are all that a server finds under its key.
pub spec fn has_its_key_to_itself(part: Part, params: [Param]) -> Bool {
  params_under(params, part.key) == params_for(part.key, part.value, :indexed, [])
}

// Whether each of the value's items would have its key to itself, after the earlier pairs.
pub spec fn has_free_indexes(name: [u8], value: Value, earlier: [[u8]]) -> Bool {
  every part in parts_in(name, value) {
    if part.is_item {
      not has_pair_for(earlier, part.key)
        and has_its_key_to_itself(part, params_for(name, value, :indexed, []))
    }
  }
}

pub spec fn is_text(value: Value, expected: [u8]) -> Bool {
  value is :text(text) and text == expected
}

// Lemmas about the keys of a nested value's pairs.
import ../components/pairs { ListStyle }
import ../components/value { Field, Value }
import ../spec/queries { has_pair_for, is_under, pairs_for, params_of, params_under }
import ../spec/spelling {
  Part, has_free_indexes, has_its_key_to_itself, indexed_params, inner_key, is_absent, params_for,
  parts_in, parts_in_list,
}

pub proof fn only_absent_has_no_pair(key: [u8], value: Value, style: ListStyle, earlier: [[u8]]) {
  claim if is_absent(value, style) { params_for(key, value, style, earlier).size == 0 }
  claim if params_for(key, value, style, earlier).size == 0 {
    is_absent(value, style) or has_pair_for(earlier, key)
  }

  if value is :list(items) and style == :indexed {
    prove every at, item in items {
      (params_for(inner_key(key, signed_decimal(at)), item, :indexed, []).size == 0)
        == is_absent(item, :indexed)
    } by {
      only_absent_has_no_pair(inner_key(key, signed_decimal(at)), item, :indexed, [])
    }

    absent_items_have_no_pair(key, items, items.size)
  }

  if value is :record(record) {
    prove every field in record.fields {
      if params_for(inner_key(key, field.name), field.value, style, earlier).size == 0 {
        is_absent(field.value, style) or has_pair_for(earlier, key)
      } else {
        not is_absent(field.value, style)
      }
    } by {
      only_absent_has_no_pair(inner_key(key, field.name), field.value, style, earlier)
    }
  }
}

proof fn absent_items_have_no_pair(key: [u8], items: [Value], count: Int) {
  require 0 <= count <= items.size
  require every at, item in items {
    (params_for(inner_key(key, signed_decimal(at)), item, :indexed, []).size == 0)
      == is_absent(item, :indexed)
  }

  decreases count
  claim (indexed_params(key, items, count).size == 0)
    == every at in 0..count { is_absent(items[at], :indexed) }

  if count > 0 { absent_items_have_no_pair(key, items, count - 1) }
}

pub proof fn stay_under_their_key(key: [u8], value: Value, style: ListStyle, earlier: [[u8]]) {
  claim every param in params_for(key, value, style, earlier) { is_under(param.key, key) }

  if value is :list(items) {
    prove every at, item in items {
      every param in params_for(inner_key(key, signed_decimal(at)), item, :indexed, []) {
        is_under(param.key, key)
      }
    } by {
      stay_under_their_key(inner_key(key, signed_decimal(at)), item, :indexed, [])
    }
  }

  if value is :record(record) {
    prove every field in record.fields {
      every param in params_for(inner_key(key, field.name), field.value, style, earlier) {
        is_under(param.key, key)
      }
    } by {
      stay_under_their_key(inner_key(key, field.name), field.value, style, earlier)
    }
  }
}

// A part's pairs are all found under its own name, and none of them under another.
proof fn part_is_found(
  key: [u8],
  name: [u8],
  value: Value,
  style: ListStyle,
  sought: [u8],
  earlier: [[u8]],
) {
  require not name.has(']'), not sought.has(']')

  spec params = params_for(inner_key(key, name), value, style, earlier)

  claim params_under(params, inner_key(key, sought)) == if name == sought { params } else { [] }

  stay_under_their_key(inner_key(key, name), value, style, earlier)

  // No key is under two names, since a name ends at its first closing bracket.
  prove every param in params {
    if is_under(param.key, inner_key(key, sought)) { name == sought }
  }
}

pub proof fn field_is_found(
  key: [u8],
  fields: [Field],
  style: ListStyle,
  name: [u8],
  earlier: [[u8]],
) {
  require not name.has(']'), every field in fields { not field.name.has(']') }
  decreases fields.size
  claim params_under(
    fields.flat_map(field => params_for(inner_key(key, field.name), field.value, style, earlier)),
    inner_key(key, name),
  )
    == fields
      .filter(field => field.name == name)
      .flat_map(field => params_for(inner_key(key, name), field.value, style, earlier))

  if fields.last() is some(last) {
    field_is_found(key, fields[..fields.size - 1], style, name, earlier)
    part_is_found(key, last.name, last.value, style, name, earlier)
  }
}

pub proof fn item_is_found(key: [u8], items: [Value], count: Int, at: Int) {
  require 0 <= count <= items.size, 0 <= at < items.size
  decreases count

  spec own_key = inner_key(key, signed_decimal(at))

  claim params_under(indexed_params(key, items, count), own_key)
    == if at < count { params_for(own_key, items[at], :indexed, []) } else { [] }

  if count > 0 {
    item_is_found(key, items, count - 1, at)
    part_is_found(
      key,
      signed_decimal(count - 1),
      items[count - 1],
      :indexed,
      signed_decimal(at),
      [],
    )
  }
}

pub proof fn item_is_a_part(key: [u8], items: [Value], count: Int, at: Int) {
  require 0 <= at < count <= items.size, not is_absent(items[at], :indexed)
  decreases count
  claim parts_in_list(key, items, count)
    .has(Part { key: inner_key(key, signed_decimal(at)), value: items[at], is_item: true })

  if at < count - 1 { item_is_a_part(key, items, count - 1, at) }
}

pub proof fn parts_are_inside(key: [u8], value: Value) {
  claim every part in parts_in(key, value) { part.key.starts_with(key + "[") }

  if value is :list(items) {
    prove every at, item in items {
      every part in parts_in(inner_key(key, signed_decimal(at)), item) {
        part.key.starts_with(key + "[")
      }
    } by {
      parts_are_inside(inner_key(key, signed_decimal(at)), item)
    }
  }

  if value is :record(record) {
    prove every field in record.fields {
      every part in parts_in(inner_key(key, field.name), field.value) {
        part.key.starts_with(key + "[")
      }
    } by {
      parts_are_inside(inner_key(key, field.name), field.value)
    }
  }
}

// Earlier pairs make no difference to what's written under a key that none of them is under.
proof fn ignores_other_keys(key: [u8], value: Value, earlier: [[u8]], sought: [u8]) {
  require not has_pair_for(earlier, sought)
  claim params_under(params_for(key, value, :indexed, earlier), sought)
    == params_under(params_for(key, value, :indexed, []), sought)

  if value is :record(record) {
    prove every field in record.fields {
      params_under(params_for(inner_key(key, field.name), field.value, :indexed, earlier), sought)
        == params_under(params_for(inner_key(key, field.name), field.value, :indexed, []), sought)
    } by {
      ignores_other_keys(inner_key(key, field.name), field.value, earlier, sought)
    }

    fields_ignore_other_keys(key, record.fields, earlier, sought)
  }
}

proof fn fields_ignore_other_keys(key: [u8], fields: [Field], earlier: [[u8]], sought: [u8]) {
  require every field in fields {
    params_under(params_for(inner_key(key, field.name), field.value, :indexed, earlier), sought)
      == params_under(params_for(inner_key(key, field.name), field.value, :indexed, []), sought)
  }

  decreases fields.size
  claim params_under(
    fields.flat_map(
      field => params_for(inner_key(key, field.name), field.value, :indexed, earlier)
    ),
    sought,
  )
    == params_under(
      fields.flat_map(field => params_for(inner_key(key, field.name), field.value, :indexed, [])),
      sought,
    )

  if fields.size > 0 {
    fields_ignore_other_keys(key, fields[..fields.size - 1], earlier, sought)
  }
}

pub proof fn added_item_is_alone(
  earlier: [[u8]],
  added: [[u8]],
  name: [u8],
  value: Value,
  item: Part,
) {
  require parts_in(name, value).has(item), item.is_item, has_free_indexes(name, value, earlier)
  require params_of(added) == params_for(name, value, :indexed, earlier)
  claim params_under(params_of(earlier), item.key) == []
  claim has_its_key_to_itself(item, params_of(earlier + added))

  ignores_other_keys(name, value, earlier, item.key)
  prove params_of(earlier + added) == params_of(earlier) + params_of(added)
}

pub proof fn set_item_is_alone(pairs: [[u8]], name: [u8], value: Value, item: Part) {
  require parts_in(name, value).has(item), item.is_item, has_free_indexes(name, value, [])
  require params_of(pairs_for(pairs, name)) == params_for(name, value, :indexed, [])
  claim has_its_key_to_itself(item, params_of(pairs))

  parts_are_inside(name, value)
  other_names_are_apart(pairs, name, item.key)
}

proof fn other_names_are_apart(pairs: [[u8]], name: [u8], sought: [u8]) {
  require sought.starts_with(name + "[")
  decreases pairs.size
  claim params_under(params_of(pairs), sought)
    == params_under(params_of(pairs_for(pairs, name)), sought)

  if pairs.size > 0 { other_names_are_apart(pairs[..pairs.size - 1], name, sought) }
}

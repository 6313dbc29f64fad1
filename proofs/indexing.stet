// Lemmas that say that an item has its pairs to itself just if no other part has its key.
import ../components/value { Field, Value }
import ../spec/queries { Param, has_pair_for, is_under, params_under }
import ../spec/spelling {
  Part, has_free_indexes, has_its_key_to_itself, indexed_params, inner_key, is_absent, is_writable,
  params_for, parts_in, parts_in_list, parts_in_record,
}
import ./nesting { only_absent_has_no_pair, parts_are_inside, stay_under_their_key }

// Whether the key's last name ends in a digit, as an index does.
pub spec fn is_numbered(key: [u8]) -> Bool { key.size >= 2 and key[key.size - 2] is '0'..='9' }

pub spec fn item_keys_of(parts: [Part]) -> [[u8]] {
  parts.filter(part => part.is_item).map(part => part.key)
}

// The keys of the fields that could be taken for an item.
pub spec fn numbered_field_keys_of(parts: [Part]) -> [[u8]] {
  parts.filter(part => not part.is_item and is_numbered(part.key)).map(part => part.key)
}

// The pairs of the parts that have this key.
spec fn params_at(parts: [Part], key: [u8]) -> [Param] {
  parts.flat_map(part => if part.key == key {
    params_for(key, part.value, :indexed, [])
  } else {
    []
  })
}

pub proof fn keys_decide(name: [u8], value: Value, earlier: [[u8]]) {
  require is_writable(value, :indexed)

  spec parts = parts_in(name, value)
  spec item_keys = item_keys_of(parts)

  claim has_free_indexes(name, value, earlier)
    == (item_keys.all_distinct(key => key) and every key in item_keys {
      not numbered_field_keys_of(parts).has(key) and not has_pair_for(earlier, key)
    })

  parts_are_inside(name, value)
  prove every part in parts {
    has_its_key_to_itself(part, params_for(name, value, :indexed, []))
      == (parts.count(other => other.key == part.key) == 1)
  } by {
    parts_write_all(name, value, part.key)
    alone_if_counted_once(parts, part)
  }

  items_are_numbered(name, value)
  counted_once(parts)
}

// All that's written under an inner key comes from the parts that have that key.
proof fn parts_write_all(key: [u8], value: Value, sought: [u8]) {
  require is_writable(value, :indexed), sought.starts_with(key + "[")
  claim params_under(params_for(key, value, :indexed, []), sought)
    == params_at(parts_in(key, value), sought)

  if value is :list(items) {
    prove every at, item in items {
      accounts_for(inner_key(key, signed_decimal(at)), item, sought)
    } by {
      if sought.starts_with(inner_key(key, signed_decimal(at)) + "[") {
        parts_write_all(inner_key(key, signed_decimal(at)), item, sought)
      }

      part_writes_all(key, signed_decimal(at), item, sought)
    }

    items_write_all(key, items, items.size, sought)
  }

  if value is :record(record) {
    prove every field in record.fields {
      accounts_for(inner_key(key, field.name), field.value, sought)
    } by {
      if sought.starts_with(inner_key(key, field.name) + "[") {
        parts_write_all(inner_key(key, field.name), field.value, sought)
      }

      // A field's name has no bracket, so it's accounted for just as an index is.
      part_writes_all(key, field.name, field.value, sought)
    }

    fields_write_all(key, record.fields, record.fields.size, sought)
  }
}

// Whether a part, and those inside it, account for all that it writes under the sought key.
spec fn accounts_for(own: [u8], value: Value, sought: [u8]) -> Bool {
  params_under(params_for(own, value, :indexed, []), sought)
    == params_at(parts_in(own, value), sought)
      + if own == sought and not is_absent(value, :indexed) {
        params_for(own, value, :indexed, [])
      } else {
        []
      }
}

proof fn part_writes_all(key: [u8], name: [u8], value: Value, sought: [u8]) {
  spec own = inner_key(key, name)
  spec params = params_for(own, value, :indexed, [])

  require not name.has('['), sought.starts_with(key + "[")
  require if sought.starts_with(own + "[") {
    params_under(params, sought) == params_at(parts_in(own, value), sought)
  }

  claim accounts_for(own, value, sought)

  stay_under_their_key(own, value, :indexed, [])
  only_absent_has_no_pair(own, value, :indexed, [])
  parts_are_inside(own, value)
  if not sought.starts_with(own + "[") {
    prove params_at(parts_in(own, value), sought) == []
    if own != sought {
      prove every param in params { not is_under(param.key, sought) }
    }
  }
}

proof fn items_write_all(key: [u8], items: [Value], count: Int, sought: [u8]) {
  require 0 <= count <= items.size
  require every at, item in items {
    accounts_for(inner_key(key, signed_decimal(at)), item, sought)
  }

  decreases count
  claim params_under(indexed_params(key, items, count), sought)
    == params_at(parts_in_list(key, items, count), sought)

  if count > 0 { items_write_all(key, items, count - 1, sought) }
}

proof fn fields_write_all(key: [u8], fields: [Field], count: Int, sought: [u8]) {
  require 0 <= count <= fields.size
  require every field in fields {
    accounts_for(inner_key(key, field.name), field.value, sought)
  }

  decreases count
  claim params_under(
    fields[..count].flat_map(
      field => params_for(inner_key(key, field.name), field.value, :indexed, [])
    ),
    sought,
  ) == params_at(parts_in_record(key, fields, count), sought)

  if count > 0 { fields_write_all(key, fields, count - 1, sought) }
}

// Each part writes a pair, so a second one with the same key would show.
proof fn alone_if_counted_once(parts: [Part], part: Part) {
  require every other in parts { not is_absent(other.value, :indexed) }
  decreases parts.size

  spec count = parts.count(other => other.key == part.key)
  spec own = params_for(part.key, part.value, :indexed, [])
  spec found = params_at(parts, part.key)

  claim (count == 0) == (found.size == 0)
  claim if parts.has(part) {
    if count == 1 { found == own } else { found.size > own.size }
  }

  if parts.last() is some(last) {
    alone_if_counted_once(parts[..parts.size - 1], part)
    only_absent_has_no_pair(last.key, last.value, :indexed, [])
  }
}

proof fn items_are_numbered(key: [u8], value: Value) {
  claim every part in parts_in(key, value) {
    if part.is_item { is_numbered(part.key) }
  }

  if value is :list(items) {
    prove every at, item in items {
      every part in parts_in(inner_key(key, signed_decimal(at)), item) {
        if part.is_item { is_numbered(part.key) }
      }
    } by {
      items_are_numbered(inner_key(key, signed_decimal(at)), item)
    }
  }

  if value is :record(record) {
    prove every field in record.fields {
      every part in parts_in(inner_key(key, field.name), field.value) {
        if part.is_item { is_numbered(part.key) }
      }
    } by {
      items_are_numbered(inner_key(key, field.name), field.value)
    }
  }
}

proof fn counted_once(parts: [Part]) {
  require every part in parts {
    if part.is_item { is_numbered(part.key) }
  }

  spec item_keys = item_keys_of(parts)

  claim (every part in parts {
    if part.is_item { parts.count(other => other.key == part.key) == 1 }
  })
    == (item_keys.all_distinct(key => key)
      and every key in item_keys { not numbered_field_keys_of(parts).has(key) })

  spec field_keys = numbered_field_keys_of(parts)
  distinct_if_counted_once(item_keys)
  prove every part in parts {
    if part.is_item { item_keys.has(part.key) }
  }

  prove every key in item_keys {
    (parts.count(other => other.key == key) == 1)
      == (item_keys.count(other => other == key) == 1 and not field_keys.has(key))
  } by {
    counts_add_up(parts, key)
  }
}

proof fn counts_add_up(parts: [Part], key: [u8]) {
  require is_numbered(key)
  decreases parts.size
  claim parts.count(part => part.key == key)
    == item_keys_of(parts).count(other => other == key)
      + numbered_field_keys_of(parts).count(other => other == key)

  if parts.size > 0 { counts_add_up(parts[..parts.size - 1], key) }
}

proof fn distinct_if_counted_once(keys: [[u8]]) {
  claim keys.all_distinct(key => key)
    == every key in keys { keys.count(other => other == key) == 1 }
}

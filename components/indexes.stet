// Keeps the indexed style from using an index twice. Each list is numbered from 0, and a server has
// one place for each index, so it would drop the earlier item or merge the two.
import ../proofs/indexing { keys_of }
import ../proofs/nesting
import ../spec/queries { has_pair_for, without_blanks }
import ../spec/spelling {
  has_free_indexes, is_absent, is_writable, parts_in, parts_in_list, parts_in_record,
}
import ./problem { Problem }
import ./query { belongs_to }
import ./value { Value }

// Fails if one of the value's items has the key of another item, of a field such as a Map's key 0,
// or of one of the earlier pairs.
pub fn check_indexes(name: Str, value: Value, earlier: [Text]) fails Problem {
  proved require is_writable(value, :indexed)
  claim succeeds == has_free_indexes(name, value, without_blanks(earlier))

  var item_keys = List<Text>(), field_keys = List<Text>()
  _ = add_keys(edit item_keys, edit field_keys, name, value)
  proof indexing.keys_decide(name, value, without_blanks(earlier))
  if item_keys.is_empty() { return }

  proof nesting.parts_are_inside(name, value)
  prove every key in item_keys { key.starts_with(name + "[") }
  same_name = earlier.filter(pair => belongs_to(pair, name))
  var used = Set<Str>()
  for key in field_keys { used.add(key) }
  for at, key in item_keys {
    invariant every other: Text {
      used.has(other) == (field_keys.has(other) or item_keys[..at].has(other))
    }

    invariant item_keys[..at].all_distinct(other => other)
    invariant every other in item_keys[..at] {
      not field_keys.has(other) and not has_pair_for(without_blanks(earlier), other)
    }

    if not used.add(key) or same_name.any(pair => belongs_to(pair, key)) { fail :index_in_use(key) }
  }
}

// Returns whether the value is present. An item or a field that holds only absent values uses no
// key.
fn add_keys(
  edit item_keys: List<Text>,
  edit field_keys: List<Text>,
  key: Str,
  value: Value,
) -> Bool {
  claim item_keys == old item_keys + keys_of(parts_in(key, value), true)
  claim field_keys == old field_keys + keys_of(parts_in(key, value), false)
  claim result == not is_absent(value, :indexed)

  match value {
    :absent => false
    :flag | :text(_) => true
    :list(items) => {
      var is_present = items.is_empty()
      for index, item in items {
        invariant item_keys == old item_keys + keys_of(parts_in_list(key, items, index), true)
        invariant field_keys == old field_keys + keys_of(parts_in_list(key, items, index), false)

        item_key = "{key}[{index}]"
        if add_keys(edit item_keys, edit field_keys, item_key, item) {
          item_keys.push(item_key)
          is_present = true
        }
      }

      is_present
    }
    :record(record) => {
      var is_present = record.fields.is_empty()
      for at, field in record.fields {
        invariant item_keys
          == old item_keys + keys_of(parts_in_record(key, record.fields, at), true)
        invariant field_keys
          == old field_keys + keys_of(parts_in_record(key, record.fields, at), false)

        field_key = "{key}[{field.name}]"
        if add_keys(edit item_keys, edit field_keys, field_key, field.value) {
          // Only these could be an index, and keeping every key would slow a long list of records.
          if field.name.bytes.last() is some('0'..='9') { field_keys.push(field_key) }
          is_present = true
        }
      }

      is_present
    }
  }
}

// Keeps the indexed style from using an index twice. Each list is numbered from 0, and a server has
// one place for each index, so it would drop the earlier item or merge the two.
import ../proofs/nesting
import ../spec/reader { without_blanks }
import ../spec/spelling { has_free_indexes, is_absent, is_writable, item_keys, keys_in_list }
import ./problem { Problem }
import ./query { belongs_to }
import ./value { Value }

// Fails if one of the value's items has the key of another, or of one of the earlier pairs.
pub fn check_indexes(earlier: [Text], name: Str, value: Value) fails Problem {
  proved require is_writable(value, :indexed)
  claim succeeds == has_free_indexes(without_blanks(earlier), name, value)

  var keys = List<Text>()
  _ = add_item_keys(edit keys, name, value)
  if keys.is_empty() { return }

  proof nesting.items_are_under_their_key(name, value)
  same_name = earlier.filter(pair => belongs_to(pair, name))
  var seen = Set<Str>()
  for key in keys {
    if not seen.add(key) or same_name.any(pair => belongs_to(pair, key)) { fail :index_in_use(key) }
  }
}

// Returns whether the value is present. An item that holds only absent values uses no index.
fn add_item_keys(edit keys: List<Text>, key: Str, value: Value) -> Bool {
  claim keys == old keys + item_keys(key, value)
  claim result == not is_absent(value, :indexed)

  match value {
    :absent => false
    :flag | :text(_) => true
    :list(items) => {
      var is_present = items.is_empty()
      for index, item in items {
        invariant keys == old keys + keys_in_list(key, items, index)

        item_key = "{key}[{index}]"
        if add_item_keys(edit keys, item_key, item) {
          keys.push(item_key)
          is_present = true
        }
      }

      is_present
    }
    :record(record) => {
      var is_present = record.fields.is_empty()
      for field in record.fields {
        if add_item_keys(edit keys, "{key}[{field.name}]", field.value) { is_present = true }
      }

      is_present
    }
  }
}

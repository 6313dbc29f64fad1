// Keeps the indexed style from using an index twice. Each list is numbered from 0, and a server has
// one place for each index, so it would drop the earlier item or merge the two.
import ../proofs/nesting
import ../spec/spelling { has_free_indexes, item_keys, keys_in_list }
import ./problem { Problem }
import ./query { belongs_to }
import ./value { Value }

// Fails if one of the value's items has the key of another, or of one of the earlier pairs.
pub fn check_indexes(earlier: [Text], name: Str, value: Value) fails Problem {
  claim succeeds == has_free_indexes(earlier, name, value)

  var keys = List<Text>()
  add_item_keys(edit keys, name, value)
  if keys.is_empty() { return }

  proof nesting.items_are_under_their_key(name, value)
  same_name = earlier.filter(pair => belongs_to(pair, name))
  var seen = Set<Str>()
  for key in keys {
    if not seen.add(key) or same_name.any(pair => belongs_to(pair, key)) { fail :index_in_use(key) }
  }
}

fn add_item_keys(edit keys: List<Text>, key: Str, value: Value) {
  claim keys == old keys + item_keys(key, value)

  match value {
    :list(items) => for index, item in items {
      invariant keys == old keys + keys_in_list(key, items, index)

      item_key = "{key}[{index}]"
      add_item_keys(edit keys, item_key, item)
      if item is not :absent { keys.push(item_key) }
    }
    :record(record) => for field in record.fields {
      add_item_keys(edit keys, "{key}[{field.name}]", field.value)
    }
    :absent | :flag | :text(_) => {}
  }
}

// Keeps the indexed style from using an index twice. Each list is numbered from 0, and a server has
// one place for each index, so it would drop the earlier item or merge the two.
import ../proofs/indexing { item_keys_of, numbered_field_keys_of }
import ../proofs/nesting
import ../spec/queries { has_pair_for, without_blanks }
import ../spec/spelling {
  Part, has_free_indexes, is_absent, is_writable, parts_in, parts_in_list, parts_in_record,
}
import ./problem { Problem }
import ./query { belongs_to }
import ./value { Record, Value }

// Fails if one of the value's items has the key of another item, of a field such as a Map's key 0,
// or of one of the earlier pairs.
pub fn check_indexes(name: Str, value: Value, earlier: [Text]) fails Problem {
  proved require is_writable(value, :indexed)
  claim succeeds == has_free_indexes(name, value, without_blanks(earlier))

  var keys = Keys {}
  _ = keys.gather(name, value)
  proof indexing.keys_decide(name, value, without_blanks(earlier))
  if keys.items.is_empty() { return }

  proof nesting.parts_are_inside(name, value)
  prove every key in keys.items { key.starts_with(name + "[") }
  same_name = earlier.filter(pair => belongs_to(pair, name))
  var used = Set<Str>()
  for key in keys.numbered_fields { used.add(key) }
  for at, key in keys.items {
    invariant every other: Text {
      used.has(other) == (keys.numbered_fields.has(other) or keys.items[..at].has(other))
    }

    invariant keys.items[..at].all_distinct(other => other)
    invariant every other in keys.items[..at] {
      not keys.numbered_fields.has(other) and not has_pair_for(without_blanks(earlier), other)
    }

    if not used.add(key) or same_name.any(pair => belongs_to(pair, key)) { fail :index_in_use(key) }
  }
}

// The keys of those parts of a value that could meet at an index. A field only can if its name ends
// in a digit, and keeping every field's key would slow a long list of records.
type Keys { items: List<Text> = [], numbered_fields: List<Text> = [] }

// A part that holds only absent values is absent too, and uses no key.
type Presence = present | absent

// Adds the keys of the parts inside a value. The value's own key is in use only if it's present.
fn Keys.gather(edit self, key: Str, value: Value) -> Presence {
  claim @grew_by(parts_in(key, value), old self)
  claim (result == :absent) == is_absent(value, :indexed)

  match value {
    :absent => :absent
    :flag | :text(_) | :list([]) | :record(Record { fields: [] }) => :present
    :list(items) => {
      var presence = Presence.absent
      for index, item in items {
        invariant @grew_by(parts_in_list(key, items, index), old self)

        item_key = "{key}[{index}]"
        if @gather(item_key, item) == :present {
          @items.push(item_key)
          presence = :present
        }
      }

      presence
    }
    :record(record) => {
      var presence = Presence.absent
      for at, field in record.fields {
        invariant @grew_by(parts_in_record(key, record.fields, at), old self)

        field_key = "{key}[{field.name}]"
        if @gather(field_key, field.value) == :present {
          if field.name.bytes.last() is some('0'..='9') { @numbered_fields.push(field_key) }
          presence = :present
        }
      }

      presence
    }
  }
}

// Whether these are the keys from before, and then those of the parts.
spec fn Keys.grew_by(self, parts: [Part], before: Keys) -> Bool {
  @items == before.items + item_keys_of(parts)
    and @numbered_fields == before.numbered_fields + numbered_field_keys_of(parts)
}

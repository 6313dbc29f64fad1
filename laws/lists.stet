// The laws on queries say that a server finds what `params_for` gives. These say that it can tell a
// list's items and a record's fields from that, whatever pairs the query had earlier.
import ../linkparts { Link, ListStyle, Record, Value }
import ../proofs/nesting
import ../spec/queries { has_pair_for, pairs_in, params_of, params_under }
import ../spec/spelling {
  Part, has_its_key_to_itself, inner_key, is_absent, is_writable, params_for, parts_in,
  separator_of, text_of,
}

pub proof fn only_an_absent_value_has_no_pair(
  name: Str,
  value: Value,
  style: ListStyle,
  earlier: [[u8]],
) {
  require not has_pair_for(earlier, name)
  claim (params_for(name, value, style, earlier).size == 0) == is_absent(value, style)

  nesting.only_absent_has_no_pair(name, value, style, earlier)
}

pub proof fn a_list_reads_back_in_order(
  name: Str,
  items: List<Value>,
  style: ListStyle,
  earlier: [[u8]],
) {
  require style != :indexed, items.size > 0, is_writable(:list(items), style)

  spec params = params_for(name, :list(items), style, earlier)
  spec texts = items.map(item => text_of(item))

  claim if separator_of(style) is some(separator) {
    params.size == 1 and params[0].value is some(joined) and joined.parts(separator) == texts
  } else {
    params.size == items.size and every at, param in params { param.value == some(texts[at]) }
  }
}

pub proof fn an_item_is_found_at_its_index(
  name: Str,
  items: List<Value>,
  at: Int,
  earlier: [[u8]],
) {
  require 0 <= at < items.size

  spec key = inner_key(name, signed_decimal(at))

  claim params_under(params_for(name, :list(items), :indexed, earlier), key)
    == params_for(key, items[at], :indexed, [])

  nesting.item_is_found(name, items, items.size, at)
}

// So the next law, which is about the parts of a value, covers each of a list's items.
pub proof fn each_item_is_a_part(name: Str, items: List<Value>, at: Int) {
  require 0 <= at < items.size, not is_absent(items[at], :indexed)
  claim parts_in(name, :list(items))
    .has(Part { key: inner_key(name, signed_decimal(at)), value: items[at], is_item: true })

  nesting.item_is_a_part(name, items, items.size, at)
}

// This one is about the whole query, since that's where a server looks for the index. It holds for
// an item at any depth, whatever else the value holds.
pub proof fn no_item_shares_its_index(link: Link, name: Str, value: Value, item: Part) {
  require parts_in(name, value).has(item), item.is_item
  claim if link.text() returns before and link.add(name, value, :indexed) returns _ {
    params_under(params_of(pairs_in(before)), item.key).size == 0
  }

  claim if link.add(name, value, :indexed) returns changed and changed.text() returns after {
    has_its_key_to_itself(item, params_of(pairs_in(after)))
  }

  claim if link.set(name, value, :indexed) returns changed and changed.text() returns after {
    has_its_key_to_itself(item, params_of(pairs_in(after)))
  }

  if link.add(name, value, :indexed) returns changed {
    spec added = changed.query_pairs()[link.query_pairs().size..]
    prove changed.query_pairs() == link.query_pairs() + added
    nesting.added_item_is_alone(link.query_pairs(), added, name, value, item)
  }

  if link.set(name, value, :indexed) returns changed {
    nesting.set_item_is_alone(changed.query_pairs(), name, value, item)
  }
}

pub proof fn a_field_is_found_by_its_name(
  name: Str,
  record: Record,
  style: ListStyle,
  field_name: Str,
  earlier: [[u8]],
) {
  require is_writable(:record(record), style), not field_name.has(']')

  spec key = inner_key(name, field_name)
  spec named = record.fields.filter(field => field.name == field_name)
  spec found = params_under(params_for(name, :record(record), style, earlier), key)

  claim found == named.flat_map(field => params_for(key, field.value, style, earlier))

  // An empty field never looks like one that's absent or was never added.
  claim if not has_pair_for(earlier, key) {
    (found.size == 0) == every field in named { is_absent(field.value, style) }
  }

  nesting.field_is_found(name, record.fields, style, field_name, earlier)
  prove every field in named {
    if not has_pair_for(earlier, key) {
      (params_for(key, field.value, style, earlier).size == 0) == is_absent(field.value, style)
    }
  } by {
    nesting.only_absent_has_no_pair(key, field.value, style, earlier)
  }
}

// Writes a named value as the percent-encoded pairs of a query.
import ../proofs/escapes
import ../spec/queries {
  are_pairs_for, form_decoded, is_pair, key_of, params_of, value_of, without_blanks,
}
import ../spec/spelling {
  flat_params, has_free_indexes, indexed_params, inner_key, is_field_name, is_writable, params_for,
  text_of,
}
import ./encoding { kept_in_query }
import ./indexes { check_indexes }
import ./problem { Problem }
import ./query { belongs_to }
import ./value { Field, Record, Value }

// How a list is written. The brackets, the space and the pipe are percent-encoded.
pub type ListStyle =
  | repeat    // tag=a&tag=b
  | brackets  // tag[]=a&tag[]=b
  | indexed   // tag[0]=a&tag[1]=b
  | comma     // tag=a,b
  | space     // tag=a b
  | pipe      // tag=a|b

// The pairs for a value that has to share the query with the earlier ones. Fails if the style can't
// write the value, or if an item's index is in use.
pub fn pairs_of(name: Str, value: Value, style: ListStyle, earlier: [Text]) -> List<Text>
    fails Problem {
  claim if succeeds { are_pairs_for(result, name) }
  claim if succeeds {
    params_of(result) == params_for(name, value, style, without_blanks(earlier))
  }

  claim succeeds
    == (name != ""
      and is_writable(value, style)
      and (style != :indexed or has_free_indexes(name, value, without_blanks(earlier))))

  written = unchecked_pairs(name, value, style, earlier)
  if style == :indexed { check_indexes(name, value, earlier) }
  written
}

// Writes a value or one of its parts. Only the whole value shows whether an index is used twice, so
// `pairs_of` checks that.
fn unchecked_pairs(key: Str, value: Value, style: ListStyle, earlier: [Text]) -> List<Text>
    fails Problem {
  claim if succeeds { are_pairs_for(result, key) }
  claim if succeeds {
    params_of(result) == params_for(key, value, style, without_blanks(earlier))
  }

  claim succeeds == (key != "" and is_writable(value, style))

  if key.is_empty() { fail :empty_name }

  match value {
    :absent => []
    :flag => [encode(key)]
    :list([]) | :record(Record { fields: [] }) => empty_value_pairs(key, earlier)
    :text(text) => [pair(key, text)]
    :list(items) => list_pairs(key, items, style)
    :record(record) => field_pairs(key, record.fields, style, earlier)
  }
}

// A bare key keeps an empty value apart from one that's absent. But beside the key's other pairs, a
// server would read it as one more item.
fn empty_value_pairs(key: Str, earlier: [Text]) -> List<Text> {
  if earlier.any(written => belongs_to(written, key)) { [] } else { [encode(key)] }
}

fn field_pairs(key: Str, fields: [Field], style: ListStyle, earlier: [Text]) -> List<Text>
    fails Problem {
  claim if succeeds { are_pairs_for(result, key) }
  claim if succeeds {
    params_of(result) == fields.flat_map(
      field => params_for(inner_key(key, field.name), field.value, style, without_blanks(earlier))
    )
  }

  claim succeeds == every field in fields {
    is_field_name(field.name) and is_writable(field.value, style)
  }

  var pairs = List<Text>()
  for field in fields {
    // Servers decode a key before they look for brackets, so these would name some other field.
    if field.name.is_empty() or field.name.has('[') or field.name.has(']') {
      fail :invalid_field_name(key)
    }

    pairs.append(unchecked_pairs("{key}[{field.name}]", field.value, style, earlier))
  }

  pairs
}

fn list_pairs(key: Str, items: [Value], style: ListStyle) -> List<Text> fails Problem {
  claim if succeeds { are_pairs_for(result, key) }
  claim if succeeds and style == :indexed {
    params_of(result) == indexed_params(key, items, items.size)
  }

  claim if succeeds and style != :indexed {
    params_of(result) == flat_params(key, items.map(item => text_of(item)), style)
  }

  claim succeeds == is_writable(:list(items), style)

  match style {
    :repeat => texts_of(key, items).map(text => pair(key, text))
    :brackets => texts_of(key, items).map(text => pair("{key}[]", text))
    :indexed => indexed_pairs(key, items)
    :comma => joined_pairs(key, texts_of(key, items), ',', ",")
    :space => joined_pairs(key, texts_of(key, items), ' ', "%20")
    :pipe => joined_pairs(key, texts_of(key, items), '|', "%7C")
  }
}

// An absent item leaves a gap in the indexes, so the others keep their positions. No earlier pair
// matters to an item, since `check_indexes` refuses one whose key is in the query.
fn indexed_pairs(key: Str, items: [Value]) -> List<Text> fails Problem {
  claim if succeeds { are_pairs_for(result, key) }
  claim if succeeds { params_of(result) == indexed_params(key, items, items.size) }
  claim succeeds == every item in items { is_writable(item, :indexed) }

  var pairs = List<Text>()
  for index, item in items {
    pairs.append(unchecked_pairs("{key}[{index}]", item, :indexed, []))
  }

  pairs
}

// Without indexes, a reader couldn't tell where a nested item ends, or that one is missing.
fn texts_of(key: Str, items: [Value]) -> List<Text> fails Problem {
  claim if succeeds {
    result.size == items.size and every at, text in result { items[at] == :text(text) }
  }

  claim succeeds == every item in items { item is :text(_) }

  var texts = List<Text>()
  for item in items {
    :text(text) = item else fail :needs_indexed_style(key)
    texts.push(text)
  }

  texts
}

fn joined_pairs(key: Str, texts: [Text], separator: u8, written: Str) -> List<Text> fails Problem {
  proved require is_pair(written) and escapes.is_spelling(written, [separator])
  claim if succeeds { are_pairs_for(result, key) }
  claim if succeeds and texts.size > 0 {
    result.size == 1
      and key_of(result[0]) == key
      and value_of(result[0]) == some(texts.join([separator]))
  }

  claim if succeeds and texts.size == 0 { result.size == 0 }
  claim fails == any text in texts { text.has(separator) }

  // Encoding the separator wouldn't keep the item whole, since most servers decode before they
  // split.
  if texts.any(text => text.has(separator)) { fail :item_has_separator(key) }
  if texts.is_empty() { return [] }

  encoded = texts.map(text => encode(text))
  proof escapes.decodes_joined(encoded, written, texts, [separator])
  [encoded_pair(key, encoded.join(written))]
}

fn pair(key: Str, text: Str) -> Text { encoded_pair(key, encode(text)) }

fn encoded_pair(key: Str, written: Str) -> Text {
  proved require is_pair(written)
  claim is_pair(result) and result.size > 0
  claim key_of(result) == key and value_of(result) == some(form_decoded(written))

  encode(key) + "=" + written
}

fn encode(plain: Str) -> Text {
  claim is_pair(result) and not result.has('=') and form_decoded(result) == plain
  claim escapes.is_spelling(result, plain)

  proof escapes.decodes_back_in_a_form(plain, kept_in_query)
  plain.percent_encode(kept_in_query)
}

// Reads values back from the percent-encoded pairs of a query.
import ../proofs/ranking { number_of }
import ../spec/finding {
  are_texts_of, are_utf8, as_params, has_one_value, index_of, is_item, is_list, is_value_in,
  items_in, rank_of,
}
import ../spec/queries { pairs_for, params_of, without_blanks }
import ./encoding { decode }
import ./pairs { ListStyle }
import ./problem { Problem }
import ./query { belongs_to, nonblank_pairs }
import ./value { Value }

// A pair after decoding. A bare key, as in `?draft`, has no value.
pub data Pair { key: Text, value: Text? }

// A blank, as in `a&&b`, isn't a pair.
pub fn all_pairs(query: [Text]) -> List<Pair> fails Problem {
  spec params = params_of(without_blanks(query))

  claim succeeds == are_utf8(params)
  claim if succeeds { as_params(result) == params }

  decode_pairs(nonblank_pairs(query))
}

pub fn one_value(query: [Text], name: Str) -> Value fails Problem {
  spec params = params_of(pairs_for(without_blanks(query), name))

  claim succeeds == (name != "" and are_utf8(params) and has_one_value(params, name))
  claim if succeeds { is_value_in(result, params) }

  match pairs_named(query, name) {
    [] => :absent
    [pair] if pair.key == name => if pair.value is some(text) { :text(text) } else { :flag }
    else => fail :not_one_value(name)
  }
}

pub fn list_items(query: [Text], name: Str, style: ListStyle) -> List<Text>? fails Problem {
  spec params = params_of(pairs_for(without_blanks(query), name))
  spec items = items_in(params, name)

  claim succeeds == (name != "" and are_utf8(params) and is_list(items, name, style))
  claim if succeeds { (result is none) == (params.size == 0) }
  claim if succeeds and result is some(texts) { are_texts_of(texts, items, name, style) }

  named = pairs_named(query, name)
  if named.is_empty() { return none }

  pairs = named.filter(pair => pair.key != name or pair.value is not none)
  prove as_params(pairs) == items_in(as_params(named), name)
  item_texts(pairs, name, style)
}

fn item_texts(pairs: [Pair], name: Str, style: ListStyle) -> List<Text> fails Problem {
  claim succeeds == is_list(as_params(pairs), name, style)
  claim if succeeds { are_texts_of(result, as_params(pairs), name, style) }

  match style {
    :repeat => texts_under(pairs, name, name)
    :brackets => texts_under(pairs, "{name}[]", name)
    :indexed => indexed_texts(pairs, name)
    :comma => split_each(texts_under(pairs, name, name), ',')
    :space => split_each(texts_under(pairs, name, name), ' ')
    :pipe => split_each(texts_under(pairs, name, name), '|')
  }
}

// Each pair has to have this key, and a value.
fn texts_under(pairs: [Pair], key: Str, name: Str) -> List<Text> fails Problem {
  claim succeeds == every pair in pairs { pair.key == key and pair.value is not none }
  claim if succeeds { result == as_params(pairs).map(param => param.value else []) }

  var texts = List<Text>()
  for pair in pairs {
    if pair.key != key { fail :not_in_style(name) }
    texts.push(pair.value else fail :not_in_style(name))
  }

  texts
}

fn split_each(texts: [Text], separator: Ascii) -> List<Text> {
  claim result == texts.flat_map(text => text.bytes.parts(separator))

  texts.flat_map(text => text.split(separator).map(item => Text(item)))
}

// An index stays as its digits, since it may be too large for any integer.
pub data Item { index: Text, text: Text }

fn indexed_texts(pairs: [Pair], name: Str) -> List<Text> fails Problem {
  claim succeeds == is_list(as_params(pairs), name, :indexed)
  claim if succeeds { are_texts_of(result, as_params(pairs), name, :indexed) }

  var items = pairs.map(pair => indexed_item(pair, name) else fail Problem.not_in_style(name))
  spec given = items
  prove every at, item in given {
    number_of(item) == index_of(pairs[at].key, name)
      and item.index == signed_decimal(number_of(item))
      and pairs[at].value == item.text
  }

  // With no leading zeros, the number that has fewer digits is the smaller.
  items.sort_by(item => (item.index.size, item.index[..]))
  for at in 1..items.size {
    if items[at - 1].index == items[at].index { fail :repeated_index(name) }
  }

  prove every item in items { item.index == signed_decimal(number_of(item)) }
  prove every at in 1..items.size { number_of(items[at - 1]) < number_of(items[at]) } by {
    ranking.numbers_sort_by_size_and_digits(number_of(items[at]), number_of(items[at - 1]))
  }

  prove every at, item in given {
    items.get(rank_of(as_params(pairs), name, index_of(pairs[at].key, name))) == some(item)
  } by {
    ranking.sorts_to_its_rank(items, given, item)
    ranking.ranks_agree(given, as_params(pairs), name, number_of(item))
  }

  items.map(item => item.text)
}

fn indexed_item(pair: Pair, name: Str) -> Item? {
  claim (result is not none) == is_item(as_params([pair])[0], name, :indexed)
  claim if result is some(item) {
    item.index == signed_decimal(index_of(pair.key, name)) and pair.value == item.text
  }

  index = try (try pair.key.strip_prefix("{name}[")).strip_suffix("]")
  if is_index(index) { Item { index, text: try pair.value } } else { none }
}

fn is_index(text: Str) -> Bool {
  claim result == (text == signed_decimal(value_of_digits(text, 10)))

  not text.is_empty()
    and text.bytes.all(c => c.is_digit())
    and (text == "0" or not text.starts_with("0"))
}

// The pairs that setting the name would replace. The others needn't be UTF-8.
fn pairs_named(query: [Text], name: Str) -> List<Pair> fails Problem {
  spec params = params_of(pairs_for(without_blanks(query), name))

  claim succeeds == (name != "" and are_utf8(params))
  claim if succeeds { as_params(result) == params }

  if name.is_empty() { fail :empty_name }

  named = query.filter(written => belongs_to(written, name))
  prove named == pairs_for(without_blanks(query), name)
  decode_pairs(named)
}

fn decode_pairs(pairs: [Text]) -> List<Pair> fails Problem {
  claim succeeds == are_utf8(params_of(pairs))
  claim if succeeds { as_params(result) == params_of(pairs) }

  pairs.map(decode_pair)
}

fn decode_pair(written: Str) -> Pair fails Problem {
  (key, value) = written.cut('=')
  Pair {
    key: decode(key, plus_is_space: true),
    value: if value is some(text) { decode(text, plus_is_space: true) } else { none },
  }
}

// Lemmas that say that a list of texts is read from its pairs as it was written.
import ../components/pairs { ListStyle }
import ../components/value { Value }
import ../spec/finding { are_texts_of, are_utf8, index_of, is_list, items_in, rank_of }
import ../spec/reader { Param }
import ../spec/spelling {
  flat_params, indexed_params, inner_key, is_writable, params_for, separator_of, text_of,
}
import ./splitting

// Whether the params can be read as a list, and only as this one.
pub spec fn read_only_as(params: [Param], name: [u8], style: ListStyle, texts: [[u8]]) -> Bool {
  params.size > 0
    and are_utf8(params)
    and is_list(items_in(params, name), name, style)
    and every found: [[u8]] {
      if are_texts_of(found, items_in(params, name), name, style) { found == texts }
    }
}

pub proof fn reads_back(name: Str, items: List<Value>, style: ListStyle) {
  require is_writable(:list(items), style), every item in items { item is :text(_) }

  spec texts = items.map(item => text_of(item))

  claim read_only_as(params_for(name, :list(items), style, []), name, style, texts)

  prove every text in texts { is_utf8(text) }
  if items.size > 0 and style == :indexed {
    each_item_is_one_param(name, items, items.size)
    indexed_reads_back(name, texts, indexed_params(name, items, items.size))
  } else if items.size > 0 {
    flat_reads_back(name, texts, style)
  }
}

proof fn flat_reads_back(name: Str, texts: [[u8]], style: ListStyle) {
  require style != :indexed, texts.size > 0, every text in texts { is_utf8(text) }
  require every text in texts { not (separator_of(style) is some(c) and text.has(c)) }

  spec params = flat_params(name, texts, style)

  claim read_only_as(params, name, style, texts)

  prove items_in(params, name) == params
  utf8_join(name, "[]")
  if separator_of(style) is some(separator) {
    splitting.joined_parts(texts, separator)
    joins_as_utf8(texts, separator)
  }
}

proof fn joins_as_utf8(texts: [[u8]], separator: u8) {
  require separator < 128, every text in texts { is_utf8(text) }
  claim is_utf8(texts.join([separator]))

  if texts.size > 1 {
    before = texts[..texts.size - 1]
    joins_as_utf8(before, separator)
    utf8_ascii([separator])
    utf8_join(before.join([separator]), [separator])
    utf8_join(before.join([separator]) + [separator], texts[texts.size - 1])
  }
}

spec fn are_numbered(params: [Param], name: [u8], texts: [[u8]]) -> Bool {
  every at, param in params {
    param.key == inner_key(name, signed_decimal(at)) and param.value == texts.get(at)
  }
}

proof fn each_item_is_one_param(name: [u8], items: [Value], count: Int) {
  require 0 <= count <= items.size, every item in items { item is :text(_) }
  decreases count
  claim indexed_params(name, items, count).size == count
  claim are_numbered(indexed_params(name, items, count), name, items.map(item => text_of(item)))

  if count > 0 { each_item_is_one_param(name, items, count - 1) }
}

proof fn indexed_reads_back(name: Str, texts: [[u8]], params: [Param]) {
  require texts.size > 0, every text in texts { is_utf8(text) }
  require params.size == texts.size, are_numbered(params, name, texts)
  claim read_only_as(params, name, :indexed, texts)

  prove items_in(params, name) == params
  prove every at, param in params { index_of(param.key, name) == at and is_utf8(param.key) } by {
    key_reads_back(name, at)
  }

  prove every at in 0..params.size { rank_of(params, name, at) == at } by {
    rank_is_index(params, name, at)
  }

  prove every found: [[u8]] {
    if are_texts_of(found, params, name, :indexed) { found == texts }
  } by {
    prove if are_texts_of(found, params, name, :indexed) {
      every at, param in params { found.get(at) == param.value }
    }
  }
}

proof fn key_reads_back(name: Str, index: Int) {
  require index >= 0

  spec digits = signed_decimal(index)

  claim index_of(inner_key(name, digits), name) == index and is_utf8(inner_key(name, digits))

  decimal_back(index)
  utf8_ascii("[" + digits + "]")
  utf8_join(name, "[" + digits + "]")
}

proof fn rank_is_index(params: [Param], name: [u8], index: Int) {
  require index >= 0, every at, param in params { index_of(param.key, name) == at }
  claim rank_of(params, name, index) == min(index, params.size)

  if params.size > 0 { rank_is_index(params[..params.size - 1], name, index) }
}

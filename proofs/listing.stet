// Lemmas that say that a list of texts is read from its pairs as it was written.
import ../components/pairs { ListStyle }
import ../components/value { Value }
import ../spec/finding { are_texts_of, are_utf8, index_of, is_list, items_in, rank_of }
import ../spec/queries { Param }
import ../spec/spelling {
  flat_params, indexed_params, inner_key, is_writable, params_for, separator_of, text_of,
}

// Whether the params can be read as a list, and only as this one.
pub spec fn read_only_as(params: [Param], name: [u8], style: ListStyle, texts: [[u8]]) -> Bool {
  params.size > 0
    and are_utf8(params)
    and is_list(items_in(params, name), name, style)
    and every found: [[u8]] {
      if are_texts_of(found, items_in(params, name), name, style) { found == texts }
    }
}

pub proof fn reads_back(name: Str, items: List<Value>, style: ListStyle) {
  require is_writable(:list(items), style), every item in items { item is :text(_) }

  spec texts = items.map(item => text_of(item))

  claim read_only_as(params_for(name, :list(items), style, []), name, style, texts)

  if items.size > 0 and style == :indexed {
    each_item_is_one_param(name, items, items.size)
    indexed_reads_back(name, texts, indexed_params(name, items, items.size))
  } else if items.size > 0 {
    flat_reads_back(name, texts, style)
  }
}

proof fn flat_reads_back(name: Str, texts: [[u8]], style: ListStyle) {
  require style != :indexed, texts.size > 0, every text in texts { is_utf8(text) }
  require every text in texts { not (separator_of(style) is some(c) and text.has(c)) }

  spec params = flat_params(name, texts, style)

  claim read_only_as(params, name, style, texts)

  prove items_in(params, name) == params
}

spec fn are_numbered(params: [Param], name: [u8], texts: [[u8]]) -> Bool {
  every at, param in params {
    param.key == inner_key(name, signed_decimal(at)) and param.value == texts.get(at)
  }
}

proof fn each_item_is_one_param(name: [u8], items: [Value], count: Int) {
  require 0 <= count <= items.size, every item in items { item is :text(_) }
  decreases count
  claim indexed_params(name, items, count).size == count
  claim are_numbered(indexed_params(name, items, count), name, items.map(item => text_of(item)))

  if count > 0 { each_item_is_one_param(name, items, count - 1) }
}

proof fn indexed_reads_back(name: Str, texts: [[u8]], params: [Param]) {
  require texts.size > 0, every text in texts { is_utf8(text) }
  require params.size == texts.size, are_numbered(params, name, texts)
  claim read_only_as(params, name, :indexed, texts)

  prove every at, param in params { index_of(param.key, name) == at and is_utf8(param.key) } by {
    key_reads_back(name, at)
  }

  prove every at in 0..params.size { rank_of(params, name, at) == at } by {
    rank_is_index(params, name, at)
  }
}

proof fn key_reads_back(name: Str, index: Int) {
  require index >= 0

  spec digits = signed_decimal(index)

  claim index_of(inner_key(name, digits), name) == index and is_utf8(inner_key(name, digits))
}

proof fn rank_is_index(params: [Param], name: [u8], index: Int) {
  require index >= 0, every at, param in params { index_of(param.key, name) == at }
  claim rank_of(params, name, index) == min(index, params.size)

  if params.size > 0 { rank_is_index(params[..params.size - 1], name, index) }
}

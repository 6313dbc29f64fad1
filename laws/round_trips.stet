// What a caller puts in a link is what it reads back.
import ../linkparts { Link, ListStyle, Template, Value }
import ../proofs/escapes
import ../proofs/listing
import ../proofs/slots
import ../spec/filling { fills_as, has_slot, is_filled_with, is_part_of }
import ../spec/paths { kept_plains, plain_of, stays_inside }
import ../spec/queries { pairs_for, params_of }
import ../spec/spelling { params_for, text_of }
import ../spec/templates { is_ready, pieces_in, tokens_of }
import ./values { converted }

pub fn a_segment_is_read_back(link: Link, value: Str) -> List<Text> {
  spec before = kept_plains(link.text())

  claim if link.text() returns _ and stays_inside(value) and before.all(plain => is_utf8(plain)) {
    succeeds
  }

  claim if succeeds { result == before + [value.bytes] }

  link.segment(value).read_segments()
}

pub fn segments_are_read_back(link: Link, names: [Str]) -> List<Text> {
  spec before = kept_plains(link.text())

  require names.size > 0
  claim if names.all(name => stays_inside(name)) and before.all(plain => is_utf8(plain)) {
    succeeds
  }

  claim if succeeds { result == before + names.map(name => name.bytes) }

  link.segments(names).read_segments()
}

pub fn slot_values_are_read_back(
  base: Link,
  template: Template,
  values: Map<Text, Text>,
) -> Map<Text, Text>? {
  claim if succeeds {
    result is some(found) and is_part_of(found, values) and is_part_of(values, found)
  }

  filled = fill_all(template, values)
  link = base.append(filled)
  prove every at, tokens in tokens_of(template) {
    is_ready(tokens_of(filled)[at])
      and fills_as(tokens, values, plain_of(pieces_in(tokens_of(filled)[at])))
  } by {
    slots.filling_gives_its_text(tokens_of(filled)[at], tokens, values)
  }

  prove link.is_inside(base)
  link.match_template(base, template)
}

fn fill_all(template: Template, values: Map<Text, Text>) -> Template {
  claim if succeeds { is_filled_with(result, template, values) }
  claim if succeeds {
    every name, value in values { value != "" and has_slot(template, name) }
  }

  var filled = template
  var done = Map<Text, Text>()
  for name, value in values {
    invariant is_filled_with(filled, template, done)
    invariant every other: Text {
      done.get(other) == if _rest.has(other) { none } else { values.get(other) }
    }

    invariant every other, text in done { text != "" and has_slot(template, other) }

    filled = filled.fill(name, value)
    done[name] = value
  }

  filled
}

pub fn a_text_is_read_back(link: Link, name: Str, text: Str, style: ListStyle) -> Value {
  require name != ""
  claim succeeds and result == :text(text)

  link.set(name, text, style).read_value(name)
}

pub fn a_list_is_read_back(
  link: Link,
  name: Str,
  texts: List<Text>,
  style: ListStyle,
) -> List<Text>? {
  claim if link.set(name, texts, style) returns _ { succeeds }
  claim if succeeds { result == some(texts) }

  changed = link.set(name, texts, style)
  spec value = converted(texts)
  prove value is :list(items) and items.map(item => text_of(item)) == texts
  prove params_of(pairs_for(changed.query_pairs(), name)) == params_for(name, value, style, [])
  proof if value is :list(items) { listing.reads_back(name, items, style) }
  changed.read_list(name, style)
}

pub fn a_fragment_is_read_back(link: Link, value: Str) -> Text? {
  claim succeeds and result == value

  proof escapes.fragment_decodes_back(value)
  link.fragment(value).read_fragment()
}

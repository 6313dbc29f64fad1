// What the reads and `match_template` find in a link's text.
import ../linkparts { Link, ListStyle, Pair, Template, Value }
import ../spec/filling { gives_segments, has_slot, is_ambiguous, is_part_of }
import ../spec/finding {
  are_texts_of, are_utf8, as_params, has_one_value, is_list, is_value_in, items_in,
}
import ../spec/queries { pairs_for, pairs_in, params_of }
import ../spec/reader { decoded, host_of, port_of, segments_of, split }

pub proof fn the_origin_is_read_as_it_is_written(link: Link) {
  spec parts = split(link.text())

  claim parts.scheme == some(link.scheme().bytes)
  claim parts.authority is some(authority)
    and host_of(authority) == link.host()
    and port_of(authority)
      == if link.port() is some(port) { some(signed_decimal(port)) } else { none }
}

pub fn segments_are_read_decoded(link: Link) -> List<Text> {
  spec plains = segments_of(link.text()).map(segment => decoded(segment))

  claim succeeds == every plain in plains { is_utf8(plain) }
  claim if succeeds { result == plains }

  link.read_segments()
}

pub fn pairs_are_read_decoded(link: Link) -> List<Pair> {
  spec params = params_of(pairs_in(link.text()))

  claim succeeds == are_utf8(params)
  claim if succeeds { as_params(result) == params }

  link.read_pairs()
}

pub fn a_fragment_is_read_decoded(link: Link) -> Text? {
  spec written = split(link.text()).fragment

  claim succeeds == is_utf8(decoded(written else []))
  claim if succeeds { (result is none) == (written is none) }
  claim if succeeds { (result else "") == decoded(written else []) }

  link.read_fragment()
}

pub fn one_value_is_read_from_its_only_pair(link: Link, name: Str) -> Value {
  spec params = params_of(pairs_for(pairs_in(link.text()), name))

  claim succeeds == (name != "" and are_utf8(params) and has_one_value(params, name))
  claim if succeeds { is_value_in(result, params) }

  link.read_value(name)
}

pub fn a_list_is_read_from_all_its_pairs(link: Link, name: Str, style: ListStyle) -> List<Text>? {
  spec params = params_of(pairs_for(pairs_in(link.text()), name))
  spec items = items_in(params, name)

  claim succeeds == (name != "" and are_utf8(params) and is_list(items, name, style))
  claim if succeeds { (result is none) == (params.size == 0) }
  claim if succeeds and result is some(texts) { are_texts_of(texts, items, name, style) }

  link.read_list(name, style)
}

pub fn a_link_matches_if_the_template_could_give_it(
  link: Link,
  base: Link,
  template: Template,
) -> Map<Text, Text>? {
  spec segments = segments_of(link.text())
  spec base_segments = segments_of(base.text())

  claim fails == is_ambiguous(template)
  claim if succeeds and result is some(found) {
    link.is_inside(base)
      and gives_segments(template, found, base_segments, segments)
      and every name: Text { found.has(name) == has_slot(template, name) }
  }

  claim if succeeds and link.is_inside(base) {
    every values: Map<Text, Text> {
      if gives_segments(template, values, base_segments, segments) {
        result is some(found) and is_part_of(found, values)
      }
    }
  }

  link.match_template(base, template)
}

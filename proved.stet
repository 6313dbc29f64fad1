// The package's laws. Each is about the text that a caller gets, as spec/reader.stet reads it.
import url
import ./linkparts { Link, ListStyle, Pair, QueryValue, Record, Template, Value }
import ./proofs/dots
import ./proofs/escapes
import ./proofs/listing
import ./proofs/nesting
import ./proofs/repairing
import ./proofs/shortness
import ./proofs/slots
import ./proofs/sorting
import ./proofs/splitting
import ./spec/filling {
  fills_as, is_filled_with, gives_segments, has_slot, is_ambiguous, is_part_of,
}
import ./spec/finding {
  are_texts_of, are_utf8, as_params, has_one_value, is_list, is_value_in, items_in, lies_inside,
}
import ./spec/sorting as sorting_terms { are_in_key_order, ask_the_same }
import ./spec/origins { implied_port, is_refused_scheme, port_reached }
import ./spec/paths { climbs, is_data, plain_of, stays_inside, without_slash }
import ./spec/queries {
  are_pairs_for, has_pair_for, is_in_place, other_pairs, pairs_for, pairs_in, params_of,
  params_under,
}
import ./spec/reader {
  Components, decoded, follow, host_of, is_dot_segment, marked, port_of, resolve, segments_of,
  segments_reached, split,
}
import ./spec/spelling {
  Part, has_free_indexes, has_its_key_to_itself, inner_key, is_absent, is_empty, is_writable,
  params_for, parts_in, separator_of, text_of,
}
import ./spec/templates { are_read_from, is_ready, is_written_as, pieces_in, tokens_of, with_value }

// ## Bases

// The address as the standard library reads it, once what a URL can't hold has been encoded.
spec fn repaired(address: Str) -> [u8] { url.repair_spec(address.trim(), false, false) }

pub proof fn links_are_equal_if_their_texts_are(a: Link, b: Link) {
  claim (a == b) == (a.text() == b.text())
}

pub proof fn no_link_has_a_refused_scheme(link: Link) {
  claim split(link.text()).scheme is some(scheme) and not is_refused_scheme(scheme)
}

pub proof fn no_link_has_a_default_port(link: Link) {
  spec parts = split(link.text())

  claim if port_of(parts.authority else []) is some(digits) {
    parsed_int(digits) is some(port) and implied_port(parts.scheme else []) != some(port)
  }
}

pub proof fn a_base_leads_to_the_same_port(address: Str) {
  spec given = repaired(address)
  spec scheme = (given.url_scheme() else []).lower_ascii()

  claim if Link.parse(address) returns link {
    split(link.text()).scheme == some(scheme)
      and port_reached(link.text()) == (given.url_port() else implied_port(scheme))
  }
}

pub proof fn a_base_keeps_its_user_and_host(address: Str) {
  spec given = repaired(address)
  spec host = given.url_host() else []
  spec is_web = implied_port((given.url_scheme() else []).lower_ascii()) is not none
  spec user_and_host = marked("", given.url_user(), "@")
    + if is_web { host.lower_ascii() } else { host }

  claim if Link.parse(address) returns link {
    split(link.text()).authority is some(authority)
      and authority == user_and_host + marked(":", port_of(authority), "")
  }
}

pub proof fn a_base_keeps_its_query_and_fragment(address: Str) {
  claim if Link.parse(address) returns link {
    split(link.text()).query == repaired(address).url_query()
      and split(link.text()).fragment == repaired(address).url_fragment()
  }
}

pub proof fn a_base_keeps_its_path(address: Str) {
  claim if Link.parse(address) returns link {
    segments_of(link.text()) == segments_reached(repaired(address).url_path())
  }
}

// ## Paths

spec fn differs_only_in_path(before: [u8], after: [u8]) -> Bool {
  split(after) == Components { ..split(before), path: split(after).path }
}

// `after` has the segments of `before`, and then so many more.
spec fn adds_segments(before: [u8], after: [u8], count: Int) -> Bool {
  kept = without_slash(segments_of(before))
  differs_only_in_path(before, after)
    and kept.is_prefix_of(segments_of(after))
    and segments_of(after).size == kept.size + count
}

spec fn added_segments(before: [u8], after: [u8]) -> [[u8]] {
  segments_of(after)[min(without_slash(segments_of(before)).size, segments_of(after).size)..]
}

pub proof fn no_link_has_a_dot_segment(link: Link) {
  claim every segment in segments_of(link.text()) { not is_dot_segment(segment) }
}

pub proof fn a_segment_stays_one_segment(link: Link, value: Str) {
  claim if link.segment(value) returns longer {
    adds_segments(link.text(), longer.text(), 1)
      and segments_of(longer.text()).last() is some(written)
      and url.is_safe_component(written)
      and decoded(written) == value
  }
}

// Returns whether `segment` accepted the value.
pub fn a_segment_never_climbs(link: Link, value: Str) -> Bool {
  // That holds even for a server that decodes the path before it splits it.
  claim result == stays_inside(value)
  claim if result { value != "" and not value.bytes.parts('/').has("..") }
  claim if value != "" and value != "." and not value.contains("..") { result }

  _ = link.segment(value) catch _ { return false }
  true
}

pub proof fn each_name_is_one_segment(link: Link, names: [Str]) {
  require names.size > 0
  claim if link.segments(names) returns longer {
    adds_segments(link.text(), longer.text(), names.size) and every at, name in names {
      is_data(added_segments(link.text(), longer.text())[at], name)
    }
  }
}

// Returns whether `segments` accepted the names.
pub fn no_name_climbs(link: Link, names: [Str]) -> Bool {
  claim result == every name in names { stays_inside(name) }

  _ = link.segments(names) catch _ { return false }
  true
}

pub proof fn a_slot_adds_no_segment(template: Template, name: Str, value: Str) {
  claim if template.fill(name, value) returns filled { filled.size() == template.size() }
}

pub proof fn a_template_is_its_pattern(pattern: Str) {
  spec written = pattern.trim_prefix("/").parts('/')

  claim if Template.parse(pattern) returns template {
    template.size() == (if pattern == "" { 0 } else { written.size })
      and tokens_of(template).size == without_slash(written).size
      and every at, tokens in tokens_of(template) { are_read_from(tokens, written[at]) }
  }
}

pub proof fn a_value_lands_in_its_slots(template: Template, name: Str, value: Str) {
  claim if template.fill(name, value) returns filled {
    tokens_of(filled).size == tokens_of(template).size and every at, tokens in tokens_of(template) {
      tokens_of(filled)[at] == with_value(tokens, name, value)
    }
  }
}

// Returns whether `fill` accepted the value.
pub fn an_open_slot_takes_any_text(template: Template, name: Str, value: Str) -> Bool {
  claim result == (value != "" and any tokens in tokens_of(template) { tokens.has(:slot(name)) })

  _ = template.fill(name, value) catch _ { return false }
  true
}

pub proof fn a_template_adds_only_its_segments(link: Link, template: Template) {
  require template.size() > 0
  claim if link.append(template) returns longer {
    adds_segments(link.text(), longer.text(), template.size())
      and (every at, tokens in tokens_of(template) {
        is_written_as(added_segments(link.text(), longer.text())[at], tokens)
      })
      and (template.size() == tokens_of(template).size or segments_of(longer.text()).last() == "")
  }
}

// Returns whether `append` accepted the template.
pub fn no_slot_climbs(link: Link, template: Template) -> Bool {
  claim result == every tokens in tokens_of(template) { is_ready(tokens) }

  _ = link.append(template) catch _ { return false }
  true
}

pub proof fn appending_nothing_changes_nothing(link: Link, names: [Str], template: Template) {
  claim if names.size == 0 and link.segments(names) returns same { same.text() == link.text() }
  claim if template.size() == 0 and link.append(template) returns same {
    same.text() == link.text()
  }
}

pub proof fn a_trailing_slash_changes_nothing_else(link: Link) {
  spec after = link.trailing_slash().text()

  claim differs_only_in_path(link.text(), after)
  claim segments_of(after) == without_slash(segments_of(link.text())) + [""]
}

// ## Values

// What `set`, `add` and `Record.field` make of a caller's value.
fn converted(value: any QueryValue) -> Value { value.query_value() }

spec fn is_text(value: Value, expected: [u8]) -> Bool { value is :text(text) and text == expected }

pub proof fn a_text_or_a_bool_is_never_absent(borrowed: Str, owned: Text, is_on: Bool) {
  claim is_text(converted(borrowed), borrowed) and is_text(converted(owned), owned)
  claim is_text(converted(is_on), if is_on { "true" } else { "false" })
}

pub proof fn a_signed_integer_is_its_digits(a: i8, b: i16, c: i32, d: Int, e: i128) {
  claim is_text(converted(a), signed_decimal(a))
  claim is_text(converted(b), signed_decimal(b))
  claim is_text(converted(c), signed_decimal(c))
  claim is_text(converted(d), signed_decimal(d))
  claim is_text(converted(e), signed_decimal(e))
}

pub proof fn an_unsigned_integer_is_its_digits(a: u8, b: u16, c: u32, d: u64) {
  claim is_text(converted(a), signed_decimal(a))
  claim is_text(converted(b), signed_decimal(b))
  claim is_text(converted(c), signed_decimal(c))
  claim is_text(converted(d), signed_decimal(d))
}

pub proof fn only_none_is_absent(optional: Text?) {
  claim converted(optional) == if optional is some(text) { Value.text(text) } else { :absent }
}

pub proof fn a_list_keeps_its_items(items: List<Value>) { claim converted(items) == :list(items) }

pub proof fn a_field_goes_after_the_others(record: Record, name: Str, value: Value) {
  spec fields = record.field(name, value).fields

  claim record.fields.is_prefix_of(fields) and fields.size == record.fields.size + 1
  claim fields.last() is some(last) and last.name == name and last.value == value
}

// ## Queries

spec fn differs_only_in_query(before: [u8], after: [u8]) -> Bool {
  split(after) == Components { ..split(before), query: split(after).query }
}

// A bare `?` counts as a blank, and so does an `&` at either end or beside another.
spec fn has_blank(address: [u8]) -> Bool {
  split(address).query is some(query) and query.parts('&').has("")
}

pub proof fn add_keeps_every_pair_in_order(link: Link, name: Str, value: Value, style: ListStyle) {
  spec before = pairs_in(link.text())

  claim if link.add(name, value, style) returns changed {
    differs_only_in_query(link.text(), changed.text())
      and before.is_prefix_of(pairs_in(changed.text()))
      and are_pairs_for(pairs_in(changed.text())[before.size..], name)
      and params_of(pairs_in(changed.text())[before.size..])
        == params_for(name, value, style, before)
  }

  prove if link.text() returns _ { before == link.query_pairs() }

  if link.text() returns _
      and link.add(name, value, style) returns changed
      and changed.text() returns after {
    prove before.is_prefix_of(pairs_in(after))
    prove params_of(changed.query_pairs()[link.query_pairs().size..])
      == params_for(name, value, style, link.query_pairs())
  }
}

pub proof fn set_leaves_other_names_alone(link: Link, name: Str, value: Value, style: ListStyle) {
  claim if link.set(name, value, style) returns changed {
    differs_only_in_query(link.text(), changed.text())
      and other_pairs(pairs_in(changed.text()), name) == other_pairs(pairs_in(link.text()), name)
      and are_pairs_for(pairs_for(pairs_in(changed.text()), name), name)
      and params_of(pairs_for(pairs_in(changed.text()), name)) == params_for(name, value, style, [])
  }
}

pub proof fn set_keeps_the_names_place(link: Link, name: Str, value: Value, style: ListStyle) {
  claim if link.set(name, value, style) returns changed {
    is_in_place(pairs_in(link.text()), pairs_in(changed.text()), name)
  }
}

pub proof fn an_absent_value_writes_nothing(link: Link, name: Str, value: Value, style: ListStyle) {
  require is_absent(value, style)
  claim if link.add(name, value, style) returns same { same.text() == link.text() }
  claim if link.set(name, value, style) returns changed {
    changed.text() == link.without(name).text()
  }

  nesting.only_absent_has_no_pair(name, value, style, [])
  nesting.only_absent_has_no_pair(name, value, style, pairs_in(link.text()))
}

pub proof fn an_empty_value_invents_no_item(link: Link, name: Str, value: Value, style: ListStyle) {
  require is_empty(value)
  claim if link.text() returns before
      and has_pair_for(pairs_in(before), name)
      and link.add(name, value, style) returns same {
    same.text() == before
  }
}

// That includes an empty value, and one that holds only empty values.
pub proof fn a_value_never_looks_absent(link: Link, name: Str, value: Value, style: ListStyle) {
  require not is_absent(value, style)
  claim if link.add(name, value, style) returns changed {
    has_pair_for(pairs_in(changed.text()), name)
  }

  claim if link.set(name, value, style) returns changed {
    has_pair_for(pairs_in(changed.text()), name)
  }

  nesting.only_absent_has_no_pair(name, value, style, [])
  nesting.only_absent_has_no_pair(name, value, style, pairs_in(link.text()))
}

// Returns whether `set` and `add` accepted the value.
pub fn only_what_would_be_lost_is_refused(
  link: Link,
  name: Str,
  value: Value,
  style: ListStyle,
) -> (Bool, Bool) {
  spec can_write = name != "" and is_writable(value, style)

  claim result.0 == (can_write and (style != :indexed or has_free_indexes([], name, value)))
  claim result.1
    == (can_write and (style != :indexed or has_free_indexes(pairs_in(link.text()), name, value)))

  after_set = some(link.set(name, value, style)) catch _ { none }
  after_add = some(link.add(name, value, style)) catch _ { none }
  (after_set is not none, after_add is not none)
}

pub proof fn without_removes_only_its_name(link: Link, name: Str) {
  claim differs_only_in_query(link.text(), link.without(name).text())
  claim pairs_in(link.without(name).text()) == other_pairs(pairs_in(link.text()), name)
}

pub proof fn replacing_a_name_leaves_no_blank(
  link: Link,
  name: Str,
  value: Value,
  style: ListStyle,
) {
  claim if link.text() returns before and has_pair_for(pairs_in(before), name) {
    not has_blank(link.without(name).text())
  }

  claim if link.text() returns before
      and has_pair_for(pairs_in(before), name)
      and link.set(name, value, style) returns changed {
    not has_blank(changed.text())
  }
}

// An empty name is left out, since it finds the blanks themselves.
pub proof fn removing_a_missing_name_changes_nothing(link: Link, name: Str) {
  require name != ""
  claim if not has_pair_for(pairs_in(link.text()), name) { link.without(name) == link }
}

pub proof fn without_query_removes_only_the_query(link: Link) {
  claim split(link.without_query().text()) == Components { ..split(link.text()), query: none }
}

// ## Lists and records
// The laws above say that a server finds what `params_for` gives. These say that it can tell the
// value's parts from that, whatever pairs the query had earlier.

pub proof fn only_an_absent_value_has_no_pair(
  name: Str,
  value: Value,
  style: ListStyle,
  earlier: [[u8]],
) {
  require not has_pair_for(earlier, name)
  claim (params_for(name, value, style, earlier).size == 0) == is_absent(value, style)

  nesting.only_absent_has_no_pair(name, value, style, earlier)
}

pub proof fn a_list_reads_back_in_order(
  name: Str,
  items: List<Value>,
  style: ListStyle,
  earlier: [[u8]],
) {
  require style != :indexed, items.size > 0, is_writable(:list(items), style)

  spec params = params_for(name, :list(items), style, earlier)
  spec texts = items.map(item => text_of(item))

  claim if separator_of(style) is some(separator) {
    params.size == 1 and params[0].value is some(joined) and joined.parts(separator) == texts
  } else {
    params.size == items.size and every at, param in params { param.value == some(texts[at]) }
  }
}

pub proof fn an_item_is_found_at_its_index(
  name: Str,
  items: List<Value>,
  at: Int,
  earlier: [[u8]],
) {
  require 0 <= at < items.size

  spec key = inner_key(name, signed_decimal(at))

  claim params_under(params_for(name, :list(items), :indexed, earlier), key)
    == params_for(key, items[at], :indexed, [])

  nesting.item_is_found(name, items, items.size, at)
}

// So the next law, which is about the parts of a value, covers each of a list's items.
pub proof fn each_item_is_a_part(name: Str, items: List<Value>, at: Int) {
  require 0 <= at < items.size, not is_absent(items[at], :indexed)
  claim parts_in(name, :list(items))
    .has(Part { key: inner_key(name, signed_decimal(at)), value: items[at], is_item: true })

  nesting.item_is_a_part(name, items, items.size, at)
}

// This one is about the whole query, since that's where a server looks for the index. It holds for
// an item at any depth, whatever else the value holds.
pub proof fn no_item_shares_its_index(link: Link, name: Str, value: Value, item: Part) {
  require parts_in(name, value).has(item), item.is_item
  claim if link.text() returns before and link.add(name, value, :indexed) returns _ {
    params_under(params_of(pairs_in(before)), item.key).size == 0
  }

  claim if link.add(name, value, :indexed) returns changed and changed.text() returns after {
    has_its_key_to_itself(item, params_of(pairs_in(after)))
  }

  claim if link.set(name, value, :indexed) returns changed and changed.text() returns after {
    has_its_key_to_itself(item, params_of(pairs_in(after)))
  }

  if link.add(name, value, :indexed) returns changed {
    spec added = changed.query_pairs()[link.query_pairs().size..]
    prove changed.query_pairs() == link.query_pairs() + added
    nesting.added_item_is_alone(link.query_pairs(), added, name, value, item)
  }

  if link.set(name, value, :indexed) returns changed {
    nesting.set_item_is_alone(changed.query_pairs(), name, value, item)
  }
}

pub proof fn a_field_is_found_by_its_name(
  name: Str,
  record: Record,
  style: ListStyle,
  field_name: Str,
  earlier: [[u8]],
) {
  require is_writable(:record(record), style), not field_name.has(']')

  spec key = inner_key(name, field_name)
  spec named = record.fields.filter(field => field.name == field_name)
  spec found = params_under(params_for(name, :record(record), style, earlier), key)

  claim found == named.flat_map(field => params_for(key, field.value, style, earlier))

  // An empty field never looks like one that's absent or was never added.
  claim if not has_pair_for(earlier, key) {
    (found.size == 0) == every field in named { is_absent(field.value, style) }
  }

  nesting.field_is_found(name, record.fields, style, field_name, earlier)
  prove every field in named {
    if not has_pair_for(earlier, key) {
      (params_for(key, field.value, style, earlier).size == 0) == is_absent(field.value, style)
    }
  } by {
    nesting.only_absent_has_no_pair(key, field.value, style, earlier)
  }
}

// ## Sorting

pub proof fn sorting_only_reorders_pairs(link: Link) {
  spec after = link.sort_query().text()

  claim differs_only_in_query(link.text(), after)
  claim is_permutation(pairs_in(after), pairs_in(link.text()))
}

pub proof fn a_sorted_query_is_in_order_and_has_no_blank(link: Link) {
  spec after = link.sort_query().text()

  claim are_in_key_order(pairs_in(after))
  claim not has_blank(after)
}

pub proof fn sorting_keeps_a_repeated_keys_order(link: Link) {
  claim ask_the_same(pairs_in(link.sort_query().text()), pairs_in(link.text()))
}

// This also rules out the harm: links whose values or lists differ never share a cache key.
pub proof fn links_sort_alike_just_if_they_ask_the_same(a: Link, b: Link) {
  claim (a.sort_query() == b.sort_query())
    == (differs_only_in_query(a.text(), b.text())
      and ask_the_same(pairs_in(a.text()), pairs_in(b.text())))

  if a.text() returns text_a
      and b.text() returns text_b
      and a.sort_query() returns sorted_a
      and b.sort_query() returns sorted_b {
    prove pairs_in(text_a) == a.query_pairs() and pairs_in(text_b) == b.query_pairs()
    sorting.sorts_alike(
      pairs_in(text_a),
      pairs_in(text_b),
      sorted_a.query_pairs(),
      sorted_b.query_pairs(),
    )
  }
}

pub proof fn sorting_again_changes_nothing(link: Link) {
  claim link.sort_query().sort_query() == link.sort_query()

  if link.sort_query() returns once and once.sort_query() returns twice {
    sorting.has_one_sorted_order(once.query_pairs(), twice.query_pairs())
  }
}

// ## Fragments

pub proof fn a_fragment_reads_back(link: Link, value: Str) {
  spec after = split(link.fragment(value).text())

  claim after == Components { ..split(link.text()), fragment: after.fragment }
  claim after.fragment is some(written) and decoded(written) == value

  escapes.fragment_decodes_back(value)
}

pub proof fn without_fragment_removes_only_the_fragment(link: Link) {
  claim split(link.without_fragment().text()) == Components { ..split(link.text()), fragment: none }
}

// ## Relative links

pub proof fn a_relative_link_resolves_to_its_target(target: Link, page: Link) {
  claim resolve(page.text(), target.relative_to(page)) == target.text()
}

pub proof fn no_shorter_link_resolves_to_it(target: Link, page: Link, reference: [u8]) {
  require follow(split(page.text()), split(reference)) == split(target.text())
  claim target.relative_to(page).size <= reference.size

  splitting.joins_back(reference)
  shortness.reference_floor(page.components(), split(reference), target.components())
}

// ## Following

pub proof fn a_references_address_leads_where_it_does(page: Link, reference: Str) {
  claim split(page.address_of(reference)).scheme is not none
  claim resolve(page.text(), page.address_of(reference)) == resolve(page.text(), reference)
}

// Returns what `follow` gave, and what `parse` gave for that address.
pub fn a_reference_is_followed_to_its_address(page: Link, reference: Str) -> (Link?, Link?) {
  claim result.0 == result.1

  followed = some(page.follow(reference)) catch _ { none }
  parsed = some(Link.parse(page.address_of(reference.trim()))) catch _ { none }
  (followed, parsed)
}

// Equal texts make equal links, by the first law. That `follow` accepts the link is only tested.
pub proof fn a_relative_link_is_followed_to_its_target(target: Link, page: Link) {
  claim if target.relative_to(page) returns reference and page.follow(reference) returns reached {
    reached.text() == target.text()
  }

  if target.relative_to(page) returns reference and page.follow(reference) returns reached {
    splitting.joins_back(reference)
    repairing.needs_no_repair(split(reference))
    prove reference.trim() == reference
    if page.address_of(reference.trim()) returns address {
      splitting.joins_back(address)
      repairing.needs_no_repair(split(address))
      prove follow(page.components(), split(address)) == target.components()
      prove target.written_origin().is_written_in(split(address))
      prove reached.written_origin() == target.written_origin()
      prove reached.components() == target.components()
    }
  }
}

// ## Staying inside a base

pub proof fn inside_is_as_a_reader_finds_it(link: Link, base: Link) {
  claim link.is_inside(base) == lies_inside(link.text(), base.text())
}

pub proof fn a_followed_link_never_leaves_its_base(page: Link, reference: Str, base: Link) {
  claim if page.follow_inside(reference, base) returns reached {
    lies_inside(reached.text(), base.text())
  }
}

// Returns what `follow` and `follow_inside` gave.
pub fn only_a_link_outside_is_refused(page: Link, reference: Str, base: Link) -> (Link?, Link?) {
  claim result.1
    == if result.0 is some(reached) and reached.is_inside(base) { result.0 } else { none }

  anywhere = some(page.follow(reference)) catch _ { none }
  inside = some(page.follow_inside(reference, base)) catch _ { none }
  (anywhere, inside)
}

// A token goes only to the base's server, and there no step leads up from the base's path, even if
// the server decodes the path before it splits it.
pub proof fn a_token_stays_with_its_api(page: Link, reference: Str, base: Link) {
  claim if page.follow_inside(reference, base) returns reached {
    reached.scheme() == base.scheme()
      and reached.host() == base.host()
      and port_reached(reached.text()) == port_reached(base.text())
      and every segment in added_segments(base.text(), reached.text()) {
        not decoded(segment).parts('/').has("..")
      }
  }

  a_followed_link_never_leaves_its_base(page, reference, base)
  prove every plain: [u8] { climbs(plain) or not plain.parts('/').has("..") } by {
    dots.a_parent_between_slashes_climbs(plain)
  }
}

// ## Reading

pub proof fn the_origin_is_read_as_it_is_written(link: Link) {
  spec parts = split(link.text())

  claim parts.scheme == some(link.scheme().bytes)
  claim parts.authority is some(authority)
    and host_of(authority) == link.host()
    and port_of(authority)
      == if link.port() is some(port) { some(signed_decimal(port)) } else { none }
}

pub fn segments_are_read_decoded(link: Link) -> List<Text> {
  spec plains = segments_of(link.text()).map(segment => decoded(segment))

  claim succeeds == every plain in plains { is_utf8(plain) }
  claim if succeeds { result == plains }

  link.read_segments()
}

pub fn pairs_are_read_decoded(link: Link) -> List<Pair> {
  spec params = params_of(pairs_in(link.text()))

  claim succeeds == are_utf8(params)
  claim if succeeds { as_params(result) == params }

  link.read_pairs()
}

pub fn a_fragment_is_read_decoded(link: Link) -> Text? {
  spec written = split(link.text()).fragment

  claim succeeds == is_utf8(decoded(written else []))
  claim if succeeds { (result is none) == (written is none) }
  claim if succeeds { (result else "") == decoded(written else []) }

  link.read_fragment()
}

pub fn one_value_is_read_from_its_only_pair(link: Link, name: Str) -> Value {
  spec params = params_of(pairs_for(pairs_in(link.text()), name))

  claim succeeds == (name != "" and are_utf8(params) and has_one_value(params, name))
  claim if succeeds { is_value_in(result, params) }

  link.read_value(name)
}

pub fn a_list_is_read_from_all_its_pairs(link: Link, name: Str, style: ListStyle) -> List<Text>? {
  spec params = params_of(pairs_for(pairs_in(link.text()), name))
  spec items = items_in(params, name)

  claim succeeds == (name != "" and are_utf8(params) and is_list(items, name, style))
  claim if succeeds { (result is none) == (params.size == 0) }
  claim if succeeds and result is some(texts) { are_texts_of(texts, items, name, style) }

  link.read_list(name, style)
}

// ## Matching

pub fn a_link_matches_if_the_template_could_give_it(
  link: Link,
  base: Link,
  template: Template,
) -> Map<Text, Text>? {
  spec segments = segments_of(link.text())
  spec base_segments = segments_of(base.text())

  claim fails == is_ambiguous(template)
  claim if succeeds and result is some(found) {
    link.is_inside(base)
      and gives_segments(template, found, base_segments, segments)
      and every name: Text { found.has(name) == has_slot(template, name) }
  }

  claim if succeeds and link.is_inside(base) {
    every values: Map<Text, Text> {
      if gives_segments(template, values, base_segments, segments) {
        result is some(found) and is_part_of(found, values)
      }
    }
  }

  link.match_template(base, template)
}

// ## Reading back

// The decoded segments that a link keeps when more are appended.
spec fn kept_plains(address: [u8]) -> [[u8]] {
  without_slash(segments_of(address)).map(segment => decoded(segment))
}

pub fn a_segment_is_read_back(link: Link, value: Str) -> List<Text> {
  spec before = kept_plains(link.text())

  claim if link.text() returns _ and stays_inside(value) and before.all(plain => is_utf8(plain)) {
    succeeds
  }

  claim if succeeds { result == before + [value.bytes] }

  link.segment(value).read_segments()
}

pub fn segments_are_read_back(link: Link, names: [Str]) -> List<Text> {
  spec before = kept_plains(link.text())

  require names.size > 0
  claim if names.all(name => stays_inside(name)) and before.all(plain => is_utf8(plain)) {
    succeeds
  }

  claim if succeeds { result == before + names.map(name => name.bytes) }

  link.segments(names).read_segments()
}

pub fn slot_values_are_read_back(
  base: Link,
  template: Template,
  values: Map<Text, Text>,
) -> Map<Text, Text>? {
  claim if succeeds {
    result is some(found) and is_part_of(found, values) and is_part_of(values, found)
  }

  filled = fill_all(template, values)
  link = base.append(filled)
  prove every at, tokens in tokens_of(template) {
    is_ready(tokens_of(filled)[at])
      and fills_as(tokens, values, plain_of(pieces_in(tokens_of(filled)[at])))
  } by {
    slots.filling_gives_its_text(tokens_of(filled)[at], tokens, values)
  }

  prove link.is_inside(base)
  link.match_template(base, template)
}

fn fill_all(template: Template, values: Map<Text, Text>) -> Template {
  claim if succeeds { is_filled_with(result, template, values) }
  claim if succeeds {
    every name, value in values { value != "" and has_slot(template, name) }
  }

  var filled = template
  var done = Map<Text, Text>()
  for name, value in values {
    invariant is_filled_with(filled, template, done)
    invariant every other: Text {
      done.get(other) == if _rest.has(other) { none } else { values.get(other) }
    }

    invariant every other, text in done { text != "" and has_slot(template, other) }

    filled = filled.fill(name, value)
    done[name] = value
  }

  filled
}

pub fn a_text_is_read_back(link: Link, name: Str, text: Str, style: ListStyle) -> Value {
  require name != ""
  claim succeeds and result == :text(text)

  link.set(name, text, style).read_value(name)
}

pub fn a_list_is_read_back(
  link: Link,
  name: Str,
  texts: List<Text>,
  style: ListStyle,
) -> List<Text>? {
  claim if link.set(name, texts, style) returns _ { succeeds }
  claim if succeeds { result == some(texts) }

  changed = link.set(name, texts, style)
  spec value = converted(texts)
  prove value is :list(items) and items.map(item => text_of(item)) == texts
  prove params_of(pairs_for(changed.query_pairs(), name)) == params_for(name, value, style, [])
  proof if value is :list(items) { listing.reads_back(name, items, style) }
  changed.read_list(name, style)
}

pub fn a_fragment_is_read_back(link: Link, value: Str) -> Text? {
  claim succeeds and result == value

  proof escapes.fragment_decodes_back(value)
  link.fragment(value).read_fragment()
}

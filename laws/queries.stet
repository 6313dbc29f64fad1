// What setting, adding and removing do to the query in a link's text.
import ../linkparts { Link, ListStyle, Value }
import ../proofs/nesting
import ../spec/queries {
  are_pairs_for, differs_only_in_query, has_blank, has_pair_for, is_in_place, other_pairs,
  pairs_for, pairs_in, params_of,
}
import ../spec/reader { Components, split }
import ../spec/spelling { has_free_indexes, is_absent, is_empty, is_writable, params_for }

pub proof fn add_keeps_every_pair_in_order(link: Link, name: Str, value: Value, style: ListStyle) {
  spec before = pairs_in(link.text())

  claim if link.add(name, value, style) returns changed {
    differs_only_in_query(link.text(), changed.text())
      and before.is_prefix_of(pairs_in(changed.text()))
      and are_pairs_for(pairs_in(changed.text())[before.size..], name)
      and params_of(pairs_in(changed.text())[before.size..])
        == params_for(name, value, style, before)
  }

  prove if link.text() returns _ { before == link.query_pairs() }

  if link.text() returns _
      and link.add(name, value, style) returns changed
      and changed.text() returns after {
    prove before.is_prefix_of(pairs_in(after))
    prove params_of(changed.query_pairs()[link.query_pairs().size..])
      == params_for(name, value, style, link.query_pairs())
  }
}

pub proof fn set_leaves_other_names_alone(link: Link, name: Str, value: Value, style: ListStyle) {
  claim if link.set(name, value, style) returns changed {
    differs_only_in_query(link.text(), changed.text())
      and other_pairs(pairs_in(changed.text()), name) == other_pairs(pairs_in(link.text()), name)
      and are_pairs_for(pairs_for(pairs_in(changed.text()), name), name)
      and params_of(pairs_for(pairs_in(changed.text()), name)) == params_for(name, value, style, [])
  }
}

pub proof fn set_keeps_the_names_place(link: Link, name: Str, value: Value, style: ListStyle) {
  claim if link.set(name, value, style) returns changed {
    is_in_place(pairs_in(link.text()), pairs_in(changed.text()), name)
  }
}

pub proof fn an_absent_value_writes_nothing(link: Link, name: Str, value: Value, style: ListStyle) {
  require is_absent(value, style)
  claim if link.add(name, value, style) returns same { same.text() == link.text() }
  claim if link.set(name, value, style) returns changed {
    changed.text() == link.without(name).text()
  }

  nesting.only_absent_has_no_pair(name, value, style, [])
  nesting.only_absent_has_no_pair(name, value, style, pairs_in(link.text()))
}

pub proof fn an_empty_value_invents_no_item(link: Link, name: Str, value: Value, style: ListStyle) {
  require is_empty(value)
  claim if link.text() returns before
      and has_pair_for(pairs_in(before), name)
      and link.add(name, value, style) returns same {
    same.text() == before
  }
}

// That includes an empty value, and one that holds only empty values.
pub proof fn a_value_never_looks_absent(link: Link, name: Str, value: Value, style: ListStyle) {
  require not is_absent(value, style)
  claim if link.add(name, value, style) returns changed {
    has_pair_for(pairs_in(changed.text()), name)
  }

  claim if link.set(name, value, style) returns changed {
    has_pair_for(pairs_in(changed.text()), name)
  }

  nesting.only_absent_has_no_pair(name, value, style, [])
  nesting.only_absent_has_no_pair(name, value, style, pairs_in(link.text()))
}

// Returns whether `set` and `add` accepted the value.
pub fn only_what_would_be_lost_is_refused(
  link: Link,
  name: Str,
  value: Value,
  style: ListStyle,
) -> (Bool, Bool) {
  spec can_write = name != "" and is_writable(value, style)

  claim result.0 == (can_write and (style != :indexed or has_free_indexes(name, value, [])))
  claim result.1
    == (can_write and (style != :indexed or has_free_indexes(name, value, pairs_in(link.text()))))

  after_set = some(link.set(name, value, style)) catch _ { none }
  after_add = some(link.add(name, value, style)) catch _ { none }
  (after_set is not none, after_add is not none)
}

pub proof fn without_removes_only_its_name(link: Link, name: Str) {
  claim differs_only_in_query(link.text(), link.without(name).text())
  claim pairs_in(link.without(name).text()) == other_pairs(pairs_in(link.text()), name)
}

pub proof fn replacing_a_name_leaves_no_blank(
  link: Link,
  name: Str,
  value: Value,
  style: ListStyle,
) {
  claim if link.text() returns before and has_pair_for(pairs_in(before), name) {
    not has_blank(link.without(name).text())
  }

  claim if link.text() returns before
      and has_pair_for(pairs_in(before), name)
      and link.set(name, value, style) returns changed {
    not has_blank(changed.text())
  }
}

// An empty name is left out, since it finds the blanks themselves.
pub proof fn removing_a_missing_name_changes_nothing(link: Link, name: Str) {
  require name != ""
  claim if not has_pair_for(pairs_in(link.text()), name) { link.without(name) == link }
}

pub proof fn without_query_removes_only_the_query(link: Link) {
  claim split(link.without_query().text()) == Components { ..split(link.text()), query: none }
}

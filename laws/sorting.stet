// What `sort_query` does to a link's text, and which links it makes equal.
import ../linkparts { Link }
import ../proofs/sorting
import ../spec/queries { differs_only_in_query, has_blank, pairs_in }
import ../spec/sorting as sorting_terms { are_in_key_order, ask_the_same }

pub proof fn sorting_only_reorders_pairs(link: Link) {
  spec after = link.sort_query().text()

  claim differs_only_in_query(link.text(), after)
  claim is_permutation(pairs_in(after), pairs_in(link.text()))
}

pub proof fn a_sorted_query_is_in_order_and_has_no_blank(link: Link) {
  spec after = link.sort_query().text()

  claim are_in_key_order(pairs_in(after))
  claim not has_blank(after)
}

pub proof fn sorting_keeps_a_repeated_keys_order(link: Link) {
  claim ask_the_same(pairs_in(link.sort_query().text()), pairs_in(link.text()))
}

// This also rules out the harm: links whose values or lists differ never share a cache key.
pub proof fn links_sort_alike_just_if_they_ask_the_same(a: Link, b: Link) {
  claim (a.sort_query() == b.sort_query())
    == (differs_only_in_query(a.text(), b.text())
      and ask_the_same(pairs_in(a.text()), pairs_in(b.text())))

  if a.text() returns text_a
      and b.text() returns text_b
      and a.sort_query() returns sorted_a
      and b.sort_query() returns sorted_b {
    prove pairs_in(text_a) == a.query_pairs() and pairs_in(text_b) == b.query_pairs()
    sorting.sorts_alike(
      pairs_in(text_a),
      pairs_in(text_b),
      sorted_a.query_pairs(),
      sorted_b.query_pairs(),
    )
  }
}

pub proof fn sorting_again_changes_nothing(link: Link) {
  claim link.sort_query().sort_query() == link.sort_query()

  if link.sort_query() returns once and once.sort_query() returns twice {
    sorting.has_one_sorted_order(once.query_pairs(), twice.query_pairs())
  }
}

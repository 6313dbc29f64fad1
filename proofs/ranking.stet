// Lemmas that say that sorting indexed items by their digits puts each at its rank.
import ../components/lookup { Item }
import ../spec/finding { index_of, rank_of }
import ../spec/queries { Param }

pub spec fn comes_before(a: [u8], b: [u8]) -> Bool {
  a.size < b.size or (a.size == b.size and a.less(b))
}

pub proof fn numbers_sort_by_size_and_digits(a: Int, b: Int) {
  require a >= 0, b >= 0
  decreases a
  claim comes_before(signed_decimal(a), signed_decimal(b)) == (a < b)

  if a >= 10 and b >= 10 { numbers_sort_by_size_and_digits(a / 10, b / 10) }
}

pub spec fn is_ascending(items: [Item]) -> Bool {
  every at in 1..items.size { number_of(items[at - 1]) < number_of(items[at]) }
}

pub spec fn number_of(item: Item) -> Int { value_of_digits(item.index, 10) }

pub spec fn count_below(items: [Item], limit: Int) -> Int {
  items.count(item => number_of(item) < limit)
}

// A sort puts an item after just those that have a smaller index.
pub proof fn sorts_to_its_rank(sorted: [Item], given: [Item], item: Item) {
  require is_permutation(sorted, given), is_ascending(sorted), given.has(item)
  claim sorted.get(count_below(given, number_of(item))) == some(item)

  spec at = sorted.find(item) else 0
  ascending_rank(sorted, at)
}

proof fn ascending_rank(sorted: [Item], at: Int) {
  require is_ascending(sorted), 0 <= at < sorted.size
  claim count_below(sorted, number_of(sorted[at])) == at
}

pub proof fn ranks_agree(items: [Item], params: [Param], name: [u8], limit: Int) {
  require items.size == params.size
  require every at, item in items { number_of(item) == index_of(params[at].key, name) }
  claim count_below(items, limit) == rank_of(params, name, limit)

  if items.size > 0 {
    ranks_agree(items[..items.size - 1], params[..items.size - 1], name, limit)
  }
}

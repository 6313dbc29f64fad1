// Tells which part of a URL a reference begins with. It takes the earlier parts from its page.
import ../proofs/completing { first_part_of }
import ../spec/reader { split }

pub type FirstPart = scheme | authority | rooted_path | relative_path | query | fragment_or_nothing

pub fn first_part(reference: Str) -> FirstPart {
  claim result == first_part_of(split(reference))

  before_fragment = reference.cut('#').0
  before_query = before_fragment.cut('?').0
  if before_fragment.is_empty() { return :fragment_or_nothing }
  if before_query.is_empty() { return :query }
  if before_query.starts_with("//") { return :authority }
  if before_query.starts_with("/") { return :rooted_path }
  if before_query.cut('/').0.has(':') { :scheme } else { :relative_path }
}

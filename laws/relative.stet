// A relative link leads to its target, and no shorter one does.
import ../linkparts { Link }
import ../proofs/shortness
import ../proofs/splitting
import ../spec/reader { follow, resolve, split }

pub proof fn a_relative_link_resolves_to_its_target(target: Link, page: Link) {
  claim resolve(page.text(), target.relative_to(page)) == target.text()
}

pub proof fn no_shorter_link_resolves_to_it(target: Link, page: Link, reference: [u8]) {
  require follow(split(page.text()), split(reference)) == split(target.text())
  claim target.relative_to(page).size <= reference.size

  splitting.joins_back(reference)
  shortness.reference_floor(page.components(), split(reference), target.components())
}

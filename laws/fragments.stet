// What setting and removing the fragment do to a link's text.
import ../linkparts { Link }
import ../proofs/escapes
import ../spec/reader { Components, decoded, split }

pub proof fn a_fragment_reads_back(link: Link, value: Str) {
  spec after = split(link.fragment(value).text())

  claim after == Components { ..split(link.text()), fragment: after.fragment }
  claim after.fragment is some(written) and decoded(written) == value

  escapes.fragment_decodes_back(value)
}

pub proof fn without_fragment_removes_only_the_fragment(link: Link) {
  claim split(link.without_fragment().text()) == Components { ..split(link.text()), fragment: none }
}

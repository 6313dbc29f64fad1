// Lemmas about a reference that's been completed with the earlier parts of its page.
import ../components/reference { FirstPart }
import ../spec/paths { is_segment }
import ../spec/reader { Components, all_but_last, follow, recompose, split }
import ../spec/tidiness { is_escaped, is_tidy }
import ./repairing
import ./splitting { is_unambiguous }
import ./walking

pub spec fn first_part_of(reference: Components) -> FirstPart {
  if reference.scheme is not none { return :scheme }
  if reference.authority is not none { return :authority }
  if reference.path.starts_with("/") { return :rooted_path }
  if reference.path != "" { return :relative_path }
  if reference.query is not none { :query } else { :fragment_or_nothing }
}

pub spec fn folder_of(segments: [[u8]]) -> [u8] {
  "/" + all_but_last(segments).map(folder => folder + "/").join("")
}

// The reference, with the parts that it takes from a page that has these segments.
pub spec fn completed(page: Components, segments: [[u8]], reference: Components) -> Components {
  on_same_host = Components { ..reference, scheme: page.scheme, authority: page.authority }
  match first_part_of(reference) {
    :scheme => reference
    :authority => Components { ..reference, scheme: page.scheme }
    :rooted_path => on_same_host
    :relative_path => Components { ..on_same_host, path: folder_of(segments) + reference.path }
    :query => Components { ..on_same_host, path: page.path }
    :fragment_or_nothing => Components { ..page, fragment: reference.fragment }
  }
}

pub spec fn is_page(page: Components, segments: [[u8]]) -> Bool {
  page.scheme is not none
    and page.authority is not none
    and is_unambiguous(page)
    and page.path == "/" + segments.join("/")
    and segments.size > 0
    and every segment in segments { is_segment(segment) }
}

pub proof fn leads_to_the_same_place(page: Components, segments: [[u8]], reference: [u8]) {
  require is_page(page, segments)

  spec whole = completed(page, segments, split(reference))

  claim follow(page, whole) == follow(page, split(reference))

  splitting.joins_as_rooted_path(segments)
  walking.names_lead_to_themselves(segments)
  folders_come_first(all_but_last(segments), split(reference).path)
}

proof fn folders_come_first(folders: [[u8]], path: [u8]) {
  require every folder in folders { not folder.has('/') }
  claim (folders.map(folder => folder + "/").join("") + path).parts('/')
    == folders + path.parts('/')

  if folders.last() is some(last) {
    prove folders.map(folder => folder + "/").join("")
      == all_but_last(folders).map(folder => folder + "/").join("") + last + "/"
    folders_come_first(all_but_last(folders), last + "/" + path)
  }
}

pub proof fn splits_as_completed(page: Components, segments: [[u8]], reference: [u8]) {
  require is_page(page, segments)

  spec whole = completed(page, segments, split(reference))

  claim split(recompose(whole)) == whole

  splitting.joins_back(reference)
  splitting.splits_at_delimiters(reference)
  splitting.joined_lacks(all_but_last(segments).map(folder => folder + "/"), "", '?')
  splitting.joined_lacks(all_but_last(segments).map(folder => folder + "/"), "", '#')
  if split(reference).scheme is none { splitting.splits_back(whole) }
}

pub proof fn stays_tidy(page: Components, segments: [[u8]], reference: Components) {
  require is_tidy(page), is_tidy(reference), every segment in segments { is_escaped(segment) }
  claim is_tidy(completed(page, segments, reference))

  folders_are_escaped(all_but_last(segments))
}

proof fn folders_are_escaped(folders: [[u8]]) {
  require every folder in folders { is_escaped(folder) }
  claim is_escaped(folders.map(folder => folder + "/").join(""))

  if folders.last() is some(last) {
    folders_are_escaped(all_but_last(folders))
    repairing.escapes_join(last, "/")
  }
}

// Finds the shortest way from one path to another on the same host.
import ../proofs/repairing
import ../proofs/shortness
import ../proofs/splitting { is_bare_path }
import ../proofs/walking
import ../spec/reader { all_but_last, decoded, is_dot_segment, merge, walk, without_dots }
import ../spec/tidiness { is_escaped }
import ./path { LinkPath }

// Returns a path that isn't empty, so that it doesn't inherit the page's query. If the way from the
// root is no shorter, it's the way from the page's folder, which still works if the site is moved.
pub fn shortest_path(page: LinkPath, target: LinkPath) -> Text {
  claim is_bare_path(result) and is_escaped(result)
  claim walk(merge("/" + page.segments.join("/"), result)) == target.segments
  claim result.size == shortness.floor_on_same_host(page.segments, target.segments)

  proof splitting.joins_as_rooted_path(page.segments)
  from_folder = path_from_folder(page, target)
  from_root = path_from_root(target)
  if from_root.size < from_folder.size { from_root } else { from_folder }
}

fn path_from_root(target: LinkPath) -> Text {
  claim is_bare_path(result) and is_escaped(result) and result.starts_with("/")
  claim walk(result.bytes[1..].parts('/')) == target.segments
  claim result.size == shortness.floor_from_root(target.segments)

  var steps = List<Text>()

  // Two slashes would begin a host.
  if target.segments.size > 1 and target.segments[0].is_empty() { steps.push(".") }

  steps.extend(target.segments)
  proof splitting.joins_as_rooted_path(steps)
  proof walking.names_lead_to_themselves(target.segments)
  proof shortness.joined_length(steps)
  proof repairing.steps_join(steps)
  "/" + steps.join("/")
}

fn path_from_folder(page: LinkPath, target: LinkPath) -> Text {
  spec folders = all_but_last(page.segments)

  claim is_bare_path(result) and is_escaped(result) and not result.starts_with("/")
  claim walk(folders + result.bytes.parts('/')) == target.segments
  claim result.size == shortness.floor_from_folder(folders, target.segments)

  shared = shared_folders(page.segments, target.segments)
  climbs = page.segments.size - 1 - shared
  rest = target.segments[shared..]
  var steps = List.filled(climbs, Text(".."))
  proof shortness.parents_length(steps)
  proof walking.parents_climb(folders, steps)
  proof walking.a_dot_stays(folders + steps)

  // An empty first step would begin at the root, and one with a colon would begin with a scheme.
  if climbs == 0 and (rest[0].is_empty() or rest[0].has(':')) { steps.push(".") }

  prove without_dots(folders + steps) == target.segments[..shared]
  prove decoded(".") == "." and decoded("..") == ".."
  prove steps.size == 0 or is_dot_segment(steps[steps.size - 1])
  proof walking.names_descend(folders + steps, rest)

  // A last step of `.` or `..` already ends at a folder, and needs no slash after it.
  is_folder_itself = rest.size == 1 and rest[0].is_empty()
  if not is_folder_itself { steps.extend(rest) }
  prove walk(folders + steps) == target.segments
  proof splitting.joins_as_relative_path(steps)
  proof shortness.joined_length(steps)
  prove (rest == [""]) == is_folder_itself
  proof repairing.steps_join(steps)
  steps.join("/")
}

// Counts the folders that both paths begin with. A path's last segment isn't a folder.
fn shared_folders(page: [Text], target: [Text]) -> Size {
  proved require page.size > 0 and target.size > 0
  claim result < page.size and result < target.size and page[..result] == target[..result]
  claim result == shortness.shared_count(all_but_last(page), all_but_last(target))

  var count = 0
  while count < page.size - 1 and count < target.size - 1 and page[count] == target[count] {
    count += 1
  }

  count
}

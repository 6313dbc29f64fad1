// Finds the shortest way from one path to another on the same host.
import ./path { LinkPath }

// Returns a path that isn't empty, so that it doesn't inherit the page's query. If the way from the
// root is no shorter, it's the way from the page's folder, which still works if the site is moved.
pub fn shortest_path(page: LinkPath, target: LinkPath) -> Text {
  from_folder = path_from_folder(page.segments, target.segments)
  from_root = path_from_root(target.segments)
  if from_root.size < from_folder.size { from_root } else { from_folder }
}

fn path_from_root(target: [Text]) -> Text {
  // Two slashes would begin a host.
  start = if target.size > 1 and target[0].is_empty() { "/./" } else { "/" }
  start + target.join("/")
}

fn path_from_folder(page: [Text], target: [Text]) -> Text {
  require page.size > 0, target.size > 0

  shared = shared_folders(page, target)
  climbs = page.size - 1 - shared
  rest = target[shared..]
  var steps = List.filled(climbs, Text(".."))

  // An empty first step would begin at the root, and one with a colon would begin with a scheme.
  if climbs == 0 and (rest[0].is_empty() or rest[0].has(':')) { steps.push(".") }

  // A last step of `.` or `..` already ends at a folder, and needs no slash after it.
  is_folder_itself = rest.size == 1 and rest[0].is_empty()
  if not is_folder_itself { steps.extend(rest) }
  steps.join("/")
}

// Counts the folders that both paths begin with. A path's last segment isn't a folder.
fn shared_folders(page: [Text], target: [Text]) -> Size {
  var count = 0
  while count < page.size - 1 and count < target.size - 1 and page[count] == target[count] {
    count += 1
  }

  count
}

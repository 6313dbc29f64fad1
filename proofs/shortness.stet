// Lemmas that put a floor under the size of any reference that leads to a target.
import ../spec/reader {
  Components, all_but_last, decoded, follow, is_dot_segment, merge, recompose, walk, without_dots,
}
import ./splitting { is_as_split, is_bare_path }
import ./walking

// The size of the steps, with a slash for each.
pub spec fn length(steps: [[u8]]) -> Int {
  claim result >= steps.size

  steps.sum(step => step.size + 1)
}

pub spec fn floor_from_root(target: [[u8]]) -> Int {
  length(target) + if target.size > 1 and target[0].size == 0 { 2 } else { 0 }
}

pub spec fn floor_from_folder(folders: [[u8]], target: [[u8]]) -> Int {
  shared = shared_count(folders, all_but_last(target))
  rest = target[shared..]
  needs_dot = shared == folders.size and rest.size > 0 and (rest[0].size == 0 or rest[0].has(':'))
  3 * (folders.size - shared)
    + (if needs_dot { 2 } else { 0 })
    + (if rest == [""] { 0 } else { length(rest) })
    - 1
}

pub spec fn shared_count(a: [[u8]], b: [[u8]]) -> Int {
  claim 0 <= result <= min(a.size, b.size) and every at in 0..result { a[at] == b[at] }
  claim result == min(a.size, b.size) or a[result] != b[result]

  if a.size > 0 and b.size > 0 and a[0] == b[0] { 1 + shared_count(a[1..], b[1..]) } else { 0 }
}

pub proof fn joined_length(steps: [[u8]]) {
  require steps.size > 0
  claim steps.join("/").size == length(steps) - 1
}

proof fn parts_length(path: [u8]) { claim length(path.parts('/')) == path.size + 1 }

pub proof fn parents_length(steps: [[u8]]) {
  require every step in steps { step == ".." }
  claim length(steps) == 3 * steps.size
}

proof fn decoding_never_grows(step: [u8]) { claim decoded(step).size <= step.size }

// How many of the folders the steps never climb out of.
spec fn never_left(folders: [[u8]], steps: [[u8]]) -> Int {
  if steps.size == 0 { return folders.size }

  min(never_left(folders, steps[..steps.size - 1]), without_dots(folders + steps).size)
}

// Steps pay 3 bytes for each folder that they leave, and spell out each one that they enter. A
// first or last step that gets them no nearer costs 2 more.
spec fn pays_its_way(folders: [[u8]], steps: [[u8]]) -> Bool {
  reached = without_dots(folders + steps)
  kept = never_left(folders, steps)
  ends_in_dots = steps.size > 0 and is_dot_segment(steps[steps.size - 1])
  wastes_first = kept == folders.size
    and steps.size > 0
    and steps[0].size > 0
    and (reached.size <= kept or reached[kept] != steps[0])

  wastes_last = ends_in_dots and reached.size > kept
  0 <= kept <= min(folders.size, reached.size)
    and (every at in 0..kept { reached[at] == folders[at] })
    and (steps.size == 0 or ends_in_dots or kept < reached.size)
    and length(steps)
      >= 3 * (folders.size - kept)
        + length(reached[kept..])
        + (if wastes_first { 2 } else { 0 })
        + (if wastes_last { 2 } else { 0 })
}

proof fn all_steps_pay(folders: [[u8]], steps: [[u8]]) {
  require every name in folders { not is_dot_segment(name) }
  claim pays_its_way(folders, steps)

  if steps.last() is some(last) {
    spec earlier = steps[..steps.size - 1]
    spec before = without_dots(folders + earlier)
    spec kept = never_left(folders, earlier)
    spec reached = without_dots(folders + steps)
    all_steps_pay(folders, earlier)
    decoding_never_grows(last)
    prove length(steps) == length(earlier) + last.size + 1
    if decoded(last) == ".." {
      prove reached == all_but_last(before)
    } else if decoded(last) != "." {
      // A name is added to the path.
      prove reached == before + [last]

      // So it costs as much there as it does in the steps.
      prove length(reached[kept..]) == length(before[kept..]) + last.size + 1
    }
  } else {
    walking.names_descend([], folders)
  }
}

pub proof fn rooted_path_floor(path: [u8], target: [[u8]]) {
  require path.starts_with("/"), walk(path[1..].parts('/')) == target
  claim path.size >= length(target)
  claim path.starts_with("//") or path.size >= floor_from_root(target)

  parts_length(path[1..])
  all_steps_pay([], path[1..].parts('/'))
}

pub proof fn folder_path_floor(folders: [[u8]], path: [u8], target: [[u8]]) {
  require every name in folders { not is_dot_segment(name) }
  require is_bare_path(path), not path.starts_with("/"), walk(folders + path.parts('/')) == target
  claim path.size >= floor_from_folder(folders, target)

  spec steps = path.parts('/')
  spec kept = never_left(folders, steps)
  spec shared = shared_count(folders, all_but_last(target))
  spec reached = without_dots(folders + steps)
  parts_length(path)
  all_steps_pay(folders, steps)
  prove steps[0].size > 0 and not steps[0].has(':')
  prove kept <= shared
  prove length(reached[kept..]) >= length(reached[shared..])
  if is_dot_segment(steps[steps.size - 1]) {
    prove target == reached + [""]
    prove length(target[shared..]) == length(reached[shared..]) + 1
  } else {
    prove target == reached
  }
}

pub spec fn floor_on_same_host(page: [[u8]], target: [[u8]]) -> Int {
  min(floor_from_root(target), floor_from_folder(all_but_last(page), target))
}

// A reference can leave out only what it shares with the page.
pub spec fn floor(page: Components, target: Components) -> Int {
  opaque
  pathless = Components { ..target, scheme: none, authority: none, path: "" }
  if page.scheme != target.scheme {
    recompose(target).size
  } else if page.authority != target.authority {
    recompose(Components { ..target, scheme: none }).size
  } else if page.path == target.path and page.query == target.query {
    recompose(Components { ..pathless, query: none }).size
  } else if page.path == target.path and target.query is not none {
    recompose(pathless).size
  } else {
    floor_on_same_host(page.path.parts('/')[1..], target.path.parts('/')[1..])
      + recompose(pathless).size
  }
}

pub proof fn reference_floor(page: Components, reference: Components, target: Components) {
  require every name in page.path.parts('/')[1..] { not is_dot_segment(name) }
  require target.authority is not none, target.path.starts_with("/")
  require is_as_split(reference), follow(page, reference) == target
  claim recompose(reference).size >= floor(page, target)

  if reference.path != "" {
    spec folders = all_but_last(page.path.parts('/')[1..])
    spec steps = merge(page.path, reference.path)
    spec segments = walk(steps)
    splitting.parts_lack(page.path, '/', '/')
    splitting.parts_lack(reference.path, '/', '/')
    splitting.parts_lack(reference.path[1..], '/', '/')
    walking.adds_no_slash(steps)
    prove target.path == "/" + segments.join("/")
    prove segments.size > 0
    splitting.joined_parts(segments, '/')
    parts_join("", '/', segments.join("/"))
    prove target.path.parts('/')[1..] == segments
    joined_length(segments)
    if reference.path.starts_with("/") {
      rooted_path_floor(reference.path, segments)
    } else {
      folder_path_floor(folders, reference.path, segments)
    }
  }
}

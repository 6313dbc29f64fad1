// Lemmas about where a path's steps lead.
import ../spec/reader { decoded, is_dot_segment, walk, without_dots }

pub proof fn names_descend(before: [[u8]], names: [[u8]]) {
  require every name in names { not is_dot_segment(name) }
  claim without_dots(before + names) == without_dots(before) + names

  if names.size > 0 { names_descend(before, names[..names.size - 1]) }
}

pub proof fn parents_climb(folders: [[u8]], parents: [[u8]]) {
  require every name in folders { not is_dot_segment(name) }
  require parents.size <= folders.size, every step in parents { step == ".." }
  claim without_dots(folders + parents) == folders[..folders.size - parents.size]

  prove decoded("..") == ".."

  if parents.size == 0 {
    names_descend([], folders)
  } else {
    parents_climb(folders, parents[..parents.size - 1])
  }
}

pub proof fn a_dot_stays(before: [[u8]]) {
  claim without_dots(before + ["."]) == without_dots(before)
}

pub proof fn names_lead_to_themselves(names: [[u8]]) {
  require every name in names { not is_dot_segment(name) }
  claim walk(names) == names and walk(["."] + names) == if names.size == 0 { [""] } else { names }
}

pub proof fn adds_no_slash(steps: [[u8]]) {
  require every step in steps { not step.has('/') }
  claim every segment in without_dots(steps) { not segment.has('/') }
}

// What appending segments or a slash does to a link's text.
import url
import ../linkparts { Link, Template }
import ../spec/paths {
  added_segments, adds_segments, differs_only_in_path, is_data, stays_inside, without_slash,
}
import ../spec/reader { decoded, is_dot_segment, segments_of }

pub proof fn no_link_has_a_dot_segment(link: Link) {
  claim every segment in segments_of(link.text()) { not is_dot_segment(segment) }
}

pub proof fn a_segment_stays_one_segment(link: Link, value: Str) {
  claim if link.segment(value) returns longer {
    adds_segments(link.text(), longer.text(), 1)
      and segments_of(longer.text()).last() is some(written)
      and url.is_safe_component(written)
      and decoded(written) == value
  }
}

// Returns whether `segment` accepted the value.
pub fn a_segment_never_climbs(link: Link, value: Str) -> Bool {
  // That holds even for a server that decodes the path before it splits it.
  claim result == stays_inside(value)
  claim if result { value != "" and not value.bytes.parts('/').has("..") }
  claim if value != "" and value != "." and not value.contains("..") { result }

  _ = link.segment(value) catch _ { return false }
  true
}

pub proof fn each_name_is_one_segment(link: Link, names: [Str]) {
  require names.size > 0
  claim if link.segments(names) returns longer {
    adds_segments(link.text(), longer.text(), names.size) and every at, name in names {
      is_data(added_segments(link.text(), longer.text())[at], name)
    }
  }
}

// Returns whether `segments` accepted the names.
pub fn no_name_climbs(link: Link, names: [Str]) -> Bool {
  claim result == every name in names { stays_inside(name) }

  _ = link.segments(names) catch _ { return false }
  true
}

pub proof fn appending_nothing_changes_nothing(link: Link, names: [Str], template: Template) {
  claim if names.size == 0 and link.segments(names) returns same { same.text() == link.text() }
  claim if template.size() == 0 and link.append(template) returns same {
    same.text() == link.text()
  }
}

pub proof fn a_trailing_slash_changes_nothing_else(link: Link) {
  spec after = link.trailing_slash().text()

  claim differs_only_in_path(link.text(), after)
  claim segments_of(after) == without_slash(segments_of(link.text())) + [""]
}

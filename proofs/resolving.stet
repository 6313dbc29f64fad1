// Lemmas that say that the standard library removes dot segments as the reader does.
import url
import ../spec/reader { all_but_last, decoded, is_dot_segment, walk, without_dots }
import ./splitting
import ./walking

pub proof fn removing_dots_walks(path: [u8]) {
  require path.starts_with("/")

  spec steps = path[1..].parts('/')
  spec resolved = url.remove_dot_segments_spec(url.decode_dot_segments(path, true), "")

  claim resolved.starts_with("/") and resolved[1..].parts('/') == walk(steps)

  parts_rejoin(path[1..], steps, "/")
  splitting.parts_lack(path[1..], '/', '/')
  joins_as_rooted(steps)
  decodes_each_dot(steps)
  takes_each_step([], steps)
  walking.adds_no_slash(steps)
  prove walk(steps).size > 0
  joins_as_rooted(walk(steps))
  splitting.joined_parts(walk(steps), '/')
}

spec fn rooted(steps: [[u8]]) -> [u8] { steps.flat_map(step => "/" + step) }

spec fn with_plain_dots(step: [u8]) -> [u8] {
  if is_dot_segment(step) { decoded(step) } else { step }
}

spec fn rooted_with_plain_dots(steps: [[u8]]) -> [u8] {
  claim if steps.size == 0 { result == "" } else { result.starts_with("/") }

  first = steps.first() else return []
  "/" + with_plain_dots(first) + rooted_with_plain_dots(steps[1..])
}

proof fn joins_as_rooted(steps: [[u8]]) {
  claim steps.size == 0 or rooted(steps) == "/" + steps.join("/")

  if steps.size > 1 { joins_as_rooted(steps[..steps.size - 1]) }
}

proof fn decodes_each_dot(steps: [[u8]]) {
  require every step in steps { not step.has('/') }
  claim url.decode_dot_segments(rooted(steps), true) == rooted_with_plain_dots(steps)

  if steps.size > 0 {
    prove rooted(steps) == "/" + steps[0] + rooted(steps[1..])
    decodes_one_step(steps[0], rooted(steps[1..]))
    decodes_each_dot(steps[1..])
  }
}

proof fn decodes_one_step(step: [u8], rest: [u8]) {
  require not step.has('/'), rest == "" or rest.starts_with("/")
  claim url.decode_dot_segments("/" + step + rest, true)
    == "/" + with_plain_dots(step) + url.decode_dot_segments(rest, true)

  decodes_a_lone_step(step)
  prove url.decode_dot_segments("/" + step + rest, true)
    == "/" + url.decode_dot_segments(step + rest, true)
  prove url.decode_dot_segments(step + rest, true)
    == url.decode_dot_segments(step, true) + url.decode_dot_segments(rest, true)
}

proof fn decodes_a_lone_step(step: [u8]) {
  require not step.has('/')
  claim url.decode_dot_segments(step, true) == with_plain_dots(step)
}

proof fn takes_each_step(done: [[u8]], rest: [[u8]]) {
  require rest.size > 0, every step in done + rest { not step.has('/') }
  decreases rest.size
  claim url.remove_dot_segments_spec(rooted_with_plain_dots(rest), rooted(without_dots(done)))
    == rooted(walk(done + rest))

  walking.adds_no_slash(done)
  takes_one_step(without_dots(done), rest[0], rooted_with_plain_dots(rest[1..]))
  if rest.size > 1 {
    prove done + [rest[0]] + rest[1..] == done + rest
    takes_each_step(done + [rest[0]], rest[1..])
  }
}

spec fn after_step(segments: [[u8]], step: [u8]) -> [[u8]] {
  if decoded(step) == ".." {
    all_but_last(segments)
  } else if decoded(step) == "." {
    segments
  } else {
    segments + [step]
  }
}

proof fn takes_one_step(segments: [[u8]], step: [u8], rest: [u8]) {
  require every segment in segments { not segment.has('/') }
  require not step.has('/'), rest == "" or rest.starts_with("/")

  spec output = rooted(after_step(segments, step))

  claim url.remove_dot_segments_spec("/" + with_plain_dots(step) + rest, rooted(segments))
    == if rest != "" {
      url.remove_dot_segments_spec(rest, output)
    } else if is_dot_segment(step) {
      output + "/"
    } else {
      output
    }

  prove decoded(".") == "." and decoded("..") == ".."
  prove if segments.last() is some(last) {
    rooted(segments) == rooted(all_but_last(segments)) + "/" + last
  }
}

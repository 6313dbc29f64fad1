// The path of a link.
import url
import ../proofs/completing { folder_of }
import ../proofs/dots
import ../proofs/escapes
import ../proofs/repairing
import ../proofs/resolving
import ../proofs/splitting
import ../spec/finding { is_path_inside }
import ../spec/paths {
  climbs, is_data, is_segment, plain_of, spelling_of, stays_inside, without_slash,
}
import ../spec/reader { decoded, is_dot_segment, is_undivided, segments_reached }
import ../spec/tidiness { is_escaped }
import ./encoding { kept_in_segment, kept_in_template }
import ./problem { Problem }

// The segments are percent-encoded. The last one is empty if the path ends with a slash, so the
// root is [""].
pub type LinkPath { pub readonly segments: List<Text> }
  claim @segments.size > 0
  claim every segment in @segments { is_segment(segment) and is_escaped(segment) }

// Reads the path of a parsed URL, which is empty or begins with a slash.
pub fn LinkPath.parse(written: Str) -> LinkPath {
  proved require not written.has('?') and is_escaped(written)
  proved require written == "" or written.starts_with("/")
  claim result.segments == segments_reached(written)

  proof if written.starts_with("/") {
    resolving.removing_dots_walks(written)
    repairing.steps_split(written.bytes[1..])
    repairing.walks_to_escaped_segments(written.bytes[1..].parts('/'))
  }

  resolved = url.remove_dot_segments(written)
  relative = resolved.trim_prefix("/")
  proof dots.removing_dots_adds_nothing(written, '?')
  proof dots.removing_dots_adds_nothing(written, '#')
  proof splitting.parts_lack(relative, '/', '?')
  proof splitting.parts_lack(relative, '/', '#')
  prove every segment in relative.bytes.parts('/') { not is_dot_segment(segment) }
  LinkPath { segments: relative.split('/').map(segment => Text(segment)) }
}

// Appends outside text as one segment.
pub fn LinkPath.add_segment(edit self, plain: Str) fails Problem {
  spec encoded = plain.bytes.percent_encoded(kept_in_segment, false)

  claim succeeds == stays_inside(plain)
  claim if succeeds { @segments == without_slash(old @segments) + [encoded] }
  claim if succeeds {
    encoded.size > 0 and url.is_safe_component(encoded) and decoded(encoded) == plain
  }

  check_segment(plain)
  proof escapes.decodes_back(plain, kept_in_segment)
  proof repairing.encoding_escapes(plain, kept_in_segment)
  @push(plain.percent_encode(kept_in_segment))
}

pub fn LinkPath.add_segments(edit self, plains: [Text]) fails Problem {
  spec kept = without_slash(old @segments)

  claim succeeds == every plain in plains { stays_inside(plain) }
  claim if plains.size == 0 { @segments == old @segments }
  claim if succeeds and plains.size > 0 {
    kept.is_prefix_of(@segments)
      and @segments.size == kept.size + plains.size
      and every at, plain in plains { is_data(@segments[kept.size + at], plain) }
  }

  for index, plain in plains {
    invariant kept.is_prefix_of(without_slash(@segments))
      and without_slash(@segments).size == kept.size + index

    @add_segment(plain)
  }
}

// A piece of a segment, which is either outside text or a template's own.
pub data Piece { plain: Text, is_supplied: Bool }

// Appends the pieces as one segment. It's checked as a whole, since two dots may be in two pieces.
pub fn LinkPath.add_pieces(edit self, pieces: [Piece]) fails Problem {
  spec spelling = spelling_of(pieces)

  claim succeeds == stays_inside(plain_of(pieces))
  claim if succeeds { @segments == without_slash(old @segments) + [spelling] }
  claim if succeeds { spelling.size > 0 and decoded(spelling) == plain_of(pieces) }

  var plain = "", written = ""
  for index, piece in pieces {
    invariant plain == plain_of(pieces[..index]) and written == spelling_of(pieces[..index])
    invariant is_escaped(written)
    invariant is_undivided(written) and written.bytes.percent_decoded(false) == some(plain.bytes)

    kept = if piece.is_supplied { kept_in_segment } else { kept_in_template }
    proof escapes.decodes_in_pieces(written, piece.plain.bytes.percent_encoded(kept, false))
    proof repairing.encoding_escapes(piece.plain, kept)
    proof repairing.escapes_join(written, piece.plain.bytes.percent_encoded(kept, false))
    plain.add(piece.plain)
    written.add_percent_encoded(piece.plain, kept)
  }

  check_segment(plain)
  proof url.percent_decoded_matches_spec(written)
  @push(written)
}

// Ends the path with a slash, unless it has one.
pub fn LinkPath.add_slash(edit self) { @push("") }

// A slash at the end of the path becomes the one before the new segment.
fn LinkPath.push(edit self, take segment: Text) {
  proved require is_segment(segment) and is_escaped(segment)
  claim @segments == without_slash(old @segments) + [segment]

  last = @segments.size - 1
  if @segments[last].is_empty() { @segments[last] = segment } else { @segments.push(segment) }
}

// Refuses what encoding can't make safe. An empty segment would name the folder that it's in, and
// browsers read %2E as a dot.
pub fn check_segment(plain: Str) fails Problem {
  claim succeeds == stays_inside(plain)

  if plain.is_empty() { fail :empty_segment }
  if plain == "." or has_parent_step(plain) { fail :dot_segment }
}

// Whether `..` is a whole part of the text. Some proxies decode a path before they resolve it, and
// some servers then split it at a backslash or cut it at a semicolon, so `a/../..` and `..;a` would
// climb even though they're encoded.
fn has_parent_step(plain: [u8]) -> Bool {
  claim if plain.parts('/').has("..") { result }
  claim if result { plain.contains("..") }
  claim result == climbs(plain)

  for at in 1..plain.size {
    invariant if climbs(plain) { at <= dots.first_parent_step(plain) + 1 }

    if plain[at - 1] == '.'
        and plain[at] == '.'
        and is_edge(plain, at - 2)
        and is_edge(plain, at + 1) {
      prove appears_at(plain, "..", at - 1)
      proof dots.a_parent_step_climbs(plain, at - 1)
      return true
    }
  }

  false
}

fn is_edge(plain: [u8], at: Int) -> Bool { plain.get(at) is none | some('/' | '\\' | ';') }

// Whether the path begins with the base's segments, and no later one could climb out of them.
pub fn LinkPath.is_inside(self, base: LinkPath) -> Bool {
  claim result == is_path_inside(@segments, base.segments)

  count = base.kept_count()
  if @segments.size < count { return false }

  for at, segment in @segments {
    plain = decode_bytes(segment)
    if at < count and plain != decode_bytes(base.segments[at]) { return false }
    if at >= count and has_parent_step(plain) { return false }
  }

  true
}

// Counts the segments that stay when another is appended.
pub fn LinkPath.kept_count(self) -> Size {
  claim without_slash(@segments) == @segments[..result]

  if @segments.last() == "" { @segments.size - 1 } else { @segments.size }
}

// The result needn't be UTF-8.
fn decode_bytes(segment: Str) -> List<u8> {
  claim result == decoded(segment)

  proof url.percent_decoded_matches_spec(segment)
  segment.percent_decode_lenient()
}

pub fn LinkPath.text(self) -> Text {
  claim not result.has('?') and not result.has('#')

  "/" + @segments.join("/")
}

// The path up to its last slash, which is where a relative path begins.
pub fn LinkPath.folder_text(self) -> Text {
  claim result == folder_of(@segments)

  "/" + @segments[..@segments.size - 1].map(folder => folder + "/").join("")
}

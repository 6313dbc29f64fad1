// The path of a link.
import url
import ./encoding { kept_in_segment, kept_in_template }
import ./problem { Problem }

// The segments are percent-encoded. The last one is empty if the path ends with a slash, so the
// root is [""].
pub type LinkPath { pub readonly segments: List<Text> }
  claim @segments.size > 0

// Reads the path of a parsed URL, which is empty or begins with a slash.
pub fn LinkPath.parse(written: Str) -> LinkPath {
  resolved = url.remove_dot_segments(written)
  LinkPath { segments: resolved.trim_prefix("/").split('/').map(segment => Text(segment)) }
}

// Appends outside text as one segment.
pub fn LinkPath.add_segment(edit self, plain: Str) fails Problem {
  check_segment(plain)
  @push(plain.percent_encode(kept_in_segment))
}

// A piece of a segment, which is either outside text or a template's own.
pub data Piece { plain: Text, is_supplied: Bool }

// Appends the pieces as one segment. It's checked as a whole, since two dots may be in two pieces.
pub fn LinkPath.add_pieces(edit self, pieces: [Piece]) fails Problem {
  var plain = "", written = ""
  for piece in pieces {
    kept = if piece.is_supplied { kept_in_segment } else { kept_in_template }
    plain.add(piece.plain)
    written.add_percent_encoded(piece.plain, kept)
  }

  check_segment(plain)
  @push(written)
}

// Ends the path with a slash, unless it has one.
pub fn LinkPath.add_slash(edit self) { @push("") }

// A slash at the end of the path becomes the one before the new segment.
fn LinkPath.push(edit self, take segment: Text) {
  last = @segments.size - 1
  if @segments[last].is_empty() { @segments[last] = segment } else { @segments.push(segment) }
}

// Refuses what encoding can't make safe. An empty segment would name the folder that it's in, and
// browsers read %2E as a dot.
pub fn check_segment(plain: Str) fails Problem {
  if plain.is_empty() { fail :empty_segment }
  if plain == "." or has_parent_step(plain) { fail :dot_segment }
}

// Whether `..` is a whole part of the text. Some proxies decode a path before they resolve it, and
// some servers then split it at a backslash or cut it at a semicolon, so `a/../..` and `..;a` would
// climb even though they're encoded.
fn has_parent_step(plain: [u8]) -> Bool {
  for at in 1..plain.size {
    if plain[at - 1] == '.'
        and plain[at] == '.'
        and is_edge(plain, at - 2)
        and is_edge(plain, at + 1) {
      return true
    }
  }

  false
}

fn is_edge(plain: [u8], at: Int) -> Bool { plain.get(at) is none | some('/' | '\\' | ';') }

pub fn LinkPath.text(self) -> Text { "/" + @segments.join("/") }

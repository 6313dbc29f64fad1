// This package's own rules for a path's segments, written from README.md. The claims use these
// definitions, and the code doesn't.
import url
import ../components/path { Piece }
import ./reader {
  Components, decoded, is_dot_segment, is_undivided, pchar, segments_of, split, unreserved,
}

// Whether a server could go up a folder, if it decodes a segment and then splits it at slashes,
// backslashes and semicolons.
pub spec fn climbs(plain: [u8]) -> Bool { plain.split_where(c => c is '/' | '\\' | ';').has("..") }

// Whether a segment that decodes to this text names something inside its folder.
pub spec fn stays_inside(plain: [u8]) -> Bool { plain != "" and plain != "." and not climbs(plain) }

pub spec fn is_segment(written: [u8]) -> Bool {
  is_undivided(written) and not is_dot_segment(written)
}

// Whether the segment decodes to the text, and has nothing that a server would take for syntax.
pub spec fn is_data(written: [u8], plain: [u8]) -> Bool {
  url.is_safe_component(written) and decoded(written) == plain
}

// The segments that stay when another is appended.
pub spec fn without_slash(segments: [[u8]]) -> [[u8]] {
  if segments.last() is some(last) and last.size == 0 {
    segments[..segments.size - 1]
  } else {
    segments
  }
}

pub spec fn plain_of(pieces: [Piece]) -> [u8] { pieces.flat_map(piece => piece.plain.bytes) }

// A template's own punctuation is written as it is, and none of a value's is.
pub spec fn spelling_of(pieces: [Piece]) -> [u8] {
  pieces.flat_map(
    piece => piece.plain.bytes.percent_encoded(
      if piece.is_supplied { unreserved } else { pchar },
      false,
    )
  )
}

pub spec fn differs_only_in_path(before: [u8], after: [u8]) -> Bool {
  split(after) == Components { ..split(before), path: split(after).path }
}

// `after` has the segments of `before`, and then so many more.
pub spec fn adds_segments(before: [u8], after: [u8], count: Int) -> Bool {
  kept = without_slash(segments_of(before))
  differs_only_in_path(before, after)
    and kept.is_prefix_of(segments_of(after))
    and segments_of(after).size == kept.size + count
}

pub spec fn added_segments(before: [u8], after: [u8]) -> [[u8]] {
  segments_of(after)[min(without_slash(segments_of(before)).size, segments_of(after).size)..]
}

// The decoded segments that a link keeps when more are appended.
pub spec fn kept_plains(address: [u8]) -> [[u8]] {
  without_slash(segments_of(address)).map(segment => decoded(segment))
}

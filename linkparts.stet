// Builds URLs from their parts, and encodes each part by its own rules.

pub module

must only panic explicitly

import url
import ./components/origin { Origin }
import ./components/path { LinkPath }
import ./components/problem
import ./components/query { Query }

pub type Problem = problem.Problem

// An absolute URL. Two links are equal if their texts are.
pub type Link { origin: Origin, path: LinkPath, query: Query, anchor: Text? }

pub Link is Equal

// Reads an absolute URL, to use as a base or as a page. It drops a default port, resolves `.` and
// `..`, and encodes what a URL can't hold, such as a space. Escapes are kept as they're written.
//
// Careful: this trusts its text to say where the link leads, so don't put outside data in it.
pub fn Link.parse(address: Str) -> Link fails Problem {
  repaired = url.repair(address) else fail :malformed_address
  parts = url.parse(repaired) else fail :malformed_address
  Link {
    origin: Origin.from_parts(parts),
    path: LinkPath.parse(parts.path),
    query: Query.parse(parts.query),
    anchor: parts.fragment,
  }
}

// Appends one segment to the path. It may be text, a number, a date, an id or anything else that
// prints. Every character but letters, digits and `-._~` is encoded, slashes included.
//
// Fails if the segment is empty or `.`, or has `..` as a whole part, as `../a` does.
pub fn Link.segment(take self, value: any Shown) -> Link fails Problem {
  @path.add_segment("{value}")
  self
}

// Appends each value as `segment` does, as for the names in a file's path.
pub fn Link.segments(take self, values: [any Shown]) -> Link fails Problem {
  for value in values { @path.add_segment("{value}") }
  self
}

// Ends the path with a slash, unless it has one.
pub fn Link.trailing_slash(take self) -> Link {
  @path.add_slash()
  self
}

pub Link is Shown {
  // Returns the absolute URL.
  fn text(self) -> Text {
    @origin.text() + @path.text() + @query.text() + @fragment_text()
  }
}

fn Link.fragment_text(self) -> Text {
  if @anchor is some(anchor) { "#" + anchor } else { "" }
}

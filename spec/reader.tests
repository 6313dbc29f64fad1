// The proofs are only as good as the reader, so it's compared with the standard library's. That one
// also repairs its input and puts it in lowercase, so these pages and pieces need neither.

table Page | address: Str {
  root     | "https://h/"
  deep     | "https://h/a/b/c?q#f"
  blanks   | "https://h//a/"
}

table Piece   | spelling: Str {
  nothing     | ""
  name        | "a"
  dot         | "."
  dots        | ".."
  escaped_dot | "%2e"
  slash       | "/"
  slashes     | "//"
  parent      | "/.."
  query       | "?"
  fragment    | "#"
  scheme      | "x:"
}

fn spelled(pieces: [Piece]) -> Text { pieces.map(piece => piece.spelling).join("") }

fn followed(page: Page, pieces: [Piece]) -> Text? {
  // The library also drops the colon of an empty port, which is no part of resolving.
  spec has_empty_port = (split(spelled(pieces)).authority else []).ends_with(":")

  tested claim if result is some(reached) and split(reached).authority is not none {
    has_empty_port or reached == resolve(page.address, spelled(pieces))
  }

  url.resolve(page.address, spelled(pieces))
}

test "the reader resolves a reference as the standard library does" {
  page = each(Page.all)
  for first in Piece.all {
    for second in Piece.all {
      for third in Piece.all {
        for fourth in Piece.all { _ = followed(page, [first, second, third, fourth]) }
      }
    }
  }
}

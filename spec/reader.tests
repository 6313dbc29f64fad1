// The proofs are only as good as the reader, so it's compared with the standard library's.

fn followed(page: Str, reference: Str) -> Text? {
  // The library also drops the colon of an empty port, which is no part of resolving.
  spec has_empty_port = (split(reference).authority else []).ends_with(":")

  tested claim if result is some(reached)
      and split(reached).authority is not none
      and not has_empty_port {
    reached == resolve(page, reference)
  }

  url.resolve(page, reference)
}

test "the reader resolves a reference as the standard library does" {
  pieces = ["", "a", ".", "..", "%2e", "/", "//", "?", "#", "x:"]
  page = each("https://h/", "https://h/a/b/c?q#f", "https://h//a/")
  for first in pieces {
    for second in pieces {
      for third in pieces {
        for fourth in ["", "a", "/", "/.."] { _ = followed(page, "{first}{second}{third}{fourth}") }
      }
    }
  }
}

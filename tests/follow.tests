import linkparts { Link }
import url

fn followed(page: Str, reference: Str) -> Text { Link.parse(page).follow(reference).text() }

test "a reference takes what it leaves out from its page" {
  (reference, reached) = each(
    ("?page=3", "https://h/v2/issues?page=3"),
    ("", "https://h/v2/issues?page=2"),
    ("#", "https://h/v2/issues?page=2#"),
    ("?", "https://h/v2/issues?"),
    ("users/7", "https://h/v2/users/7"),
    ("/v2/users/7", "https://h/v2/users/7"),
    ("../../../a b", "https://h/a%20b"),
    ("%2e%2e/x", "https://h/x"),
    ("/.//o", "https://h//o"),
    ("./a:b?c:d", "https://h/v2/a:b?c:d"),
    ("//CDN.example:443", "https://cdn.example/"),
    ("HTTP://O:80/a/../b", "http://o/b"),
  )

  expect followed("https://h/v2/issues?page=2#top", reference) == reached
}

test "the page's user is kept only with its host" {
  expect followed("https://u:p@h/a", "/b") == "https://u:p@h/b"
  expect followed("https://u:p@h/a", "//o/b") == "https://o/b"
  expect followed("https://u:p@h/a", "//h/b") == "https://h/b"
}

test "a reference is repaired as a base is" {
  expect followed("https://h/a/b", " Zürich 50%?q=a b%#c#d\r\n")
    == "https://h/a/Z%C3%BCrich%2050%25?q=a%20b%#c%23d"

  expect followed("https://h/a?q#f", " \t") == "https://h/a?q"
  expect followed("https://h/a", " //o") == "https://o/"
}

test "a reference is refused as a base is" {
  page = Link.parse("https://h/v2/issues")
  expect page.follow("mailto:a@b.example") fails :missing_host
  expect page.follow("file:///a") fails :refused_scheme("file")

  reference = each("https:x", "///evil.example", `/\evil.example`, "a\tb", "1:2", "//", "//127.1")
  expect page.follow(reference) fails :malformed_address
}

test "climbing out of a bad segment doesn't hide it" {
  expect followed("https://h/", each("a\tb/../c", `a\b/../c`)) fails :malformed_address
}

test "three slashes are refused under any scheme" {
  expect followed("app://h/", each("///evil.example", " ////a")) fails :missing_host
}

test "a reference is judged under the page's scheme" {
  expect followed("ipfs://QmHash/a/b", "c") == "ipfs://QmHash/a/c"
  expect followed("ipfs://QmHash/a", "//QmOther:443") == "ipfs://QmOther:443/"
  expect followed("app://h/", "//web.1/a") == "app://web.1/a"
  expect followed("app://h/", `/\a`) == "app://h/%5Ca"
}

test "every short reference leads where the standard library says" {
  page = each("https://h/", "https://u@h:8/a/b/c?q#f", "https://h//a/")
  pieces = ["", "a", ".", "..", "%2e", "/", "//", "?", "#", "x:", "@", "ü"]
  pairs = pieces.flat_map(first => pieces.map(second => first + second))
  for start in pairs {
    for end in pairs {
      reached = some(Link.parse(page).follow(start + end)) catch _ { none }
      expect reached == (some(Link.parse(url.resolve(page, start + end) else "")) catch _ { none })
    }
  }
}

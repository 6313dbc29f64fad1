import linkparts { Link }
import time
import url

fn api() -> Link { Link.parse("https://api.test/v1") }

type Shelf = fiction | poetry

test "a segment is anything that prints" {
  day = time.Date.of(2027, 1, 6) else panic("that's a date")
  link = api().segment("books").segment(Shelf.poetry).segment(day).segment(-42).segment(u8(7))
  expect link.text() == "https://api.test/v1/books/poetry/2027-01-06/-42/7"
}

test "a base's last slash makes no difference, and its query and fragment stay" {
  base = Link.parse("https://h/v1" + each("", "/") + "?key=1#top")
  expect base.segment("a").text() == "https://h/v1/a?key=1#top"
  expect Link.parse("https://h").segment("a").text() == "https://h/a"
}

test "a base can be used again" {
  base = api()
  expect base.segment("a").text() == "https://api.test/v1/a"
  expect base.segments(["b", "c/d"]).text() == "https://api.test/v1/b/c%2Fd"
  expect base == api()
}

test "the names for segments may be an array, a List or a slice" {
  array = [3, 1]
  names = "docs/faq.html".split('/').list()
  expect api().segments(array).text() == "https://api.test/v1/3/1"
  expect api().segments(names).text() == "https://api.test/v1/docs/faq.html"
  expect api().segments(names[1..]).text() == "https://api.test/v1/faq.html"
}

test "a trailing slash is added once" {
  expect api().trailing_slash().trailing_slash().text() == "https://api.test/v1/"
  expect Link.parse("https://h").trailing_slash().text() == "https://h/"
}

test "delimiters in a segment are data" {
  (plain, written) = each(
    ("a/b", "a%2Fb"),
    ("//evil.test", "%2F%2Fevil.test"),
    (`\evil.test`, "%5Cevil.test"),
    ("https://evil.test", "https%3A%2F%2Fevil.test"),
    ("@evil.test", "%40evil.test"),
    ("a?b#c", "a%3Fb%23c"),
    ("..?x", "..%3Fx"),
    ("..#x", "..%23x"),
    ("/", "%2F"),
    ("./", ".%2F"),
    (";x", "%3Bx"),
    (".;x", ".%3Bx"),
    ("%2e%2e", "%252e%252e"),
    ("a b+c;d", "a%20b%2Bc%3Bd"),
    (".\t.", ".%09."),
    ("é", "%C3%A9"),
    ("...", "..."),
    ("a..b/..c", "a..b%2F..c"),
    (".well-known", ".well-known"),
  )

  expect Link.parse("https://h").segment(plain).text() == "https://h/{written}"
}

test "a segment that could leave its folder is refused" {
  plain = each(".", "..", "../a", "a/..", "a/../../b", `..\a`, `a\..`, "..;a")
  expect api().segment(plain) fails :dot_segment
  expect api().segments(["a", plain]) fails :dot_segment
  expect api().segment("") fails :empty_segment
}

type Piece = dot | slash | backslash | semicolon | escaped_dot | other(Text)

fn spelled(piece: Piece) -> Text {
  match piece {
    :dot => "."
    :slash => "/"
    :backslash => `\`
    :semicolon => ";"
    :escaped_dot => "%2e"
    :other(text) => text
  }
}

test "a parser finds the same host, and one more segment that decodes to the value" (
  pieces: List<Piece>,
) {
  plain = pieces.map(spelled).join("")
  if plain is "" | "." or plain.split_in(ascii_set(`/\;`)).has("..") {
    expect api().segment(plain) fails _
    return
  }

  followed =
    url.resolve("https://elsewhere.test/", api().segment(plain).text()) else panic("invalid")
  written = followed.strip_prefix("https://api.test/v1/") else panic("it left the base")
  expect written.bytes.find_in(ascii_set(`/\?#;`)) is none
  expect written.percent_decode() == plain
}

test "segments does what segment does to each name" (names: List<List<Piece>>) {
  plains = names.map(pieces => pieces.map(spelled).join(""))
  var link = api()
  for plain in plains {
    link = link.segment(plain) catch problem {
      expect api().segments(plains) fails problem
      return
    }
  }

  expect api().segments(plains) == link
}

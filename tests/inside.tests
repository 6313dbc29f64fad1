import linkparts { Link }
import url

fn is_inside(address: Str, base: Str) -> Bool { Link.parse(address).is_inside(Link.parse(base)) }

fn issues() -> Link { Link.parse("https://h/v2/issues") }

test "a reference that stays inside the base is followed" {
  base = Link.parse(each("https://h/v2/", "https://h/v2", "https://ann@h/%762?q#f"))
  (reference, reached) = each(
    ("users/7", "https://h/v2/users/7"),
    ("/v2", "https://h/v2"),
    ("/v%32/a%2Fb", "https://h/v%32/a%2Fb"),
    ("HTTPS://H:443/v2/x?next=../..", "https://h/v2/x?next=../.."),
    ("../v2//...#/../..", "https://h/v2//...#/../.."),
    ("%252e%252e/%FF", "https://h/v2/%252e%252e/%FF"),
  )

  expect issues().follow_inside(reference, base).text() == reached
}

test "a reference that leaves the base is refused" {
  base = Link.parse(each("https://h/v2/", "https://h/v2"))
  reference = each(
    "..",
    "/v20",
    "/V2",
    "//h//v2",
    "/v2%2Fx",
    "..%2Fadmin",
    "a/b%5C%2E.%5C..",
    "..;/admin",
    "%FF%2F..",
    "http://h/v2/x",
    "//h:8443/v2/x",
    "//h./v2/x",
    "//h@evil.example/v2/x",
    "//ann@h/v2/x",
    "//@h/v2/x",
  )

  expect issues().follow_inside(reference, base) fails :outside_base
}

test "a link that's inside has the base's user or none" {
  expect is_inside("https://h/v2/x", "https://ann@h/v2")
  expect is_inside("https://ann:pw@h/v2/x", "https://ann:pw@h/v2")
  expect not is_inside(each("https://bo@h/v2", "https://ann:pw@h/v2"), "https://ann@h/v2")
}

test "a followed link has to be inside the base, but its page needn't be" {
  (page, base) = (Link.parse("https://h/v1/a"), Link.parse("https://h/v2"))
  expect page.follow_inside("../v2/a", base).text() == "https://h/v2/a"
  expect page.follow_inside(each("", "#top", "?page=2"), base) fails :outside_base
}

test "a base's own segments are compared as bytes, and are trusted" {
  expect is_inside("https://h/%ff/..;/x", "https://h/%FF/..;")
  expect not is_inside("https://h/%FE/x", "https://h/%FF")
  expect not is_inside("https://h/a%20b", "https://h/a+b")
  expect not is_inside("https://h/v2/x", "https://h/v2//")
}

// The path that a careless server reaches. It decodes first, takes a backslash for a slash, and
// drops what follows a semicolon in a segment.
fn reached_carelessly(path: Str) -> Text {
  steps = path.percent_decode_lenient().utf8_lossy().replace(`\`, "/")
  url.remove_dot_segments(steps.split('/').map(step => Text(step.cut(';').0)).join("/"), false)
}

test "even a careless server stays inside the base, whatever the reference" {
  base = Link.parse("https://h/v2/")
  pieces = ["", "v2", "h", ".", "..", "%2e", "/", "//", "%2F", "%5C", ";", "@", "?", "http:"]
  pairs = pieces.flat_map(first => pieces.map(second => first + second))
  for start in pairs {
    for end in pairs {
      address = issues().follow_inside(start + end, base).text() catch _ { continue }
      parts = url.parse(address) else panic("a link is a URL")
      expect address.starts_with("https://h/")
      expect (reached_carelessly(parts.path) + "/").starts_with("/v2/")
    }
  }
}

test "whatever is appended to a base is inside it" (path: Text, names: List<Text>) {
  base = Link.parse("https://ann@h/{path}") catch _ { return }
  link = base.segments(names) catch _ { return }
  expect link.is_inside(base)
  expect base.follow_inside(link.relative_to(base), base) == link
}

// A link that a page shows mustn't run a script, so some schemes are refused.
import linkparts { Link }
import ./helpers { at, refusal }

test "a refused scheme has a problem of its own, with or without a host" {
  (address, scheme) = each(
    ("javascript://h/%0Aalert(1)", "javascript"),
    (" JavaScript://h/x", "javascript"),
    ("javascript:alert(1)", "javascript"),
    ("vbscript://h/x", "vbscript"),
    ("data://h/x", "data"),
    ("data:text/plain,a", "data"),
    ("FILE://h/a", "file"),
    ("file:///a", "file"),
    (`file:///C:\a`, "file"),
  )

  expect refusal(() => at("").follow(address)) == "the scheme {scheme} is refused"
  expect refusal(() => at("").follow_inside(address, at(""))) == "the scheme {scheme} is refused"
  expect refusal(() => Link.parse(address)) == "the scheme {scheme} is refused"
}

test "the problem holds the refused scheme, in lowercase" {
  expect Link.parse(each("file:///a", "FILE://h/a")) fails :refused_scheme("file")
}

test "a scheme is refused in any letter case, and the problem repeats nothing of the rest" (
  capitals: u16,
  rest: Text,
) {
  scheme = each("javascript", "vbscript", "data", "file")
  var address = ""
  for at, c in scheme.bytes {
    address.push(if (capitals >> at) & 1 == 1 { c.upper_ascii() } else { c })
  }

  address.add(each(":", "://h/") + rest)
  expect refusal(() => Link.parse(address)) == "the scheme {scheme} is refused"
  expect refusal(() => at("").follow(address)) == "the scheme {scheme} is refused"
}

test "an address that only seems to have a refused scheme isn't refused for it" {
  (reference, reached) = each(
    ("database://h/a", "database://h/a"),
    ("app://h/a", "app://h/a"),
    ("./javascript:x", "https://h/javascript:x"),
    ("?u=javascript://h/", "https://h/?u=javascript://h/"),
    ("data", "https://h/data"),
  )

  expect at("").follow(reference).text() == reached
  expect Link.parse(each("mailto:a@b.example", "data")) fails :missing_host
  expect at("").follow("mailto:a@b.example") fails :missing_host
}

// A browser would drop these characters, and then find the scheme.
test "a control character can't hide a scheme" {
  address = each("java\tscript://h/x", "javascript\n://h/x", "\u{1}javascript://h/x")
  expect Link.parse(address) fails :malformed_address
  expect at("").follow(address) fails :malformed_address
}

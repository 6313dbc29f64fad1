import linkparts { Link }

fn reread(address: Str) -> Text { Link.parse(address).text() }

test "a default port is dropped, and any other is kept" {
  expect reread("http://example.com:80/a") == "http://example.com/a"
  expect reread("https://example.com:443/a") == "https://example.com/a"
  expect reread("ws://example.com:80/") == "ws://example.com/"
  expect reread("wss://example.com:0443/") == "wss://example.com/"
  expect reread("ftp://example.com:21/") == "ftp://example.com/"
  expect reread("HTTPS://[::1]:443") == "https://[::1]/"
  expect reread("https://example.com:/") == "https://example.com/"
  expect reread("https://example.com:80/") == "https://example.com:80/"
  expect reread("http://example.com:443/") == "http://example.com:443/"
  expect reread("http://example.com:0/") == "http://example.com:0/"
  expect reread("redis://cache:80/0") == "redis://cache:80/0"
}

test "a port is dropped only under its own scheme, whatever comes before it" {
  (scheme, usual) = each(
    ("http", 80),
    ("https", 443),
    ("ws", 80),
    ("wss", 443),
    ("ftp", 21),
    ("httpx", -1),
    ("ssh", -1),
  )

  host = each("h", "h80", "10.0.0.80", "[::80]", "ann@h", "ann:443@[::1]")
  for port in [0, 8, 20, 21, 22, 44, 79, 80, 81, 180, 443, 800, 4430, 8080, 8443, 65535] {
    expected = if port == usual { "{scheme}://{host}/" } else { "{scheme}://{host}:{port}/" }
    expect reread("{scheme}://{host}:{port}") == expected
    expect reread("{scheme.upper_ascii()}://{host}:{port.zero_pad(5)}/") == expected
  }
}

test "only the scheme and a web host are put in lowercase" {
  expect reread("HTTP://Ann:Pw@EXAMPLE.com/A?B=C#D") == "http://Ann:Pw@example.com/A?B=C#D"
  expect reread("IPFS://QmHash/A") == "ipfs://QmHash/A"
}

test "dot segments are resolved, however they're spelled" {
  expect reread("https://h/a/./b/../c") == "https://h/a/c"
  expect reread("https://h/a/b/%2e%2E") == "https://h/a/"
  expect reread("https://h/../../a") == "https://h/a"
  expect reread("https://h/a/..//b") == "https://h//b"
}

table Step     | spelling: Str {
  name         | "a"
  empty        | ""
  escapes      | "%2e%2fB"
  three_dots   | "..."
  stay         | "."
  escaped_stay | "%2E"
  up           | ".."
  escaped_up   | ".%2e"
}

test "a base keeps each segment that no later step climbs out of" (steps: List<Step>) {
  var kept = List<Str>()
  for step in steps {
    match step {
      :stay | :escaped_stay => {}
      :up | :escaped_up => _ = kept.pop()
      else => kept.push(step.spelling)
    }
  }

  if steps.last() is some(:stay | :escaped_stay | :up | :escaped_up) { kept.push("") }

  path = steps.map(step => "/" + step.spelling).join("")
  expect reread("https://h{path}?/..#/..") == "https://h/" + kept.join("/") + "?/..#/.."
}

test "escapes and empty parts are kept as they're written" {
  address =
    "https://h" + each("/a%2fb/%7E/%FF", "//a//", "/?", "/#", "/?a&b=&&c=1+2&", "/?a=b=c#?/")
  expect reread(address) == address
}

test "what a URL can't hold is encoded" {
  expect reread(" https://h/Zürich 50%?q=a b#c#d\n")
    == "https://h/Z%C3%BCrich%2050%25?q=a%20b#c%23d"
}

test "an address needs a scheme and a host" {
  address = each("", "/a", "example.com/a", "//h/a", "mailto:a@b.c", "x://")
  expect Link.parse(address) fails :missing_host
}

test "an address that parsers would disagree about is refused" {
  address = each(
    "https:///a",
    "https://a b/",
    `https://good\@evil/`,
    "https://h:65536/",
    "https://127.1/",
    "https://h/a\r\nb",
    "https://münchen.de/",
  )

  expect Link.parse(address) fails :malformed_address
}

test "links are equal if their texts are, and print as them" {
  link = Link.parse("https://EXAMPLE.com:443")
  expect link == Link.parse("https://example.com/")
  expect link != Link.parse("https://example.com/?")
  expect "{link}" == "https://example.com/"
}

test "a printed link shows its password and its tokens" {
  link = Link.parse("https://ann:pw@h/?token=S")
  expect "{link}" == "https://ann:pw@h/?token=S"
}

test "a link's text parses to the same link" (rest: Text) {
  link = Link.parse(each("https://", "https://h/", "app://h/?") + rest) catch _ { return }
  expect Link.parse(link.text()) == link
}

import linkparts { Link, Pair }

const sample = "https://h:8443/a+b/tea%2Fcake/%2541/?q=a+b%2B&flag&&e=&p=100%#"

test "a link has a scheme, a host and maybe a port" {
  (address, scheme, host, port) = each(
    (sample, "https", "h", some(8443)),
    ("https://h:443", "https", "h", none),
    ("HTTP://ann:80@H:0443", "http", "h", some(443)),
    ("https://ann:8@h", "https", "h", none),
    ("https://[::80]", "https", "[::80]", none),
    ("https://[::1]:0", "https", "[::1]", some(0)),
    ("ipfs://QmHash:443", "ipfs", "QmHash", some(443)),
  )

  link = Link.parse(address)
  expect link.scheme() == scheme and link.host() == host
  expect link.port().map(number => Int(number)) == port
}

test "the segments, the pairs and the fragment are decoded once" {
  link = Link.parse(sample)
  expect link.read_segments() == ["a+b", "tea/cake", "%41", ""]
  expect link.read_pairs() == [
    Pair { key: "q", value: "a b+" },
    Pair { key: "flag", value: none },
    Pair { key: "e", value: "" },
    Pair { key: "p", value: "100%" },
  ]

  expect link.read_fragment() == ""
  expect Link.parse("https://h/#a+b%2541%").read_fragment() == "a+b%41%"
}

test "the root has one empty segment, no pairs and no fragment" {
  link = Link.parse(each("https://h:443", "https://h/?", "https://h/?&&"))
  expect link.read_segments() == [""]
  expect link.read_pairs().is_empty()
  expect link.read_fragment() is none
}

test "a pair is cut at its first plain equals sign, and its key may be empty" {
  expect Link.parse("https://h/?a+%3D=b=c;d%26&=").read_pairs()
    == [Pair { key: "a =", value: "b=c;d&" }, Pair { key: "", value: "" }]
}

test "a part that isn't UTF-8 is refused, and the others can still be read" {
  bad_query = Link.parse("https://h/a?" + each("x=%FF&y=1", "%C3=1") + "#f")
  expect bad_query.read_pairs() fails :not_utf8
  expect bad_query.read_segments() == ["a"] and bad_query.read_fragment() == "f"

  bad_ends = Link.parse("https://h/%C3/%BC?y#%ED%A0%80")
  expect bad_ends.read_segments() fails :not_utf8
  expect bad_ends.read_fragment() fails :not_utf8
  expect bad_ends.read_pairs() == [Pair { key: "y", value: none }]
}

test "the parts that are put in are read back" (
  names: List<Text>,
  pairs: List<(Text, Text)>,
  fragment: Text,
) {
  var link = Link.parse("https://h/v2").fragment(fragment), segments: List<Text> = ["v2"]
  for name in names {
    link = link.segment(name) catch _ { continue }
    segments.push(name)
  }

  named = pairs.filter(((key, _)) => not key.is_empty())
  for (key, value) in named { link = link.add(key, value) }

  received = Link.parse(link.text())
  expect received.read_segments() == segments
  expect received.read_pairs() == named.map(((key, value)) => Pair { key, value })
  expect received.read_fragment() == fragment
}

import linkparts { Link, ListStyle }
import ./helpers { at }

test "sorting changes only the query, and sorting again changes nothing" {
  link = Link.parse("https://u@h:8443/v2/issues/?state=open&page=2&labels=bug#top").sort_query()
  expect link.text() == "https://u@h:8443/v2/issues/?labels=bug&page=2&state=open#top"
  expect link.sort_query() == link
}

test "a link that was built and one that was followed are equal once they're sorted" {
  built = at("issues").set("state", "open").set("page", 2)
  followed = built.follow("?page=2&state=open")
  expect built != followed
  expect built.sort_query() == followed.sort_query()
  expect built.sort_query().text() == "https://h/issues?page=2&state=open"
}

test "keys are compared byte by byte, and one comes before any that it begins" {
  expect at("?b=1&a2=1&a10=1&a-b=1&a=1&B=1").sort_query() == at("?B=1&a=1&a-b=1&a10=1&a2=1&b=1")
  expect at("?a%00=1&a=2").sort_query() == at("?a=2&a%00=1")
}

test "keys are compared after decoding once, and pairs keep their spelling" {
  expect at("?%7A=1&a%2Bb=2&a+c=%2f&a!=3&y=4").sort_query().text()
    == "https://h/?a+c=%2f&a!=3&a%2Bb=2&y=4&%7A=1"

  expect at("?a=1&%257A=2").sort_query() == at("?%257A=2&a=1")
}

test "a key or a value needn't be UTF-8 to be sorted" {
  expect at("?%FF=1&%C3%A9=2&z=%FF&p=100%").sort_query().text()
    == "https://h/?p=100%&z=%FF&%C3%A9=2&%FF=1"
}

test "sorting drops the blanks, and the ? if no pair is left" {
  expect at("?flag&&e=&=x&").sort_query().text() == "https://h/?=x&e=&flag"
  expect at("a?&#top").sort_query().text() == "https://h/a#top"
  expect at(each("a?", "a")).sort_query() == at("a")
  expect at("?&=&").sort_query() == at("?=")
}

test "a field is sorted by its full key" {
  expect at("?sort=age&page%5Bsize%5D=5&page[number]=2").sort_query().text()
    == "https://h/?page[number]=2&page%5Bsize%5D=5&sort=age"
}

test "sorting reorders a name's fields" {
  expect at("?s[name]=asc&s[age]=desc").sort_query().text() == "https://h/?s[age]=desc&s[name]=asc"
}

test "indexes are sorted as text, and their list is still read in order" {
  link = at("?t[1]=a&t[2]=b&t[10]=c").sort_query()
  expect link.text() == "https://h/?t[10]=c&t[1]=a&t[2]=b"
  expect link.read_list("t", :indexed) == ["a", "b", "c"]
}

test "what's set or added after sorting goes where it would on any link" {
  link = at("?c=3&b=2").sort_query()
  expect link == at("?b=2&c=3")
  expect link.set("a", 1) == at("?b=2&c=3&a=1")
  expect link.add("b", 1) == at("?b=2&c=3&b=1")
}

test "a repeated key's pairs keep their order, however they're spelled" {
  expect at("?sort=name&page=2&sort=age").sort_query() == at("?page=2&sort=name&sort=age")
  expect at("?t=b&t=&a&%74=a&t").sort_query() == at("?a&t=b&t=&%74=a&t")

  link = at(each("?t=a&%74=a", "?%74=a&t=a"))
  expect link.sort_query() == link
}

test "a long list is read back after sorting, in every style" {
  (texts, style) = (List.filled_by(1100, index => "{1100 - index}"), each(ListStyle.all))
  expect at("?z").set("t", texts, style).set("a", 1).sort_query().read_list("t", style) == texts
}

// Each key's rank in the sorted order is worked out by hand. Two spellings of a key share one.
table Spelling  | text: Str | rank: Int {
  empty         | ""        | 0
  capital       | "B"       | 1
  plain         | "a"       | 2
  escaped       | "%61"     | 2
  plus          | "a+b"     | 3
  space         | "a%20b"   | 3
  escaped_plus  | "a%2Bb"   | 4
  field         | "a[b]"    | 5
  escaped_field | "a%5bb]"  | 5
  not_utf8      | "%FE"     | 6
  highest       | "%FF"     | 7
}

data Entry { key: Spelling, value: u8? }

fn Entry.text(self) -> Text {
  if @value is some(value) { "{@key.text}={value}" } else { @key.text }
}

test "sorting gathers each key's pairs in turn" (entries: List<Entry>) {
  var gathered = List<Text>()
  for rank in 0..=Spelling.highest.rank {
    for entry in entries {
      if entry.key.rank == rank and entry.text() != "" { gathered.push(entry.text()) }
    }
  }

  link = at("?" + entries.map(entry => entry.text()).join("&"))
  expect link.sort_query() == at(if gathered.is_empty() { "" } else { "?" + gathered.join("&") })
}

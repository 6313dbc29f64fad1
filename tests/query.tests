import linkparts { Link, Value }
import url
import ./helpers { at, params_in }

test "a value may be text, a number or a Bool" {
  link = at("").set("q", "tea").set("page", 2).set("all", true).set("near", -1.5).set("id", u64(9))
  expect link == at("?q=tea&page=2&all=true&near=-1.5&id=9")
}

test "empty, bare and absent values are three different things" {
  nothing: Text? = none
  expect at("").set("a", "") == at("?a=")
  expect at("").set("a", Value.flag) == at("?a")
  expect at("").set("a", nothing) == at("")
  expect at("?a=1").set("a", nothing) == at("")
  expect at("?a=1").add("a", nothing) == at("?a=1")
  expect at("").set("a", "7".to_int()) == at("?a=7")
}

test "repeated keys keep their order, and set keeps a name's place" {
  link = at("?b=2").add("a", 9).add("b", 1).add("c", 0).add("a", 3).add("b", 2)
  expect link == at("?b=2&a=9&b=1&c=0&a=3&b=2")
  expect link.set("a", 5) == at("?b=2&a=5&b=1&c=0&b=2")
  expect link.without("b") == at("?a=9&c=0&a=3")
  expect link.without_query() == at("")
}

test "a base's keys are found however they're spelled, and its other pairs keep their bytes" {
  link = at("?a+b=1&sig=%2f+%FF%&a%20b=2&%61%20b&a+bc=3").set("a b", 4)
  expect link.text() == "https://h/?a%20b=4&sig=%2f+%FF%&a+bc=3"
}

test "a base that ends in a separator doesn't get another" {
  expect at("?").set("a", 1) == at("?a=1")
  expect at("?b=2&").add("a", 1) == at("?b=2&a=1")
  expect at("?").without("a") == at("?")
}

test "a call that has nothing to change leaves the query's text as it was" {
  link = at(each("", "?", "?a", "?a=1&", "?&a=1&&b"))
  expect link.without("x") == link
  expect link.set("x", Value.absent) == link
  expect link.add("a", Value.absent) == link
}

test "removing a name drops the query's blanks, and the ? if no pair is left" {
  (before, name, after) = each(
    ("list?page=2&", "page", "list"),
    ("list?&page=2", "page", "list"),
    ("list?page=2&#top", "page", "list#top"),
    ("list?=&page=2&", "page", "list?="),
    ("list?a=1&&b", "b", "list?a=1"),
    ("list?a=1&&b", "a", "list?b"),
  )

  expect at(before).without(name) == at(after)
  expect at(before).set(name, Value.absent) == at(after)
}

test "replacing a name drops the query's blanks, and the other pairs keep their spelling" {
  expect at("list?&page=2&&q=a+b&").set("page", 3) == at("list?page=3&q=a+b")
}

test "blanks stay if the name isn't found, and when a value is added" {
  link = at(each("list?a=1&&b", "list?"))
  expect link.without("x") == link
  expect at("list?a&&b&").set("c", 1) == at("list?a&&b&c=1")
  expect at("list?a&&b&").add("c", 1) == at("list?a&&b&c=1")
  expect at("list?a&&b&").add("a", 1) == at("list?a&&b&a=1")
}

test "removing the empty name removes the blanks, and the pairs that have no name" {
  expect at("?=x&[0]=1&a&&b").without("").text() == "https://h/?a&b"
  expect at("?").without("").text() == "https://h/"
}

test "a value needs a name" {
  expect at("").set("", 1) fails :empty_name
  expect at("").add("", Value.flag) fails :empty_name
}

test "each component is encoded by its own rules" {
  plain = "a /?:@&=+,;#'%"
  expect at("").segment(plain).text() == "https://h/a%20%2F%3F%3A%40%26%3D%2B%2C%3B%23%27%25"
  expect at("").set("k", plain).text() == "https://h/?k=a%20/?:@%26%3D%2B%2C%3B%23%27%25"
  expect at("").fragment(plain).text() == "https://h/#a%20/?:@&=+,;%23%27%25"
}

test "an empty fragment isn't an absent one" {
  expect at("#a").fragment("") == at("#")
  expect at("?q#a").without_fragment() == at("?q")
}

test "a parser reads back any name, value and fragment" (name: Text, value: Text, anchor: Text) {
  if name.is_empty() { return }

  text = at("").fragment(anchor).set(name, value).text()
  parts = url.parse(text) else panic("invalid")
  expect url.parse_query(parts.query else "") == [url.Param { name, value }]
  expect parts.fragment?.percent_decode() == anchor
}

// With so few names, steps often use the same one.
table Name | plain: Str {
  a        | "a"
  ab       | "ab"
  spaced   | "a b"
  tricky   | "a=&"
}

type Step = add(Name, Text?) | set(Name, Text?) | without(Name)

fn model_set(params: [url.Param], name: Str, value: Text?) -> List<url.Param> {
  var result = List<url.Param>(), unplaced = value
  for param in params {
    if param.name != name {
      result.push(param)
    } else if unplaced.take() is some(text) {
      result.push(url.Param { name, value: text })
    }
  }

  if unplaced is some(text) { result.push(url.Param { name, value: text }) }
  result
}

test "a query behaves like a plain list of names and values" (steps: List<Step>) {
  var link = at(""), model = List<url.Param>()
  for step in steps {
    match step {
      :add(name, value) => {
        link = link.add(name.plain, value)
        if value is some(text) { model.push(url.Param { name: name.plain, value: text }) }
      }
      :set(name, value) => {
        link = link.set(name.plain, value)
        model = model_set(model, name.plain, value)
      }
      :without(name) => {
        link = link.without(name.plain)
        model = model_set(model, name.plain, none)
      }
    }

    expect params_in(link) == model
    expect link.text().has('?') != model.is_empty()
  }
}

table Piece | spelling: Str | is_for_a: Bool {
  blank     | ""            | false
  plain     | "a=1"         | true
  field     | "%61[x]"      | true
  other     | "ab=+"        | false
  nameless  | "="           | false
}

fn with_query(pairs: [Str]) -> Link {
  at(if pairs.is_empty() { "#top" } else { "?{pairs.join("&")}#top" })
}

test "a query loses its blanks just if a name's pairs are replaced or removed" (
  pieces: List<Piece>,
) {
  given = pieces.map(piece => piece.spelling)
  link = with_query(given)

  // A blank at the end is the separator for a new pair.
  added =
    with_query((if given.last() == "" { given[..given.size - 1] } else { given[..] }) + ["a=2"])
  expect link.add("a", 2) == added

  first = pieces.find_where(piece => piece.is_for_a) else {
    expect link.without("a") == link and link.set("a", 2) == added
    return
  }

  before = given[..first].filter(pair => pair != "")
  after = pieces[first..]
    .filter(piece => not piece.is_for_a and piece != :blank)
    .map(piece => piece.spelling)
  expect link.without("a") == with_query(before + after)
  expect link.set("a", 2) == with_query(before + ["a=2"] + after)
}

import linkparts { Link, Template }

fn api() -> Link { Link.parse("https://h/v1") }

fn path_of(template: Template) -> Text { api().append(template).text().trim_prefix("https://h") }

test "slots are filled by name, in any order, and may share a segment" {
  route = Template.parse(`users/{user}/files/{name}.{type}`)
  filled = route.fill("type", "json").fill("user", 7).fill("name", "a/b")
  expect path_of(filled) == "/v1/users/7/files/a%2Fb.json"
}

test "a name may be used twice, and a partly filled template may be used again" {
  route = Template.parse(`{lang}/{page}.{lang}.html`).fill("lang", "de")
  expect path_of(route.fill("page", "a")) == "/v1/de/a.de.html"
  expect path_of(route.fill("page", "b")) == "/v1/de/b.de.html"
}

test "a template stays under the base, and keeps its trailing slash" {
  expect path_of(Template.parse("/a/b/")) == "/v1/a/b/"
  expect path_of(Template.parse("/")) == "/v1/"
  expect path_of(Template.parse("")) == "/v1"
}

test "a template's own punctuation is kept, and a value's is encoded" {
  route = Template.parse(`@{user}/bücher/{book.id}:publish`)
  expect path_of(route.fill("user", "@a").fill("book.id", "7:delete"))
    == "/v1/@%40a/b%C3%BCcher/7%3Adelete:publish"
}

test "a route may use any punctuation that a segment can hold" {
  route = Template.parse(`Users('{id}')/$count`)
  expect path_of(route.fill("id", "o'b")) == "/v1/Users('o%27b')/$count"
  expect path_of(Template.parse("!$&'()*+,;=:@")) == "/v1/!$&'()*+,;=:@"
}

test "a value can't climb out of its slot" {
  route = Template.parse(each(`{a}`, `users/{a}/files`, `x;{a};y`))
  value = each("..", "../x", "x/..", "x/../../y", `..\x`, "..;x")
  expect api().append(route.fill("a", value)) fails :dot_segment
}

test "a value is never read as a slot" {
  route = Template.parse(`{a}/{b}`).fill("a", `{b}`).fill("b", "x")
  expect path_of(route) == "/v1/%7Bb%7D/x"
}

test "each slot has to be filled, once, with something" {
  route = Template.parse(`{a}/{b}.json`)
  expect route.fill("c", 1) fails :unknown_slot("c")
  expect route.fill("a", 1).fill("a", 2) fails :unknown_slot("a")
  expect route.fill("b", "") fails :empty_slot("b")
  expect api().append(route.fill("a", 1)) fails :unfilled_slot("b")
}

test "pieces can't add up to a dot segment" {
  pattern = each(`{a}`, `{a}{a}`, `.{a}`, `{a}.;v=1`)
  expect api().append(Template.parse(pattern).fill("a", ".")) fails :dot_segment
  expect path_of(Template.parse(`{a}.txt`).fill("a", ".")) == "/v1/..txt"
}

test "a template that's more than a path with slots is refused" {
  pattern =
    each(`{`, `}`, `{}`, `{a`, `{a}}`, `{{a}}`, `{a/b}`, `{+a}`, `{.a}`, "a?b", "a#b", "%2e")
  expect Template.parse(pattern) fails :malformed_template
  expect Template.parse(each("a//b", "//evil.test", "//")) fails :empty_segment
  expect Template.parse(each("../a", "a/./b")) fails :dot_segment
}

test "a slot's name has only letters, digits and three marks" {
  for c in u8(0)..128 {
    name = "a{Char(c)}"
    if c is 'a'..='z' | 'A'..='Z' | '0'..='9' | '_' | '-' | '.' {
      expect path_of(Template.parse("\{{name}}").fill(name, 7)) == "/v1/7"
    } else {
      expect Template.parse("\{{name}}") fails :malformed_template
    }
  }
}

test "a slot that's a whole segment is the same as a segment" (value: Text) {
  by_slot = some(api().append(Template.parse(`{a}`).fill("a", value))) catch _ { none }
  by_segment = some(api().segment(value)) catch _ { none }
  expect by_slot == by_segment
}

import linkparts { Link, Record, Value }

fn at(query: Str) -> Link { Link.parse("https://h/?{query}") }

const mixed = "page%5Bsize%5D=5&a=1&%61=2&f&e="

test "one value is a text, a bare name or absent" {
  expect at(mixed).read_value("page[size]") == :text("5")
  expect at(mixed).read_value("f") == :flag
  expect at(mixed).read_value("e") == :text("")
  expect at(mixed).read_value("pag") == :absent
  expect at("a+b=c+d%2B&a%2Bb=e").read_value("a b") == :text("c d+")
}

test "one value is refused if the name has any other pair" {
  name = each("page", "a")
  expect at(mixed).read_value(name) fails :not_one_value(name)
  expect at(each("t=a&t=a", "t&t", "t&t=a", "t=a&t[0]=b", "t[]=a", "t["))
    .read_value("t") fails :not_one_value("t")
}

test "only a name's own pairs have to be UTF-8" {
  link = Link.parse("https://h/a?x=%FF&y=1&%FF")
  expect link.read_value("x") fails :not_utf8
  expect link.read_value("y") == :text("1")
}

test "an empty name can't be read, as it can't be set" {
  expect at("=a").read_value("") fails :empty_name
}

test "a text that's set is read back, and so is a field" (query: Text, name: Text, text: Text) {
  if name.is_empty() { return }

  link = at(query) catch _ { return }
  expect link.set(name, text).read_value(name) == :text(text)
  expect link.set(name, Value.flag).read_value(name) == :flag
  expect link.without(name).read_value(name) == :absent
  expect link.set(name, Record().field("a", text).field("b", 1)).read_value("{name}[a]")
    == :text(text)
}

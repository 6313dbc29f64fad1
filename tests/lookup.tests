import linkparts { Link, ListStyle, Record, Value }
import ./helpers { at }

const mixed = "?page%5Bsize%5D=5&a=1&%61=2&f&e="

test "read_value gives a text, a flag or absent" {
  expect at(mixed).read_value("page[size]") == :text("5")
  expect at(mixed).read_value("f") == :flag
  expect at(mixed).read_value("e") == :text("")
  expect at(mixed).read_value("pag") == :absent
  expect at("?a+b=c+d%2B&a%2Bb=e").read_value("a b") == :text("c d+")
}

test "read_value is refused if the name has any other pair" {
  name = each("page", "a")
  expect at(mixed).read_value(name) fails :not_one_value(name)
  expect at("?" + each("t=a&t=a", "t&t", "t&t=a", "t=a&t[0]=b", "t[]=a", "t["))
    .read_value("t") fails :not_one_value("t")
}

test "only a name's own pairs have to be UTF-8 for it to be read" {
  link = at("a?x=%FF&y=1&%FF")
  expect link.read_value("x") fails :not_utf8
  expect link.read_value("y") == :text("1")
}

test "an empty name can't be read, as it can't be set" {
  expect at("?=a").read_value("") fails :empty_name
}

test "a text that's set is read back, and so is a field" (query: Text, name: Text, text: Text) {
  if name.is_empty() { return }

  link = at("?{query}") catch _ { return }
  expect link.set(name, text).read_value(name) == :text(text)
  expect link.set(name, Value.flag).read_value(name) == :flag
  expect link.without(name).read_value(name) == :absent
  expect link.set(name, Record().field("a", text).field("b", 1)).read_value("{name}[a]")
    == :text(text)
}

test "a list has its name's texts in order, and a bare name adds none" {
  expect at(mixed).read_list("a") == ["1", "2"]
  expect at(mixed).read_list("e") == [""]
  expect at("?t&t[]=a&x&t%5b%5d=b").read_list("t", :brackets) == ["a", "b"]
  expect at("?t[1]=a&t&t").read_list("t", :indexed) == ["a"]

  style = each(ListStyle.all)
  expect at(mixed).read_list("f", style) == []
  expect at(mixed).read_list("pag", style) is none
  expect at("?=a").read_list("", style) fails :empty_name
}

test "each of a name's values is split after it's decoded" {
  expect at("?t=a,b%2Cc&x=1&t=d").read_list("t", :comma) == ["a", "b", "c", "d"]
  expect at("?t=a+b%2Bc").read_list("t", :space) == ["a", "b+c"]
  expect at("?t=a|b,c%7c&t&t=").read_list("t", :pipe) == ["a", "b,c", "", ""]
  expect at("?t=a,b+c%252C").read_list("t") == ["a,b c%2C"]
}

test "indexed items are in numerical order, however large their indexes" {
  expect at("?t[10]=c&t[9]=b&t[0]=a&t[99999999999999999999]=d").read_list("t", :indexed)
    == ["a", "b", "c", "d"]

  huge = "1" + "0".repeat(400)
  expect at("?f[t][{huge}1]=b&f[u]=x&f[t][{huge}0]=a").read_list("f[t]", :indexed) == ["a", "b"]
}

test "a list that repeats an index can't be read" {
  query = each("t[0]=a&t[0]=b", "t[7]=a&t[1]=b&t%5B%37]=a")
  expect at("?{query}").read_list("t", :indexed) fails :repeated_index("t")
}

test "a pair that doesn't fit the style is refused, even beside one that does" {
  (style, fitting) = each(
    (ListStyle.repeat, "t=a"),
    (:comma, "t=a"),
    (:space, "t=a"),
    (:pipe, "t=a"),
    (:brackets, "t[]=a"),
    (:indexed, "t[5]=a"),
  )

  others = ["t[]", "t[0]", "t[01]=a", "t[00]=a", "t[-1]=a", "t[%2B1]=a", "t[١]=a", "t[0][id]=7"]
  for pair in others[..] + ["t=a", "t[]=a", "t[5]=a", "t[=a", "t[0=a", "t[0]x=a", "t[][]=a"] {
    if pair == fitting { continue }

    for query in [Text(pair), "{fitting}&{pair}", "{pair}&{fitting}"] {
      expect at("?{query}").read_list("t", style) fails :not_in_style("t")
    }
  }
}

test "a list can't be read if an item isn't UTF-8" {
  expect at("?t=a,%FF").read_list("t", :comma) fails :not_utf8
  expect at("?t[0]=%FF").read_list("t", :indexed) fails :not_utf8
}

test "indexed items are read as a sort of their numbers gives them" (indexes: List<u64>) {
  link = at("?t" + indexes.map(index => "&t[{index}]={index}").join(""))
  if Set.of(indexes).size < indexes.size {
    expect link.read_list("t", :indexed) fails :repeated_index("t")
  } else {
    expect link.read_list("t", :indexed) == indexes.sorted().map(index => "{index}")
  }
}

test "a list that's set is read back in its style" (
  query: Text,
  name: Text,
  texts: List<Text>,
  style: ListStyle,
) {
  link = at("?{query}").set(name, texts, style) catch _ { return }
  expect link.read_list(name, style) == texts
}

test "a long list is read back in every style" {
  (texts, style) = (List.filled_by(1100, index => "{index}"), each(ListStyle.all))
  expect at("?").set("t", texts, style).read_list("t", style) == texts
}

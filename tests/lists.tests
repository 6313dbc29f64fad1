import linkparts { Link, ListStyle, Value }
import ./helpers { at, decoded, params_in }

test "each style writes a list in its own way" {
  tags = ["b", "", "a&"]
  expect at("").set("t", tags) == at("?t=b&t=&t=a%26")
  expect at("").add("t", tags) == at("?t=b&t=&t=a%26")
  expect at("").set("t", tags, :brackets) == at("?t%5B%5D=b&t%5B%5D=&t%5B%5D=a%26")
  expect at("").set("t", tags, :indexed) == at("?t%5B0%5D=b&t%5B1%5D=&t%5B2%5D=a%26")
  expect at("").set("t", tags, :comma) == at("?t=b,,a%26")
  expect at("").set("t", tags, :space) == at("?t=b%20%20a%26")
  expect at("").set("t", tags, :pipe) == at("?t=b%7C%7Ca%26")
}

test "an empty list differs from an absent one, and from a list of one empty text" {
  style = each(ListStyle.all)
  empty = at("").set("t", List<Text>(), style)
  expect empty == at("?t")
  expect empty != at("").set("t", [""], style)
}

test "set replaces a list, whatever its style was" {
  link = at("?a=1").set("t", [1, 2], each(ListStyle.all)).set("tt", 3)
  expect link.set("t", [4, 5], :comma) == at("?a=1&t=4,5&tt=3")
  expect at("?t[]=1&a=2&t[]=3").without("t") == at("?a=2")
}

test "add writes its own style, even beside another" {
  expect at("?t=a,b").add("t", ["c"]) == at("?t=a,b&t=c")
  expect at("?t=a,b").add("t", ["c", "d"], :comma) == at("?t=a,b&t=c,d")
  expect at("?t[]=a").add("t", ["b"], :indexed) == at("?t[]=a&t%5B0%5D=b")
}

test "an item that would be read as two is refused" {
  (style, item) = each((ListStyle.comma, "a,b"), (ListStyle.space, "a b"), (ListStyle.pipe, "a|b"))
  expect at("").set("t", ["x", item], style) fails :item_has_separator("t")
  expect decoded(at("").set("t", [item])) == "https://h/?t={item}"
}

test "only the indexed style writes nested and missing items" {
  nested: List<List<Int>> = [[1, 2], [], [3]]
  gaps = ["1".to_int(), none, "3".to_int()]
  expect decoded(at("").set("m", nested, :indexed))
    == "https://h/?m[0][0]=1&m[0][1]=2&m[1]&m[2][0]=3"

  expect at("").set("g", gaps, :indexed) == at("?g%5B0%5D=1&g%5B2%5D=3")

  style = each(ListStyle.all.filter(style => style != :indexed))
  expect at("").set("m", nested, style) fails :needs_indexed_style("m")
  expect at("").set("g", gaps, style) fails :needs_indexed_style("g")
  expect at("").set("f", [Value.flag], style) fails :needs_indexed_style("f")
}

table separator(style: ListStyle) -> Str? {
  :comma                           => ","
  :space                           => " "
  :pipe                            => "|"
  :repeat or :brackets or :indexed => none
}

test "a server reads back the same items in the same order" (items: List<Text>, style: ListStyle) {
  if items.is_empty() { return }
  if separator(style) is some(mark) and items.any(item => item.contains(mark)) {
    expect at("").add("t", items, style) fails :item_has_separator("t")
    return
  }

  params = params_in(at("").add("t", items, style))
  if separator(style) is some(mark) {
    expect params.size == 1 and params[0].value.split_text(mark).map(item => Text(item)) == items
  } else {
    expect params.map(param => param.value) == items
  }
}

import linkparts { Link, ListStyle, QueryValue, Record, Value }
import ./helpers { at, decoded }

test "records nest, and their lists take the style of the call" {
  owner = Record().field("name", "Ann").field("id", 7)
  filter = Record().field("owner", owner).field("tags", ["a", "b"])
  expect decoded(at("").set("f", filter, :comma))
    == "https://h/?f[owner][name]=Ann&f[owner][id]=7&f[tags]=a,b"
  expect at("").set("f", Record().field("a&b", "c=d")) == at("?f%5Ba%26b%5D=c%3Dd")
}

test "a list keeps the call's style at any depth" {
  row = Record().field("tags", ["a", "b"])
  expect decoded(at("").set("r", [row], :indexed)) == "https://h/?r[0][tags][0]=a&r[0][tags][1]=b"

  (style, query) = each(
    (ListStyle.repeat, "f[in][tags]=a&f[in][tags]=b"),
    (ListStyle.brackets, "f[in][tags][]=a&f[in][tags][]=b"),
    (ListStyle.indexed, "f[in][tags][0]=a&f[in][tags][1]=b"),
    (ListStyle.comma, "f[in][tags]=a,b"),
    (ListStyle.space, "f[in][tags]=a b"),
    (ListStyle.pipe, "f[in][tags]=a|b"),
  )

  expect decoded(at("").set("f", Record().field("in", row), style)) == "https://h/?{query}"
  expect decoded(at("").add("f", Record().field("in", row), style)) == "https://h/?{query}"
}

test "a refusal names the key of the part that's at fault" {
  nested = Record().field("tags", ["a,b"]).field("rows", [Record().field("]", 1)])
  expect at("").set("f", nested, :comma) fails :item_has_separator("f[tags]")
  expect at("").set("f", nested, :repeat) fails :needs_indexed_style("f[rows]")
  expect at("").set("f", nested, :indexed) fails :invalid_field_name("f[rows][0]")
}

test "empty and absent fields stay apart, and so do empty and absent records" {
  fields = Record().field("a", "").field("b", Value.absent).field("c", Record())
  expect decoded(at("").set("f", fields)) == "https://h/?f[a]=&f[c]"
  expect at("").set("f", Record()) == at("?f")
  expect at("").set("f", Record().field("a", Value.absent)) == at("")
}

test "set replaces a whole record, or one field of it" {
  link = at("?page[size]=5&pages=1&page[sizes]=2&page[at][x]=3")
  expect decoded(link.set("page", Record().field("n", 2))) == "https://h/?page[n]=2&pages=1"
  expect decoded(link.set("page[size]", 9))
    == "https://h/?page[size]=9&pages=1&page[sizes]=2&page[at][x]=3"
  expect decoded(link.without("page[at]")) == "https://h/?page[size]=5&pages=1&page[sizes]=2"
}

test "a field's name can't reach another field" {
  name = each("", "a][admin", "a[", "]")
  expect at("").set("user", Record().field(name, 1)) fails :invalid_field_name("user")
}

test "a Map is a record in its own order" {
  counts = Map.of_pairs([(2027, 1), (1999, 2)])
  expect decoded(at("").set("years", counts)) == "https://h/?years[2027]=1&years[1999]=2"
}

data Range { from: Int, to: Int? = none }

Range is QueryValue {
  fn query_value(self) -> Value { :record(Record().field("from", @from).field("to", @to)) }
}

test "a program's own type can go in a query, and in an indexed list" {
  ranges = [Range { from: 1, to: 2 }, Range { from: 5 }]
  expect decoded(at("").set("r", ranges, :indexed))
    == "https://h/?r[0][from]=1&r[0][to]=2&r[1][from]=5"
  expect at("").set("r", ranges, :brackets) fails :needs_indexed_style("r")
}

fn holds_only_absent(value: Value) -> Bool {
  parts: List<Value> = match value {
    :absent => return true
    :flag | :text(_) => return false
    :list(items) => items
    :record(record) => record.fields.map(field => field.value)
  }

  not parts.is_empty() and parts.all(part => holds_only_absent(part))
}

test "any value that's set can be removed again, and only an absent one leaves no trace" (
  value: Value,
  style: ListStyle,
) {
  base = at("?a=1&vv=2")
  link = base.set("v", value, style) catch _ { return }
  expect (link == base) == holds_only_absent(value)
  expect link.without("v") == base
  expect link.set("v", value, style) == link
}

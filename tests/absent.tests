// A record or an indexed list that holds only absent values is absent too, and not empty.
import linkparts { Link, ListStyle, Record, Value }
import ./helpers { at, decoded, params_in }

const nothing: Text? = none

fn no_id() -> Record { Record().field("id", nothing) }

test "a filter with nothing chosen isn't sent, but one with no fields is" {
  style = each(ListStyle.all)
  link = at("?filter[state]=open&page=2")
  filter = Record().field("state", nothing).field("owner", nothing)
  expect link.set("filter", filter, style) == at("?page=2")
  expect link.add("filter", filter, style) == link
  expect at("").add("filter", filter, style) == at("")
  expect link.set("filter", Record(), style) == at("?filter&page=2")
}

test "a record of absent fields writes nothing inside another record" {
  expect decoded(at("").set("f", Record().field("by", no_id()).field("s", "")))
    == "https://h/?f[s]="
  expect at("").set("f", Record().field("by", no_id())) == at("")
  expect decoded(at("").set("f", Record().field("by", Record()))) == "https://h/?f[by]"
}

test "a Map of absent values writes nothing, but an empty Map is a bare name" {
  expect at("?f[a]=1").set("f", Map.of_pairs([("a", nothing), ("b", nothing)])) == at("")
  expect at("?f[a]=1").set("f", Map<Text, Text?>()) == at("?f")
}

test "an indexed list of absent items writes nothing" {
  expect at("?t=a").set("t", [nothing, nothing], :indexed) == at("")
  expect at("").add("t", Record().field("rows", [[no_id()]]), :indexed) == at("")
}

test "an item that holds only absent values leaves its index free, but an empty item uses it" {
  link = at("?t[0]=a")
  absent = each(Value.record(no_id()), Value.list([:absent]))
  expect decoded(link.add("t", [absent, Value.text("x")], :indexed)) == "https://h/?t[0]=a&t[1]=x"
  expect link.add("t", [Value.list([]), Value.text("x")], :indexed) fails :index_in_use("t[0]")

  twice = Record().field("t", [absent]).field("t", ["x"])
  expect decoded(at("").set("f", twice, :indexed)) == "https://h/?f[t][0]=x"
}

test "a bad name or the wrong style is refused, even with nothing to write" {
  link = at("?t=a")
  expect link.set("t", Record().field("a]", nothing)) fails :invalid_field_name("t")
  expect link.add("t", [Record().field("", nothing)], :indexed) fails :invalid_field_name("t[0]")
  expect link.set("", no_id()) fails :empty_name

  style = each(ListStyle.all.filter(style => style != :indexed))
  expect link.set("t", [nothing, nothing], style) fails :needs_indexed_style("t")
  expect link.add("t", Record().field("a", [no_id()]), style) fails :needs_indexed_style("t[a]")
}

// How many texts, flags, empty lists and empty records the caller put in the value.
fn supplied(value: Value) -> Int {
  match value {
    :absent => 0
    :flag | :text(_) | :list([]) => 1
    :list(items) => items.sum(item => supplied(item))
    :record(record) if record.fields.is_empty() => 1
    :record(record) => record.fields.sum(field => supplied(field.value))
  }
}

test "a server finds one pair for each thing that was supplied, and no others" (value: Value) {
  link = at("").set("v", value, :indexed) catch _ { return }
  expect params_in(link).size == supplied(value)
}

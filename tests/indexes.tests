// A server keeps one item for each index, so the :indexed style mustn't use an index twice.
import linkparts { Link, Record }

fn at(rest: Str) -> Link { Link.parse("https://h/{rest}") }

test "a second indexed list can't take the first one's indexes" {
  link = at("").add("sort", [Record().field("by", "date")], :indexed)
  expect link.add("sort", [Record().field("by", "name")], :indexed) fails _
}

test "nor can a field that's given twice" {
  expect at("").set("f", Record().field("t", ["a"]).field("t", ["b"]), :indexed) fails _
}

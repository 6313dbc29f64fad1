// An empty list or record is a bare key. Beside the key's other pairs, a server would read that as
// one more item, so `add` leaves it out there.
import linkparts { Link, ListStyle, Record, Value }
import ./helpers { at, decoded, params_in }
import ./shapes { Layout, Shape }

const no_tags: List<Text> = []

test "adding an empty value to a name that's in the query changes nothing" {
  address = "https://h/" + each("?t=a", "?t[0]=a", "?%74=a&", "?t")
  empty = each(Value.list([]), Value.record(Record()))
  expect Link.parse(address).add("t", empty, each(ListStyle.all)).text() == address
}

test "an empty list is a bare name if it's set or its name is new, and a flag always is" {
  expect at("?tt=a").add("t", no_tags) == at("?tt=a&t")
  expect at("?t=a").add("t", Value.flag) == at("?t=a&t")
  expect at("?t=a").set("t", no_tags) == at("?t")
  expect decoded(at("?f[t]=a").set("f", Record().field("t", no_tags))) == "https://h/?f[t]"
}

test "an empty field is left out only if its own key is in the query" {
  style = each(ListStyle.all)
  link = at("?f[t]=a")
  filter = Record().field("t", no_tags)
  expect link.add("f", filter, style) == link
  expect link.add("f[t]", no_tags, style) == link
  expect decoded(link.add("f", filter.field("u", no_tags), style)) == "https://h/?f[t]=a&f[u]"
  expect decoded(at("?f=a").add("f", filter, style)) == "https://h/?f=a&f[t]"
  expect at("?f[g][t][]=a").add("f", Record().field("g", filter), style) == at("?f[g][t][]=a")
}

test "an empty field is written beside a pair that the same call gave its key" {
  twice = Record().field("t", "a").field("t", no_tags)
  expect decoded(at("").add("f", twice)) == "https://h/?f[t]=a&f[t]"
}

test "a bare name may be a flag, so a later add keeps it" {
  expect at("").add("t", no_tags).add("t", ["a"]) == at("?t&t=a")
}

test "an empty item still needs a free index" {
  expect at("?t[0]=a").add("t", [no_tags], :indexed) fails :index_in_use("t[0]")
  expect at("?t[0][u]=a").add("t", [Record().field("u", no_tags)], :indexed) fails :index_in_use(
    "t[0]"
  )

  expect decoded(at("?t=a").add("t", [no_tags], :indexed)) == "https://h/?t=a&t[0]"
}

// With so few names, and one that begins with the other, keys often meet or nearly do.
type Name = a | ab

fn has_pair_under(link: Link, key: Str) -> Bool {
  params_in(link).any(param => param.name == key or param.name.starts_with("{key}["))
}

test "at any depth, an empty value leaves a pair under its key, but never adds to one" (
  calls: List<(Name, Shape<Name>, ListStyle)>,
) {
  var link = at("")
  for (name, shape, style) in calls {
    var layout = Layout {}
    longer = link.add(name.name, layout.value_for(name.name, shape), style) catch _ { continue }
    expect layout.empties.all(key => has_pair_under(longer, key))

    added = params_in(longer).split_off(params_in(link).size)
    bare_keys = added.filter(param => param.value == "").map(param => param.name)
    expected = layout.flags + layout.empties.filter(key => not has_pair_under(link, key))
    expect bare_keys.sorted() == expected.sorted()
    link = longer
  }
}

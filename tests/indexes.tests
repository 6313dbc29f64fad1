// A server keeps one item for each index, so the :indexed style mustn't use an index twice.
import linkparts { Link, ListStyle, QueryValue, Record, Value }
import ./helpers { at, decoded, params_in }
import ./shapes { Layout, Shape }

test "a second indexed list can't take the first one's indexes" {
  link = at("").add("sort", [Record().field("by", "date")], :indexed)
  expect link.add("sort", [Record().field("by", "name")], :indexed) fails :index_in_use("sort[0]")
}

test "a field that's given twice can't have two lists that use one index" {
  expect at("")
    .set("f", Record().field("t", ["a"]).field("t", ["b"]), :indexed) fails :index_in_use("f[t][0]")
}

// Tries both `set` and `add` with the value under `f`, and returns the decoded link.
fn set_or_added(value: any QueryValue) -> Text? {
  link = if each(false, true) {
    at("").add("f", value, :indexed)
  } else {
    at("").set("f", value, :indexed)
  }

  decoded(link)
}

fn twice(first: any QueryValue, second: any QueryValue) -> Record {
  Record().field("t", first).field("t", second)
}

test "an item can't share its index with a field of the same value, in either order" {
  field = each(Value.text("a"), Value.record(Record().field("id", "a")), Value.list([]), Value.flag)
  numbered = Map.of_pairs([(0, field)])
  expect set_or_added(twice(numbered, ["b"])) fails :index_in_use("f[t][0]")
  expect set_or_added(twice(["b"], numbered)) fails :index_in_use("f[t][0]")
  expect set_or_added([twice(numbered, ["b"])]) fails :index_in_use("f[0][t][0]")
}

test "a field may be named like an index that no item uses" {
  zero = Map.of_pairs([(0, "a")])
  expect set_or_added(twice(Map.of_pairs([(1, "a")]), ["b"])) == "https://h/?f[t][1]=a&f[t][0]=b"
  expect set_or_added(twice(Map.of_pairs([(0, Value.absent)]), ["b"])) == "https://h/?f[t][0]=b"
  expect set_or_added(twice(zero, [none, some("b")])) == "https://h/?f[t][0]=a&f[t][1]=b"
  expect set_or_added([zero]) == "https://h/?f[0][0]=a"
  expect set_or_added(twice(zero, zero)) == "https://h/?f[t][0]=a&f[t][0]=a"
}

fn texts(count: Size) -> List<Text> { List.filled(count, Text("b")) }

test "a field takes an index only if the list is long enough to reach it" {
  nine = Map.of_pairs([(9, "a")])
  expect set_or_added(twice(nine, texts(10))) fails :index_in_use("f[t][9]")
  expect set_or_added(twice(nine, texts(9)))
    == "https://h/?f[t][9]=a" + List.filled_by(9, index => "&f[t][{index}]=b").join("")

  expect set_or_added(twice(Map.of_pairs([(10, "a")]), texts(11))) fails :index_in_use("f[t][10]")
}

test "a field whose name has a leading zero takes no index" {
  expect set_or_added(twice(Record().field("00", "a"), ["b"])) == "https://h/?f[t][00]=a&f[t][0]=b"
}

test "a later call may repeat an item's key by name, and then the list can't be read" {
  link = at("").add("t", ["a"], :indexed).add("t[0]", "b")
  expect decoded(link) == "https://h/?t[0]=a&t[0]=b"
  expect link.read_list("t", :indexed) fails :repeated_index("t")
}

test "a later call may extend an item" {
  link = at("?t[0][id]=7")
  style = each(ListStyle.all)
  extended = "https://h/?t[0][id]=7&t[0][n]=x"
  expect decoded(link.add("t[0][n]", "x", style)) == extended
  expect decoded(link.add("t", Map.of_pairs([(0, Record().field("n", "x"))]), style)) == extended
}

test "a base's indexes are in use too, however they're spelled" {
  link = at("?" + each("f[t][1]=x", "f%5bt%5d%5b1%5d", "f[t][1][id]=x"))
  expect link.add("f[t]", [1, 2], :indexed) fails :index_in_use("f[t][1]")
  expect link.add("f", Record().field("t", [1, 2]), :indexed) fails :index_in_use("f[t][1]")
  expect link.set("f[t]", [1], :indexed) == at("?f%5Bt%5D%5B0%5D=1")
}

test "a name can still be repeated, and gain indexes that are free" {
  link = at("?t[0]=a&t[10]=b&tt[1]=c")
    .add("t", [none, some(2)], :indexed)
    .add("f", Record().field("x", [3]), :indexed)
    .add("f", Record().field("y", [4]).field("z", 5).field("z", 6), :indexed)

  expect decoded(link)
    == "https://h/?t[0]=a&t[10]=b&tt[1]=c&t[1]=2&f[x][0]=3&f[y][0]=4&f[z]=5&f[z]=6"

  expect at("").add("t", [1]).add("t", [2]) == at("?t=1&t=2")
}

// With so few names, lists often meet.
type Name = a | b
data Call { is_add: Bool, name: Name, shape: Shape<Name> }

// Gives each item of each list an id of its own. Each leaf becomes a text that has the ids
// of the items that it's inside.
fn labeled(shape: Shape<Name>, ids: Str, edit last_id: Int) -> Value {
  match shape {
    :leaf(_) => :text(ids)
    :absent => :absent
    :list(shapes) => :list(shapes.map(item => {
      last_id += 1
      labeled(item, "{ids} {last_id}", edit last_id)
    }))
    :record(fields) => {
      var record = Record()
      for (name, field) in fields {
        record = record.field(name.name, labeled(field, ids, edit last_id))
      }

      :record(record)
    }
  }
}

fn expect_one_item_at_each_index(link: Link) {
  var id_at = Map<Text, Text>()
  for param in params_in(link) {
    var place = "", ids = param.value.words()
    for step in param.name.split('[') {
      place.add(step)
      if step[0].is_digit() and ids.next() is some(id) {
        expect id_at.get_or_insert(place, id) == id
      }
    }
  }
}

test "whatever is added or set, a server finds one item at each index" (calls: List<Call>) {
  var link = at(""), last_id = 0
  for call in calls {
    (name, value) = (call.name.name, labeled(call.shape, "", edit last_id))
    link = (if call.is_add {
      link.add(name, value, :indexed)
    } else {
      link.set(name, value, :indexed)
    }) catch _ {
      continue
    }

    expect_one_item_at_each_index(link)
  }
}

// These fields are named like indexes, so they often meet a list's items.
type Digit = Int where 0 <= it <= 1

test "a value is refused just if an item's key would have a pair that isn't the item's" (
  first: Shape<Digit>,
  second: Shape<Digit>,
) {
  var layout = Layout {}
  value = layout.value_for("f", Shape<Digit>.record([(0, first), (0, second)]))
  shared_keys = layout.items
    .filter(((key, own)) => layout.pairs.count(pair => pair.starts_with(key)) > own)
    .map(item => item.0)

  text = set_or_added(value) catch :index_in_use(key) {
    expect shared_keys.has(key)
    return
  }

  expect shared_keys.is_empty()
  expect text
    == "https://h/" + if layout.pairs.is_empty() { "" } else { "?" + layout.pairs.join("&") }
}

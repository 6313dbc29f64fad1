import linkparts { Link, Template }

fn matched(address: Str, base: Str, template: Template) -> Map<Text, Text>? {
  Link.parse(address).match_template(Link.parse(base), template)
}

fn from_root(path: Str, pattern: Str) -> Map<Text, Text>? {
  matched("https://h{path}", "https://h/", Template.parse(pattern))
}

fn values(pairs: [(Str, Str)]) -> Map<Text, Text> {
  Map.of(pairs, ((name, value)) => (Text(name), Text(value)))
}

fn repos() -> Template { Template.parse(`repos/{owner}/{repo}.git`) }

test "each open slot gets its decoded value" {
  base = each("https://h/v2", "https://ann@h/v%32/?q")
  expect matched("https://h/v2/repos/ann/tea%2Fcake.git.git?x=1#y", base, repos())
    == values([("owner", "ann"), ("repo", "tea/cake.git")])

  expect from_root("/%40a+%2541%3Ax", `@{user}:x`) == values([("user", "a+%41")])
}

test "a link that the template couldn't give doesn't match" {
  address = each(
    "https://h/v2/repos/ann/.git",
    "https://h/v2/repos/ann/tea.git/",
    "https://h/v2/repos/ann/tea/cake.git",
    "https://h/v2/repos/..%2Fx/tea.git",
    "https://o/v2/repos/ann/tea.git",
    "https://bo@h/v2/repos/ann/tea.git",
    "https://h/v3/repos/ann/tea.git",
    "https://h/v2/repos//tea.git",
    "https://h/v2/repos/%FF/tea.git",
    "https://h/v2/Repos/ann/tea.git",
    "https://h/v2",
  )

  expect matched(address, "https://h/v2", repos()) is none
}

test "a filled slot has to agree with the link, and isn't returned" {
  route = repos().fill("owner", "ann")
  expect matched("https://h/v2/repos/%61nn/tea.git", "https://h/v2", route)
    == values([("repo", "tea")])

  expect matched("https://h/v2/repos/bo/tea.git", "https://h/v2", route) is none
}

test "a slot that's named twice has one value" {
  expect from_root("/1/x/%31", `{a}/x/{a}`) == values([("a", "1")])
  expect from_root("/1/x/2", `{a}/x/{a}`) is none
}

test "the text before a slot and the text after it can't overlap" {
  expect from_root(each("/aba", "/abba"), `ab{x}ba`) is none
  expect from_root("/ababa", `ab{x}ba`) == values([("x", "a")])
}

test "two open slots in one segment are refused, whatever the link" {
  route = Template.parse(each(`{a}-{b}`, `x/{a}{a}`))
  address = each("https://o/", "https://h/x-y")
  expect matched(address, "https://h/", route) fails :ambiguous_template
  expect matched("https://h/x-y-z", "https://h/", Template.parse(`{a}-{b}`).fill("a", "x"))
    == values([("b", "y-z")])
}

test "a path matches exactly if some filling is appended as that path" {
  base = Link.parse("https://h" + each("/", "/a", "/a/", "/a//"))
  pattern = each("", "/", "a", "a/", `{x}`, `{x}/`, `a{x}`, `{x}.`, `{x}/{x}`, `a/{x}/`)
  template = Template.parse(pattern)

  var expected = Map<List<Text>, Map<Text, Text>>()
  for value in ["a", "aa", ".", "a.", ".a", "..", "/", "../"] {
    has_slot = pattern.has('{')
    built = base.append(if has_slot { template.fill("x", value) } else { template }) catch _ {
      continue
    }

    expected[built.read_segments()] = if has_slot { values([("x", value)]) } else { values([]) }
  }

  steps = ["", "/", "/a", "/%61a"]
  twos = steps.flat_map(first => steps.map(second => first + second))
  for path in twos.flat_map(first => twos.map(second => first + second)) {
    link = Link.parse("https://h{path}")
    expect link.match_template(base, template) == expected.get(link.read_segments())
  }
}

test "the values that are filled in are read back" (path: Text, a: Text, b: Text, c: Text) {
  route = Template.parse(each(`{a}/ü{b}.json`, `{b}/{a}/x;{a}/`, `{a}/{c}{b}`) + `{c}`)
  base = Link.parse("https://h/{path}") catch _ { return }
  known = route.fill("c", c) catch _ { return }
  link = base.append(known.fill("a", a).fill("b", b)) catch _ { return }
  expect link.match_template(base, known) == values([("a", a), ("b", b)])
}

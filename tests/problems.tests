import linkparts { Link, Record, Template }
import ./helpers { at, refusal }

// Programs log these, and an address or a value may be a secret.
test "a problem says what's wrong, and repeats no address or value" {
  route = Template.parse(`{user}`)
  expect refusal(() => Link.parse("https://ann:secret@a b/")) == "the address isn't a valid URL"
  expect refusal(() => Link.parse("/secret"))
    == "the address must begin with a scheme and a host, as https://example.com does"

  expect refusal(() => at("").segment("")) == "a path segment can't be empty"
  expect refusal(() => at("").segment("../secret"))
    == "a path segment can't be . or have .. as a whole part"

  expect refusal(() => Template.parse("a?secret"))
    == "a template has a ?, a #, a % or braces that aren't around a name"

  expect refusal(() => route.fill("id", "secret")) == "the template has no open slot called id"
  expect refusal(() => route.fill("user", "")) == "the slot user can't be empty"
  expect refusal(() => at("").append(route)) == "the slot user hasn't been filled"
  expect refusal(() => at("").set("", "secret")) == "a query value needs a name"
  expect refusal(() => at("").set("f", Record().field("[secret", "secret")))
    == "a field of f has a name that's empty or has a bracket"

  expect refusal(() => at("").set("t", [["secret"]]))
    == "the list t has a nested or missing item, which only the indexed style can write"

  expect refusal(() => at("").set("t", ["secret,"], :comma))
    == "an item of the list t contains its style's separator"

  expect refusal(() => at("").add("t", ["secret"], :indexed).add("t", ["secret"], :indexed))
    == "two items would both be t[0], so put them in one list"
}

test "a refused reference isn't repeated" {
  expect refusal(() => at("").follow("///secret")) == "the address isn't a valid URL"
  expect refusal(() => at("").follow("mailto:secret"))
    == "the address must begin with a scheme and a host, as https://example.com does"

  expect refusal(() => at("").follow_inside("//secret", at("")))
    == "the reference leads outside the base"
}

test "a refused read repeats nothing from the link" {
  link = Link.parse("https://h/secret%FF?f[secret]=secret&t[7]=secret&t[7]=secret")
  expect refusal(() => link.read_segments())
    == "that part of the link isn't UTF-8 once it's decoded"

  expect refusal(() => link.read_value("f"))
    == "the query has more than one pair for f, or an item or a field"

  expect refusal(() => link.read_list("f"))
    == "the query has a pair for f that isn't an item in that list style"

  expect refusal(() => link.read_list("t", :indexed)) == "the list t has two items at one index"
  expect refusal(() => link.match_template(link, Template.parse(`{a}-{b}`)))
    == "a template with two open slots in one segment can't be matched"
}

// Each call changes one part of a link, so these start from a link that has every part.
import linkparts { Link, Template }

const origin = "https://ann@h:8443"

fn full() -> Link { Link.parse("{origin}/a/b?q=1&r#top") }

test "a call that changes the path leaves the other parts alone" {
  expect full().segment("c").text() == "{origin}/a/b/c?q=1&r#top"
  expect full().segments(["c", "d"]).text() == "{origin}/a/b/c/d?q=1&r#top"
  expect full().append(Template.parse("c/")).text() == "{origin}/a/b/c/?q=1&r#top"
  expect full().trailing_slash().text() == "{origin}/a/b/?q=1&r#top"
}

test "a call that changes the query leaves the other parts alone" {
  expect full().set("q", 2).text() == "{origin}/a/b?q=2&r#top"
  expect full().add("q", 2).text() == "{origin}/a/b?q=1&r&q=2#top"
  expect full().without("q").text() == "{origin}/a/b?r#top"
  expect full().without_query().text() == "{origin}/a/b#top"
}

test "a call that changes the fragment leaves the other parts alone" {
  expect full().fragment("end").text() == "{origin}/a/b?q=1&r#end"
  expect full().without_fragment().text() == "{origin}/a/b?q=1&r"
}

test "appending nothing changes nothing, not even a trailing slash" {
  link = each(full(), full().trailing_slash())
  expect link.segments(List<Text>()) == link
  expect link.append(Template.parse("")) == link
}

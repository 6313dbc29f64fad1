fn api() -> Link { Link.parse("https://api.example.com/v2") }

// A server with two pages, the second of which has this as its next link.
fn serve(link: Link, last_next: Text?) -> Page {
  expect link.host() == "api.example.com"

  match link.read_value("page") catch _ { panic("the client sent a bad page number") } {
    :absent => Page { items: ["a", "b"], next: "?page=2" }
    else => Page { items: ["c"], next: last_next }
  }
}

test "the client gathers every page" {
  expect all_issues(api(), link => serve(link, none)) == ["a", "b", "c"]
}

test "the client sends no request outside the API" {
  expect all_issues(api(), link => serve(link, "//evil.example/v2/issues")) fails :outside_base
}

test "the client reads an id from a Location" {
  expect user_id(api(), api().segment("users"), "/v2/users/7") == "7"
  expect user_id(api(), api().segment("users"), "/v2/teams/7") is none
}

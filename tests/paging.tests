// Pages through an API, as README.md shows it.
import linkparts { Link, Template, Value }

data Page { items: List<Text>, next: Text? }

// `get` sends the client's token with each request.
fn all_issues(api: Link, get: fn(Link) -> Page) -> List<Text> {
  var link = api.segment("issues"), issues = List<Text>()
  loop {
    page = get(link)
    issues.extend(page.items)
    next = page.next else return issues          // Such as ?page=3.
    if next.trim().is_empty() { return issues }  // That would lead to this page again.
    link = link.follow_inside(next, api)
  }
}

// Reads the id from a response's Location, such as /v2/users/7.
fn user_id(api: Link, request: Link, location: Str) -> Text? {
  link = request.follow_inside(location, api)
  slots = try link.match_template(api, Template.parse(`users/{id}`))
  slots["id"]
}

fn api() -> Link { Link.parse("https://api.example.com/v2") }

// A server with two pages, the second of which has this as its next link.
fn serve(link: Link, last_next: Text?) -> Page {
  expect link.host() == "api.example.com"

  match link.read_value("page") catch _ { panic("the client sent a bad page number") } {
    :absent => Page { items: ["a", "b"], next: "?page=2" }
    else => Page { items: ["c"], next: last_next }
  }
}

test "the client gathers every page" {
  expect all_issues(api(), link => serve(link, none)) == ["a", "b", "c"]
}

test "an empty next link ends the paging, though following it gives the same page" {
  var requests = 0
  issues = all_issues(api(), link => {
    requests += 1
    expect requests <= 2
    serve(link, "")
  })

  expect issues == ["a", "b", "c"] and requests == 2

  last = Link.parse("https://h/v2/issues?page=2")
  expect last.follow("") == last
}

test "the client asks for each page once, however the last says that there's no next" (
  earlier: List<List<Text>>,
  last: List<Text>,
) {
  // A reference is trimmed, so one that's all whitespace is empty too.
  ending: Text? = each(none, some(""), some(" \r\n"))
  var served = 0
  issues = all_issues(api(), link => {
    expect served <= earlier.size
    expect link.read_value("page") == if served == 0 { Value.absent } else { :text("{served}") }

    page = if earlier.get(served) is some(items) {
      Page { items, next: "?page={served + 1}" }
    } else {
      Page { items: last, next: ending }
    }

    served += 1
    page
  })

  expect served == earlier.size + 1
  expect issues == earlier.flat_map(items => items) + last
}

test "the client sends no request outside the API" {
  expect all_issues(api(), link => serve(link, "//evil.example/v2/issues")) fails :outside_base
}

test "the client reads an id from a Location" {
  expect user_id(api(), api().segment("users"), "/v2/users/7") == "7"
  expect user_id(api(), api().segment("users"), "/v2/teams/7") is none
}

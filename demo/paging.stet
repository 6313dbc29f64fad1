// Pages through an API, as README.md shows it.
import linkparts { Link, Template }

pub data Page { items: List<Text>, next: Text? }

// `get` sends the client's token with each request.
pub fn all_issues(api: Link, get: fn(Link) -> Page) -> List<Text> {
  var link = api.segment("issues"), issues = List<Text>()
  loop {
    page = get(link)
    issues.extend(page.items)
    next = page.next else return issues  // Such as ?page=3.
    link = link.follow_inside(next, api)
  }
}

// Reads the id from a response's Location, such as /v2/users/7.
pub fn user_id(api: Link, request: Link, location: Str) -> Text? {
  link = request.follow_inside(location, api)
  slots = try link.match_template(api, Template.parse(`users/{id}`))
  slots["id"]
}

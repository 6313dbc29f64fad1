// Uses the package as an API client would, and then as a site generator would.
import linkparts { Link, Record, Template }

fn call_an_api() {
  api = Link.parse("https://API.example.com:443/v2")
  issues = Template.parse(`repos/{owner}/{repo}/issues`)
  cursor: Text? = none

  search = api.append(issues.fill("owner", "ann").fill("repo", "tea/cake"))
    .set("labels", ["bug", "good first issue"], :comma)
    .set("author", Record().field("id", 7))
    .set("milestone", "")
    .set("cursor", cursor)

  Console.print(search.text())

  _ = api.segment("users").segment("../admin") catch problem { Console.print("refused: {problem}") }
}

fn link_a_site() {
  site = Link.parse("https://example.com")
  page = site.segments(["handbook", "setup", "linux.html"])
  targets = [
    page.fragment("first steps"),
    site.segments(["handbook", "setup", "macos.html"]),
    site.segments(["handbook", "recipes"]).trailing_slash(),
    site.segment("search").set("q", "crème brûlée"),
    Link.parse("https://cdn.example.com").segment("logo.svg"),
  ]

  Console.print("from {page}:")
  for target in targets { Console.print("  {target.relative_to(page)}") }
}

fn main() {
  call_an_api()
  link_a_site()
}

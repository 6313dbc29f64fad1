// Writes a page's links as README.md shows it.
import linkparts { Link }
import markup
import ./helpers { at }

fn href(target: Link, page: Link) -> Text {
  shortest = target.relative_to(page)
  if shortest.starts_with("//") { target.text() } else { shortest }
}

fn header(page: Link, logo: Link, menu: [(Text, Link)]) -> Html {
  var items = List<Html>()
  for (title, target) in menu { items.push("<a href='{href(target, page)}'>{title}</a>") }
  "<img src='{href(logo, page)}' alt=''><nav>{items}</nav>"
}

test "a page's links to its own site are short, and those to another are whole" {
  page = Link.parse("https://example.com/docs/setup/linux.html")
  logo = Link.parse("https://cdn.example.com/logo.svg")
  menu: List<(Text, Link)> = [
    ("Port", Link.parse("https://example.com:8443/a")),
    ("Plain", Link.parse("http://example.com/a")),
    ("FAQ", Link.parse("https://example.com/docs/faq.html#top")),
    ("Home", Link.parse("https://example.com/")),
  ]

  expect header(page, logo, menu).text()
    == "<img src='https://cdn.example.com/logo.svg' alt=''><nav>"
      + "<a href='https://example.com:8443/a'>Port</a>"
      + "<a href='http://example.com/a'>Plain</a>"
      + "<a href='../faq.html#top'>FAQ</a>"
      + "<a href='/'>Home</a></nav>"

  expect logo.relative_to(page) == "//cdn.example.com/logo.svg"
}

table Site | address: Str {
  home     | "https://h"
  other    | "https://cdn"
  port     | "https://h:8443"
  numeric  | "https://[::1]"
  plain    | "http://h"
}

// Each could make a reference look like a host or a scheme, or end its attribute.
table Step | spelling: Str {
  name     | "/a"
  empty    | "/"
  colon    | "/a:b"
  quote    | "/'"
}

data Place { site: Site, steps: List<Step>, query: Text?, anchor: Text? }

fn link_to(place: Place) -> Link {
  path = place.steps.map(step => step.spelling).join("")
  link = Link.parse(place.site.address + path).set("a", place.query).add("b", place.query)
  if place.anchor is some(anchor) { link.fragment(anchor) } else { link }
}

// The value of the first attribute with this name, as a browser reads it.
fn attribute(html: Html, name: Str) -> Text {
  rest = html.text().cut_text(" {name}='").1 else panic("there's no such attribute")
  rest.cut('\'').0.replace("&#39;", "'").replace("&amp;", "&")
}

test "each link and image in the markup leads to its target" (from: Place, to: Place) {
  (page, target) = (link_to(from), link_to(to))
  written = attribute(header(page, target, [("Title", target)]), each("src", "href"))
  expect written == if from.site == to.site { target.relative_to(page) } else { target.text() }
  expect page.follow(written) == target
}

test "Html turns down a whole URL that has a user or the scheme ftp" {
  target = Link.parse(each("ftp://h/f", "https://ann@h/b"))
  expect attribute(header(at("a"), target, [("Title", target)]), each("src", "href"))
    == "about:invalid"
}

test "a link that has its page's user is relative, so Html keeps it" {
  (page, target) = (Link.parse("https://ann@h/a"), Link.parse("https://ann@h/b"))
  expect attribute(header(page, target, [("Title", target)]), each("src", "href")) == "b"
}

// Writes a page's links as a site generator would.
import linkparts { Link }
import markup

fn href(target: Link, page: Link) -> Text { target.relative_to(page) }

fn header(page: Link, logo: Link, menu: [(Text, Link)]) -> Html {
  var items = List<Html>()
  for (title, target) in menu { items.push("<a href='{href(target, page)}'>{title}</a>") }
  "<img src='{href(logo, page)}' alt=''><nav>{items}</nav>"
}

test "a page's links to its own site are short, and those to another are whole" {
  page = Link.parse("https://example.com/docs/setup/linux.html")
  logo = Link.parse("https://cdn.example.com/logo.svg")
  menu: List<(Text, Link)> = [
    ("Port", Link.parse("https://example.com:8443/a")),
    ("Plain", Link.parse("http://example.com/a")),
    ("FAQ", Link.parse("https://example.com/docs/faq.html#top")),
    ("Home", Link.parse("https://example.com/")),
  ]

  expect header(page, logo, menu).text()
    == "<img src='https://cdn.example.com/logo.svg' alt=''><nav>"
      + "<a href='https://example.com:8443/a'>Port</a>"
      + "<a href='http://example.com/a'>Plain</a>"
      + "<a href='../faq.html#top'>FAQ</a>"
      + "<a href='/'>Home</a></nav>"

  expect logo.relative_to(page) == "//cdn.example.com/logo.svg"
}

// Makes a cache key, as README.md shows it.
import linkparts { Link }
import ./helpers { at }

// A fragment is never sent to the server, so it's no part of the key.
fn cache_key(link: Link) -> Text { link.without_fragment().sort_query().text() }

test "a page has one cache key, however its link was made" {
  asked = Link.parse("https://api.example.com/issues").set("state", "open").set("page", 2)
  next = asked.follow("?page=2&state=open#top")
  expect cache_key(asked) == "https://api.example.com/issues?page=2&state=open"
  expect cache_key(next) == cache_key(asked)
}

test "two spellings of a pair give two cache keys, and so do two orders of a list" {
  page = at("")
  expect cache_key(page.follow("?q=a+b")) != cache_key(page.follow("?q=a%20b"))
  expect cache_key(page.follow("?sort=name&sort=age"))
    != cache_key(page.follow("?sort=age&sort=name"))
}

// What the tests in this folder share.
import linkparts { Link }
import url

// The link that has this after `https://h/`.
pub fn at(rest: Str) -> Link { Link.parse("https://h/{rest}") }

// The link's text, decoded so that its brackets are easy to read.
pub fn decoded(link: Link) -> Text? { link.text().percent_decode() }

// The query's names and values, as the standard library reads them.
pub fn params_in(link: Link) -> List<url.Param> { url.parse_query(link.text().cut('?').1 else "") }

// The message of the problem that the call fails with.
pub fn refusal<T, E: Shown>(call: fn() -> T fails E) -> Text {
  _ = call() catch problem { return "{problem}" }
  panic("it wasn't refused")
}

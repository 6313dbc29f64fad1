# linkparts

This is a Stet package that builds URLs from their parts. API clients and site generators break when
they glue addresses together from strings, since a `/`, an `&` or a `..` in a value changes where
the address leads. With this package you start from a base, append path segments, fill named slots
and set query values, and each part is encoded by its own rules. You can write the result as a whole
URL, or as the shortest relative link from a page. You can also follow and read the links that a
server sends back.

Add it to a program with `stet add PATH/TO/THIS/FOLDER web/linkparts`. Read [Limits](#limits) before
you log a link or build one from outside data. This page ends with
[what's proved](#whats-proved) and [what's only tested](#whats-only-tested).

## Building a link

This program builds a link to an API, and then a relative link from one page of a site to another.

```stet
import web/linkparts { Link, Template }

fn main() {
  api = Link.parse("https://api.example.com:443/v2")
  issues = Template.parse(`repos/{owner}/{repo}/issues`)
  link = api.append(issues.fill("owner", "ann").fill("repo", "tea/cake"))
    .set("labels", ["bug", "to do"], :comma)
    .set("page", 2)

  Console.print(link.text())

  docs = Link.parse("https://example.com/docs")
  page = docs.segments(["setup", "linux.html"])
  target = docs.segment("faq.html").fragment("first steps")
  Console.print(target.relative_to(page))
}
```

It prints these two lines, which test/readme.sh checks.

```text
https://api.example.com/v2/repos/ann/tea%2Fcake/issues?labels=bug,to%20do&page=2
../faq.html#first%20steps
```

`Link.parse` reads the base, and drops its default port. `segment` and `segments` add to the path,
and so does `append`, once `fill` has given each of a template's slots its value. A value stays
inside its segment, so the slash in `tea/cake` is encoded. `set` gives a name its value in the
query, and `text` returns the whole URL.

Write a template between backticks, so that its braces aren't interpolated. Bases and templates are
trusted, so pass outside data through the other calls. Each call returns a new value, so a base or a
template can be used again. A call that's refused fails with a `Problem`, which prints as a
sentence. demo/main.stet is a longer example.

## Making a relative link

`target.relative_to(page)` returns the shortest reference that leads from the page to exactly the
target, as the program above shows. Depending on where the two are, that may be `../a`, `/a`, `?q`,
`#top`, `//host/a`, the whole URL, or an empty text for the page itself.

Stet's `Html` doesn't accept an address that begins with `//`. So a site generator writes the whole
URL in that case, and the shortest link otherwise. tests/site.tests runs this code.

```stet
import markup

fn href(target: Link, page: Link) -> Text {
  shortest = target.relative_to(page)
  if shortest.starts_with("//") { target.text() } else { shortest }
}

fn header(page: Link, logo: Link, menu: [(Text, Link)]) -> Html {
  var items = List<Html>()
  for (title, target) in menu { items.push("<a href='{href(target, page)}'>{title}</a>") }
  "<img src='{href(logo, page)}' alt=''><nav>{items}</nav>"
}
```

## Calls

| Call | What it does |
|-|-|
| `Link.parse(address)` | Reads an absolute URL. It drops a default port and resolves `.` and `..`. It refuses the schemes `javascript`, `vbscript`, `data` and `file`. |
| `segment(value)`, `segments(names)` | Appends one segment for each value, which may be anything that prints: text, a number, a date, an id. It refuses an empty one, `.`, and one with `..` as a whole part. For a file's path, write `segments(path.split('/').list())`. |
| `Template.parse(path)`, `fill(name, value)` | Reads a path with `{named}` slots, and fills one. |
| `append(template)` | Appends a template, and refuses one with a slot still open. |
| `trailing_slash()` | Ends the path with a slash. |
| `set(name, value, style)` | Replaces a name's query values, in the place of the first. |
| `add(name, value, style)` | Adds values at the end of the query, and keeps the name's others. |
| `sort_query()` | Sorts the query's pairs by their decoded keys, and drops its blanks. It's never refused, even if a key or a value isn't UTF-8. |
| `fragment(value)` | Sets the part after `#`. |
| `without(name)`, `without_query()`, `without_fragment()` | Removes that part. |
| `text()` | Returns the absolute URL. |
| `relative_to(page)` | Returns the shortest reference that leads from the page to the link. |
| `follow(reference)` | Returns the link that RFC 3986 resolves a reference to, repaired and refused as a base is. It refuses one that begins with `///`. |
| `is_inside(base)`, `follow_inside(reference, base)` | Tells whether a link is inside a base, and follows a reference only if the result is. |
| `scheme()`, `host()`, `port()` | Returns that part. The port is none if the link names none. |
| `read_segments()`, `read_pairs()`, `read_fragment()` | Returns that part, decoded. A trailing slash is a last, empty segment. A `Pair` has a `key`, and a `value` that's none for a bare key. The fragment is none if there's no `#`. |
| `read_value(name)` | Returns a name's one value, as `:text(text)`, `:flag` for a bare name, or `:absent`. It refuses more than one pair. |
| `read_list(name, style)` | Returns a name's texts in order, or none if it's absent. |
| `match_template(base, template)` | Returns a Map of each open slot's decoded value, or none if the link isn't inside the base or the template couldn't give its path. It refuses a template with two open slots in one segment. |

## Query values

`set` and `add` take a text, a number, a Bool, an optional, a list or a record, and the style says
how a list is written. Brackets, spaces and pipes are shown here as a server sees them, after
decoding.

| Value of `t` | Style | Query |
|-|-|-|
| `"a"`, `2`, `true` | | `t=a`, `t=2`, `t=true` |
| `""` | | `t=` |
| `Value.flag`, an empty list or an empty record | | `t` |
| An optional that's none, or `Value.absent` | | nothing |
| A record or a Map whose fields are all absent | | nothing |
| A list whose items are all absent | `:indexed` | nothing |
| `["a", "b"]` | `:repeat`, the default | `t=a&t=b` |
| | `:brackets` | `t[]=a&t[]=b` |
| | `:indexed` | `t[0]=a&t[1]=b` |
| | `:comma`, `:space`, `:pipe` | `t=a,b`, `t=a b`, `t=a\|b` |
| `Record().field("by", Record().field("id", 7))`, or a Map | | `t[by][id]=7` |

The rows that say "nothing" are the *absent* values, for which `set` removes the name and `add`
changes nothing. A list with no items or a record with no fields is *empty*, and not absent. Both
hold at any depth.

`add` writes nothing for an empty value, at any depth, if the query already had a pair under its
key, such as `t=a`, `t[0]=a` or `t` for the key `t`. But a bare name that's already in a query may
be a flag, so a later `add` keeps it: adding an empty list and then `"a"` gives `t&t=a`.

Only `:indexed` can write a list that holds lists, records or absent items. It numbers each list
from 0 and refuses to use an index twice, so pass all of a name's items in one list. An index is in
use if the query already has a pair under the item's key, or if another part of the same value
writes one, as a Map's key 0 can in a field that's given twice. What's absent uses no index. A later
call may still add a field or a name such as `t[0][n]`, to extend that item.

When `set` or `without` finds at least one pair of its name, it also drops all of the query's
blanks, as in `a&&b`, and the `?` if no pair is left. So `list?page=2&` without `page` is `list`.
The other pairs keep their order and spelling. When it finds none, and in every `add`, blanks stay,
though a `?` or `&` at the very end serves as the separator for a new pair.

Pass a date or a decimal as text, or give a type of your own a `QueryValue` line, as
tests/records.tests does.

## Following links

`follow` returns the link that a reference leads to, and `follow_inside` refuses one outside a base.
A client that pages through an API follows each next link inside the API's base, so its token goes
nowhere else. It stops at a next link that's absent or empty. tests/paging.tests runs this code. If
the server might never stop, limit the pages too.

```stet
data Page { items: List<Text>, next: Text? }

// `get` sends the client's token with each request.
fn all_issues(api: Link, get: fn(Link) -> Page) -> List<Text> {
  var link = api.segment("issues"), issues = List<Text>()
  loop {
    page = get(link)
    issues.extend(page.items)
    next = page.next else return issues          // Such as ?page=3.
    if next.trim().is_empty() { return issues }  // That would lead to this page again.
    link = link.follow_inside(next, api)
  }
}

// Reads the id from a response's Location, such as /v2/users/7.
fn user_id(api: Link, request: Link, location: Str) -> Text? {
  link = request.follow_inside(location, api)
  slots = try link.match_template(api, Template.parse(`users/{id}`))
  slots["id"]
}
```

The schemes `javascript`, `vbscript`, `data` and `file` are refused, in any letter case, both as a
base and when following. The problem is `:refused_scheme`, whether or not there's a host.

A link is *inside* a base if all of these hold. Queries and fragments don't count.
- It has the base's scheme, host and port, and either no user or the base's.
- Its path begins with the base's segments, each compared after decoding. The base's trailing slash
  makes no difference.
- No later segment, once decoded, has `..` as a whole part, as `..%2Fadmin` and `..;` do.

## Reading

A read decodes once. A `+` is a space only in the query, and a `%` that begins no escape is itself.
A read that would return something that isn't UTF-8 is refused, but the link's other reads still
work.

A name's pairs are those that `set` would replace, and one that doesn't fit the read is refused, and
never skipped. So `page` can't be read from `page[size]=5`, and the field is read as `page[size]`.

In a list, a bare name adds no item, so alone it's an empty list. The comma, space and pipe styles
split each of the name's values after decoding. Indexed items come in their indexes' numerical
order, with gaps closed. An index is digits with no leading zero, of any size, and a repeated one is
refused.

## Making a cache key

`sort_query` returns the link with its query sorted, so it no longer matters in which order the keys
were put in. tests/caching.tests runs this code.

```stet
// A fragment is never sent to the server, so it's no part of the key.
fn cache_key(link: Link) -> Text { link.without_fragment().sort_query().text() }

test "a page has one cache key, however its link was made" {
  asked = Link.parse("https://api.example.com/issues").set("state", "open").set("page", 2)
  next = asked.follow("?page=2&state=open#top")
  expect cache_key(asked) == "https://api.example.com/issues?page=2&state=open"
  expect cache_key(next) == cache_key(asked)
}
```

Keys are decoded once, with `+` as a space, and compared byte by byte. So `B` is before `a`, `a` is
before `a-b`, and `a10` is before `a2`. An item or a field goes by its full key, such as
`page[size]`. A repeated key's pairs keep their order, since they're a list, so `sort=name&sort=age`
and `sort=age&sort=name` give two cache keys. Blanks, as in `a&&b`, are dropped, and so is the `?`
if no pair is left. What's set or added afterward goes where it would on any link, so sort last.

## Limits

**Secrets and outside links**
- A link that's printed or logged shows its whole text, with its password and any tokens.
- `follow` goes wherever the reference says, as `//evil.example` or `/admin` does. Use
  `follow_inside` for any request that carries a secret.
- A scheme that isn't refused may still open an app, as `app://h/a` does. Check `scheme()` before
  you show a link that came from outside.

**Paths**
- The package doesn't guard against a proxy that decodes a path and then parses it again as a URL.
  The segments `..?x`, `..#x`, `/` and `./` are accepted and encoded. Such a proxy would climb on
  the first two, and take the last two for the folder itself. There, even a link that's inside a
  base can climb out, as `/v2/.%09./admin` can.
- The segments `;x` and `.;x` are accepted and encoded too, though some servers take them for the
  folder itself.
- A file name that isn't UTF-8 is accepted as a segment, but it gives a link that names no file,
  since Stet puts a stand-in in place of each bad byte.
- A value is written as it prints, so an id that prints as a `LogLine` may get quotes.

**Pages and clients**
- Stet's `Html` turns an address that begins with `//` into `about:invalid`, with no warning. The
  shortest link to another host or port is one, such as `//cdn.example.com/logo.svg`.
- `Html` does the same to a whole URL that has a user, or a scheme such as `ftp` or `app`, and the
  site generator above doesn't get around that. To allow such a scheme, see `stet doc safe_href`.
- A link's text can hold `'` and `&`, so it still has to be escaped in a page. `Html` does that.
- Some clients don't follow RFC 3986, and take a relative link such as `?a=1` or `#top` to the wrong
  page. So the whole URL is safer to give to a program.

**Queries and cache keys**
- An empty list is a bare name, as in `?tags`, which some servers read as one empty item.
- `add` writes the style that it's given, even beside another. Adding `["c"]` to `t=a,b` gives
  `t=a,b&t=c`, of which some servers keep only the last.
- Don't sort for a server that gives a meaning to the order of different keys. Sorting gives
  `s[name]=asc&s[age]=desc` and its reverse one cache key, and puts `t[10]` before `t[1]`. It also
  pulls apart `u[][id]=1&u[][name]=a&u[][id]=2`, which some servers group into records.
- Two spellings of a pair still give two cache keys, as `q=a+b` and `q=a%20b` do, since each pair
  keeps its spelling.

**Large inputs**
- `set` reads the whole query, and so does `add` of an indexed list, so 10,000 such calls take about
  a second. For more values than that, use a plain `add` or one list. `add` also searches the query
  once for each empty list or record that it's given, even as a field, at about the same cost.
- An indexed `add` of a record's list takes seconds for 10,000 items, if the query already has as
  many pairs under that name.
- An `add` with a `catch` in a loop copies the link each time, so it's slow for thousands of values.
- Following, sorting, reading and matching each take under a second for a million segments, pairs or
  slots. Each read of a name searches the whole query, so use `read_pairs` for thousands of names.
- A value's depth has no limit. Writing one recurses, and takes memory by the square of its depth,
  about 200 MB at 10,000 levels. So limit the depth of a value that's made from outside data.

## What's proved

Stet's compiler proves the rules below for every input, and not just for examples. A rule about a
link is about its text, when that's split into parts by RFC 3986 and its query is read as a form's.
laws/ has the claims, with a file for each subject, and spec/ defines their terms.

**Bases**
- No link has the scheme `javascript`, `vbscript`, `data` or `file`, in any letter case, however it
  was made. `Link.parse` gives `:refused_scheme` exactly for an address that begins with one.
- No link names its scheme's default port. A base that's accepted still leads to the port that its
  address did, and keeps its scheme, user, host, path, query and fragment. The scheme and a web host
  are put in lowercase, dot segments are resolved, and characters such as a space or a brace are
  encoded.
- Two links are equal exactly if their texts are.

**Paths**
- `segment` and `segments` add one segment for each value, which decodes to it and has nothing but
  letters, digits, `-._~` and escapes.
- A template that's accepted has its pattern's segments, text and slots. `fill` puts a value in each
  slot of that name, and changes nothing else. It refuses only an empty value or a name that's not
  an open slot's.
- `append` adds one segment for each of the template's, which decodes to its text and values in
  order. A value is encoded as `segment` does it, and the template's own `!$&'()*+,;=:@` are kept.
- `segment`, `segments` and `append` refuse exactly the segments that are empty, are `.`, or have
  `..` as a whole part between slashes, backslashes or semicolons. `append` also refuses an open
  slot.
- These calls and `trailing_slash` leave the scheme, host, port, earlier segments, query and
  fragment as they were. No link's path has a `.` or `..` segment, even an encoded one.

**Queries and fragments**
- `add` keeps the query's pairs in order, and puts the new ones after them. `set` and `without`
  keep other names' pairs, byte for byte and in order, and leave none of the name's old ones. `set`
  puts the new ones where the name's first was.
- If `set` or `without` finds a pair of its name, it leaves no blank or bare `?`. Removing a name
  that isn't in the query leaves the link as it was, unless that name is empty.
- The new pairs decode to exactly what "Query values" says, in every style and at any depth. So a
  server finds a list's items in order, an indexed item at its index, and a field by its name.
- When `set` or `add` writes an indexed item, at any depth, the only pairs under the item's key are
  its own. It shares its index with no other part of the value, and with no pair that was already
  there. A later call can still put a field or a name such as `t[0]` under that key.
- Adding an empty list or record to a name that's in the query leaves the link as it was.
- An absent value writes nothing, and that includes one that holds only absent values: `add` leaves
  the link as it was, and `set` does what `without` does. Any other value, even an empty one, leaves
  the query with a pair under its key. An item or a field is written by the same rule.
- A value is refused only if its name is empty, a field's name is empty or has a bracket, an item
  has its list's separator, a list needs `:indexed`, or an item's index is taken by an earlier pair
  or another part of the value. Those are always refused, at any depth.
- A text becomes itself, a Bool `true` or `false`, and an integer its digits.
- A fragment decodes to its value. `without_query` and `without_fragment` remove their part. A call
  that changes the query or the fragment leaves every other part alone.

**Sorting**
- `sort_query` puts the pairs in the order of their decoded keys, keeps a repeated key's in their
  order, and leaves no blank or bare `?`. It loses no pair, adds none and respells none, and leaves
  the rest of the link alone.
- Two links are equal once they're sorted exactly if they differ only in their queries, and each key
  has the same pairs in both, in the same order and spelling.
- Sorting a sorted link changes nothing.

**Relative links**
- A relative link resolves from its page to exactly the target's text.
- No shorter reference leads to the target as it's spelled. One that needs a repair doesn't count,
  such as `//host` for `//host/`.

**Following**
- `follow` trims a reference and leads where RFC 3986 says. It repairs or refuses that address just
  as `Link.parse` does.
- If `follow` accepts a relative link on the page that it was made for, the result equals the
  target. That it always accepts one is only tested.
- `is_inside` is true exactly as "Following links" says. `follow_inside` checks that on every call,
  so it never returns a link outside the base, and it refuses no other link that `follow` gives.

**Reading and matching**
- Each read returns just what the link's text has, decoded as "Reading" says. It's refused exactly
  if that isn't UTF-8, or for a name, if the name is empty, its pairs don't fit the read, or an
  index is repeated.
- A link matches a template exactly if it's inside the base, and the open slots can be filled to
  give its path. `match_template` then returns those slots' values. Segments are compared after
  decoding, so `7%3Adelete` matches `{id}:delete`. It refuses exactly the templates that have two
  open slots in one segment.
- A text or a list of texts that's `set` is read back, in every style, and so is a fragment. So are
  appended segments, if the base's own are UTF-8, and the values of a template that can be matched.

No call panics by reading past the end of a text or a list.

**Where the proofs stop**
- They start from the text that a segment, a slot's value or a fragment prints as, and from the
  `Value` that a type of your own gives.
- They rely on the standard library's claims about splitting an address, percent-encoding and
  sorting.
- They're about calls that return, and not about time or memory.

## What's only tested

Tests check these on chosen and generated inputs, but no proof covers them.

- The right addresses, references and patterns are accepted, and `///` is refused.
- `follow` accepts every relative link on the page that it was made for.
- A link that's inside a base stays under the base's path, even for a server that decodes a path,
  splits it at backslashes and drops what follows a semicolon.
- This package's own reads return a record's fields, and texts that were given to `add`.
- A query and a fragment leave just the characters in NOTES.md unencoded. The proofs only cover
  those that would change what they decode to.
- `add`, and `set` of a new name, keep the query's blanks and make no new one.
- Floats, arrays and Maps become the right values. Optionals and lists are proved only for `Text?`
  and `List<Value>`, though other kinds of them run the same code.
- Of two equally short relative links, the one from the page's folder is chosen.
- `segments` doesn't compile with one text in place of a list.
- Each refusal gives the right `Problem`, and its message repeats no address, reference or value.
  Which problem it gives is proved only for a base's scheme.
- The proofs read a reference as the standard library's `url.resolve` does.

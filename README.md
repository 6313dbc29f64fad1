# linkparts

A Stet package that builds URLs from their parts. Start from a base, append segments, fill named
slots and set query values. Each part is encoded by its own rules, and the result is written as an
absolute URL or as the shortest relative link from a page.

Add it to a program with `stet add PATH/TO/THIS/FOLDER web/linkparts`, and then:

```stet
import web/linkparts { Link, Template }

fn main() {
  api = Link.parse("https://api.example.com:443/v2")
  issues = Template.parse(`repos/{owner}/{repo}/issues`)
  link = api.append(issues.fill("owner", "ann").fill("repo", "tea/cake"))
    .set("labels", ["bug", "to do"], :comma)
    .set("page", 2)

  // https://api.example.com/v2/repos/ann/tea%2Fcake/issues?labels=bug,to%20do&page=2
  Console.print(link.text())

  docs = Link.parse("https://example.com/docs")
  page = docs.segments(["setup", "linux.html"])

  // ../faq.html#first%20steps
  Console.print(docs.segment("faq.html").fragment("first steps").relative_to(page))
}
```

demo/main.stet is a longer example. Write a template between backticks, so that its braces aren't
interpolated. Bases and templates are trusted, so pass outside data through the other calls.

## Calls

Each call returns a new value, so a base or a template can be used again. A call that's refused
fails with a `Problem`, which prints as a sentence.

| Call | What it does |
|-|-|
| `Link.parse(address)` | Reads an absolute URL. It drops a default port and resolves `.` and `..`. |
| `segment(value)`, `segments(names)` | Appends one segment for each value, which may be anything that prints: text, a number, a date, an id. It refuses an empty one, `.`, and one with `..` as a whole part. |
| `Template.parse(path)`, `fill(name, value)` | Reads a path with `{named}` slots, and fills one. |
| `append(template)` | Appends a template, and refuses one with a slot still open. |
| `trailing_slash()` | Ends the path with a slash. |
| `set(name, value, style)` | Replaces a name's query values, in the place of the first. |
| `add(name, value, style)` | Adds values at the end of the query, and keeps the name's others. |
| `fragment(value)` | Sets the part after `#`. |
| `without(name)`, `without_query()`, `without_fragment()` | Removes that part. |
| `text()` | Returns the absolute URL. |
| `relative_to(page)` | Returns the shortest reference from a page: `../a`, `/a`, `?q`, `#top`, `//host/a`, the whole URL, or an empty text for the page itself. |

## Query values

Brackets, spaces and pipes are shown here as a server sees them, after decoding.

| Value of `t` | Style | Query |
|-|-|-|
| `"a"`, `2`, `true` | | `t=a`, `t=2`, `t=true` |
| `""` | | `t=` |
| `Value.flag`, an empty list or an empty record | | `t` |
| An optional that's none, or `Value.absent` | | nothing |
| `["a", "b"]` | `:repeat`, the default | `t=a&t=b` |
| | `:brackets` | `t[]=a&t[]=b` |
| | `:indexed` | `t[0]=a&t[1]=b` |
| | `:comma`, `:space`, `:pipe` | `t=a,b`, `t=a b`, `t=a\|b` |
| `Record().field("by", Record().field("id", 7))`, or a Map | | `t[by][id]=7` |

Only `:indexed` can write a list that holds lists, records or absent items. Pass a date or a decimal
as text, or give a type of your own a `QueryValue` line, as tests/records.tests does.

## What's proved

These hold for every link and every text, as a reader that follows RFC 3986 finds them in the
output. proved.stet has the claims, and spec/reader.stet has the reader.

- `segment` adds exactly one segment, which decodes to the value. The scheme, host, port, earlier
  segments, query and fragment stay as they were. `segments` and `append` leave those alone too,
  and add as many segments as there are names or as the template has, whatever fills its slots.
- No link's path has a `.` or `..` segment, even an encoded one. `segment` refuses a value that has
  `..` between slashes, and accepts every value without `..` apart from `.` and the empty one.
- A relative link resolves from its page to exactly the target's text, and no shorter reference
  leads to the same components.
- `add` keeps the query's pairs in order, and puts the new ones after them. `set` and `without`
  keep other names' pairs, byte for byte and in order, and leave none of the name's old ones.
- An absent value writes nothing, and any other value writes at least one pair, under its own name.
  A text decodes to itself even if it's empty, a flag has no `=`, and a repeated list's items
  decode to themselves in order.
- A fragment decodes to its value.
- No index in the package is ever out of range.

## What's only tested

- Parsing a base, including dropping default ports, and parsing a template.
- That a slot's value lands in its slot, and that `segments` writes each name as `segment` does.
- How records and the other five list styles are spelled, and which of them are refused.
- That `set` keeps a name's place, and that `..` is refused next to a backslash or a semicolon.
- Turning numbers, optionals, lists and Maps into values.
- That the proofs' reader agrees with the standard library's `url.resolve`.

Writing a value recurses, so one that's nested tens of thousands deep can overflow the stack. `set`
reads the whole query, so use `add` or a list for thousands of values.

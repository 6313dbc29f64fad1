# Reviews

## 2027-01-06, at 0d65f08

Two small bugs. Brackets in a query are shown decoded, and `h` is the link `https://h/`.

### What I tried
- About 1.3 million generated calls through a caller of my own: relative links, odd hosts,
  following, staying inside a base, sorting with many ties, and `set` and `add` of nested values in
  each style. I checked them against a model in Python, or by following them back, and found no
  wrong answer. No record in them had a field twice, and blank pairs were ignored.
- By hand: odd users, ports and escapes, ways to climb out of a base, dots split between slots,
  blanks in a query, and numbers, characters, dates and lists as arguments.
- A million segments, pairs or slots. Each call took under a second, apart from item 7 below.

### Bugs

**1. An indexed item can take an index that's in use, so a server loses a value.**
- Input: `h.add("f", Record().field("t", Map.of_pairs([(0, "a")])).field("t", ["b"]), :indexed)`,
  or the same with `set`.
- Right answer: it's refused with `:index_in_use("f[t][0]")`, by rule 9 in NOTES.md. It's refused
  that way if the two fields are added by two calls, or if the first is the list `["a"]`.
- It gave `https://h/?f[t][0]=a&f[t][0]=b`, which `read_list("f[t]", :indexed)` then refuses for
  having two items at one index. With the fields swapped, it also writes both.

**2. Removing a name can leave a stray `?` or `&`.**
- Input: `Link.parse("https://h/list?page=2&").without("page")`.
- Right answer: `https://h/list`. README.md says that `set`, `add` and `without` leave no stray `?`
  or `&`, and a base may end in `&`.
- It gave `https://h/list?`, which isn't equal to `https://h/list`, and whose relative link from
  there is `?`. The same happens from `?&page=2`, and when the name is set to an absent value.
  `?a=1&&b` becomes `?a=1&` without `b`, and `?&b` without `a`.

### For the owner to decide
1. **Should `follow_inside` guard against a proxy that decodes a path and parses it again?** That
   gap was accepted for segments, but it also applies to the links that carry a token. Inside
   `https://h/v2/`, the references `..%3Fx`, `%252e%252e/admin` and `.%09./admin` are followed.
   Python's `unquote` and `urljoin` take the last to `https://h/admin`, so there the sender chooses
   the path. `segment(".\t./admin")` is accepted too.
2. **Should a `Value` be allowed as a segment or in a slot?** It prints, so passing on what
   `read_value` returned compiles. From `?id=7` the segment decodes to `text("7")`, and with no
   `id`, `users/{id}` becomes `/users/absent`. Likewise, an id whose `Shown` returns a `LogLine`
   gets quotes around its text.
3. **Should sorting keep the order of one name's items and fields?** `s[name]=asc&s[age]=desc` and
   `s[age]=desc&s[name]=asc` get one cache key, and so do `t[]=a&t=b` and `t=b&t[]=a`. That's as the
   ticket asks, but a server that reads them in order would have the wrong page served from the
   cache. NOTES.md's open question, about `t=a&%74=a`, costs only a second fetch.
4. **Should a match tell a template's punctuation from a value's?** The id `7:delete` is written as
   `books/7%3Adelete` so that it isn't a command, but that matches `books/{id}:delete` with the id
   `7`. The ticket did ask to compare decoded segments.
5. **Should an index stay protected from later calls?** After `add("t", ["b"], :indexed)`, adding a
   Map with the key 0 under `t`, or a text under `t[0]`, writes a second `t[0]`.
6. **Should `without("")` change nothing?** NOTES.md says that a name can't be empty, but `without`
   never refuses. It takes `?=x&[0]=1&a&&b` to `?a&b`.
7. **Does a slow indexed `add` matter?** Adding a record with a list of 30,000 as `f[b]`, beside as
   many under `f[a]`, took 24 s, and 2 s for 10,000. Adding the list itself under `f[b]` gives the
   same pairs in 8 ms. I didn't count it as a bug, since that URL is 1.5 MB.
8. **Should README.md warn against putting a followed link in a page?** `follow` accepts
   `javascript://h/%0Aalert(1)`, and keeps the quotes in `/x'onclick='alert(1)`.

The gaps that are already settled behave as described: `add` can write `t=a&t=b,c`, and a value
that's 20,000 levels deep takes about 770 MB.

## 2027-01-07, at c1f1f50

No new bug. The two above are still there, and I didn't go over the questions above again.

### What I tried
The last review checked calls against a model, so I looked at the package in use.
- Adding it to a new program, `stet release`, the tests as JavaScript and as Wasm, and README.md's
  examples of building and following. Links went into Stet's `Html`, and file names to a web server.
- 80,000 relative links, followed by the package, Go, Python, Java and libcurl. The package always
  reached the target. Item 4 has where the others didn't.
- 180,000 calls in chains of 30, with names such as `t[0]` and `t[`, and records that have a field
  twice. After each, the link agreed with a model, and parsed, read and followed back to itself.
- As arguments: paths, file names, links, decimals, moments, optionals, bytes, and Maps whose keys
  are cases or tuples. By hand: about 100 odd addresses, references and templates.
- Lopsided input, such as one huge key or index among 80,000 pairs, and references of 800 KB that
  are all dots, `%`, `#` or colons. Each call took under a second.

### For the owner to decide
1. **Should README.md warn that `//host/path` can't go in Stet's `Html`?** The demo's link to its
   logo is `//cdn.example.com/logo.svg`. In `"<a href='{logo.relative_to(page)}'>"`, or in an
   image's `src`, that becomes `about:invalid`, with no failure or warning. So a site generator that
   calls `relative_to` for every link breaks each one to another host under the page's scheme. The
   whole URL works there. The form was settled, and it's right by RFC 3986, so I didn't count it.
2. **Should the paging example stop at an empty `next`?** Some APIs end with `"next": ""`. An empty
   reference leads to the same page, so `all_issues` fetches its last page forever, and adds its
   items each time. I stopped it after 1,000 requests. README.md does say to limit the pages if the
   server might never stop, but this server has stopped.
3. **Should a logged link hide its secrets?** `Log.line("at {link}")` wrote
   `at "https://ann:pw@h/?token=S"`. A `Problem` repeats no address for that reason, and Stet's own
   `Url` is logged without its path and query.
4. **Should README.md say that not every client follows RFC 3986?** From `https://h/index.html`,
   Java 17's `URI.resolve` takes `?a=1` to `https://h/?a=1`, and libcurl 7.88 takes `#t` to
   `https://h/#t`. Both take the empty link to the folder. Go and Python keep the page's fragment
   for the empty link, and all four lose an empty segment in `.//` or `..//`. The whole URL is the
   safer thing to give to a program.
5. **Should a file name that isn't UTF-8 be refused as a segment?** From `io.list_names`, the
   Latin-1 name `café.html` becomes `caf%F4%8F%BB%A9.html`, and not `caf%E9.html`. That's Stet's
   stand-in for the byte, so the link names no file, and nothing says so.
6. **Should `;x` and `.;x` be listed beside `/` and `./`?** They're accepted as segments. The server
   for which `..;` is refused, which decodes and then drops what follows a semicolon, would take
   `users/%3Bx` for `users/` itself.
7. **Should "Large inputs" mention a `catch`?** It suggests a plain `add` for many values, and a
   million take 0.2 s. But `link = link.add("id", i) catch _ { continue }` copies the link each
   time, so 40,000 took 12 s. The compiler does warn of the copy.

## Since those reviews

The ticket "Five faults, from endless paging to a stray ?" mended both bugs. It also answered the
first review's question 8, by refusing script schemes, and the second's questions 1 and 2, by
README.md's examples. The owner settled the other questions as the package behaves.

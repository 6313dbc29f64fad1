# Notes

## Open questions
None.

## Rules that must always hold
1. A segment that I supply stays one segment. It never climbs the path or changes the host.
2. A relative link leads from the page that it was made for to exactly its target, whether a client
   follows it by RFC 3986 or this package does. No shorter link would lead there.
3. Repeated query keys keep their order, and setting one key leaves the others alone.
4. An empty value never looks like an absent one. After I set or add an empty one, the query has a
   pair under its key, but a value that holds only absent values writes nothing.
5. Adding an empty list to a name that's already in the query leaves the link as it was.
6. What I put in a segment, a slot, a query or a fragment is what the other side decodes. I read
   back the same segments, slot values, texts, lists of texts and fragment.
7. A link never names its scheme's default port, and still leads to the port that I gave.
8. A call that changes one part of a link, as sorting does, leaves the other parts alone.
9. An indexed item never shares its index with another part of the same value, or with a pair that
   was already there.
10. A link that I follow inside a base never leaves it, whatever the reference.
11. Two links that ask for the same thing, and differ only in the order of their pairs, are equal
    once they're sorted. The order of one key's pairs is part of what a link asks for, by rule 3.
12. Sorting loses no pair, adds none and respells none, and sorting again changes nothing.
13. No link has the scheme `javascript`, `vbscript`, `data` or `file`, however I came by it.
14. Once I've replaced or removed a name's pairs, the query has no stray `?` or `&`.

## Other rules
These are the ones that neither SPEC.md nor README.md gives.

**Bases**
- A base needs a scheme and a host. A host has to be ASCII, so give an international one in
  Punycode.
- The scheme is judged first, so `file:///C:\a` is refused for its scheme, though it's malformed
  too. A scheme with a control character in it or before it is just malformed.
- The default ports are those of http, https, ws, wss and ftp. Only under those schemes is the host
  put in lowercase. An empty path becomes `/` under every scheme.
- A base keeps the spelling of its escapes, so `/%7Ea` and `/~a` are different paths. It also keeps
  square brackets, and a `%` in the query that begins no escape.

**Paths and templates**
- A base's trailing slash makes no difference to what's appended. A template's leading slash
  doesn't go back to the root.
- A filled segment is judged as a whole, so `../x` is refused in `{a}`, but not in `v{a}`.
- A slot's name has ASCII letters, digits, `_`, `-` and `.`, and doesn't begin with a dot. A
  template can't have `?`, `#`, `%`, or an empty or dot segment.

**Queries and fragments**
- A query keeps letters, digits and `-._~/?:@` unencoded, and a fragment those and `!$&()*+,;=`. A
  space is always `%20`.
- A float is written as it prints, as in `3`, `1e+21`, `NaN` and `Infinity`.
- `set` and `without` also remove a name's items and fields, such as `page[size]` for `page`. They
  compare keys after decoding, with `+` as a space.
- `without` is never refused, so `without("")` removes blanks, and pairs such as `=x` and `[0]=1`.
- `add` looks for an empty value's key as `set` does, among the pairs from before the call. So a
  record that has the field `t` twice, as `"a"` and as an empty list, writes `f[t]=a&f[t]`.
- An absent item of an indexed list leaves a gap in the indexes, so one at the end leaves no trace.
  An empty item uses its index.
- A bad name, or a list that needs `:indexed`, is refused even if the value would write nothing.

**Relative links and following**
- The shortest link may begin at the root, so a site that's built with these links can't be moved to
  another folder without being built again.
- A reference is judged under the scheme that it leads to. So from an `app:` page, a backslash is
  encoded and `//web.1/` is followed, though from an `https:` page both are refused.
- A reference whose first segment has a colon is read as having a scheme, so `1:2` is refused.
- To be inside a base, a user and a host are compared by their spelling. The user includes any
  password, an empty one as in `//@h` still counts, and `h.` isn't `h`.

**Reading and matching**
- A host is read as it's written, so an IPv6 address has its brackets.
- Reading the pairs skips a blank one, as in `a&&b`, but keeps one with an empty key, as in `=a`.
- A list's item needs a value, so a bare `t[]` is refused as a bare `t[0]` is. In the comma, space
  and pipe styles, `t=` is one empty text.
- One name twice in a segment, as in `{a}-{a}`, counts as two open slots.
- A slot's value that isn't UTF-8 is no match, and not a refusal.
- An empty template matches only the base's own path, with its trailing slash if it has one.

**Problems**
- A `Problem` names a slot or a key that the caller gave, and that includes a Map's, but never a key
  that it found in a link. It names a refused scheme, in lowercase.

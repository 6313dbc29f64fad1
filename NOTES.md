# Notes

## Open questions
None.

## Rules that must always hold
1. A segment that I supply stays one segment. It never climbs the path or changes the host.
2. A relative link, followed from the page that it was made for, leads to exactly its target.
3. No shorter link would lead there.
4. Repeated query keys keep their order, and setting one key leaves the others alone.
5. An empty value never looks like an absent one: after I set or add one, the query has a pair
   under its key.
6. What I put in a segment, a query or a fragment is what the other side decodes.
7. A link never names its scheme's default port, and still leads to the port that I gave.
8. A call that changes one part of a link leaves the other parts alone.
9. An indexed item never shares its index with another part of the same value, or with a pair that
   was already there.
10. A value that holds only absent values writes nothing.
11. Adding an empty list to a name that's already in the query leaves the link as it was.
12. A link that I follow inside a base never leaves it, whatever the reference.
13. Following a relative link from the page that it was made for gives a link equal to its target.
14. The segments, slot values, texts, lists of texts and fragment that I put in are what I read
    back.
15. Two links that ask for the same thing, and differ only in the order of their pairs, are equal
    once they're sorted. The order of one key's pairs is part of what a link asks for, by rule 4.
16. Sorting loses no pair, adds none and respells none, and leaves the rest of the link alone.
17. Sorting a sorted link changes nothing.
18. No link has the scheme `javascript`, `vbscript`, `data` or `file`, however I came by it.
19. Once I've replaced or removed a name's pairs, the query has no stray `?` or `&`.

## Other rules
- A base needs a scheme and a host. A host has to be ASCII, so give an international one in
  Punycode.
- The scheme is judged first, so `file:///C:\a` is refused for its scheme, though it's malformed
  too. A scheme with a control character in it or before it is just malformed.
- The default ports are those of http, https, ws, wss and ftp. Only under those schemes is the host
  put in lowercase. An empty path becomes `/` under every scheme.
- A base keeps its user, its query and its fragment, and the spelling of its escapes. What a URL
  can't hold, such as a space or a brace, is encoded, so a base has no slots. Square brackets are
  kept, and so is a `%` in the query that begins no escape.
- Links are compared by their spelling: `/%7Ea` and `/~a` are different paths, and so are `/a` and
  `/a/`. For the same reason, the root of another host is `//host/` and not `//host`.
- The shortest link may be `/path`, `//host/path` or empty. So a site that's built with these links
  can't be moved to another folder without being built again.
- Which link is shortest is judged by RFC 3986 alone, so `relative_to` doesn't count on the repairs
  that `follow` makes, such as encoding a space.
- If a link from the page's folder is as short as one from the root, it's the one that's chosen.
- A base's trailing slash makes no difference to what's appended. A template's leading slash
  doesn't go back to the root.
- A supplied segment or slot value keeps only letters, digits and `-._~` unencoded. A query also
  keeps `/?:@`, and a fragment those and `!$&()*+,;=`. A space is always `%20`.
- A `..` is a whole part of a segment if it has an end, `/`, `\` or `;` on each side. A
  filled segment is judged as a whole, so `../x` is refused in `{a}`, but not in `v{a}`.
- `../x` is refused as a segment, since a proxy that decodes a path before it routes would climb.
  `..?x`, `..#x`, `/`, `./`, `;x` and `.;x` are accepted and encoded.
- A file name that isn't UTF-8 is accepted as a segment, with Stet's stand-in for each bad byte.
- A template's own text keeps `!$&'()*+,;=:@` unencoded.
- A slot's name has ASCII letters, digits, `_`, `-` and `.`, and doesn't begin with a dot. A slot
  can't be empty or filled twice. A template can't have `?`, `#`, `%`, or an empty or dot segment.
- A float is written as it prints, as in `3`, `1e+21`, `NaN` and `Infinity`.
- A query name can't be empty, even in a read. A field's name can't be empty or have a bracket.
- `without` is never refused, so `without("")` removes blanks, and pairs such as `=x` and `[0]=1`.
- `set` and `without` also remove a name's items and fields, such as `page[size]` for `page`. They
  compare keys after decoding, with `+` as a space.
- An empty list is a bare name, as in `?tags`, which some servers read as one empty item.
- `add` looks for an empty value's key as `set` does, among the pairs from before the call. So a
  record that has the field `t` twice, as `"a"` and as an empty list, writes `f[t]=a&f[t]`.
- `add` writes the style that it's given, even beside another, as in `t[]=a&t[0]=b`.
- An indexed `add` starts at 0, and is refused if an index is in use.
- A value's depth has no limit.
- An item that contains its list's separator is refused in the comma, space and pipe styles.
- An absent item of an indexed list leaves a gap in the indexes, so one at the end leaves no trace.
  It uses no index, and nor does an item that holds only absent values. An empty item does use one.
- A bad name, or a list that needs `:indexed`, is refused even if the value would write nothing.
- Sorting compares only keys, so it never reorders the pairs of one key, even two that spell it
  differently, as in `t=a&%74=a`. It does reorder a name's fields, such as `s[name]` and `s[age]`.
- A reference is trimmed, and then judged under the scheme that it leads to. So from an `app:` page,
  a backslash is encoded and `//web.1/` is followed, though from an `https:` page both are refused.
- A reference whose first segment has a colon is read as having a scheme, so `1:2` is refused.
- To be inside a base, a user and a host are compared by their spelling. The user includes any
  password, an empty one as in `//@h` still counts, and `h.` isn't `h`.
- A host is read as it's written, so an IPv6 address has its brackets.
- Reading the pairs skips a blank one, as in `a&&b`, but keeps one with an empty key, as in `=a`.
- A list's item needs a value, so a bare `t[]` is refused as a bare `t[0]` is. In the comma, space
  and pipe styles, `t=` is one empty text.
- One name twice in a segment, as in `{a}-{a}`, counts as two open slots.
- A slot's value that isn't UTF-8 is no match, and not a refusal.
- An empty template matches only the base's own path, with its trailing slash if it has one.
- A link that's printed or logged shows its whole text, with any password or token.
- A `Problem` repeats no address, reference or value. It does name a slot or a key that the caller
  gave, and that includes a Map's, but never a key that it found in a link. It names a refused
  scheme, in lowercase.

# Notes

## Open questions
- Is a supplied segment such as `../x` data, or an attempt to climb? Encoded, it's one segment, but
  a proxy that decodes a path before it routes would climb. It's refused, which is the safer choice.
- How does an empty list stay distinct from an absent one? No standard says. It's written as its
  bare name (`?tags`), which some servers read as one empty item.
- Does "shortest" include `/path`, `//host/path` and the empty reference? Here it does. So a site
  that's built with these links can't be moved to another folder without being built again.

## Rules that must always hold
1. A segment that I supply stays one segment. It never climbs the path or changes the host.
2. A relative link, followed from the page that it was made for, leads to exactly its target.
3. No shorter link would lead there.
4. Repeated query keys keep their order, and setting one key leaves the others alone.
5. An empty value never looks like an absent one.
6. What I put in a segment, a query or a fragment is what the other side decodes.

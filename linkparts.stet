// Builds URLs from their parts, and encodes each part by its own rules.

pub module

must only panic explicitly

import url
import ./components/encoding { decode, kept_in_fragment }
import ./components/lookup
import ./components/matching { check_unambiguous, slot_values }
import ./components/origin { Origin, check_scheme }
import ./components/pairs { pairs_of }
import ./components/path { LinkPath }
import ./components/problem
import ./components/query { Query }
import ./components/reference { first_part }
import ./components/relative { shortest_path }
import ./components/template as templates
import ./components/value as values
import ./proofs/completing { completed }
import ./proofs/repairing
import ./proofs/shortness
import ./proofs/splitting
import ./proofs/walking
import ./spec/origins { has_refused_scheme }
import ./spec/queries { pairs_in, without_blanks }
import ./spec/reader {
  Components, decoded, follow, recompose, segments_of, segments_reached, split,
}
import ./spec/tidiness { is_escaped, is_tidy }

pub type Problem = problem.Problem
pub type ListStyle = pairs.ListStyle
pub type Field = values.Field
pub type Pair = lookup.Pair
pub type Record = values.Record
pub type Template = templates.Template
pub type Value = values.Value
pub trait QueryValue = values.QueryValue

// An absolute URL. Two links are equal if their texts are.
pub type Link { origin: Origin, path: LinkPath, query: Query, anchor: Text? }
  claim is_escaped(@anchor else "")

pub Link is Equal

// Reads an absolute URL, to use as a base or as a page. It drops a default port, resolves `.` and
// `..`, and encodes what a URL can't hold, such as a space. Escapes are kept as they're written.
// It refuses the schemes `javascript`, `vbscript`, `data` and `file`.
//
// Careful: this trusts its text to say where the link leads, so don't put outside data in it.
pub fn Link.parse(address: Str) -> Link fails Problem {
  spec given = url.repair_spec(address.trim(), false, false)

  claim (fails :refused_scheme(_)) == has_refused_scheme(address.trim())
  claim if succeeds {
    result.components().query == given.url_query()
      and result.components().fragment == given.url_fragment()
      and result.written_segments() == segments_reached(given.url_path())
  }

  // A reader finds the same parts, and an origin's own text is parsed as that origin.
  claim if succeeds {
    split(given).query == result.components().query
      and split(given).fragment == result.components().fragment
      and split(given).path == given.url_path()
      and every origin: Origin {
        if origin.is_written_in(split(given)) { result.origin == origin }
      }
  }

  check_scheme(address.trim())
  repaired = url.repair(address) else fail :malformed_address
  parts = url.parse(repaired) else fail :malformed_address
  proof if parts.raw_scheme is some(scheme) {
    repairing.makes_no_refused_scheme(address.trim(), scheme)
  }

  proof if parts.raw_scheme is not none and parts.raw_host is not none {
    repairing.repairs_to_tidy_parts(address.trim(), parts)
    repairing.splits_alike(repaired, parts)
    repairing.finds_its_origin(repaired, parts)
  }

  Link {
    origin: Origin.from_parts(parts),
    path: LinkPath.parse(parts.path),
    query: Query.parse(parts.query),
    anchor: parts.fragment,
  }
}

// Appends one segment to the path. It may be text, a number, a date, an id or anything else that
// prints. Every character but letters, digits and `-._~` is encoded, slashes included.
//
// Fails if the segment is empty or `.`, or has `..` as a whole part, as `../a` does.
pub fn Link.segment(take self, value: any Shown) -> Link fails Problem {
  @path.add_segment("{value}")
  self
}

// Appends each name as `segment` does. For a file's path, pass `path.split('/').list()`.
//
// The names are a List, because a slice would also accept a text, as a list of its bytes.
pub fn Link.segments(take self, names: List<any Shown>) -> Link fails Problem {
  @path.add_segments(names.map(name => "{name}"))
  self
}

// Appends a template's segments to the path. Its slots' values are encoded as `segment` does it.
//
// Fails if a slot is still open, or if `segment` would refuse one of the filled segments.
pub fn Link.append(take self, template: Template) -> Link fails Problem {
  templates.add_template(edit @path, template)
  self
}

// Ends the path with a slash, unless it has one.
pub fn Link.trailing_slash(take self) -> Link {
  @path.add_slash()
  self
}

// Gives a name its value in the query, in the place of any that it had, or else at the end. An
// absent value, such as none or a record whose fields are all none, removes the name. If the name
// had a pair, the query's blanks are dropped as `without` does it.
pub fn Link.set(take self, name: Str, value: any QueryValue, style: ListStyle = :repeat) -> Link
    fails Problem {
  @query.replace(name, pairs_of(name, value.query_value(), style, []))
  self
}

// Adds a value at the end of the query, and keeps those that the name already has. An empty
// list or record, at any depth, adds nothing if the query already has a pair under its key.
//
// An indexed list is numbered from 0, so this fails if the query already has one of its indexes,
// or if another part of the value writes one.
pub fn Link.add(take self, name: Str, value: any QueryValue, style: ListStyle = :repeat) -> Link
    fails Problem {
  @query.add(pairs_of(name, value.query_value(), style, @query.pairs))
  self
}

// Removes all of a name's values from the query, including parts such as `name[0]`. If it had
// any, the query's blanks, as in `a&&b`, are dropped too, and so is the `?` if no pair is left.
pub fn Link.without(take self, name: Str) -> Link {
  @query.replace(name, [])
  self
}

pub fn Link.without_query(take self) -> Link { Link { ..self, query: Query.absent() } }

// Sorts the query's pairs by their decoded keys, byte by byte, as for a cache key. Each pair keeps
// its spelling, and a repeated key's pairs keep their order. Blanks, as in `a&&b`, are dropped, and
// so is the `?` if no pair is left.
pub fn Link.sort_query(take self) -> Link { Link { ..self, query: @query.sorted() } }

// Sets the part after the #. An empty one leaves a bare #.
pub fn Link.fragment(take self, value: any Shown) -> Link {
  plain = "{value}"
  proof repairing.encoding_escapes(plain, kept_in_fragment)
  Link { ..self, anchor: plain.percent_encode(kept_in_fragment) }
}

pub fn Link.without_fragment(take self) -> Link { Link { ..self, anchor: none } }

pub Link is Shown {
  // Returns the absolute URL.
  fn text(self) -> Text {
    claim result == recompose(@components()) and split(result) == @components()
    claim segments_of(result) == @path.segments
    claim pairs_in(result) == without_blanks(@query.pairs) by {
      if @query.pairs.size > 0 { splitting.joined_parts(@query.pairs, '&') }
    }

    proof splitting.joins_as_rooted_path(@path.segments)
    proof splitting.splits_back(@components())
    @origin.text() + @path.text() + @query.text() + @fragment_text()
  }
}

// Returns the shortest reference that leads from the page to exactly this link. That may be
// `../a`, `/a`, `?page=2`, `#top`, `//host/a`, the whole URL, or for the page itself, empty.
pub fn Link.relative_to(self, page: Link) -> Text {
  spec own = @components()
  spec on_same_host = Components { ..own, scheme: none, authority: none }

  claim follow(page.components(), split(result)) == own
  claim result.size == shortness.floor(page.components(), own)
  claim is_tidy(split(result))

  proof splitting.joins_as_rooted_path(@path.segments)
  proof splitting.joins_as_rooted_path(page.path.segments)
  proof if @query.pairs.size > 0 { splitting.joined_parts(@query.pairs, '&') }
  proof if page.query.pairs.size > 0 { splitting.joined_parts(page.query.pairs, '&') }
  proof walking.names_lead_to_themselves(@path.segments)
  if @origin.scheme != page.origin.scheme { return @text() }

  before_fragment = if @origin != page.origin {
    proof splitting.splits_back(Components { ..own, scheme: none })
    @origin.text_without_scheme() + @path.text() + @query.text()
  } else if @path == page.path and @query == page.query {
    proof splitting.splits_back(Components { ..on_same_host, path: "", query: none })
    ""
  } else if @path == page.path and not @query.pairs.is_empty() {
    proof splitting.splits_back(Components { ..on_same_host, path: "" })
    @query.text()
  } else {
    // Without a path, a reference that has no query would keep the page's.
    path = shortest_path(page.path, @path)
    proof splitting.splits_back(Components { ..on_same_host, path })
    path + @query.text()
  }

  before_fragment + @fragment_text()
}

// Returns the link that a reference leads to from this page, such as `?page=3` or `/v2/users/7`.
// The address that it resolves to is repaired and refused as `parse` does it.
//
// Careful: a reference can lead anywhere, even to another host. If the request will carry a token,
// use `follow_inside`.
pub fn Link.follow(self, reference: Str) -> Link fails Problem {
  Link.parse(@address_of(reference.trim()))
}

// Follows a reference as `follow` does, and fails if that leads outside the base.
pub fn Link.follow_inside(self, reference: Str, base: Link) -> Link fails Problem {
  reached = @follow(reference)
  if not reached.is_inside(base) { fail :outside_base }
  reached
}

// Whether the link has the base's scheme, host and port, no other user, and a path that begins with
// the base's segments and can't climb back out of them. Queries and fragments don't count.
pub fn Link.is_inside(self, base: Link) -> Bool {
  @origin.is_inside(base.origin) and @path.is_inside(base.path)
}

// Completes a reference with what it takes from the page (RFC 3986, section 5.2.2). It's parsed
// only afterward, since the page's scheme decides which hosts are valid. Its dot segments are left
// for `parse` too, so that a `..` can't hide a character that a base would be refused for.
internal fn Link.address_of(self, reference: Str) -> Text {
  spec page = @components()
  spec whole = completed(page, @path.segments, split(reference))

  claim result == recompose(whole) and split(result) == whole
  claim follow(page, split(result)) == follow(page, split(reference))
  claim if is_tidy(split(reference)) { is_tidy(split(result)) } by {
    completing.stays_tidy(page, @path.segments, split(reference))
  }

  proof splitting.joins_as_rooted_path(@path.segments)
  proof splitting.joins_back(reference)
  proof completing.splits_as_completed(page, @path.segments, reference)
  proof completing.leads_to_the_same_place(page, @path.segments, reference)
  inherited = match first_part(reference) {
    :scheme => ""
    :authority => @origin.scheme + ":"
    :rooted_path => @origin.text()
    :relative_path => @origin.text() + @path.folder_text()
    :query => @origin.text() + @path.text()
    :fragment_or_nothing => @origin.text() + @path.text() + @query.text()
  }

  inherited + reference
}

// Returns the scheme, in lowercase.
pub fn Link.scheme(self) -> Str { @origin.scheme }

// Returns the host, without the user or the port. An IPv6 address has its brackets.
pub fn Link.host(self) -> Str { @origin.host }

// Returns the port if the link names one, which it never does for its scheme's default.
pub fn Link.port(self) -> u16? { @origin.port }

// Returns the path's segments, decoded. The last is empty if the path ends with a slash.
//
// Like each of these reads, it fails if what it would return isn't UTF-8.
pub fn Link.read_segments(self) -> List<Text> fails Problem {
  claim succeeds == every segment in @path.segments { is_utf8(decoded(segment)) }
  claim if succeeds { result == @path.segments.map(segment => decoded(segment)) }

  @path.segments.map(segment => decode(segment))
}

// Returns the query's pairs in order, decoded, with a `+` as a space.
pub fn Link.read_pairs(self) -> List<Pair> fails Problem { lookup.all_pairs(@query.pairs) }

// Returns a name's one value: `:text`, `:flag` for a bare name, or `:absent`. A field is read by
// its full key, such as `page[size]`.
//
// Fails if the name has an item or a field, or more than one pair, since servers disagree on which
// of them counts.
pub fn Link.read_value(self, name: Str) -> Value fails Problem {
  lookup.one_value(@query.pairs, name)
}

// Returns the texts of a name's list in order, or none if the name is absent. A bare name adds no
// item. Indexed items are in the order of their indexes, with any gaps closed.
//
// Fails if one of the name's pairs doesn't fit the style, or if an index is repeated.
pub fn Link.read_list(self, name: Str, style: ListStyle = :repeat) -> List<Text>? fails Problem {
  lookup.list_items(@query.pairs, name, style)
}

// Returns the fragment, decoded. It's none if the link has no `#`, and empty after a bare one.
pub fn Link.read_fragment(self) -> Text? fails Problem {
  if @anchor is some(anchor) { decode(anchor) } else { none }
}

// Returns the decoded value of each of the template's open slots, if the link is inside the base
// and appending the filled template to the base could give its path. Otherwise it returns none.
//
// Fails if a segment has two open slots, since `{a}-{b}` can be split in several ways.
pub fn Link.match_template(self, base: Link, template: Template) -> Map<Text, Text>? fails Problem {
  check_unambiguous(template)
  if @is_inside(base) { slot_values(@path, base.path, template) } else { none }
}

fn Link.fragment_text(self) -> Text {
  if @anchor is some(anchor) { "#" + anchor } else { "" }
}

// What a reader should find in the link's text.
internal spec fn Link.components(self) -> Components {
  claim is_tidy(result) by { repairing.steps_join(@path.segments) }

  Components {
    scheme: some(@origin.scheme.bytes),
    authority: some(@origin.written_authority()),
    path: "/" + @path.segments.join("/"),
    query: @query.component(),
    fragment: if @anchor is some(anchor) { some(anchor.bytes) } else { none },
  }
}

// The pairs that a reader should find in its query.
internal spec fn Link.query_pairs(self) -> [[u8]] { without_blanks(@query.pairs) }

// The segments that a reader should find in its path.
internal spec fn Link.written_segments(self) -> [[u8]] { @path.segments }

// The scheme and the authority that a reader should find.
internal spec fn Link.written_origin(self) -> Origin { @origin }

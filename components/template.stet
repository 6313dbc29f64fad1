// Paths with named slots, such as `users/{user}/files/{name}.json`.
import ../spec/paths { without_slash }
import ../spec/templates { are_read_from, is_ready, is_written_as, pattern_of, with_value }
import ./path { LinkPath, Piece, check_segment }
import ./problem { Problem }

// A path is split into segments before any slot is filled, so no value can add one.
pub type Template { internal segments: List<List<Token>>, internal ends_with_slash: Bool }

pub type Token = slot(name: Text) | piece(Piece)

// A `?` or a `#` would look like the end of the path, and a `%` like an escape, but they'd be
// encoded as data.
const not_in_fixed_text = ascii_set("\{}?#%")

// Reads a path whose slots are names in braces. Write it between backticks, where braces don't
// interpolate. It's always appended to a link's path, even if it begins with a slash.
pub fn Template.parse(pattern: Str) -> Template fails Problem {
  var written = pattern.trim_prefix("/").split('/').list()
  if written.last() == "" { _ = written.pop() }
  Template { segments: written.map(parse_segment), ends_with_slash: pattern.ends_with("/") }
}

fn parse_segment(written: Str) -> List<Token> fails Problem {
  spec parts = written.bytes.parts('{')

  claim if succeeds { are_read_from(result, written) }

  check_segment(written)
  proof parts_rejoin(written, parts, "\{")

  var tokens = List<Token>()
  for index, part in written.split('{') {
    invariant 0 <= index <= parts.size and _rest.remaining() == parts[index..]
    invariant are_read_from(tokens, parts[..index].join("\{"))

    spec before = pattern_of(tokens)
    var fixed = part
    if index > 0 {
      (name, after) = part.cut('}')
      fixed = after else fail :malformed_template
      if not is_slot_name(name) { fail :malformed_template }
      tokens.push(:slot(name))
      prove part == name + "}" + fixed
      prove pattern_of(tokens) == before + "\{" + name + "}"
    }

    if fixed.bytes.find_in(not_in_fixed_text) is not none { fail :malformed_template }
    tokens.push(:piece(Piece { plain: fixed, is_supplied: false }))
    prove pattern_of(tokens) == if index > 0 { before + "\{" + part } else { part.bytes }
    prove parts[..index + 1].join("\{")
      == if index > 0 { parts[..index].join("\{") + "\{" + part } else { part.bytes }
  }

  tokens
}

// This rules out RFC 6570's operators, such as {+path} and {.ext}, which would mean something else.
fn is_slot_name(name: Str) -> Bool {
  not name.is_empty()
    and not name.starts_with(".")
    and name.bytes.all(c => c.is_letter() or c.is_digit() or c is '_' | '-' | '.')
}

// Fills every slot that has this name, and returns a template with the others still open.
//
// Fails if no open slot has the name, or if the value is empty.
pub fn Template.fill(take self, name: Str, value: any Shown) -> Template fails Problem {
  claim if succeeds { result.size() == (old self).size() }
  claim if succeeds {
    result.segments.size == (old @segments).size and every at, tokens in old @segments {
      result.segments[at] == with_value(tokens, name, "{value}")
    }
  }

  open = Token.slot(name)
  if not @segments.any(tokens => tokens.has(open)) { fail :unknown_slot(name) }

  plain = "{value}"
  if plain.is_empty() { fail :empty_slot(name) }

  for index, edit tokens in @segments {
    invariant @segments.size == (old @segments).size
      and @segments[index..] == (old @segments)[index..]

    spec before = tokens
    for done, edit token in tokens {
      invariant tokens.size == before.size and tokens[done..] == before[done..]
      invariant every at in 0..done { tokens[at] == with_value(before, name, plain)[at] }

      if token == open { token = :piece(Piece { plain, is_supplied: true }) }
    }
  }

  self
}

pub fn add_template(edit path: LinkPath, template: Template) fails Problem {
  spec kept = without_slash((old path).segments)

  claim succeeds == every tokens in template.segments { is_ready(tokens) }
  claim if template.size() == 0 { path.segments == (old path).segments }
  claim if succeeds and template.size() > 0 {
    kept.is_prefix_of(path.segments)
      and path.segments.size == kept.size + template.size()
      and (every at, tokens in template.segments {
        is_written_as(path.segments[kept.size + at], tokens)
      })
      and (not template.ends_with_slash or path.segments.last() == "")
  }

  for index, tokens in template.segments {
    invariant kept.is_prefix_of(without_slash(path.segments))
      and without_slash(path.segments).size == kept.size + index
    invariant if index > 0 {
      without_slash(path.segments) == path.segments
    } else {
      path.segments == (old path).segments
    }

    invariant every at in 0..index {
      is_ready(template.segments[at])
        and is_written_as(path.segments[kept.size + at], template.segments[at])
    }

    path.add_pieces(tokens.map(filled_piece))
  }

  if template.ends_with_slash { path.add_slash() }
}

fn filled_piece(token: Token) -> Piece fails Problem {
  match token {
    :slot(name) => fail :unfilled_slot(name)
    :piece(piece) => piece
  }
}

// Lets spec/templates.stet see the field. As a method, it would make Token public too.
pub spec fn segments_in(template: Template) -> [[Token]] { template.segments }

// How many segments the template adds to a path, counting an empty one for a slash at the end.
pub spec fn Template.size(self) -> Int {
  @segments.size + if @ends_with_slash { 1 } else { 0 }
}

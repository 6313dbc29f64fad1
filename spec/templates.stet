// What a template's segment stands for, from its pattern to the text that's appended. The claims
// use these definitions, and the code doesn't.
import ../components/path { Piece }
import ../components/template { Template, Token, segments_in }
import ./paths { plain_of, spelling_of, stays_inside }
import ./reader { decoded }

// Each segment's tokens. A slash at the end isn't among them, though `Template.size` counts it.
pub spec fn tokens_of(template: Template) -> [[Token]] { segments_in(template) }

// The pieces of a segment whose slots are all filled.
pub spec fn pieces_in(tokens: [Token]) -> [Piece] {
  tokens.map(token => match token {
    :slot(_) => Piece { plain: "", is_supplied: true }
    :piece(piece) => piece
  })
}

// Whether a segment has no open slot, and stays inside its folder.
pub spec fn is_ready(tokens: [Token]) -> Bool {
  (every token in tokens { token is :piece(_) }) and stays_inside(plain_of(pieces_in(tokens)))
}

// Whether the segment is written as its pieces are, and decodes to their texts.
pub spec fn is_written_as(written: [u8], tokens: [Token]) -> Bool {
  written == spelling_of(pieces_in(tokens)) and decoded(written) == plain_of(pieces_in(tokens))
}

// The tokens, with the value in place of each slot that has the name.
pub spec fn with_value(tokens: [Token], name: Str, value: Str) -> [Token] {
  tokens.map(token => if token == :slot(name) {
    Token.piece(Piece { plain: value, is_supplied: true })
  } else {
    token
  })
}

// Whether the tokens are those of a pattern's segment: a slot for each name in braces, and the
// template's own text for all the rest.
pub spec fn are_read_from(tokens: [Token], written: [u8]) -> Bool {
  pattern_of(tokens) == written and every token in tokens { is_as_parsed(token) }
}

pub spec fn pattern_of(tokens: [Token]) -> [u8] { tokens.flat_map(token => source_of(token)) }

spec fn source_of(token: Token) -> [u8] {
  match token {
    :slot(name) => "\{" + name.bytes + "}"
    :piece(piece) => piece.plain.bytes
  }
}

spec fn is_as_parsed(token: Token) -> Bool {
  match token {
    :slot(name) => not name.has('{') and not name.has('}')
    :piece(piece) => not piece.is_supplied and not piece.plain.has('{') and not piece.plain.has('}')
  }
}

// Which paths a template can give, written from README.md. The claims use these definitions, and
// the code doesn't.
import ../components/template { Template, Token }
import ./paths { without_slash }
import ./reader { decoded }
import ./templates { tokens_of }

pub spec fn is_ambiguous(template: Template) -> Bool {
  any tokens in tokens_of(template) { tokens.count(token => token is :slot(_)) > 1 }
}

pub spec fn has_slot(template: Template, name: Text) -> Bool {
  any tokens in tokens_of(template) { tokens.has(:slot(name)) }
}

pub spec fn text_for(token: Token, values: Map<Text, Text>) -> [u8] {
  match token {
    :slot(name) => if values.get(name) is some(value) { value.bytes } else { [] }
    :piece(piece) => piece.plain.bytes
  }
}

pub spec fn filled_text(tokens: [Token], values: Map<Text, Text>) -> [u8] {
  tokens.flat_map(token => text_for(token, values))
}

// Whether each slot has a value that isn't empty, and the filled segment is this text.
pub spec fn fills_as(tokens: [Token], values: Map<Text, Text>, plain: [u8]) -> Bool {
  filled_text(tokens, values) == plain
    and every token in tokens { token is :piece(_) or text_for(token, values) != "" }
}

// Whether the segments after the base's are those of the template, when it's filled with the values
// and appended.
pub spec fn gives_segments(
  template: Template,
  values: Map<Text, Text>,
  base: [[u8]],
  segments: [[u8]],
) -> Bool {
  start = without_slash(base).size
  end = start + tokens_of(template).size
  segments.size == (if template.size() == 0 { base.size } else { start + template.size() })
    and (segments.size == end or segments.last() == "")
    and every at, tokens in tokens_of(template) {
      start + at < segments.size and fills_as(tokens, values, decoded(segments[start + at]))
    }
}

pub spec fn is_part_of(values: Map<Text, Text>, whole: Map<Text, Text>) -> Bool {
  every name: Text { not values.has(name) or whole.get(name) == values.get(name) }
}

// Whether the token is the original, or a value in the place of its slot.
pub spec fn is_token_for(token: Token, original: Token, values: Map<Text, Text>) -> Bool {
  if original is :slot(name) and values.get(name) is some(value) {
    token is :piece(piece) and piece.plain == value
  } else {
    token == original
  }
}

pub spec fn are_tokens_for(tokens: [Token], originals: [Token], values: Map<Text, Text>) -> Bool {
  tokens.size == originals.size
    and every at, token in tokens { is_token_for(token, originals[at], values) }
}

pub spec fn is_filled_with(filled: Template, template: Template, values: Map<Text, Text>) -> Bool {
  filled.size() == template.size()
    and tokens_of(filled).size == tokens_of(template).size
    and every at, tokens in tokens_of(filled) {
      are_tokens_for(tokens, tokens_of(template)[at], values)
    }
}

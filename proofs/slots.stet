// Lemmas about the text of a segment whose slots are filled.
import ../components/template { Token }
import ../spec/filling { are_tokens_for, filled_text, fills_as, is_part_of, text_for }
import ../spec/paths { plain_of }
import ../spec/templates { pieces_in }

pub spec fn fixed_text_of(tokens: [Token]) -> [u8] { plain_of(pieces_in(tokens)) }

pub proof fn needs_no_values(tokens: [Token], values: Map<Text, Text>) {
  require every token in tokens { token is :piece(_) }
  claim filled_text(tokens, values) == fixed_text_of(tokens)

  if tokens.size > 0 { needs_no_values(tokens[..tokens.size - 1], values) }
}

pub proof fn surrounds_its_slot(tokens: [Token], at: Int) {
  require 0 <= at < tokens.size, tokens[at] is :slot(_)
  require tokens.count(token => token is :slot(_)) <= 1
  claim every values: Map<Text, Text> { is_around(tokens, at, values) } by {
    surrounds_its_value(tokens, at, values)
  }
}

pub spec fn is_around(tokens: [Token], at: Int, values: Map<Text, Text>) -> Bool {
  0 <= at < tokens.size
    and (every other, token in tokens { other == at or token is :piece(_) })
    and filled_text(tokens, values)
      == fixed_text_of(tokens[..at])
        + text_for(tokens[at], values)
        + fixed_text_of(tokens[at + 1..])
}

proof fn surrounds_its_value(tokens: [Token], at: Int, values: Map<Text, Text>) {
  require 0 <= at < tokens.size, tokens[at] is :slot(_)
  require tokens.count(token => token is :slot(_)) <= 1

  spec before = tokens[..at]
  spec after = tokens[at + 1..]

  claim is_around(tokens, at, values)

  needs_no_values(before, values)
  needs_no_values(after, values)
}

pub proof fn more_values_change_nothing(
  tokens: [Token],
  values: Map<Text, Text>,
  more: Map<Text, Text>,
) {
  require is_part_of(values, more)
  claim every plain: [u8] {
    if fills_as(tokens, values, plain) { fills_as(tokens, more, plain) }
  }

  prove every token in tokens {
    text_for(token, values) == text_for(token, more)
      or (token is :slot(_) and text_for(token, values) == "")
  }
}

pub proof fn fills_as_utf8(tokens: [Token], values: Map<Text, Text>) {
  claim is_utf8(filled_text(tokens, values))

  if tokens.last() is some(last) {
    fills_as_utf8(tokens[..tokens.size - 1], values)
    utf8_join(filled_text(tokens[..tokens.size - 1], values), text_for(last, values))
  }
}

pub proof fn filling_gives_its_text(filled: [Token], tokens: [Token], values: Map<Text, Text>) {
  require are_tokens_for(filled, tokens, values)
  claim fixed_text_of(filled) == filled_text(tokens, values)

  if tokens.size > 0 {
    filling_gives_its_text(filled[..tokens.size - 1], tokens[..tokens.size - 1], values)
  }
}

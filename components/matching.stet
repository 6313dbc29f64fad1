// Finds the values that a template was filled with, from the path that it gave.
import ./encoding { decode }
import ./path { LinkPath }
import ./problem { Problem }
import ./template { Template, Token }

pub fn check_unambiguous(template: Template) fails Problem {
  if template.segments.any(tokens => tokens.count(token => token is :slot(_)) > 1) {
    fail :ambiguous_template
  }
}

// The path has to be inside the base, and the template unambiguous.
pub fn slot_values(path: LinkPath, base: LinkPath, template: Template) -> Map<Text, Text>? {
  start = base.kept_count()
  end = start + template.segments.size

  // A template with no segments leaves the base's own slash.
  has_slash =
    template.ends_with_slash or (template.segments.is_empty() and start < base.segments.size)
  if path.segments.size != end + (if has_slash { 1 } else { 0 }) { return none }
  if has_slash and path.segments[end] != "" { return none }

  var values = Map<Text, Text>()
  for index, tokens in template.segments {
    // Slots are filled with text, so no value could give a segment that isn't UTF-8.
    plain = decode(path.segments[start + index]) catch _ { return none }
    if not match_segment(tokens, plain, edit values) { return none }
  }

  values
}

// Returns whether the segment matches, and adds its slot's value to those of the earlier segments.
fn match_segment(tokens: [Token], plain: Str, edit values: Map<Text, Text>) -> Bool {
  for at, token in tokens {
    :slot(name) = token else continue
    value = between(plain, fixed_text(tokens[..at]), fixed_text(tokens[at + 1..])) else return false
    return not value.is_empty() and values.get_or_insert(name, value) == value
  }

  plain == fixed_text(tokens)
}

fn between(text: Str, prefix: Str, suffix: Str) -> Str? {
  (try text.strip_prefix(prefix)).strip_suffix(suffix)
}

// The template's own text, with the values of the slots that are already filled.
fn fixed_text(tokens: [Token]) -> Text {
  var text = ""
  for token in tokens {
    if token is :piece(piece) { text.add(piece.plain) }
  }

  text
}

// Finds the values that a template was filled with, from the path that it gave.
import ../proofs/slots { fixed_text_of }
import ../spec/filling { fills_as, gives_segments, has_slot, is_ambiguous, is_part_of }
import ../spec/reader { decoded }
import ./encoding { decode }
import ./path { LinkPath }
import ./problem { Problem }
import ./template { Template, Token }

pub fn check_unambiguous(template: Template) fails Problem {
  claim fails == is_ambiguous(template)

  if template.segments.any(tokens => tokens.count(token => token is :slot(_)) > 1) {
    fail :ambiguous_template
  }
}

// Looks only at the segments after the base's, so the path has to be inside the base.
pub fn slot_values(path: LinkPath, base: LinkPath, template: Template) -> Map<Text, Text>? {
  proved require not is_ambiguous(template)
  claim if result is some(found) {
    gives_segments(template, found, base.segments, path.segments)
      and every name: Text { found.has(name) == has_slot(template, name) }
  }

  claim every wanted: Map<Text, Text> {
    if gives_segments(template, wanted, base.segments, path.segments) {
      result is some(found) and is_part_of(found, wanted)
    }
  }

  start = base.kept_count()
  end = start + template.segments.size

  // A template with no segments leaves the base's own slash.
  has_slash =
    template.ends_with_slash or (template.segments.is_empty() and start < base.segments.size)
  if path.segments.size != end + (if has_slash { 1 } else { 0 }) { return none }
  if has_slash and path.segments[end] != "" { return none }

  var values = Map<Text, Text>()
  for index, tokens in template.segments {
    // The values so far give the earlier segments, and any filling that gives the path has them.
    invariant every at in 0..index {
      fills_as(template.segments[at], values, decoded(path.segments[start + at]))
    }

    invariant every name: Text { not values.has(name) or has_slot(template, name) }
    invariant every wanted: Map<Text, Text> {
      if gives_segments(template, wanted, base.segments, path.segments) {
        is_part_of(values, wanted)
      }
    }

    spec before = values
    prove every wanted: Map<Text, Text> {
      if gives_segments(template, wanted, base.segments, path.segments) {
        fills_as(tokens, wanted, decoded(path.segments[start + index]))
          and is_utf8(decoded(path.segments[start + index]))
      }
    } by {
      slots.fills_as_utf8(tokens, wanted)
    }

    // Slots are filled with text, so no value could give a segment that isn't UTF-8.
    plain = decode(path.segments[start + index]) catch _ { return none }
    if not match_segment(tokens, plain, edit values) { return none }

    prove every at in 0..index {
      fills_as(template.segments[at], values, decoded(path.segments[start + at]))
    } by {
      slots.more_values_change_nothing(template.segments[at], before, values)
    }
  }

  values
}

// Returns whether the segment matches, and adds its slot's value to those of the earlier segments.
fn match_segment(tokens: [Token], plain: Str, edit values: Map<Text, Text>) -> Bool {
  proved require tokens.count(token => token is :slot(_)) <= 1
  claim is_part_of(old values, values)
  claim every name: Text {
    not values.has(name) or (old values).has(name) or tokens.has(:slot(name))
  }

  claim if result { fills_as(tokens, values, plain) }
  claim every wanted: Map<Text, Text> {
    if is_part_of(old values, wanted) and fills_as(tokens, wanted, plain) {
      result and is_part_of(values, wanted)
    }
  }

  for at, token in tokens {
    invariant identical(values, old values)

    :slot(name) = token else continue
    proof slots.surrounds_its_slot(tokens, at)
    value = between(plain, fixed_text(tokens[..at]), fixed_text(tokens[at + 1..])) else return false
    return not value.is_empty() and values.get_or_insert(name, value) == value
  }

  prove every given: Map<Text, Text> {
    fills_as(tokens, given, plain) == (plain == fixed_text_of(tokens))
  } by {
    slots.needs_no_values(tokens, given)
  }

  plain == fixed_text(tokens)
}

fn between(text: Str, prefix: Str, suffix: Str) -> Str? {
  claim if result is some(middle) { text == prefix + middle + suffix }
  claim every middle: [u8] {
    if text == prefix.bytes + middle + suffix.bytes { result is some(found) and found == middle }
  }

  prove every middle: [u8] {
    if text == prefix.bytes + middle + suffix.bytes {
      text.bytes[..prefix.size] == prefix
        and text.starts_with(prefix)
        and text.bytes[prefix.size..] == middle + suffix.bytes
    }
  }

  (try text.strip_prefix(prefix)).strip_suffix(suffix)
}

// The template's own text, with the values of the slots that are already filled.
fn fixed_text(tokens: [Token]) -> Text {
  claim result == fixed_text_of(tokens)

  var text = ""
  for token in tokens {
    if token is :piece(piece) { text.add(piece.plain) }
  }

  text
}

// How a template is read and filled, and what appending it does to a link's text.
import ../linkparts { Link, Template }
import ../spec/paths { added_segments, adds_segments, without_slash }
import ../spec/reader { segments_of }
import ../spec/templates { are_read_from, is_ready, is_written_as, tokens_of, with_value }

pub proof fn a_slot_adds_no_segment(template: Template, name: Str, value: Str) {
  claim if template.fill(name, value) returns filled { filled.size() == template.size() }
}

pub proof fn a_template_is_its_pattern(pattern: Str) {
  spec written = pattern.trim_prefix("/").parts('/')

  claim if Template.parse(pattern) returns template {
    template.size() == (if pattern == "" { 0 } else { written.size })
      and tokens_of(template).size == without_slash(written).size
      and every at, tokens in tokens_of(template) { are_read_from(tokens, written[at]) }
  }
}

pub proof fn a_value_lands_in_its_slots(template: Template, name: Str, value: Str) {
  claim if template.fill(name, value) returns filled {
    tokens_of(filled).size == tokens_of(template).size and every at, tokens in tokens_of(template) {
      tokens_of(filled)[at] == with_value(tokens, name, value)
    }
  }
}

// Returns whether `fill` accepted the value.
pub fn an_open_slot_takes_any_text(template: Template, name: Str, value: Str) -> Bool {
  claim result == (value != "" and any tokens in tokens_of(template) { tokens.has(:slot(name)) })

  _ = template.fill(name, value) catch _ { return false }
  true
}

pub proof fn a_template_adds_only_its_segments(link: Link, template: Template) {
  require template.size() > 0
  claim if link.append(template) returns longer {
    adds_segments(link.text(), longer.text(), template.size())
      and (every at, tokens in tokens_of(template) {
        is_written_as(added_segments(link.text(), longer.text())[at], tokens)
      })
      and (template.size() == tokens_of(template).size or segments_of(longer.text()).last() == "")
  }
}

// Returns whether `append` accepted the template.
pub fn no_slot_climbs(link: Link, template: Template) -> Bool {
  claim result == every tokens in tokens_of(template) { is_ready(tokens) }

  _ = link.append(template) catch _ { return false }
  true
}

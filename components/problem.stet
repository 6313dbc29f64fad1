// Why a call was refused. A problem never holds an address or a value, since those may be secret.
pub type Problem =
  | malformed_address
  | missing_host
  | refused_scheme(scheme: Text)
  | empty_segment
  | dot_segment
  | malformed_template
  | unknown_slot(name: Text)
  | empty_slot(name: Text)
  | unfilled_slot(name: Text)
  | empty_name
  | invalid_field_name(key: Text)
  | needs_indexed_style(key: Text)
  | item_has_separator(key: Text)
  | index_in_use(key: Text)
  | outside_base
  | not_utf8
  | not_one_value(name: Text)
  | not_in_style(name: Text)
  | repeated_index(name: Text)
  | ambiguous_template

pub Problem is Shown {
  fn text(self) -> Text {
    match self {
      :malformed_address => "the address isn't a valid URL"
      :missing_host =>
        "the address must begin with a scheme and a host, as https://example.com does"
      :refused_scheme(scheme) => "the scheme {scheme} is refused"
      :empty_segment => "a path segment can't be empty"
      :dot_segment => "a path segment can't be . or have .. as a whole part"
      :malformed_template => "a template has a ?, a #, a % or braces that aren't around a name"
      :unknown_slot(name) => "the template has no open slot called {name}"
      :empty_slot(name) => "the slot {name} can't be empty"
      :unfilled_slot(name) => "the slot {name} hasn't been filled"
      :empty_name => "a query value needs a name"
      :invalid_field_name(key) => "a field of {key} has a name that's empty or has a bracket"
      :needs_indexed_style(key) =>
        "the list {key} has a nested or missing item, which only the indexed style can write"
      :item_has_separator(key) => "an item of the list {key} contains its style's separator"
      :index_in_use(key) => "two items would both be {key}, so put them in one list"
      :outside_base => "the reference leads outside the base"
      :not_utf8 => "that part of the link isn't UTF-8 once it's decoded"
      :not_one_value(name) => "the query has more than one pair for {name}, or an item or a field"
      :not_in_style(name) => "the query has a pair for {name} that isn't an item in that list style"
      :repeated_index(name) => "the list {name} has two items at one index"
      :ambiguous_template => "a template with two open slots in one segment can't be matched"
    }
  }
}

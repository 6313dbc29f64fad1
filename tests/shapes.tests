// Nested values for tests with generated inputs. Each test draws its fields' names from a small
// type of its own, so that keys often meet.
import linkparts { Record, Value }

// Texts and flags share one case, since more cases would make lists and records rarer.
pub type Shape<Name> =
  | leaf(is_flag: Bool)
  | absent
  | list(List<Shape<Name>>)
  | record(List<(Name, Shape<Name>)>)

// Where a value's parts are, by their keys in the indexed style.
pub data Layout {
  flags: List<Text> = [],
  empties: List<Text> = [],       // The empty lists and records.
  pairs: List<Text> = [],         // All that the value writes, decoded.
  items: List<(Text, Int)> = [],  // Each item that writes any pairs, with how many.
}

// Returns a value that has the shape, and notes where its parts are.
pub fn Layout.value_for<Name: Shown>(edit self, key: Str, shape: Shape<Name>) -> Value {
  if shape is :list([]) | :record([]) {
    @empties.push(key)
    @pairs.push(key)
  }

  match shape {
    :leaf(false) => {
      @pairs.push("{key}=x")
      :text("x")
    }
    :leaf(true) => {
      @flags.push(key)
      @pairs.push(key)
      :flag
    }
    :absent => :absent
    :list(shapes) => {
      var items = List<Value>()
      for index, item in shapes {
        before = @pairs.size
        items.push(@value_for("{key}[{index}]", item))
        if @pairs.size > before { @items.push(("{key}[{index}]", @pairs.size - before)) }
      }

      :list(items)
    }
    :record(fields) => {
      var record = Record()
      for (name, field) in fields {
        record = record.field("{name}", @value_for("{key}[{name}]", field))
      }

      :record(record)
    }
  }
}

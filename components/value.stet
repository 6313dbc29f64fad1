// The values that a query can hold, and the types that convert to them.
import type_parts { Array, Optional, Slice }

// `absent` writes nothing, `flag` writes a bare `name`, and an empty text writes `name=`. A
// record or an indexed list that holds only absent values is absent too, but one that holds nothing
// is empty, and writes a bare `name`.
pub type Value = absent | flag | text(Text) | list(List<Value>) | record(Record)

// Named values in order, which a query writes as `name[field]=value`.
pub data Record { fields: List<Field> }
pub data Field { name: Text, value: Value }

pub fn Record.new() -> Record { Record { fields: [] } }

// Adds a field after the others.
pub fn Record.field(take self, name: Str, value: any QueryValue) -> Record {
  @fields.push(Field { name, value: value.query_value() })
  self
}

// A type that can go in a query. A program can add its own types.
pub trait QueryValue { query_value(self) -> Value }

pub Value is QueryValue {
  fn query_value(self) -> Value { self }
}

pub Record is QueryValue {
  fn query_value(self) -> Value { :record(self) }
}

pub Str is QueryValue {
  fn query_value(self) -> Value { :text(self) }
}

pub Text is QueryValue {
  fn query_value(self) -> Value { :text(self) }
}

pub Bool is QueryValue {
  fn query_value(self) -> Value { :text("{self}") }
}

pub Int is QueryValue {
  fn query_value(self) -> Value { :text("{self}") }
}

pub i8 is QueryValue {
  fn query_value(self) -> Value { :text("{self}") }
}

pub i16 is QueryValue {
  fn query_value(self) -> Value { :text("{self}") }
}

pub i32 is QueryValue {
  fn query_value(self) -> Value { :text("{self}") }
}

pub i128 is QueryValue {
  fn query_value(self) -> Value { :text("{self}") }
}

pub u8 is QueryValue {
  fn query_value(self) -> Value { :text("{self}") }
}

pub u16 is QueryValue {
  fn query_value(self) -> Value { :text("{self}") }
}

pub u32 is QueryValue {
  fn query_value(self) -> Value { :text("{self}") }
}

pub u64 is QueryValue {
  fn query_value(self) -> Value { :text("{self}") }
}

pub F32 is QueryValue {
  fn query_value(self) -> Value { :text("{self}") }
}

pub F64 is QueryValue {
  fn query_value(self) -> Value { :text("{self}") }
}

pub Optional<T: QueryValue> is QueryValue {
  fn query_value(self) -> Value {
    if self is some(value) { value.query_value() } else { :absent }
  }
}

pub Slice<T: QueryValue> is QueryValue {
  fn query_value(self) -> Value { :list(@map(item => item.query_value())) }
}

pub List<T: QueryValue> is QueryValue {
  fn query_value(self) -> Value { self[..].query_value() }
}

pub Array<T: QueryValue, n> is QueryValue {
  fn query_value(self) -> Value { self[..].query_value() }
}

pub Map<K: Key + Shown, V: QueryValue> is QueryValue {
  fn query_value(self) -> Value {
    :record(Record {
      fields: @map((key, value) => Field { name: "{key}", value: value.query_value() }),
    })
  }
}

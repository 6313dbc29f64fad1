// The values that a query can hold, and the types that convert to them.
import type_parts { Array, Optional, Slice }

// `absent` writes nothing, `flag` writes a bare `name`, and an empty text writes `name=`.
pub type Value = absent | flag | text(Text) | list(List<Value>)

// A type that can go in a query. A program can add its own types.
pub trait QueryValue { query_value(self) -> Value }

pub Value is QueryValue {
  fn query_value(self) -> Value { self }
}

pub Str is QueryValue {
  fn query_value(self) -> Value { :text(self) }
}

pub Text is QueryValue {
  fn query_value(self) -> Value { :text(self) }
}

pub Bool is QueryValue {
  fn query_value(self) -> Value { :text("{self}") }
}

pub Int is QueryValue {
  fn query_value(self) -> Value { :text("{self}") }
}

pub i32 is QueryValue {
  fn query_value(self) -> Value { :text("{self}") }
}

pub u8 is QueryValue {
  fn query_value(self) -> Value { :text("{self}") }
}

pub u16 is QueryValue {
  fn query_value(self) -> Value { :text("{self}") }
}

pub u32 is QueryValue {
  fn query_value(self) -> Value { :text("{self}") }
}

pub u64 is QueryValue {
  fn query_value(self) -> Value { :text("{self}") }
}

pub F64 is QueryValue {
  fn query_value(self) -> Value { :text("{self}") }
}

pub Optional<T: QueryValue> is QueryValue {
  fn query_value(self) -> Value {
    if self is some(value) { value.query_value() } else { :absent }
  }
}

pub Slice<T: QueryValue> is QueryValue {
  fn query_value(self) -> Value { :list(@map(item => item.query_value())) }
}

pub List<T: QueryValue> is QueryValue {
  fn query_value(self) -> Value { self[..].query_value() }
}

pub Array<T: QueryValue, n> is QueryValue {
  fn query_value(self) -> Value { self[..].query_value() }
}

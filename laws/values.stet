// Which Value a caller's text, number, optional, list or record becomes.
import ../linkparts { QueryValue, Record, Value }
import ../spec/spelling { is_text }

// What `set`, `add` and `Record.field` make of a caller's value.
pub fn converted(value: any QueryValue) -> Value { value.query_value() }

pub proof fn a_text_or_a_bool_is_never_absent(borrowed: Str, owned: Text, is_on: Bool) {
  claim is_text(converted(borrowed), borrowed) and is_text(converted(owned), owned)
  claim is_text(converted(is_on), if is_on { "true" } else { "false" })
}

pub proof fn a_signed_integer_is_its_digits(a: i8, b: i16, c: i32, d: Int, e: i128) {
  claim is_text(converted(a), signed_decimal(a))
  claim is_text(converted(b), signed_decimal(b))
  claim is_text(converted(c), signed_decimal(c))
  claim is_text(converted(d), signed_decimal(d))
  claim is_text(converted(e), signed_decimal(e))
}

pub proof fn an_unsigned_integer_is_its_digits(a: u8, b: u16, c: u32, d: u64) {
  claim is_text(converted(a), signed_decimal(a))
  claim is_text(converted(b), signed_decimal(b))
  claim is_text(converted(c), signed_decimal(c))
  claim is_text(converted(d), signed_decimal(d))
}

pub proof fn only_none_is_absent(optional: Text?) {
  claim converted(optional) == if optional is some(text) { Value.text(text) } else { :absent }
}

pub proof fn a_list_keeps_its_items(items: List<Value>) { claim converted(items) == :list(items) }

pub proof fn a_field_goes_after_the_others(record: Record, name: Str, value: Value) {
  spec fields = record.field(name, value).fields

  claim record.fields.is_prefix_of(fields) and fields.size == record.fields.size + 1
  claim fields.last() is some(last) and last.name == name and last.value == value
}

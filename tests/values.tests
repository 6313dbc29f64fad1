// Every type that can go in a query, and above all the values that look like nothing.
import linkparts { Link, QueryValue, Record, Value }
import url
import ./helpers { at }

// The query that sets `v` to the value, with its `?`.
fn query_for(value: any QueryValue) -> Text {
  at("").set("v", value).text().trim_prefix("https://h/")
}

test "false, zero and an empty text aren't absent" {
  expect query_for(false) == "?v=false"
  expect query_for(0) == "?v=0"
  expect query_for(i8(0)) == "?v=0"
  expect query_for(i16(0)) == "?v=0"
  expect query_for(i32(0)) == "?v=0"
  expect query_for(i128(0)) == "?v=0"
  expect query_for(F32(0.0)) == "?v=0"
  expect query_for(u8(0)) == "?v=0"
  expect query_for(u16(0)) == "?v=0"
  expect query_for(u32(0)) == "?v=0"
  expect query_for(u64(0)) == "?v=0"
  expect query_for(each(0.0, -0.0)) == "?v=0"
  expect query_for("") == "?v="
  expect query_for(Text("")) == "?v="
}

test "each integer type is written in full at the ends of its range" {
  expect query_for(Int.min_value()) == "?v=-9223372036854775808"
  expect query_for(Int.max_value()) == "?v=9223372036854775807"
  expect query_for(i8.min_value()) == "?v=-128"
  expect query_for(i16.min_value()) == "?v=-32768"
  expect query_for(i128(Int.min_value()) * 10) == "?v=-92233720368547758080"
  expect query_for(i32.min_value()) == "?v=-2147483648"
  expect query_for(i32.max_value()) == "?v=2147483647"
  expect query_for(u8.max_value()) == "?v=255"
  expect query_for(u16.max_value()) == "?v=65535"
  expect query_for(u32.max_value()) == "?v=4294967295"
  expect query_for(u64.max_value()) == "?v=18446744073709551615"
}

test "a float is written as it prints, with its exponent's plus encoded" {
  expect query_for(3.0) == "?v=3"
  expect query_for(0.1 + 0.2) == "?v=0.30000000000000004"
  expect query_for(F32(0.1)) == "?v=0.1"
  expect query_for(1.0e21) == "?v=1e%2B21"
  expect query_for(-F64.infinity()) == "?v=-Infinity"
  expect query_for(0.0 / 0.0) == "?v=NaN"
}

test "a server reads back the same float" (number: F64) {
  if not number.is_finite() { return }

  expect url.find_param(query_for(number).trim_prefix("?"), "v")?.to_float() == number
}

test "an optional is absent only if it's none" {
  nothing: Bool? = none
  expect query_for(nothing) == ""
  expect query_for(some(false)) == "?v=false"
  expect query_for(some(Text(""))) == "?v="
  expect query_for(some(List<Int>())) == "?v"
}

test "an array, a slice and a List keep every item in order" {
  list: List<Int> = [3, 0, 3, 1]
  expect query_for([3, 0, 3, 1]) == "?v=3&v=0&v=3&v=1"
  expect query_for(list) == "?v=3&v=0&v=3&v=1"
  expect query_for(list[1..]) == "?v=0&v=3&v=1"
  expect query_for(list[..0]) == "?v"
}

test "a Map has a field for each entry, even an empty or absent one" (entries: Map<Text, Value>) {
  var record = Record()
  for name, value in entries { record = record.field(name, value) }
  expect entries.query_value() == :record(record)
}

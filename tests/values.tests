// Every type that can go in a query, and above all the values that look like nothing.
import linkparts { Link, QueryValue, Record, Value }
import url

fn written(value: any QueryValue) -> Text {
  Link.parse("https://h/").set("v", value).text().trim_prefix("https://h/")
}

test "false, zero and an empty text aren't absent" {
  expect written(false) == "?v=false"
  expect written(0) == "?v=0"
  expect written(i8(0)) == "?v=0"
  expect written(i16(0)) == "?v=0"
  expect written(i32(0)) == "?v=0"
  expect written(i128(0)) == "?v=0"
  expect written(F32(0.0)) == "?v=0"
  expect written(u8(0)) == "?v=0"
  expect written(u16(0)) == "?v=0"
  expect written(u32(0)) == "?v=0"
  expect written(u64(0)) == "?v=0"
  expect written(each(0.0, -0.0)) == "?v=0"
  expect written("") == "?v="
  expect written(Text("")) == "?v="
}

test "each integer type is written in full at the ends of its range" {
  expect written(Int.min_value()) == "?v=-9223372036854775808"
  expect written(Int.max_value()) == "?v=9223372036854775807"
  expect written(i8.min_value()) == "?v=-128"
  expect written(i16.min_value()) == "?v=-32768"
  expect written(i128(Int.min_value()) * 10) == "?v=-92233720368547758080"
  expect written(i32.min_value()) == "?v=-2147483648"
  expect written(i32.max_value()) == "?v=2147483647"
  expect written(u8.max_value()) == "?v=255"
  expect written(u16.max_value()) == "?v=65535"
  expect written(u32.max_value()) == "?v=4294967295"
  expect written(u64.max_value()) == "?v=18446744073709551615"
}

test "a float is written as it prints, with its exponent's plus encoded" {
  expect written(3.0) == "?v=3"
  expect written(0.1 + 0.2) == "?v=0.30000000000000004"
  expect written(F32(0.1)) == "?v=0.1"
  expect written(1.0e21) == "?v=1e%2B21"
  expect written(-F64.infinity()) == "?v=-Infinity"
  expect written(0.0 / 0.0) == "?v=NaN"
}

test "a server reads back the same float" (number: F64) {
  if not number.is_finite() { return }

  expect url.find_param(written(number).trim_prefix("?"), "v")?.to_float() == number
}

test "an optional is absent only if it's none" {
  nothing: Bool? = none
  expect written(nothing) == ""
  expect written(some(false)) == "?v=false"
  expect written(some(Text(""))) == "?v="
  expect written(some(List<Int>())) == "?v"
}

test "an array, a slice and a List keep every item in order" {
  list: List<Int> = [3, 0, 3, 1]
  expect written([3, 0, 3, 1]) == "?v=3&v=0&v=3&v=1"
  expect written(list) == "?v=3&v=0&v=3&v=1"
  expect written(list[1..]) == "?v=0&v=3&v=1"
  expect written(list[..0]) == "?v"
}

test "a Map has a field for each entry, even an empty or absent one" (entries: Map<Text, Value>) {
  var record = Record()
  for name, value in entries { record = record.field(name, value) }
  expect entries.query_value() == :record(record)
}

// Reads values back from the percent-encoded pairs of a query.
import ./encoding { decode }
import ./problem { Problem }
import ./query { belongs_to }
import ./value { Value }

// A pair after decoding. A bare key, as in `?draft`, has no value.
pub data Pair { key: Text, value: Text? }

// A blank, as in `a&&b`, isn't a pair.
pub fn all_pairs(query: [Text]) -> List<Pair> fails Problem {
  query.filter(written => not written.is_empty()).map(written => decode_pair(written))
}

pub fn one_value(query: [Text], name: Str) -> Value fails Problem {
  match pairs_named(query, name) {
    [] => :absent
    [pair] if pair.key == name => if pair.value is some(text) { :text(text) } else { :flag }
    else => fail :not_one_value(name)
  }
}

// The pairs that setting the name would replace. The others needn't be UTF-8.
fn pairs_named(query: [Text], name: Str) -> List<Pair> fails Problem {
  if name.is_empty() { fail :empty_name }
  query.filter(written => belongs_to(written, name)).map(written => decode_pair(written))
}

fn decode_pair(written: Str) -> Pair fails Problem {
  (key, value) = written.cut('=')
  Pair {
    key: decode(key, plus_is_space: true),
    value: if value is some(text) { decode(text, plus_is_space: true) } else { none },
  }
}

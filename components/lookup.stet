// Reads values back from the percent-encoded pairs of a query.
import ./encoding { decode }
import ./problem { Problem }

// A pair after decoding. A bare key, as in `?draft`, has no value.
pub data Pair { key: Text, value: Text? }

// A blank, as in `a&&b`, isn't a pair.
pub fn all_pairs(query: [Text]) -> List<Pair> fails Problem {
  query.filter(written => not written.is_empty()).map(written => decode_pair(written))
}

fn decode_pair(written: Str) -> Pair fails Problem {
  (key, value) = written.cut('=')
  Pair {
    key: decode(key, plus_is_space: true),
    value: if value is some(text) { decode(text, plus_is_space: true) } else { none },
  }
}

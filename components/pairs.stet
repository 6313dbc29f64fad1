// Writes a named value as the percent-encoded pairs of a query.
import ./encoding { kept_in_query }
import ./problem { Problem }
import ./value { Value }

pub fn pairs_of(name: Str, value: Value) -> List<Text> fails Problem {
  if name.is_empty() { fail :empty_name }

  match value {
    :absent => []
    :flag => [encode(name)]
    :text(text) => [encode(name) + "=" + encode(text)]
  }
}

fn encode(plain: Str) -> Text { plain.percent_encode(kept_in_query) }

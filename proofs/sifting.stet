// Lemmas about sifting a query's pairs by name.
import ../spec/queries { is_for, other_pairs, pairs_for, place_of, without_blanks }

// `added` goes between two runs of pairs that are for other names.
pub proof fn sifts_apart(before: [[u8]], added: [[u8]], after: [[u8]], name: [u8]) {
  require every pair in before { not is_for(pair, name) }
  require every pair in added { is_for(pair, name) }
  require every pair in after { not is_for(pair, name) }
  claim pairs_for(before + added + after, name) == added
  claim other_pairs(before + added + after, name) == before + after

  prove pairs_for(before, name) == [] and other_pairs(before, name) == before
  prove pairs_for(added, name) == added and other_pairs(added, name) == []
  prove pairs_for(after, name) == [] and other_pairs(after, name) == after
}

pub proof fn sifts_in_any_order(pairs: [[u8]], name: [u8]) {
  claim without_blanks(other_pairs(pairs, name)) == other_pairs(without_blanks(pairs), name)
}

pub proof fn blanks_move_no_place(pairs: [[u8]], first: Int, name: [u8]) {
  require name != "", first == place_of(pairs, name), first < pairs.size

  spec kept = without_blanks(pairs)

  claim kept[..place_of(kept, name)] == without_blanks(pairs[..first])
  claim kept[place_of(kept, name)..] == without_blanks(pairs[first..])

  spec before = without_blanks(pairs[..first])
  prove kept == before + [pairs[first]] + without_blanks(pairs[first + 1..])
}

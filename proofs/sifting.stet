// Lemmas about sifting a query's pairs by name.
import ../spec/queries { is_for, is_in_place, other_pairs, pairs_for, place_of, without_blanks }

pub proof fn adds_a_new_name(pairs: [[u8]], added: [[u8]], name: [u8]) {
  require every pair in pairs { not is_for(pair, name) }
  require every pair in added { pair.size > 0 and is_for(pair, name) }

  spec before = without_blanks(pairs)

  claim without_blanks(added) == added
  claim pairs_for(before + added, name) == added
  claim other_pairs(before + added, name) == other_pairs(before, name)
  claim is_in_place(before, before + added, name)

  sifts_apart(before, added, [], name)
}

pub proof fn replaces_a_name(pairs: [[u8]], first: Int, added: [[u8]], name: [u8]) {
  require first == place_of(pairs, name), first < pairs.size
  require every pair in added { pair.size > 0 and is_for(pair, name) }

  spec earlier = without_blanks(pairs[..first])
  spec later = other_pairs(without_blanks(pairs[first..]), name)
  spec replaced = earlier + added + later

  claim without_blanks(replaced) == replaced and not replaced.has("")
  claim pairs_for(replaced, name) == added
  claim other_pairs(replaced, name) == other_pairs(without_blanks(pairs), name)
  claim if name != "" { is_in_place(without_blanks(pairs), replaced, name) }

  prove without_blanks(pairs) == earlier + without_blanks(pairs[first..])
  prove other_pairs(earlier, name) == earlier
  sifts_apart(earlier, added, later, name)
  if name != "" { blanks_move_no_place(pairs, first, name) }
}

// `added` goes between two runs of pairs that are for other names.
proof fn sifts_apart(before: [[u8]], added: [[u8]], after: [[u8]], name: [u8]) {
  require every pair in before { not is_for(pair, name) }
  require every pair in added { is_for(pair, name) }
  require every pair in after { not is_for(pair, name) }
  claim pairs_for(before + added + after, name) == added
  claim other_pairs(before + added + after, name) == before + after

  prove pairs_for(before, name) == [] and other_pairs(before, name) == before
  prove pairs_for(added, name) == added and other_pairs(added, name) == []
  prove pairs_for(after, name) == [] and other_pairs(after, name) == after
}

// A blank's key is empty, so it's never the first pair of any other name.
proof fn blanks_move_no_place(pairs: [[u8]], first: Int, name: [u8]) {
  require name != "", first == place_of(pairs, name), first < pairs.size

  spec kept = without_blanks(pairs)

  claim kept[..place_of(kept, name)] == without_blanks(pairs[..first])
  claim kept[place_of(kept, name)..] == without_blanks(pairs[first..])

  spec before = without_blanks(pairs[..first])
  prove kept == before + [pairs[first]] + without_blanks(pairs[first + 1..])
}

// Leaves out the few values that are unlike the rest, so that they don't widen a mask.
//
// There are two rules. They differ in what they compare, and in how many values they take for few.

import ./counting { Entry, are_countable, total, total_count }
import ./grouping { Likeness, piles_of, same_separators, times_among, total_in }
import ./options { Limits }

// For a mask that's being divided. Leaves out the values whose shapes are rare, or else those whose
// fields have rare lengths. They have to be rare even between them, since they could otherwise be a
// format, and be at most a tenth of the values.
pub fn without_strays(values: [Entry], limits: Limits) -> List<Entry> {
  proved require are_countable(values)
  claim total(result) <= total(values) and every entry in result { values.has(entry) }

  tenth = total_count(values) / 10
  without_rare_piles(values, [:exact_shape, :field_lengths], limits, strays => {
    limits.is_rare(strays.count) and strays.count <= tenth
  })
}

// For random ids, whose shapes are all rare. Leaves out those whose separators are in rare places,
// or else those whose separators are rare. If over a tenth of the different ids would go, that's
// just how they vary, as it is with tokens. Repeats don't count, since one id may fill the column.
pub fn without_rare_ids(ids: [Entry], limits: Limits) -> List<Entry> {
  proved require are_countable(ids)
  claim every entry: Entry { result.count_of(entry) <= ids.count_of(entry) }
  claim 0 <= total(ids) - total(result) <= limits.max_outliers
  claim if ids.size > 0 { result.size > 0 }

  without_rare_piles(ids, [:field_lengths, same_separators], limits, strays => {
    strays.distinct < ids.size and strays.distinct <= ids.size.ceil_div(10)
  })
}

// How many values would be left out, and how many of those are different.
data Strays { count: Size, distinct: Int }

// Leaves out the rare piles by the first likeness that makes those few, with room to list them. If
// none does, it keeps all the entries.
fn without_rare_piles(
  entries: [Entry],
  likenesses: [Likeness],
  limits: Limits,
  are_few: fn(Strays) -> Bool,
) -> List<Entry> {
  proved require are_countable(entries)

  all = total_count(entries)
  for likeness in likenesses {
    kept = in_common_piles(piles_of(entries, likeness), limits)
    strays = Strays { count: all - total_count(kept), distinct: entries.size - kept.size }
    if strays.count <= limits.max_outliers and are_few(strays) { return kept }
  }

  entries.list()
}

fn in_common_piles(take piles: List<List<Entry>>, limits: Limits) -> List<Entry> {
  proved require total_in(piles) <= Size.max_items()
  claim total(result) <= total_in(old piles)
  claim every entry: Entry { result.count_of(entry) <= times_among(old piles, entry) }

  var kept = List<Entry>()
  for at, pile in take piles {
    invariant total(kept) <= total_in((old piles)[..at])

    if not limits.is_rare(total_count(pile)) { kept.append(pile) }
  }

  kept
}

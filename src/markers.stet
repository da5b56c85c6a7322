// Keeps the values that mean "missing" from shaping a column's masks.

import ./counting {
  Entry, are_countable, are_supported, count_under, filled_count, is_ascending, missed_by, total,
  total_count,
}
import ./learning { among_more, learn_masks }
import ./masks { Mask }
import ./options { Limits, Options }

// The masks for a column that may have markers. `allowed` has the limits for the whole column.
pub fn masks_around(entries: [Entry], options: Options, allowed: Limits) -> List<Mask> {
  proved require are_countable(entries), is_ascending(entries)
  proved require allowed.max_masks == options.max_masks
  proved require allowed.min_distinct == options.min_distinct
  claim result.size <= allowed.max_masks
  claim are_supported(result, entries, allowed.min_distinct)
  claim missed_by(result, entries) <= allowed.max_outliers

  present = markers_among(entries, options.markers)
  if present.is_empty() { return learn_masks(entries, allowed) }
  masks_without(present, entries, Options { ..options, markers: [] }, allowed.max_outliers)
}

// The markers that are in the column, in the order of its entries and not of the caller's list.
pub fn markers_among(entries: [Entry], markers: [Text]) -> List<Text> {
  claim result == entries.filter(entry => markers.has(entry.value)).map(entry => entry.value)

  if markers.is_empty() { return [] }
  named = Set.of(markers)
  entries.filter(entry => named.has(entry.value)).map(entry => entry.value)
}

// The masks of the column without its markers, unless those would leave too many outliers.
fn masks_without(
  markers: [Text],
  entries: [Entry],
  options: Options,
  max_outliers: Size,
) -> List<Mask> {
  proved require are_countable(entries), is_ascending(entries)
  claim result.size <= options.max_masks
  claim are_supported(result, entries, options.min_distinct)
  claim missed_by(result, entries) <= max_outliers

  others = without(entries, markers)
  found = learn_masks(others, Limits.new(options, filled_count(others)))
  outliers = count_under(found, entries).outliers
  proof among_more(found, entries, entry => not markers.has(entry.value), options.min_distinct)
  if total_count(outliers) <= max_outliers { return found }

  // The limit on outliers comes first, so some of them have to shape the masks after all.
  named = Set.of(markers)
  unfitting = outliers.filter(entry => named.has(entry.value))
  masks_listing(unfitting, entries, options, max_outliers)
}

fn without(entries: [Entry], markers: [Text]) -> List<Entry> {
  claim result == entries.filter(entry => not markers.has(entry.value))

  named = Set.of(markers)
  entries.filter(entry => not named.has(entry.value))
}

// Masks that leave out as many of these markers as there's room to list. Rare values get the rest
// of the room.
fn masks_listing(
  markers: [Entry],
  entries: [Entry],
  options: Options,
  max_outliers: Size,
) -> List<Mask> {
  proved require are_countable(entries), is_ascending(entries)
  proved require every marker in markers { entries.has(marker) }
  claim result.size <= options.max_masks
  claim are_supported(result, entries, options.min_distinct)
  claim missed_by(result, entries) <= max_outliers

  listed = least_common(markers, max_outliers, proof_only(entries))
  kept = entries.filter(entry => not listed.has(entry.value))
  room = max_outliers - (total_count(entries) - total_count(kept))
  limits = Limits { ..Limits.new(options, filled_count(kept)), max_outliers: room }
  found = learn_masks(kept, limits)
  proof among_more(found, entries, entry => not listed.has(entry.value), options.min_distinct)
  found
}

// As many of the markers as there's room to list, the least common first.
fn least_common(markers: [Entry], max_outliers: Size, entries: ProofOnly<[Entry]>) -> Set<Text> {
  proved require is_ascending(entries), every marker in markers { entries.has(marker) }
  claim total(entries) - total(entries.filter(entry => not result.has(entry.value))) <= max_outliers

  var listed = Set<Text>(), room = max_outliers
  for marker in markers.sorted_by(entry => entry.count) {
    invariant total_among(entries, listed) + room <= max_outliers

    if marker.count > room { break }
    spec before = listed
    listed.add(marker.value)
    room -= marker.count
    proof one_more(entries, marker, before, listed)
  }

  listed
}

spec fn total_among(entries: [Entry], values: Set<Text>) -> Int {
  entries.sum(entry => if values.has(entry.value) { Int(entry.count) } else { 0 })
}

proof fn one_more(entries: [Entry], marker: Entry, before: Set<Text>, after: Set<Text>) {
  require is_ascending(entries), entries.has(marker)
  require every entry in entries {
    after.has(entry.value) == (before.has(entry.value) or entry.value == marker.value)
  }

  claim total_among(entries, after) <= total_among(entries, before) + marker.count

  if entries.find_where(entry => entry == marker) is some(at) {
    sum_differs_at(
      entries,
      at,
      entry => if after.has(entry.value) { Int(entry.count) } else { 0 },
      entry => if before.has(entry.value) { Int(entry.count) } else { 0 },
    )
  }
}

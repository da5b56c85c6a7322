// Keeps the values that mean "missing" from shaping a column's masks.

import ./counting { Entry, are_countable, count_under, filled_count, total_count }
import ./learning { learn_masks }
import ./masks { Mask }
import ./options { Limits, Options }

// The masks for a column that may have markers. `allowed` has the limits for the whole column.
pub fn masks_around(entries: [Entry], options: Options, allowed: Limits) -> List<Mask> {
  proved require are_countable(entries)

  markers = Set.of(options.markers)
  if markers.is_empty() or not entries.any(entry => markers.has(entry.value)) {
    return learn_masks(entries, allowed)
  }

  others = entries.filter(entry => not markers.has(entry.value))
  found = learn_masks(others, Limits.new(options, filled_count(others)))
  outliers = count_under(found, entries).outliers
  if total_count(outliers) <= allowed.max_outliers { return found }

  // The limit on outliers comes first, so some of them have to shape the masks after all.
  unfitting = outliers.filter(entry => markers.has(entry.value))
  kept = without_least_common(entries, unfitting, allowed.max_outliers)
  room = allowed.max_outliers - (total_count(entries) - total_count(kept))
  learn_masks(kept, Limits { ..Limits.new(options, filled_count(kept)), max_outliers: room })
}

// The entries without as many of the markers as there's room to list, the least common first.
fn without_least_common(entries: [Entry], markers: [Entry], max_outliers: Size) -> List<Entry> {
  var listed = Set<Text>(), room = max_outliers
  for marker in markers.sorted_by(entry => entry.count) {
    if marker.count > room { break }
    listed.add(marker.value)
    room -= marker.count
  }

  entries.filter(entry => not listed.has(entry.value))
}

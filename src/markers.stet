// Keeps the values that mean "missing" from shaping a column's masks.

import ./counting { Entry, are_countable, count_under, filled_count, total_count }
import ./learning { learn_masks }
import ./masks { Mask }
import ./options { Limits, Options }

// The masks for a column that may have markers. `allowed` has the limits for the whole column.
pub fn masks_around(entries: [Entry], options: Options, allowed: Limits) -> List<Mask> {
  proved require are_countable(entries)

  markers = Set.of(options.markers)
  if markers.is_empty() or not entries.any(entry => markers.has(entry.value)) {
    return learn_masks(entries, allowed)
  }

  others = entries.filter(entry => not markers.has(entry.value))
  found = learn_masks(others, Limits.new(options, filled_count(others)))
  outliers = count_under(found, entries).outliers
  if total_count(outliers) <= allowed.max_outliers { return found }
  learn_masks(entries, allowed)
}

// Keeps the values that mean "missing" from shaping a column's masks.

import ./counting {
  Entry, Summary, are_countable, are_supported, filled_count, is_count_of, missed_by, stand_for,
  total, total_filled,
}
import ./learning { learn_masks }
import ./masks { Mask }
import ./options { Limits, Options }

// The outliers that aren't markers are within `max_outliers`, or its default.
pub spec fn lists_few_others(summary: Summary, values: [Str], options: Options) -> Bool {
  filled = values.count(value => not options.markers.has(value) and not value.is_empty())
  listed = summary.outliers.filter(outlier => not options.markers.has(outlier.value))
  total(listed) <= (options.max_outliers else (filled + 9) / 10)
}

// The same, in terms of the entries.
spec fn miss_few_others(found: [Mask], entries: [Entry], options: Options) -> Bool {
  others = entries.filter(entry => not options.markers.has(entry.value))
  missed_by(found, others) <= (options.max_outliers else (total_filled(others) + 9) / 10)
}

// The masks of the column without its markers.
pub fn masks_without_markers(entries: [Entry], options: Options) -> List<Mask> {
  proved require are_countable(entries)
  claim result.size <= options.max_masks
  claim are_supported(result, entries, options.min_distinct)
  claim miss_few_others(result, entries, options)

  spec kept = entries.filter(entry => not options.markers.has(entry.value))
  claim if learn_masks(kept, Limits.new(options, filled_count(kept))) returns found {
    result == found
  }

  // Most columns have no markers, and looking for one first spares them a copy of every value.
  named = Set.of(options.markers)
  has_markers = not named.is_empty() and entries.any(entry => named.has(entry.value))
  others: [Entry] = if has_markers {
    entries.filter(entry => not named.has(entry.value))
  } else {
    entries
  }

  prove others == kept
  learn_masks(others, Limits.new(options, filled_count(others)))
}

pub proof fn few_are_listed(
  summary: Summary,
  found: [Mask],
  entries: [Entry],
  values: [Str],
  options: Options,
) {
  require stand_for(entries, values), is_count_of(summary, found, entries)
  require miss_few_others(found, entries, options)
  claim lists_few_others(summary, values, options)

  counting.filled_agree(entries, values, value => not options.markers.has(value))
  counting.listed_are_missed(found, entries, value => not options.markers.has(value))
}

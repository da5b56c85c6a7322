// Turns a column of strings into a few readable format masks.

pub module

must not panic

import ./src/counting
import ./src/departures
import ./src/explaining
import ./src/markers
import ./src/masks
import ./src/options as settings
import ./src/reporting

pub type Mask = masks.Mask
pub type BadMask = masks.BadMask
pub type Summary = counting.Summary
pub type Format = counting.Format
pub type Entry = counting.Entry
pub type Options = settings.Options
pub type Positive = settings.Positive
pub type Group = reporting.Group
pub type Outlier = reporting.Outlier
pub type Explanation = explaining.Explanation
pub type Reason = explaining.Reason
pub type Mismatch = explaining.Mismatch
pub type Departure = departures.Departure
pub type Allowed = departures.Allowed

// Finds a few masks that describe the values, and counts the values under them.
pub fn summarize(values: [Str], options: Options = Options {}) -> Summary {
  claim never panics
  claim terminates
  claim counting.accounts_for(result, values)
  claim result.formats.size <= options.max_masks
  claim markers.lists_few_others(result, values, options)

  // A literal that too few values share could give one of them away. The first claim goes by the
  // summary's numbers, the second ties those to the column, and the third goes by the column alone.
  claim result.formats.all(format => counting.has_enough_distinct(format, options.min_distinct))
  claim counting.values_have_the_literals(result, values)
  claim counting.shows_only_shared_literals(result, values, options.min_distinct)

  entries = counting.entries_of(values)
  found = markers.masks_without_markers(entries, options)
  summary = counting.count_under(found, entries)
  proof {
    counting.count_accounts_for(summary, found, entries, values)
    counting.literals_are_held(summary, found, entries, values)
    markers.few_are_listed(summary, found, entries, values, options)
  }

  summary
}

// Counts each value under the first of the masks that it fits, and lists those that fit none. The
// result has a format for each mask, in the same order, even if its count is 0.
pub fn apply(known: [Mask], values: [Str]) -> Summary {
  claim never panics
  claim terminates
  claim counting.accounts_for(result, values)
  claim result.formats.map(format => format.mask) == known
  claim counting.are_countable(result.outliers)
  claim counting.values_have_the_literals(result, values)

  entries = counting.entries_of(values)
  summary = counting.count_under(known, entries)
  proof {
    counting.count_accounts_for(summary, known, entries, values)
    counting.literals_are_held(summary, known, entries, values)
  }

  summary
}

// Says why each outlier that `apply` lists fits no mask. There's a group for each reason and mask
// that has any, in the order of the reasons and then of the masks.
pub fn explain(known: [Mask], values: [Str]) -> List<Group> {
  claim never panics
  claim terminates
  claim reporting.list_the_outliers(result, known, values)
  claim reporting.have_their_rows(result, values)
  claim reporting.are_sound(result, known)

  outliers = apply(known, values).outliers
  var groups = reporting.groups_of(known, outliers)
  reporting.add_rows(edit groups, outliers, values)
  groups
}

// Says why a value fits none of the masks, or returns none if it fits one.
pub fn explain_value(known: [Mask], value: Str) -> Explanation? {
  claim never panics
  claim terminates
  claim (result is none) == (counting.first_fit(known, value) is not none)
  claim if result is some(explanation) { explanation.is_sound(known, value) }

  if known.any(mask => mask.fits(value)) { return none }
  explaining.explanation_of(explaining.shareable(known), value)
}

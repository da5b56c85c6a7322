// Turns a column of strings into a few readable format masks.

pub module

import ./src/counting
import ./src/masks

pub type Mask = masks.Mask
pub type BadMask = masks.BadMask
pub type Summary = counting.Summary
pub type Format = counting.Format
pub type Entry = counting.Entry

// Counts each value under the first of the masks that it fits, and lists those that fit none. The
// result has a format for each mask, in the same order, even if its count is 0.
pub fn apply(known: [Mask], values: [Str]) -> Summary {
  counting.count_under(known, counting.entries_of(values))
}

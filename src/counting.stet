// Counts a column's values under a list of masks.

import ./masks { Mask }

// A value, and how many times it's in the column.
pub data Entry { value: Text, count: Size }

pub fn total_count(entries: [Entry]) -> Size { entries.sum(entry => Int(entry.count)) }

// Removes the entries that fit the mask, and returns them.
pub fn claim_fitting(mask: Mask, edit entries: List<Entry>) -> List<Entry> {
  var fitting = List<Entry>()
  for entry in entries.take() {
    if mask.fits(entry.value) { fitting.push(entry) } else { entries.push(entry) }
  }

  fitting
}

// A mask, with how many values were counted under it, and how many of those were different.
pub data Format { mask: Mask, count: Size, distinct: Size }

pub data Summary {
  // A value is counted under the first of these that it fits.
  formats: List<Format>,
  // The values that fit no mask, sorted by their bytes.
  outliers: List<Entry>,
}

pub fn Summary.masks(self) -> List<Mask> { @formats.map(format => format.mask) }

// The position in `formats` of the first mask that the value fits, or none for an outlier.
pub fn Summary.classify(self, value: Str) -> Int? {
  @formats.find_where(format => format.mask.fits(value))
}

// Sorting comes first, so nothing that's worked out from the entries depends on the column's order.
pub fn entries_of(values: [Str]) -> List<Entry> {
  var entries = List<Entry>()
  for value in values.sorted() {
    if edit entries.last() is some(last) and last.value == value {
      last.count += 1
    } else {
      entries.push(Entry { value, count: 1 })
    }
  }

  entries
}

pub fn count_under(masks: [Mask], entries: [Entry]) -> Summary {
  var summary = Summary {
    formats: masks.map(mask => Format { mask, count: 0, distinct: 0 }),
    outliers: [],
  }

  for entry in entries {
    if summary.classify(entry.value) is some(at) {
      summary.formats[at].count += entry.count
      summary.formats[at].distinct += 1
    } else {
      summary.outliers.push(entry)
    }
  }

  summary
}

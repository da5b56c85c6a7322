// Counts a column's values under a list of masks.

part counting_lemmas

import ./masks {
  Mask, Part, has_fixed_literals, has_format, has_no_literal, has_parts, is_within, literals_appear,
}

// A value, and how many times it's in the column.
pub data Entry { value: Text, count: Size }

pub spec fn total(entries: [Entry]) -> Int { entries.sum(entry => Int(entry.count)) }

// Whether the entries could stand for a column, so that adding up their counts can't overflow.
pub spec fn are_countable(entries: [Entry]) -> Bool { total(entries) <= Size.max_items() }

pub fn total_count(entries: [Entry]) -> Size {
  proved require are_countable(entries)
  claim result == total(entries)

  var sum = 0
  for at, entry in entries {
    invariant sum == total(entries[..at])

    sum += entry.count
  }

  sum
}

pub spec fn total_filled(entries: [Entry]) -> Int {
  entries.sum(entry => if entry.value.is_empty() { 0 } else { Int(entry.count) })
}

// How many of the values aren't empty.
pub fn filled_count(entries: [Entry]) -> Size {
  proved require are_countable(entries)
  claim result <= total(entries) and result == total_filled(entries)

  var sum = 0
  for at, entry in entries {
    invariant sum <= total(entries[..at]) and sum == total_filled(entries[..at])

    if not entry.value.is_empty() { sum += entry.count }
  }

  sum
}

pub spec fn all_fit(entries: [Entry], parts: [Part]) -> Bool {
  every entry in entries { has_parts(entry.value, parts) }
}

// Removes the entries that fit the mask, and returns them.
pub fn claim_fitting(mask: Mask, edit entries: List<Entry>) -> List<Entry> {
  claim result == (old entries).filter(entry => has_format(entry.value, mask))
  claim entries == (old entries).filter(entry => not has_format(entry.value, mask))

  claim total(result) + total(entries) == total(old entries)
  claim every entry: Entry {
    result.count_of(entry) + entries.count_of(entry) == (old entries).count_of(entry)
  }

  var fitting = List<Entry>()
  for entry in entries.take() {
    if mask.fits(entry.value) { fitting.push(entry) } else { entries.push(entry) }
  }

  fitting
}

// The entries that fit any of the masks, and those that fit none.
pub fn by_fit(found: [Mask], take entries: List<Entry>) -> (List<Entry>, List<Entry>) {
  claim result.0 == (old entries).filter(entry => first_fit(found, entry.value) is not none)
  claim result.1 == (old entries).filter(entry => first_fit(found, entry.value) is none)
  claim total(result.0) + total(result.1) == total(old entries)
  claim total(result.1) == missed_by(found, old entries) and missed_by(found, result.0) == 0
  claim every at in 0..found.size {
    taken_by(found, at, result.0) == taken_by(found, at, old entries)
  }

  claim every entry: Entry {
    result.0.count_of(entry) + result.1.count_of(entry) == (old entries).count_of(entry)
  }

  var fitting = List<Entry>(), others = List<Entry>()
  for entry in take entries {
    if found.any(mask => mask.fits(entry.value)) { fitting.push(entry) } else { others.push(entry) }
  }

  (fitting, others)
}

// A mask, with how many values were counted under it, and how many of those were different.
pub data Format { mask: Mask, count: Size, distinct: Size }

// Whether the format counts enough different values for its literals, none of which is optional.
pub fn has_enough_distinct(format: Format, min_distinct: Int) -> Bool {
  format.mask.parts.all(part => {
    part.symbol is not :literal(_) or (part.min > 0 and format.distinct >= min_distinct)
  })
}

pub data Summary {
  // A value is counted under the first of these that it fits.
  formats: List<Format>,
  // The values that fit no mask, sorted by their bytes.
  outliers: List<Entry>,
}

pub fn Summary.masks(self) -> List<Mask> { @formats.map(format => format.mask) }

// The position in `formats` of the first mask that the value fits, or none for an outlier.
pub fn Summary.classify(self, value: Str) -> Int? {
  claim result == first_fit(@formats.map(format => format.mask), value)

  @formats.find_where(format => format.mask.fits(value))
}

pub spec fn first_fit(masks: [Mask], value: Str) -> Int? {
  masks.find_where(mask => has_format(value, mask))
}

// How many of the entries are counted under the mask at this position.
pub spec fn taken_by(masks: [Mask], at: Int, entries: [Entry]) -> Int {
  entries.count(entry => first_fit(masks, entry.value) == at)
}

// Whether each mask that has literals takes enough of the entries, all of which then have them.
pub spec fn are_supported(masks: [Mask], entries: [Entry], min_distinct: Int) -> Bool {
  every at, mask in masks {
    has_fixed_literals(mask.parts)
      and (has_no_literal(mask.parts) or taken_by(masks, at, entries) >= min_distinct)
  }
}

// How many values fit none of the masks, counting repeats.
pub spec fn missed_by(masks: [Mask], entries: [Entry]) -> Int {
  entries.sum(entry => if first_fit(masks, entry.value) is none { Int(entry.count) } else { 0 })
}

// Sorting comes first, so nothing that's worked out from the entries depends on the column's order.
pub fn entries_of(values: [Str]) -> List<Entry> {
  claim stand_for(result, values) and total(result) == values.size

  entries_of_sorted(values.sorted())
}

// The entries have each of the values once, with its count.
pub spec fn stand_for(entries: [Entry], values: [Str]) -> Bool {
  is_permutation(expanded(entries), values)
    and is_ascending(entries)
    and every entry in entries { entry.count > 0 }
}

fn entries_of_sorted(values: [Str]) -> List<Entry> {
  claim expanded(result) == values and total(result) == values.size
  claim every entry in result { entry.count > 0 }
  claim if values.is_sorted() { is_ascending(result) }

  var entries = List<Entry>()
  for at, value in values {
    invariant expanded(entries) == values[..at] and total(entries) == at
    invariant every entry in entries { entry.count > 0 }
    invariant if at == 0 {
      entries.is_empty()
    } else {
      entries.size > 0 and entries[entries.size - 1].value == values[at - 1]
    }

    invariant if values.is_sorted() { is_ascending(entries) }

    if edit entries.last() is some(last) and last.value == value {
      last.count += 1
    } else {
      entries.push(Entry { value, count: 1 })
    }
  }

  entries
}

// The column that the entries stand for.
spec fn expanded(entries: [Entry]) -> [Str] {
  last = entries.last() else return []
  expanded(entries[..entries.size - 1]) + copies(last.value, last.count)
}

spec fn copies(value: Str, count: Int) -> [Str] {
  if count <= 0 { [] } else { copies(value, count - 1) + [value] }
}

pub spec fn is_ascending(entries: [Entry]) -> Bool {
  every i, entry in entries {
    every j in 0..i { entries[j].value < entry.value }
  }
}

pub fn count_under(masks: [Mask], entries: [Entry]) -> Summary {
  proved require are_countable(entries)
  claim is_count_of(result, masks, entries)

  var summary = Summary {
    formats: masks.map(mask => Format { mask, count: 0, distinct: 0 }),
    outliers: [],
  }

  for index, entry in entries {
    invariant is_count_of(summary, masks, entries[..index])
    invariant every format in summary.formats { format.count <= total(entries[..index]) }

    if summary.classify(entry.value) is some(at) {
      summary.formats[at].count += entry.count
      summary.formats[at].distinct += 1
    } else {
      summary.outliers.push(entry)
    }
  }

  summary
}

// How many of the values pass the test, leaving out repeats.
pub spec fn count_different(values: [Str], test: fn(Str) -> Bool) -> Int {
  last = values.last() else return 0
  earlier = values[..values.size - 1]
  count_different(earlier, test) + Int(test(last) and not earlier.has(last))
}

// Each value is counted under the first mask that it fits, or else it's listed once as an outlier.
pub spec fn accounts_for(summary: Summary, values: [Str]) -> Bool {
  masks = summary.formats.map(format => format.mask)

  (every at, format in summary.formats {
    format.count == values.count(value => first_fit(masks, value) == at)
      and format.distinct == count_different(values, value => first_fit(masks, value) == at)
  })
    and (every value in values {
      if first_fit(masks, value) is none {
        any outlier in summary.outliers { outlier.value == value }
      }
    })
    and (every outlier in summary.outliers {
      first_fit(masks, outlier.value) is none
        and outlier.count == values.count(value => value == outlier.value)
        and outlier.count > 0
    })
    and is_ascending(summary.outliers)
}

// Each of a format's distinct values has every literal that its mask requires.
pub spec fn values_have_the_literals(summary: Summary, values: [Str]) -> Bool {
  masks = summary.formats.map(format => format.mask)

  every at, format in summary.formats {
    every part in format.mask.parts {
      if part.symbol is :literal(c) and part.min > 0 {
        count_holding(c, masks, at, values) == format.distinct
      }
    }
  }
}

// Each literal that a mask shows is in enough different values of those counted under it. This
// looks at the column itself, and not at the summary's numbers.
pub spec fn shows_only_shared_literals(summary: Summary, values: [Str], min_distinct: Int) -> Bool {
  masks = summary.formats.map(format => format.mask)

  every at, mask in masks {
    every part in mask.parts {
      if part.symbol is :literal(c) { count_holding(c, masks, at, values) >= min_distinct }
    }
  }
}

// How many different values have the character, of those counted under the mask at this position.
pub spec fn count_holding(c: Char, masks: [Mask], at: Int, values: [Str]) -> Int {
  count_different(values, value => first_fit(masks, value) == at and value.chars.remaining().has(c))
}

// The same as `accounts_for`, in terms of the entries.
pub spec fn is_count_of(summary: Summary, masks: [Mask], entries: [Entry]) -> Bool {
  summary.formats.map(format => format.mask) == masks
    and summary.outliers == entries.filter(entry => first_fit(masks, entry.value) is none)
    and every at, format in summary.formats {
      format.count == entries.sum(entry => if first_fit(masks, entry.value) == at {
        Int(entry.count)
      } else {
        0
      }) and format.distinct == entries.count(entry => first_fit(masks, entry.value) == at)
    }
}

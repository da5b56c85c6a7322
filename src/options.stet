// What the caller asks of a summary.

pub type Positive = Int where it >= 1

// Percentages are of the values that are neither empty nor markers, and are rounded up.
pub data Options {
  // The most masks to return.
  max_masks: Positive = 5,
  // A letter or digit is only kept as a literal if at least this many different values share it.
  min_distinct: Positive = 3,
  // A shape with fewer values than this is rare. The default is 1%, and at least 2.
  min_count: Positive? = none,
  // The most values to list as outliers, counting repeats but not markers. The default is 10%.
  max_outliers: Size? = none,
  // The values that mean "missing". They don't shape the masks, and are listed if they fit none.
  markers: List<Text> = [],
}

// The options, with their defaults worked out for one column.
pub data Limits {
  max_masks: Positive,
  min_distinct: Positive,
  min_count: Positive,
  max_outliers: Size,
}

// `filled` is how many of the column's values are neither empty nor markers.
pub fn Limits.new(options: Options, filled: Size) -> Limits {
  Limits {
    max_masks: options.max_masks,
    min_distinct: options.min_distinct,
    min_count: options.min_count else max(filled.ceil_div(100), 2),
    max_outliers: options.max_outliers else filled.ceil_div(10),
  }
}

pub fn Limits.is_rare(self, count: Size) -> Bool { count < @min_count }

// Whether this many values are rare, and there's still room to list them as outliers.
pub fn Limits.can_list(self, count: Size) -> Bool { @is_rare(count) and count <= @max_outliers }

// If the rare ones, among shapes with these counts, can all be outliers, takes them out of the
// allowance and returns true. If they can't, they may be one format that varies a lot, such as
// e-mail addresses, and so they have to be merged. So do they if that would leave the column with
// no mask.
pub fn Limits.set_aside_rare(edit self, counts: [Size], has_mask: Bool = false) -> Bool {
  proved require counts.sum(count => Int(count)) <= Size.max_items()
  claim self == Limits { ..old self, max_outliers: @max_outliers }
  claim old @max_outliers - @max_outliers == if result { rare_total(counts, @min_count) } else { 0 }

  rare = counts.filter(count => @is_rare(count))
  needed = sum_of(rare)
  leaves_mask = has_mask or rare.size < counts.size
  if not (rare.size > 0 and leaves_mask and needed <= @max_outliers) { return false }
  @max_outliers -= needed
  true
}

pub fn sum_of(counts: [Size]) -> Size {
  proved require counts.sum(count => Int(count)) <= Size.max_items()
  claim result == counts.sum(count => Int(count))

  var sum = 0
  for count in counts { sum += count }

  sum
}

pub spec fn rare_total(counts: [Size], min_count: Int) -> Int {
  counts.sum(count => if count < min_count { Int(count) } else { 0 })
}

// What's left of a total, once the rare items are gone.
pub proof fn total_without_rare<T: Exact>(items: [T], count_of: fn(T) -> Size, limits: Limits) {
  claim items.filter(item => not limits.is_rare(count_of(item))).sum(item => Int(count_of(item)))
    == items.sum(item => Int(count_of(item))) - rare_total(items.map(count_of), limits.min_count)

  if items.size > 0 {
    total_without_rare(items[..items.size - 1], count_of, limits)
  }
}

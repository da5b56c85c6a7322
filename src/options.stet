// What the caller asks of a summary.

pub type Positive = Int where it >= 1

pub data Options {
  // The most masks to return.
  max_masks: Positive = 5,
  // A letter or digit is only kept as a literal if at least this many different values share it.
  min_distinct: Positive = 3,
  // A shape with fewer values than this is rare. The default is 1% of the column, and at least 2.
  min_count: Positive? = none,
  // The most values to list as outliers, counting repeats. The default is 10% of the column,
  // rounded up.
  max_outliers: Size? = none,
}

// The options, with their defaults worked out for one column.
pub data Limits {
  max_masks: Positive,
  min_distinct: Positive,
  min_count: Positive,
  max_outliers: Size,
}

pub fn Limits.new(options: Options, column_size: Size) -> Limits {
  Limits {
    max_masks: options.max_masks,
    min_distinct: options.min_distinct,
    min_count: options.min_count else max(column_size.ceil_div(100), 2),
    max_outliers: options.max_outliers else column_size.ceil_div(10),
  }
}

pub fn Limits.is_rare(self, count: Size) -> Bool { count < @min_count }

// Whether this many values are rare, and there's still room to list them as outliers.
pub fn Limits.can_list(self, count: Size) -> Bool { @is_rare(count) and count <= @max_outliers }

// Whether the rare ones, among shapes with these counts, can all be outliers. If they can't, they
// may be one format that varies a lot, such as e-mail addresses, and so they have to be merged.
pub fn Limits.can_set_aside(self, counts: [Size]) -> Bool {
  rare = counts.filter(count => @is_rare(count))
  0 < rare.size < counts.size and rare.sum(count => Int(count)) <= @max_outliers
}

// If this many values are rare, takes them out of the allowance for outliers, and returns true.
pub fn Limits.set_aside_if_rare(edit self, count: Size) -> Bool {
  if @is_rare(count) { @max_outliers -= count }
  @is_rare(count)
}

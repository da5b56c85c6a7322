test "by default there are five masks, and a literal needs three different values" {
  limits = Limits.new(Options {}, 0)
  expect limits.max_masks == 5 and limits.min_distinct == 3
}

// The default `min_count` and `max_outliers` for this many values that aren't empty.
fn shares_of(filled: Size) -> (Int, Int) {
  limits = Limits.new(Options {}, filled)
  (limits.min_count, limits.max_outliers)
}

test shares_of {
  0    => (2, 0)
  1    => (2, 1)
  200  => (2, 20)
  201  => (3, 21)
  1000 => (10, 100)
}

import ../tests/helpers { once_each }

test "a format's mask is only merged afresh if that takes no values from a later one" {
  limits = Limits { max_masks: 5, min_distinct: 3, min_count: 1, max_outliers: 0 }
  (values, shared) = (once_each("1a a1"), Mask.parse(`9{0,1}a9{0,1}`))
  later = [Bucket { mask: Mask.parse("99"), members: once_each("12") }]
  expect masks_for_part(values, shared, [], limits) == [Mask.parse(`[a9]{2}`)]
  expect masks_for_part(values, shared, later, limits) == [shared]
}

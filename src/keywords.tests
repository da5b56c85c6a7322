test "a keyword is refused if an earlier one takes its values" {
  members = ["ab", "abc", "abd"].map(value => Entry { value, count: 1 })
  limits = Limits { max_masks: 5, min_distinct: 2, min_count: 1, max_outliers: 0 }
  (shorter, longer) = (Mask.parse("'a'a\{1,2}"), Mask.parse("'ab'a\{0,1}"))
  expect left_over([longer], members, limits)?.count == 0
  expect left_over([Mask.parse("'ab'a")], members, limits)?.count == 1
  expect left_over([longer, shorter], members, limits) is none
}

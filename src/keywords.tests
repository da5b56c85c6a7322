import ../tests/helpers { once_each }

test "a keyword is refused if an earlier one takes its values" {
  members = ["ab", "abc", "abd"].map(value => Entry { value, count: 1 })
  limits = Limits { max_masks: 5, min_distinct: 2, min_count: 1, max_outliers: 0 }
  (shorter, longer) = (Mask.parse("'a'a\{1,2}"), Mask.parse("'ab'a\{0,1}"))
  expect left_over([longer], members, limits)?.count == 0
  expect left_over([Mask.parse("'ab'a")], members, limits)?.count == 1
  expect left_over([longer, shorter], members, limits) is none
}

// What a search with no masks to spare finds out about these values.
fn hint_for(values: Str) -> WordHint? {
  members = once_each(values)
  limits = Limits { max_masks: 1, min_distinct: 2, min_count: 2, max_outliers: 0 }
  :unsplit(hint) = split_by_keyword(Mask.parse("A-a-9"), members, limits, 0) else return none
  hint
}

test "a search that can't split a mask says how few spare masks would do" {
  expect hint_for("A-a-1 B-b-2 C-c-3") == :no_word
  expect hint_for("A-a-1 A-b-2 B-c-3 B-d-4") == :needs_spare(1)
  expect hint_for("A-a-1 A-b-2 B-c-3 B-d-4 C-e-5 C-f-6") == :needs_spare(2)
  expect hint_for("A-a-1 A-a-2 B-a-3 B-b-4 C-b-5 C-b-6") == :needs_spare(1)
}

import ../tests/helpers { once_each }

// Whether a mask for two values gives way to a later one that has this many.
fn gives_way(mask: Str, later: Str, count: Size) -> Bool {
  is_chance_pattern(
    Bucket {
      mask: Mask.parse(mask),
      members: ["1a22", "11a2"].map(value => Entry { value, count: 1 }),
    },
    Bucket { mask: Mask.parse(later), members: [Entry { value: "abcd", count }] },
  )
}

test gives_way {
  "9\{1,2}a9\{1,2}", "[a9]\{4}", 2      => true
  "9\{1,2}a9\{1,2}", "[a9]\{4}", 1      => false
  "9\{1,2}a9\{1,2}", "[a9]\{3,4}", 2    => false
  "9\{1,2}a9\{1,2}", "[a9]a[a9]\{2}", 2 => false
  "9[a9]\{2}9", "[a9]\{4}", 2           => false
}

test "values belong to a later mask unless one of their shapes is commoner than it is" {
  later = [Bucket { mask: Mask.parse(`[a9]{3}`), members: once_each("abc a1c") }]
  expect owners_among(later, once_each("123 456 1a3 12a")).size == 1
  expect owners_among(later, once_each("123 456 789")).is_empty()
}

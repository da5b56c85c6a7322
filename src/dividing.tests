// How many values are in each of the two formats, where each word stands for ten values.
fn sizes_in(mask: Str, words: Str) -> (Size, Size)? {
  values = words.words().map(value => Entry { value, count: 10 })
  limits = Limits { max_masks: 5, min_distinct: 3, min_count: 10, max_outliers: 0 }
  (first, second) = try two_formats(Mask.parse(mask), values, limits)
  (total_count(first), total_count(second))
}

test sizes_in {
  `9{4,5}`, "1234 12345 54321"                               => (20, 10)
  `9{1,3}`, "1 12 123"                                       => (10, 20)
  `9{1,4}`, "1 12 123 1234"                                  => none
  `9{1,6}`, "1 12 123 1234 123456"                           => (10, 40)
  `[A9]{4}`, "AB12 12AB"                                     => (10, 10)
  `[9-]{7,10}`, "1234567 1234567890 12-3456 1234-56-78"      => (10, 30)
  `[a9]{3}`, "a12 1a2 12a ab1 1ab"                           => none
  `[a9]{3,6}`, "a12 1a2 12a a1b2c3 1a2b3c"                   => (30, 20)
  `a{1,4}.{0,1}a{0,4}`, "a ab abc abcd a.a ab.abc abcd.abcd" => (40, 30)
}

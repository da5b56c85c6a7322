// Columns that are mostly empty.

import random
import shapes { Options }
import ./helpers { addresses, blanks, code, drawn, outline }

test "a mostly empty column's formats get their masks" {
  var rng = random.new(1)
  values = blanks(9900) + drawn(edit rng, code, 60) + drawn(edit rng, "##/##", 39) + ["n/a"]
  expect outline(values) == "'' x9900, AA-9999 x60, 99/99 x39, <n/a> x1"
}

test "addresses among empty values get masks" {
  var rng = random.new(1)
  expect outline(blanks(9000) + addresses(edit rng, 1000))
    == "'' x9000, a\{2,9}.a\{2,9}@a\{2,9}.'com' x1000"
}

fn check_empty_values(seed: u32) {
  var rng = random.new(seed)

  // With enough addresses, shapes are merged in bulk. The small formats could be merged with each
  // other there, or be rare.
  sizes = [20 + rng.below(100), rng.below(8), rng.below(8), rng.below(2) * 150]
  values = drawn(edit rng, code, sizes[0])
    + drawn(edit rng, "##/##", sizes[1])
    + drawn(edit rng, "@@/~~", sizes[2])
    + addresses(edit rng, sizes[3])

  count = 1000 + rng.below(2000)
  others =
    outline(values + blanks(count)).strip_prefix("'' x{count}, ") else panic("no mask for ''")
  expect outline(values + blanks(500)) == "'' x500, {others}"

  // The same masks are to be had with no empty values and one mask fewer, but `max_masks` also sets
  // where bulk merging starts.
  if sizes[3] == 0 { expect outline(values, Options { max_masks: 4 }) == others }
}

test "empty values with a mask of their own change nothing about the others" (seed: u32) {
  set_time_limit(120s)
  check_empty_values(seed)
}

test "nor do they in a column that's one shape short of bulk merging" {
  check_empty_values(442543738)
}

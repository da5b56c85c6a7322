// Rare values that are set aside, and so mustn't shape the masks of those that are kept.

import random
import shapes { Options, Positive }
import ./helpers { column }

// Checks that a value with a rare shape, which there's just room to list, changes no mask.
fn check_set_aside(values: [Text], odd: Text, max_masks: Positive) {
  alone = shapes.summarize(values, Options { max_masks, min_count: 5, max_outliers: 0 })
  with_odd = shapes.summarize(values + [odd], Options { max_masks, min_count: 5, max_outliers: 1 })
  expect with_odd.masks() == alone.masks()
}

test "a value that's set aside has no say in the masks for codes" (seed: u32) {
  var rng = random.new(seed)
  prefix = column("@#-", 1 + rng.below(99)).last() else panic("there's a row")
  values = [2, 4, 7].flat_map(digits => column("{prefix}{"#".repeat(digits)}", 10 + rng.below(20)))
  odd = "Z0-" + "7".repeat([1, 3, 5, 6, 8][rng.below(5)])
  check_set_aside(values, odd, max_masks: Positive(1 + rng.below(3)))
}

test "a value that's set aside has no say in the masks for hashes" (seed: u32) {
  set_time_limit(120s)
  var rng = random.new(seed)
  values = List.filled_by(450, _ => rng.below(1 << 32).hex(8))
  length = [6, 7, 9][rng.below(3)]
  odd = rng.below(1 << (4 * length)).hex(length)
  check_set_aside(values, odd, max_masks: Positive(1 + rng.below(5)))
}

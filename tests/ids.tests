// Columns of random ids.

import random
import shapes { Options }
import ./columns { drawn, hashes, outline, uuid, uuid_mask }

test "a few hashes get one mask, and one that's cut short is listed" {
  var rng = random.new(each(0..10))
  short = hashes(edit rng, 31, 1)[0]
  expect outline(hashes(edit rng, 32, 50) + [short]) == "[a9]\{32} x50, not {short}"
}

test "a short hash widens the mask if it can have no mask and can't be listed" {
  var rng = random.new(each(0..10))
  values = hashes(edit rng, 32, 50) + hashes(edit rng, 31, 1)
  expect outline(values, Options { max_masks: 1, max_outliers: 0 }) == "[a9]\{31,32} x51"
}

test "tokens get one mask, however many are allowed" {
  var rng = random.new(1)
  short = drawn(edit rng, "*".repeat(21), 1)[0]
  values = drawn(edit rng, "*".repeat(22), 5000) + [short]
  expect outline(values, Options { max_masks: each(1, 5, 400) })
    == "[Aa9_-]\{22} x5000, not {short}"
}

test "a UUID with a space for a hyphen is listed" {
  var rng = random.new(1)
  spaced = drawn(edit rng, "{uuid[..8]} {uuid[9..]}", 1)[0]
  expect outline(drawn(edit rng, uuid, 500) + [spaced]) == "{uuid_mask} x500, not {spaced}"
}

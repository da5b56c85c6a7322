// Columns of random ids.

import random
import shapes { Options }
import ./columns { drawn, hashes, outline, uuid, uuid_mask }

test "a few hashes get one mask, and one that's cut short is listed" {
  var rng = random.new(each(0..10))
  short = hashes(edit rng, 31, 1)[0]
  expect outline(hashes(edit rng, 32, 50) + [short]) == "[a9]\{32} x50, not {short}"
}

test "a short hash widens the mask if it can have no mask and can't be listed" {
  var rng = random.new(each(0..10))
  values = hashes(edit rng, 32, 50) + hashes(edit rng, 31, 1)
  expect outline(values, Options { max_masks: 1, max_outliers: 0 }) == "[a9]\{31,32} x51"
}

test "tokens get one mask, however many are allowed" {
  var rng = random.new(1)
  short = drawn(edit rng, "*".repeat(21), 1)[0]
  values = drawn(edit rng, "*".repeat(22), 5000) + [short]
  expect outline(values, Options { max_masks: each(1, 5, 400) })
    == "[Aa9_-]\{22} x5000, not {short}"
}

test "a UUID with a space for a hyphen is listed" {
  var rng = random.new(1)
  spaced = drawn(edit rng, "{uuid[..8]} {uuid[9..]}", 1)[0]
  expect outline(drawn(edit rng, uuid, 500) + [spaced]) == "{uuid_mask} x500, not {spaced}"
}

// A template for ids with a few fields, which are long enough that two seldom have the same shape.
fn id_template(edit rng: random.Rng) -> Text {
  prefix = ["", "", "id_", "@@##-"][rng.below(4)]
  sign = ["%", "*"][rng.below(2)]
  fields = List.filled_by(1 + rng.below(3), _ => sign.repeat(24 + rng.below(6)))
  prefix + fields.join([".", "/", " "][rng.below(3)]) + ["", "=="][rng.below(2)]
}

test "ids of any form get one mask of fixed width, which other lengths don't widen" (seed: u32) {
  set_time_limit(120s)
  var rng = random.new(seed)
  template = id_template(edit rng)
  count = 40 + rng.below(120)
  ids = drawn(edit rng, template, count)

  // There are too few different ones to matter, but they may be common.
  others = [template[1..], template + "%", "n/a", ""].flat_map(other => {
    repeats = [0, 1, 1, 3, 30][rng.below(5)]
    drawn(edit rng, other, 1).repeat(repeats)
  })

  max_masks = [1, 2, 5, 400][rng.below(4)]
  max_outliers = rng.below(20) + if max_masks == 1 { others.size } else { 0 }
  summary = shapes.summarize(ids + others, Options { max_masks, max_outliers })

  [at] = Set.of(ids.filter_map(id => summary.classify(id))).keys() else panic("not just one mask")
  format = summary.formats[at]
  expect not format.mask.text().contains(",")
  expect not others.any(other => format.mask.fits(other))
  expect format.count * 10 >= count * 9 - 9
}

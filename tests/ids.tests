// Columns of hashes and other random ids.

import random
import shapes { Options }
import ./helpers { blanks, drawn, hashes, outline, uuid, uuid_mask }

test "a few hashes get one mask, and one that's cut short is listed" {
  var rng = random.new(each(0..10))
  short = hashes(edit rng, 31, 1)[0]
  expect outline(hashes(edit rng, 32, 50) + [short]) == "[a9]\{32} x50, <{short}> x1"
}

test "a short hash widens the mask if it can have no mask and can't be listed" {
  var rng = random.new(each(0..10))
  values = hashes(edit rng, 32, 50) + hashes(edit rng, 31, 1)
  expect outline(values, Options { max_masks: 1, max_outliers: 0 }) == "[a9]\{31,32} x51"
}

test "tokens get one mask, however many are allowed" {
  var rng = random.new(1)
  short = drawn(edit rng, "*".repeat(21), 1)[0]
  values = drawn(edit rng, "*".repeat(22), 5000) + [short]
  expect outline(values, Options { max_masks: each(1, 5, 400) })
    == "[Aa9_-]\{22} x5000, <{short}> x1"
}

test "a UUID with a space for a hyphen is listed" {
  var rng = random.new(1)
  spaced = drawn(edit rng, "{uuid[..8]} {uuid[9..]}", 1)[0]
  expect outline(drawn(edit rng, uuid, 500) + [spaced]) == "{uuid_mask} x500, <{spaced}> x1"
}

// A template for ids with a few fields, which are long enough that two seldom have the same shape.
fn id_template(edit rng: random.Rng) -> Text {
  prefix = ["", "", "id_", "@@##-"][rng.below(4)]
  sign = ["%", "*"][rng.below(2)]
  fields = List.filled_by(1 + rng.below(3), _ => sign.repeat(24 + rng.below(6)))
  prefix + fields.join([".", "/", " "][rng.below(3)]) + ["", "=="][rng.below(2)]
}

test "ids of any form get one mask of fixed width, which other lengths don't widen" (seed: u32) {
  set_time_limit(120s)
  var rng = random.new(seed)
  template = id_template(edit rng)
  count = 40 + rng.below(120)
  ids = drawn(edit rng, template, count)

  // There are too few different ones to matter, but they may be common.
  others = [template[1..], template + "%", "n/a", ""].flat_map(other => {
    repeats = [0, 1, 1, 3, 30][rng.below(5)]
    drawn(edit rng, other, 1).repeat(repeats)
  })

  max_masks = [1, 2, 5, 400][rng.below(4)]
  max_outliers = rng.below(20) + if max_masks == 1 { others.size } else { 0 }
  summary = shapes.summarize(ids + others, Options { max_masks, max_outliers })

  [at] = Set.of(ids.filter_map(id => summary.classify(id))).keys() else panic("not just one mask")
  format = summary.formats[at]
  expect not format.mask.text().contains(",")
  expect not others.any(other => format.mask.fits(other))
  expect format.count * 10 >= count * 9 - 9
}

test "hashes get one mask even with no real limit on masks" {
  var rng = random.new(1)
  options = Options { max_masks: Int.max_value(), max_outliers: 0 }
  expect outline(hashes(edit rng, 32, 400), options) == "[a9]\{32} x400"
}

test "the parts of an id that aren't random keep their runs and their text" {
  var rng = random.new(1)
  expect outline(drawn(edit rng, "@@##-{"%".repeat(24)}", 30)) == "AA99-[a9]\{24} x30"

  mistyped = drawn(edit rng, "cvs_{"%".repeat(24)}", 1)[0]
  expect outline(drawn(edit rng, "cus_{"%".repeat(24)}", 30) + [mistyped])
    == "'cus'_[a9]\{24} x30, <{mistyped}> x1"
}

test "a common word doesn't split the ids' mask" {
  var rng = random.new(1)
  values = ["live", "test"].flat_map(word => drawn(edit rng, "{word}:{"%".repeat(32)}", 30))
  expect outline(values) == "aaaa:[a9]\{32} x60"
}

test "a token with a rare separator is listed" {
  var rng = random.new(1)
  spaced = drawn(edit rng, "********** ***********", 1)[0]
  expect outline(drawn(edit rng, "*".repeat(22), 2000) + [spaced])
    == "[Aa9_-]\{22} x2000, <{spaced}> x1"
}

test "one token that fills most of the column doesn't make outliers of the others" {
  var rng = random.new(1)
  tokens = drawn(edit rng, "*".repeat(22), 100)
  expect outline(tokens + List.filled(2000, "Ab1-cD2efgh34IJ_k5lmnO")) == "[Aa9_-]\{22} x2100"
}

test "many longer hashes still get a mask of their own, and a few are listed" {
  var rng = random.new(1)
  values = hashes(edit rng, 32, 500) + hashes(edit rng, 40, 40) + ["n/a"]
  expect outline(values) == "[a9]\{32} x500, [a9]\{40} x40, <n/a> x1"
  expect outline(values + blanks(900)) == "'' x900, [a9]\{32} x500, [a9]\{40} x40, <n/a> x1"
}

test "with one mask, a common value of another length is listed if there's room" {
  var rng = random.new(1)
  values = hashes(edit rng, 32, 50) + drawn(edit rng, "n/a", 5)
  expect outline(values) == "[a9]\{32} x50, a/a x5"
  expect outline(values, Options { max_masks: 1, max_outliers: 5 }) == "[a9]\{32} x50, <n/a> x5"
  expect shapes.summarize(values, Options { max_masks: 1, max_outliers: 4 }).formats[0].count == 55
}

test "rare ids and other lengths share one allowance" {
  var rng = random.new(1)
  spaced = drawn(edit rng, "{uuid[..8]} {uuid[9..]}", 1)[0]
  values = drawn(edit rng, uuid, 50) + [spaced, "n/a"]
  expect outline(values, Options { max_outliers: 1 }) == "{uuid_mask} x50, a/a x1, <{spaced}> x1"
  expect outline(values, Options { max_masks: 1, max_outliers: 1 })
    == "[a9]\{8}[ -][a9]\{4}-'4'[a9]\{3}-[a9]\{4}-[a9]\{12} x51, <n/a> x1"
}

test "the ids' mask only has a literal that enough different values share" {
  var rng = random.new(1)
  values = drawn(edit rng, "id:{"%".repeat(32)}", 12).repeat(5)
  expect outline(values, Options { min_distinct: 12 }) == "'id':[a9]\{32} x60"
  expect outline(values, Options { min_distinct: 13 }) == "aa:[a9]\{32} x60"
}

test "a rare value of the ids' length is counted under another format's mask if it fits that" {
  var rng = random.new(1)
  names =
    [3, 4, 5, 6, 7, 8, 28, 29].flat_map(length => drawn(edit rng, "~~.{"~".repeat(length)}", 4))
  values = hashes(edit rng, 30, 400) + names + drawn(edit rng, "~~.{"~".repeat(27)}", 1)
  expect outline(values, Options { max_masks: 2, min_count: 2 })
    == "[a9]\{30} x400, aa.a\{3,29} x33"
}

test "values that nearly all have different shapes can still be one format" {
  var rng = random.new(7)
  values =
    drawn(edit rng, "%%%%%%%%-%%%%-4%%%-%%%%%%%%%%%%", 500) + ["0a1b2c3d-0a1b-40a1-0a1b2c3d4e5"]
  expect outline(values)
    == "[a9]\{8}-[a9]\{4}-'4'[a9]\{3}-[a9]\{12} x500, <0a1b2c3d-0a1b-40a1-0a1b2c3d4e5> x1"
}

test "patterns that hashes have by chance don't get masks" {
  var rng = random.new(7)
  count = each(60, 2000)
  expect outline(hashes(edit rng, 8, count)) == "[a9]\{8} x{count}"
}

test "hashes of two lengths get a mask each, whichever of them sort first" {
  // These two have digits and then letters, but they change over in different places.
  alike = [6, 20].map(zeros => "0".repeat(zeros) + "a".repeat(32 - zeros))
  var first = random.new(7), second = random.new(7)
  values = alike + hashes(edit first, 32, 138) + hashes(edit second, 40, 60)
  expect outline(values) == "[a9]\{32} x140, [a9]\{40} x60"
}

test "a hash that's cut short is listed, even if it fits a chance pattern" {
  short = each("92b7b37", "9200b37", "a200b37", "920037b")
  var rng = random.new(7)
  expect outline(hashes(edit rng, 8, 1000) + [short]) == "[a9]\{8} x1000, <{short}> x1"
}

test "with no real limit on masks, no time goes into comparing shapes" {
  // These have two lengths, since random ids would get just one mask.
  var first = random.new(7), second = random.new(7)
  values = hashes(edit first, 32, 200) + hashes(edit second, 33, 200)
  summary = shapes.summarize(values, Options { max_masks: Int.max_value(), max_outliers: 0 })
  expect summary.formats.size == 400
}

// Columns whose values have fixed words, such as INV-1234.

import random
import shapes { Options, Positive }
import ./helpers { colors, drawn, outline, uuid, uuid_mask }

test "a mistyped word is listed, and doesn't widen another format's mask" {
  var rng = random.new(1)
  values = drawn(edit rng, "INV-####", 1000)
    + drawn(edit rng, "CR-####", 30)
    + drawn(edit rng, "CRED-####", 30)
    + ["IMV-1234"]

  expect outline(values, Options { max_masks: 2 })
    == `'INV'-9999 x1000, 'CR'A{0,2}-9999 x60, <IMV-1234> x1`
  expect outline(values, Options { max_masks: 2, max_outliers: 0 })
    == `'I'A'V'-9999 x1001, 'CR'A{0,2}-9999 x60`
}

test "a word's rare spellings have no say in any mask" (seed: u32) {
  var rng = random.new(seed)
  length = 3 + rng.below(3)
  word = drawn(edit rng, "@".repeat(length), 1)[0]

  // The other formats have to share a mask, and their words are shorter and longer than this one.
  start = drawn(edit rng, "@".repeat(rng.below(3)), 1)[0]
  shorter = start + "@".repeat(length - 1 - start.size)
  sizes = [200 + rng.below(100), 10 + rng.below(10), 10 + rng.below(10), 1 + rng.below(4)]
  values = drawn(edit rng, "{word}-####", sizes[0])
    + drawn(edit rng, "{shorter}-####", sizes[1])
    + drawn(edit rng, "{shorter}@@-####", sizes[2])

  at = rng.below(length)
  mistyped = drawn(edit rng, "{word[..at]}@{word[at + 1..]}-####", sizes[3])

  options = Options { max_masks: 2, min_count: 5 }
  known = shapes.summarize(values, options).masks()
  expect shapes.summarize(values + mistyped, options) == shapes.apply(known, values + mistyped)
}

test "common words get a mask each beside colors, if there are masks to spare" {
  var rng = random.new(1)
  values = drawn(edit rng, "INV-####", 150) + drawn(edit rng, "ORD-####", 150) + colors(100)
  expected = `'INV'-9999 x150, 'ORD'-9999 x150, #[a9]{6} x100`
  expect outline(values) == expected
  expect outline(values, Options { max_masks: 3 }) == expected
  expect outline(values, Options { max_masks: 2 }) == `AAA-9999 x300, #[a9]{6} x100`
}

test "while there are masks for them all, common words have one each" (seed: u32) {
  set_time_limit(120s)
  var rng = random.new(seed)
  all = [["INV", "ORD", "PAY", "REF"], ["INV", "INC", "IMP", "INT"], ["a", "b", "c", "d"]]
  words = all[rng.below(3)][..2 + rng.below(3)].list()
  ending = ["-####", "/##/####", "######"][rng.below(3)]

  // The short ids' chance patterns take up masks during merging, and are then dropped.
  ids = ["+%%%%%%", "%%%%%%%%"][rng.below(2)]
  sizes = [100 + rng.below(200)] + words.map(_ => 20 + rng.below(30))
  formats = List.filled_by(words.size, at => drawn(edit rng, words[at] + ending, sizes[at + 1]))
  values = drawn(edit rng, ids, sizes[0]) + formats.flatten()

  max_masks = Positive(2 + rng.below(7))
  summary = shapes.summarize(values, Options { max_masks })
  if max_masks - summary.formats.size < words.size - 1 { return }

  for at, word in words {
    own = summary.classify(formats[at][0]) else panic("a common value has a mask")
    expect summary.formats[own].mask.text().starts_with("'{word}'")
    expect summary.formats[own].count == formats[at].size
  }
}

test "a word that only gets its mask at the end still has its slips listed" {
  var rng = random.new(1)
  values = drawn(edit rng, "INV-####", 150) + drawn(edit rng, "ORD-####", 140) + ["IMV-1234"]
  expect outline(values + colors(100))
    == `'INV'-9999 x150, 'ORD'-9999 x140, #[a9]{6} x100, <IMV-1234> x1`
}

test "words don't take the mask that a second format needs" {
  var rng = random.new(1)
  values = drawn(edit rng, "INV-####", 1500)
    + drawn(edit rng, "ORD-####", 1400)
    + colors(1000)
    + drawn(edit rng, uuid, 50)
  expect outline(values, Options { max_masks: 3 })
    == "AAA-9999 x2900, #[a9]\{6} x1000, {uuid_mask} x50"
}

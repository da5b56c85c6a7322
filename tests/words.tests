// Columns whose values have fixed words, such as INV-1234.

import random
import shapes { Options, Positive }
import ./helpers { colors, column, drawn, outline, uuid, uuid_mask }

test "a few common words each get a mask, if there are masks to spare" {
  values = column("INV-###", 60) + column("ORD-###", 40)
  expect outline(values) == "'INV'-999 x60, 'ORD'-999 x40"
  expect outline(values, Options { max_masks: 1 }) == "AAA-999 x100"
  expect outline(values, Options { min_distinct: 41 }) == "'INV'-999 x60, AAA-999 x40"
  expect outline(values, Options { min_distinct: 101 }) == "AAA-999 x100"
}

test "one mistyped prefix is an outlier, and doesn't cost the others their literal" {
  values = column("Inv-###", 60) + ["Imv-123"]
  expect outline(values, Options { max_masks: 1 }) == "'Inv'-999 x60, <Imv-123> x1"
  expect outline(values, Options { max_masks: 1, max_outliers: 0 }) == "'I'a'v'-999 x61"
}

test "a word that few of the values have doesn't split a mask" {
  expect outline(column("@@-####", 100) + column("AB-####", 10)) == "AA-9999 x110"
}

test "splitting by a second word doesn't leave the first with too few values" {
  values = column("INV-eu-##", 20)
    + column("INV-us-##", 20)
    + column("INV-uk-01", 5)
    + column("ORD-~~-##", 30)
  expect outline(values, Options { min_count: 4 }) == "'INV'-aa-99 x45, 'ORD'-aa-99 x30"
}

test "a word only splits a mask if its common spellings cover more than half" {
  others = column("@@@-###", 20)
  expect outline(column("INV-###", 20) + others) == "AAA-999 x40"
  expect outline(column("INV-###", 21) + others) == "'INV'-999 x21, AAA-999 x20"
}

test "digits never split a mask" {
  expect outline(column("1999/@@", 30) + column("2026/@@", 30)) == "9999/AA x60"
}

test "a word of over 100 letters doesn't split a mask" {
  length = each(100, 101)
  values = ["x", "y"].flat_map(letter => column("{letter.repeat(length)}-###", 20))
  expect shapes.summarize(values).formats.size == if length == 100 { 2 } else { 1 }
}

test "a mistyped word is listed, and doesn't widen another format's mask" {
  var rng = random.new(1)
  values = drawn(edit rng, "INV-####", 1000)
    + drawn(edit rng, "CR-####", 30)
    + drawn(edit rng, "CRED-####", 30)
    + ["IMV-1234"]

  expect outline(values, Options { max_masks: 2 })
    == `'INV'-9999 x1000, 'CR'A{0,2}-9999 x60, <IMV-1234> x1`
  expect outline(values, Options { max_masks: 2, max_outliers: 0 })
    == `'I'A'V'-9999 x1001, 'CR'A{0,2}-9999 x60`
}

test "a word's rare spellings have no say in any mask" (seed: u32) {
  var rng = random.new(seed)
  length = 3 + rng.below(3)
  word = drawn(edit rng, "@".repeat(length), 1)[0]

  // The other formats have to share a mask, and their words are shorter and longer than this one.
  start = drawn(edit rng, "@".repeat(rng.below(3)), 1)[0]
  shorter = start + "@".repeat(length - 1 - start.size)
  sizes = [200 + rng.below(100), 10 + rng.below(10), 10 + rng.below(10), 1 + rng.below(4)]
  values = drawn(edit rng, "{word}-####", sizes[0])
    + drawn(edit rng, "{shorter}-####", sizes[1])
    + drawn(edit rng, "{shorter}@@-####", sizes[2])

  at = rng.below(length)
  mistyped = drawn(edit rng, "{word[..at]}@{word[at + 1..]}-####", sizes[3])

  options = Options { max_masks: 2, min_count: 5 }
  known = shapes.summarize(values, options).masks()
  expect shapes.summarize(values + mistyped, options) == shapes.apply(known, values + mistyped)
}

test "common words get a mask each beside colors, if there are masks to spare" {
  var rng = random.new(1)
  values = drawn(edit rng, "INV-####", 150) + drawn(edit rng, "ORD-####", 150) + colors(100)
  expected = `'INV'-9999 x150, 'ORD'-9999 x150, #[a9]{6} x100`
  expect outline(values) == expected
  expect outline(values, Options { max_masks: 3 }) == expected
  expect outline(values, Options { max_masks: 2 }) == `AAA-9999 x300, #[a9]{6} x100`
}

test "while there are masks for them all, common words have one each" (seed: u32) {
  set_time_limit(120s)
  var rng = random.new(seed)
  all = [["INV", "ORD", "PAY", "REF"], ["INV", "INC", "IMP", "INT"], ["a", "b", "c", "d"]]
  words = all[rng.below(3)][..2 + rng.below(3)].list()
  ending = ["-####", "/##/####", "######"][rng.below(3)]

  // The short ids' chance patterns take up masks during merging, and are then dropped.
  ids = ["+%%%%%%", "%%%%%%%%"][rng.below(2)]
  sizes = [100 + rng.below(200)] + words.map(_ => 20 + rng.below(30))
  formats = List.filled_by(words.size, at => drawn(edit rng, words[at] + ending, sizes[at + 1]))
  values = drawn(edit rng, ids, sizes[0]) + formats.flatten()

  max_masks = Positive(2 + rng.below(7))
  summary = shapes.summarize(values, Options { max_masks })
  if max_masks - summary.formats.size < words.size - 1 { return }

  for at, word in words {
    own = summary.classify(formats[at][0]) else panic("a common value has a mask")
    expect summary.formats[own].mask.text().starts_with("'{word}'")
    expect summary.formats[own].count == formats[at].size
  }
}

test "a word that only gets its mask at the end still has its slips listed" {
  var rng = random.new(1)
  values = drawn(edit rng, "INV-####", 150) + drawn(edit rng, "ORD-####", 140) + ["IMV-1234"]
  expect outline(values + colors(100))
    == `'INV'-9999 x150, 'ORD'-9999 x140, #[a9]{6} x100, <IMV-1234> x1`
}

test "a word that only gets its mask at the end still needs enough different values" {
  numbers = List.filled_by(150, at => (at * 67).zero_pad(4))
  values = colors(100) + ["INV", "ORD"].flat_map(word => numbers.map(number => "{word}-{number}"))
  expect outline(values, Options { min_distinct: 150 })
    == `'INV'-9999 x150, 'ORD'-9999 x150, #[a9]{6} x100`
  expect outline(values, Options { min_distinct: 151 }) == `AAA-9999 x300, #[a9]{6} x100`
}

test "words don't take the mask that a second format needs" {
  var rng = random.new(1)
  values = drawn(edit rng, "INV-####", 1500)
    + drawn(edit rng, "ORD-####", 1400)
    + colors(1000)
    + drawn(edit rng, uuid, 50)
  expect outline(values, Options { max_masks: 3 })
    == "AAA-9999 x2900, #[a9]\{6} x1000, {uuid_mask} x50"
}

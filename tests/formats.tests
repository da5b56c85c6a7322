// Columns with several formats, and masks to spare for them.

import random
import shapes { Options, Positive }
import ./helpers { code, colors, copies, drawn, hashes, outline, short_hashes }

test "codes don't share a mask with the colors that have only digits" {
  var rng = random.new(1)
  expect outline(colors(5000) + drawn(edit rng, code, 150)) == `#[a9]{6} x5000, AA-9999 x150`
}

test "numbers don't share a mask with the hashes that have only digits" {
  var rng = random.new(1)
  digits = each(5, 7)
  expect outline(short_hashes(2000) + drawn(edit rng, "#".repeat(digits), 100))
    == "[a9]\{8} x2000, 9\{{digits}} x100"
}

test "two statuses beside hashes get a mask each, if there's one to spare" {
  values = short_hashes(1500) + copies("active", 50) + copies("pending", 25)
  expect outline(values) == `[a9]{8} x1500, a{6} x50, a{7} x25`
  expect outline(values, Options { max_masks: 2 }) == `[a9]{8} x1500, a{6,7} x75`
}

test "two fixed formats get a mask each, if there's one to spare" {
  var rng = random.new(1)
  values = colors(300) + drawn(edit rng, code, 30) + drawn(edit rng, "~~-####", 20)
  expect outline(values, Options { max_masks: 3 }) == `#[a9]{6} x300, AA-9999 x30, aa-9999 x20`
  expect outline(values, Options { max_masks: 2 }) == `#[a9]{6} x300, [Aa]{2}-9999 x50`
}

test "a rare value that fitted the shared mask is listed, and widens neither format" {
  var rng = random.new(1)
  values = colors(5000) + drawn(edit rng, code, 150) + ["K-4821", "KD#4821"]
  expect outline(values) == `#[a9]{6} x5000, AA-9999 x150, <K-4821> x1, <KD#4821> x1`
}

test "dividing a mask doesn't list over a tenth of its values" {
  var rng = random.new(1)
  postcodes = ["@#", "@##", "@@#", "@#@", "@@##", "@@#@"].flat_map(
    start => drawn(edit rng, "{start} #@@", 25)
  )
  expect shapes.summarize(drawn(edit rng, code, 3000) + postcodes).outliers.is_empty()
}

test "a format that varies in length keeps its one mask" {
  var rng = random.new(1)
  words = List.filled_by(64, at => drawn(edit rng, "~".repeat(at % 8 + 1), 1)[0])
  expect outline(colors(1000) + words) == `a{1,8} x64, #9{6} x59, #[a9]{6} x941`
}

test "two kinds of id that were found as one second format get a mask each" {
  var rng = random.new(1)
  values = drawn(edit rng, code, 1000) + hashes(edit rng, 32, 40) + hashes(edit rng, 40, 30)
  expect outline(values) == `AA-9999 x1000, [a9]{32} x40, [a9]{40} x30`
  expect outline(values, Options { max_masks: 2 }) == `AA-9999 x1000, [a9]{32,40} x70`
}

test "random ids keep their one mask, even if their separators are in two places" {
  var rng = random.new(1)
  (shorter, longer) = ("%".repeat(16), "%".repeat(24))
  values = drawn(edit rng, "{shorter}-{longer}", 30) + drawn(edit rng, "{longer}-{shorter}", 30)
  expect outline(values) == `[a9-]{41} x60`
}

const fixed_formats: List<Text> = [
  code,
  "~~-####",
  "##-####",
  "###/###",
  "##/##/####",
  "##:##",
  "@@@@@",
  "###",
  "#####",
  "(###) ###",
]

fn check_formats(seed: u32) {
  var rng = random.new(seed), templates = fixed_formats
  rng.shuffle(edit templates)
  templates.truncate(1 + rng.below(4))

  // The short ids' chance patterns take up masks during merging, and are then dropped.
  ids = ["+%%%%%%", "%%%%%%", "%%%%%%%%"][rng.below(3)]
  sizes = [200 + rng.below(200)] + templates.map(_ => 10 + rng.below(30))
  formats = List.filled_by(sizes.size, at => {
    drawn(edit rng, if at == 0 { ids } else { templates[at - 1] }, sizes[at])
  })

  max_masks = Positive(3 + rng.below(6))
  summary = shapes.summarize(formats.flatten(), Options { max_masks })
  if summary.formats.size == max_masks { return }

  for mask in 0..summary.formats.size {
    expect formats.count(values => values.any(value => summary.classify(value) == mask)) == 1
  }
}

test "while a mask is unused, no two formats share one" (seed: u32) {
  set_time_limit(120s)
  check_formats(seed)
}

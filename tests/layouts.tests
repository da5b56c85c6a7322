// Second formats, which are found among the outliers by their layouts.

import random
import shapes { Mask, Options, Positive }
import ./helpers { code, drawn, hashes, outline, uuid, uuid_mask }

test "a second format gets a mask, and the bad values are all that's listed" {
  var rng = random.new(1)
  short = drawn(edit rng, uuid[..35], 1)[0]
  values = drawn(edit rng, code, 9100) + drawn(edit rng, uuid, 900) + [short, "AB-123", "n/a"]
  listed = [short[..], "AB-123", "n/a"].sorted().map(value => "<{value}> x1").join(", ")
  expect outline(values) == "AA-9999 x9100, {uuid_mask} x900, {listed}"

  one = shapes.summarize(values, Options { max_masks: 1 })
  expect one.masks().map(mask => mask.text()) == ["AA-9999"] and one.outliers.size == 903
}

// How many values each mask has, and then how many are listed.
fn counts(values: [Str], options: Options = Options {}) -> (List<Size>, Int) {
  summary = shapes.summarize(values, options)
  (summary.formats.map(format => format.count), summary.outliers.sum(outlier => Int(outlier.count)))
}

test "a second format needs 20 different values" {
  var rng = random.new(each(0..10))
  expect counts(drawn(edit rng, code, 480) + drawn(edit rng, uuid, 20)) == ([480, 20], 0)
  expect counts(drawn(edit rng, code, 481) + drawn(edit rng, uuid, 19)) == ([481], 19)
  expect counts(drawn(edit rng, code, 481) + drawn(edit rng, uuid, 19).repeat(2)) == ([481], 38)
}

test "mistyped codes stay listed, since they have the codes' layout" {
  var rng = random.new(1)
  slips = ["@@-###", "@@-#####", "~~-####", "@@-##@#", "@-####", "@@@-####"]
  values = drawn(edit rng, code, 2000) + slips.flat_map(slip => drawn(edit rng, slip, 10))
  expect outline(values).starts_with("AA-9999 x2000, <") and counts(values) == ([2000], 60)
}

// Values with a word on each side of each separator. Their lengths vary, so every shape is rare.
fn varied(edit rng: random.Rng, separators: [Str], count: Size) -> List<Text> {
  sign = ["~", "@", "%"][rng.below(3)]
  List.filled_by(count, _ => {
    var template = ""
    for separator in separators { template += sign.repeat(1 + rng.below(9)) + separator }
    drawn(edit rng, template + sign.repeat(1 + rng.below(9)), 1)[0]
  })
}

// Puts a new mask behind the last one that has as many values, or whose values it would take.
fn add_in_order(edit masks: List<Mask>, mask: Mask, values: [Str]) {
  summary = shapes.apply(masks + [mask], values)
  count = summary.formats[masks.size].count
  taken_from = values.filter(value => mask.fits(value)).filter_map(value => summary.classify(value))

  var at = masks.size
  while at > 0 and summary.formats[at - 1].count < count and not taken_from.has(at - 1) { at -= 1 }
  masks.insert(at, mask)
}

fn check_second_formats(seed: u32) {
  var rng = random.new(seed)
  min_count = Positive(15 + rng.below(10))
  options = Options {
    max_masks: Positive(1 + rng.below(5)),
    min_distinct: Positive(1 + rng.below(30)),
    min_count,
    max_outliers: 200,
  }

  codes = drawn(edit rng, code, 100)
  formats = [[".", "."], [".", "/"], ["/", "."], ["..", "."]].map(separators => {
    count = 18 + rng.below(10)
    varied(edit rng, separators, count)
  })

  large = formats
    .filter(format => format.size >= min_count and Set.of(format).size >= 20)
    .sorted_by(format => (-format.size, format.sorted()[0]))

  values = codes + formats.flatten()
  var masks = shapes.summarize(codes).masks()
  for format in large {
    // An earlier format's mask may be wide enough to fit some of this one's values.
    is_counted = format.any(value => masks.any(mask => mask.fits(value)))
    if is_counted or masks.size == options.max_masks { continue }

    alone = shapes.summarize(format, Options { max_masks: 1, min_distinct: options.min_distinct })
    add_in_order(edit masks, alone.formats[0].mask, values)
  }

  expect shapes.summarize(values, options) == shapes.apply(masks, values)
}

test "the largest formats among the outliers get the masks that they'd have alone" (seed: u32) {
  set_time_limit(120s)
  check_second_formats(seed)
}

test "so do they when one's mask also fits another's values" { check_second_formats(2814764137) }

test "a second format needs min_count values, counting repeats" {
  var rng = random.new(1)
  values = drawn(edit rng, code, 500) + drawn(edit rng, uuid, 20).repeat(2)
  expect counts(values, Options { min_count: 40 }) == ([500, 40], 0)
  expect counts(values, Options { min_count: 41 }) == ([500], 40)
}

test "a second format's literal needs enough different values" {
  var rng = random.new(1)
  values = drawn(edit rng, code, 500) + drawn(edit rng, uuid, 20).repeat(2)
  expect outline(values, Options { min_distinct: 20 }).contains("'4'")
  expect not outline(values, Options { min_distinct: 21 }).contains("'4'")
}

test "a second format goes ahead of a mask that has fewer values" {
  var rng = random.new(1)
  values = drawn(edit rng, code, 500) + drawn(edit rng, "##/##", 10) + drawn(edit rng, uuid, 30)
  expect outline(values) == "AA-9999 x500, {uuid_mask} x30, 99/99 x10"
}

test "one counted value with their layout keeps outliers listed" {
  var rng = random.new(1)
  values = drawn(edit rng, code, 500) + drawn(edit rng, uuid, 30)
  expect counts(values + drawn(edit rng, "0-0-0-0-0", 6)) == ([500, 6], 30)
}

test "a layout gets no mask once an earlier second format has taken one of its values" {
  var rng = random.new(1)

  // After 39 runs a mask has one run for the rest, so the first format's fits other layouts too.
  start = "~.".repeat(20)
  first = List.filled_by(30, at => drawn(edit rng, "{start}{"~".repeat(at / 2 + 1)}.~", 1)[0])
  second = drawn(edit rng, "{start}{"%".repeat(24)}..{"%".repeat(24)}", 20)
  values = drawn(edit rng, code, 600) + first + second
  expect counts(values) == ([600, 30, 20], 0)
  expect counts(values + drawn(edit rng, "{start}~..~", 1)) == ([600, 31], 20)
}

test "a column of random ids can have a second format, unless most of it has their length" {
  var rng = random.new(1)
  of_that_length = each(10, 11)
  hyphenated = List.filled_by(20, at => {
    rest = if at < of_that_length { 30 - at } else { 5 }
    drawn(edit rng, "{"%".repeat(at + 1)}-{"%".repeat(rest)}", 1)[0]
  })

  (counted, _) = counts(hashes(edit rng, 32, 600) + hyphenated)
  expect counted[0] == 600 and counted.size == if of_that_length == 10 { 2 } else { 1 }
}

// The rules in NOTES.md, tried on generated columns as a user of the package sees them.

import random
import shapes { Mask, Options, Positive }
import ./helpers { drawn }

type Few = Int where 1 <= it <= 4
type Allowance = Int where 0 <= it <= 30

data Request { max_masks: Few, min_distinct: Few, min_count: Few?, max_outliers: Allowance? }

fn options_of(request: Request) -> Options {
  Options {
    max_masks: request.max_masks,
    min_distinct: request.min_distinct,
    min_count: request.min_count,
    max_outliers: request.max_outliers,
  }
}

// Values are made of few pieces, so that they often repeat, share text and overlap in shape.
const pieces: List<List<Text>> = [
  ["INV", "INV", "ORD", "ORD", "ORD", "IMV"],
  ["A", "B", "AB"],
  ["a", "b", "ab", "é"],
  ["1", "2", "3", "4", "5", "12"],
  ["1", "a", "2", "B"],
  ["-"],
  ["-", " ", ".", "€", "\t", ""],
]

// A column that mixes a few formats, each with its own share of the values.
fn random_column(edit rng: random.Rng, size: Size, longest: Int) -> List<Text> {
  formats = List.filled_by(1 + rng.below(5), _ => {
    List.filled_by(rng.below(longest + 1), _ => rng.below(pieces.size))
  })

  List.filled_by(size, _ => {
    format = formats[rng.below(1 + rng.below(formats.size))]
    format.map(at => pieces[at][rng.below(pieces[at].size)]).join("")
  })
}

// The letters and digits that a mask's text shows in quotes.
fn quoted_chars(mask: Mask) -> List<Char> {
  var found = List<Char>(), is_quoted = false, is_escaped = false
  for c in mask.text().chars {
    if c == '\'' and not is_escaped {
      is_quoted = not is_quoted
    } else if is_quoted and c != ' ' {
      found.push(c)
    }

    is_escaped = c == '\\' and not is_escaped
  }

  found
}

fn is_marker(value: Str, options: Options) -> Bool {
  options.markers.any(marker => marker == value)
}

fn without_markers(values: [Str], options: Options) -> List<Str> {
  values.filter(value => not is_marker(value, options))
}

// A mask only follows one with a smaller count if it fits a value that's counted under that one.
fn check_order(masks: [Mask], values: [Str]) {
  summary = shapes.apply(masks, values)
  for at in 1..masks.size {
    if summary.formats[at].count > summary.formats[at - 1].count {
      expect values.any(value => summary.classify(value) == at - 1 and masks[at].fits(value))
    }
  }
}

fn check_rules(values: [Str], options: Options, seed: u32) {
  summary = shapes.summarize(values, options)
  masks = summary.masks()
  first_fits = values.map(value => (value, masks.find_where(mask => mask.fits(value))))

  for at, format in summary.formats {
    counted = first_fits.filter(((_, first)) => first == at).map(((value, _)) => value)
    distinct = Set.of(counted).keys()
    expect format.count == counted.size and format.distinct == distinct.size and format.count > 0
    for c in quoted_chars(format.mask) {
      expect distinct.count(value => value.char_list().has(c)) >= options.min_distinct
    }

    expect Mask.parse(format.mask.text()) == format.mask
  }

  unfitting = first_fits.filter(((_, first)) => first is none).map(((value, _)) => value)
  listed = summary.outliers.flat_map(outlier => List.filled(outlier.count, outlier.value))
  expect listed == unfitting.sorted().map(value => copy value)

  others = without_markers(values, options)
  room = options.max_outliers else others.count(value => not value.is_empty()).ceil_div(10)
  expect masks.size <= options.max_masks and without_markers(unfitting, options).size <= room
  expect masks.is_empty() == others.is_empty()
  expect shapes.apply(masks, values) == summary
  check_order(masks, others)

  var shuffled = values.list(), rng = random.new(seed)
  rng.shuffle(edit shuffled)
  expect shapes.summarize(shuffled, options) == summary
}

test "the rules hold for any text" (values: [Text], request: Request, seed: u32) {
  check_rules(values, options_of(request), seed)
}

test "the rules hold for a mix of formats" (request: Request, seed: u32) {
  var rng = random.new(seed)
  size = rng.below(120)
  check_rules(random_column(edit rng, size, longest: 4), options_of(request), seed)
}

test "the rules hold when there are too many shapes to compare in pairs" (seed: u32) {
  set_time_limit(120s)
  var rng = random.new(seed)
  values = List.filled_by(12, _ => random_column(edit rng, 25, longest: 9)).flatten()
  options = Options {
    max_masks: 1 + rng.below(4),
    min_count: 1 + rng.below(8),
    max_outliers: rng.below(200),
  }

  check_rules(values, options, seed)
}

test "the rules hold for random ids among other values" (request: Request, seed: u32) {
  set_time_limit(120s)
  var rng = random.new(seed)
  template = ["************", "id-%%%%%%%%%%%%%%%%"][rng.below(2)]
  sizes = [10 + rng.below(40), rng.below(2), rng.below(3), 1 + rng.below(9)]
  values = drawn(edit rng, template, sizes[0])
    + drawn(edit rng, " {template[1..]}", sizes[1])
    + random_column(edit rng, sizes[2], longest: 9).repeat(sizes[3])
  check_rules(values, options_of(request), seed)
}

test "the rules hold for formats that are about as common as each other" (seed: u32) {
  set_time_limit(120s)
  var rng = random.new(seed)
  values = ["@@-", "~~/", "##."].flat_map(start => {
    // The middle length is rare, but fits any mask that the other two share.
    sizes = [10 + rng.below(2), rng.below(4), 10]
    List.filled_by(3, at => drawn(edit rng, start + "#".repeat(at + 1), sizes[at])).flatten()
  })

  check_rules(
    values,
    Options { max_masks: Positive(3 + rng.below(3)), min_count: 4, max_outliers: 9 },
    seed,
  )
}

test "the rules hold for a column that once left a literal with too few values" {
  var rng = random.new(5046350)
  size = rng.below(120)
  check_rules(random_column(edit rng, size, longest: 4), Options { max_masks: 4 }, 0)
}

fn check_markers(values: [Str], options: Options, seed: u32) {
  check_rules(values, options, seed)
  summary = shapes.summarize(values, options)
  plain = shapes.summarize(without_markers(values, options), Options { ..options, markers: [] })
  expect summary == shapes.apply(plain.masks(), values)
  expect summary.outliers.filter(outlier => not is_marker(outlier.value, options)) == plain.outliers

  var markers = options.markers + options.markers.first_items(2), rng = random.new(seed)
  rng.shuffle(edit markers)
  expect shapes.summarize(values, Options { ..options, markers }) == summary

  present = markers.filter(marker => values.any(value => value == marker))
  expect shapes.summarize(values, Options { ..options, markers: present }) == summary
}

test "the rules hold for any markers" (values: [Text], markers: List<Text>, request: Request) {
  options = Options { ..options_of(request), markers }
  check_markers(values, options, 0)
  check_markers(markers + values, options, 0)
}

test "the rules hold for markers among a mix of formats" (request: Request, seed: u32) {
  set_time_limit(120s)
  var rng = random.new(seed)
  size = rng.below(100)
  var values = random_column(edit rng, size, longest: 4)

  // Those that are taken from the column are likely to fit a mask.
  var markers = copy values.first_items(rng.below(3))
  for marker in ["N/A", "NULL", "-", ""] {
    values.append(List.filled(rng.below(2) * rng.below(12), copy marker))
    if rng.below(4) > 0 { markers.push(marker) }
  }

  check_markers(values, Options { ..options_of(request), markers }, seed)
}

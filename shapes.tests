import random
import ./tests/helpers { column, drawn, hashes, outline }

test "a value is counted under the first mask that it fits" {
  known = ["'AB'-99", "AA-99", "a"].map(text => Mask.parse(text))
  summary = apply(known, ["CD-12", "AB-34", "n/a", "AB-56", "", "AB-34", "n/a"])

  expect summary.masks() == known
  expect summary.formats.map(format => (format.count, format.distinct)) == [(3, 2), (1, 1), (0, 0)]
  expect summary.outliers == [Entry { value: "", count: 1 }, Entry { value: "n/a", count: 2 }]
  expect summary.classify("AB-00") == 0 and summary.classify("ZZ-00") == 1
  expect summary.classify("ZZ-000") is none
}

test "with no masks, every value is an outlier" {
  expect apply([], ["b", "a"]).outliers.map(outlier => outlier.value) == ["a", "b"]
}

test "shapes are merged only until the requested number remain, closest first" {
  values = column("@@-####", 50) + column("@@-#####", 30) + column("##/##", 20)
  expect outline(values) == "AA-9999 x50, AA-9\{5} x30, 99/99 x20"
  expect outline(values, Options { max_masks: 2 }) == "AA-9\{4,5} x80, 99/99 x20"
  expect outline(values, Options { max_masks: 1 }) == "[A9]\{2}[/-]9\{2,5} x100"
}

test "rare values are listed, and don't widen a mask" {
  values = column("@@-####", 50) + ["AB-123", "n/a", ""]
  expect outline(values) == "AA-9999 x50, <> x1, <AB-123> x1, <n/a> x1"
  expect outline(values, Options { max_masks: 1 }) == outline(values)
}

test "the caller says what's rare, and how many outliers there may be" {
  values = column("@@-####", 50) + column("@@-###", 2)
  expect outline(values, Options { min_count: 2 }) == "AA-9999 x50, AA-999 x2"
  expect summarize(values, Options { min_count: 3, max_outliers: 2 }).outliers.size == 2
  expect summarize(values, Options { min_count: 3, max_outliers: 1 }).outliers.is_empty()
}

test "a column with no common shape still gets masks" {
  expect outline([]) == ""
  expect outline(["x"]) == "a x1"
  expect outline(["1", "22", "333"]) == "9 x1, 99 x1, 999 x1"
  expect outline(["1", "22", "333"], Options { max_masks: 1, max_outliers: 0 }) == "9\{1,3} x3"
}

test "text that a mask's values all share stays literal" {
  expect outline(column("INV-20##-###", 40)) == "'INV'-'20'99-999 x40"
  expect outline(column("#7#€", 40)) == "9'7'9'€' x40"

  names = column("img~~x.png", 20) + column("img~~~~x.png", 20)
  expect outline(names, Options { max_masks: 1 }) == "'img'a\{2,4}'x'.'png' x40"
}

test "a literal needs enough different values, and repeats don't count" {
  values = ["ID-1", "ID-2", "ID-3"].repeat(100)
  expect outline(values, Options { min_distinct: 3 }) == "'ID'-9 x300"
  expect outline(values, Options { min_distinct: 4 }) == "AA-9 x300"
  expect outline(["secret"].repeat(100)) == "a\{6} x100"
  expect outline(["secret"].repeat(100), Options { min_distinct: 1 }) == "'secret' x100"
}

test "an invisible character is never a literal" {
  expect outline(column("#\t#\u{a0}", 20)) == "9I9I x20"
}

test "a narrow mask stays ahead of a commoner one that its values also fit" {
  values = column("###", 80) + ["@#@", "#@@", "@@#"].flat_map(template => column(template, 30))
  expect outline(values, Options { max_masks: 2 }) == "999 x80, [A9]\{3} x90"
}

test "values that nearly all have different shapes can still be one format" {
  var rng = random.new(7)
  values =
    drawn(edit rng, "%%%%%%%%-%%%%-4%%%-%%%%%%%%%%%%", 500) + ["0a1b2c3d-0a1b-40a1-0a1b2c3d4e5"]
  expect outline(values)
    == "[a9]\{8}-[a9]\{4}-'4'[a9]\{3}-[a9]\{12} x500, <0a1b2c3d-0a1b-40a1-0a1b2c3d4e5> x1"
}

test "merging in bulk keeps common shapes, and the runs inside words" {
  var values = column("@@-####", 100)
  for first in 1..=15 {
    for last in 1..=15 {
      values.extend(column("@{"~".repeat(first)} @{"~".repeat(last)}", 2))
    }
  }

  expect outline(values) == "Aa\{1,15} Aa\{1,15} x450, AA-9999 x100"
}

test "values with too many layouts keep the fields that they begin with" {
  tails = List.filled_by(300, n => n.to_radix(2, 1).replace("0", "-a").replace("1", " 1"))
  values = tails.flat_map(tail => column("##:##{tail}", 1))
  expect outline(values, Options { max_masks: 1, min_distinct: 1000, max_outliers: 0 })
    == "99:99[ -][a9 -]\{1,17} x300"
}

test "patterns that hashes have by chance don't get masks" {
  var rng = random.new(7)
  count = each(60, 2000)
  expect outline(hashes(edit rng, 8, count)) == "[a9]\{8} x{count}"
}

test "a few common words each get a mask, if there are masks to spare" {
  values = column("INV-###", 60) + column("ORD-###", 40)
  expect outline(values) == "'INV'-999 x60, 'ORD'-999 x40"
  expect outline(values, Options { max_masks: 1 }) == "AAA-999 x100"
  expect outline(values, Options { min_distinct: 41 }) == "'INV'-999 x60, AAA-999 x40"
  expect outline(values, Options { min_distinct: 101 }) == "AAA-999 x100"
}

test "one mistyped prefix is an outlier, and doesn't cost the others their literal" {
  values = column("Inv-###", 60) + ["Imv-123"]
  expect outline(values, Options { max_masks: 1 }) == "'Inv'-999 x60, <Imv-123> x1"
  expect outline(values, Options { max_masks: 1, max_outliers: 0 }) == "'I'a'v'-999 x61"
}

test "a word that few of the values have doesn't split a mask" {
  expect outline(column("@@-####", 100) + column("AB-####", 10)) == "AA-9999 x110"
}

test "with no real limit on masks, no time goes into comparing shapes" {
  // These have two lengths, since random ids would get just one mask.
  var first = random.new(7), second = random.new(7)
  values = hashes(edit first, 32, 200) + hashes(edit second, 33, 200)
  summary = summarize(values, Options { max_masks: Int.max_value(), max_outliers: 0 })
  expect summary.formats.size == 400
}

test "only the ends of a very long shared text are literal" {
  repeating = "ab".repeat(5000)
  values = ["c{repeating}", "dd{repeating}", "e{repeating}{repeating}"]
  expect outline(values, Options { max_masks: 1, max_outliers: 0 })
    == "a\{9901,19901}'{"ab".repeat(50)}' x3"
}

test "the rule on literals refuses one that's optional, or that too few values share" {
  format = apply([Mask.parse("'ID'-9")], ["ID-1", "ID-1", "ID-2"]).formats[0]
  expect counting.shares_literals(format, 2) and not counting.shares_literals(format, 3)

  optional = apply([Mask.parse("'X'\{0,1}9")], ["X1", "2", "3"]).formats[0]
  expect not counting.shares_literals(optional, 2)
}

test "splitting by a second word doesn't leave the first with too few values" {
  values = column("INV-eu-##", 20)
    + column("INV-us-##", 20)
    + column("INV-uk-01", 5)
    + column("ORD-~~-##", 30)
  expect outline(values, Options { min_count: 4 }) == "'INV'-aa-99 x45, 'ORD'-aa-99 x30"
}

test "a symbol outside ASCII needs enough different values, as a letter does" {
  expect outline(["1€", "2€"].repeat(10)) == "9S x20"
  expect outline(["1€", "2€", "3€"].repeat(10)) == "9'€' x30"
}

test "a word only splits a mask if its common spellings cover more than half" {
  others = column("@@@-###", 20)
  expect outline(column("INV-###", 20) + others) == "AAA-999 x40"
  expect outline(column("INV-###", 21) + others) == "'INV'-999 x21, AAA-999 x20"
}

test "digits never split a mask" {
  expect outline(column("1999/@@", 30) + column("2026/@@", 30)) == "9999/AA x60"
}

test "a word of over 100 letters doesn't split a mask" {
  length = each(100, 101)
  values = ["x", "y"].flat_map(letter => column("{letter.repeat(length)}-###", 20))
  expect summarize(values).formats.size == if length == 100 { 2 } else { 1 }
}

test "a long shared text is literal for just 100 characters at each end" {
  hundred = "ab".repeat(50)
  expect outline(column("{hundred}cde{hundred}-##", 20)) == "'{hundred}'aaa'{hundred}'-99 x20"
}

test "the outliers from every step share one allowance" {
  values = column("INV-###", 60) + ["IMV-123", "n/a"]
  expect outline(values, Options { max_masks: 1, max_outliers: 2 })
    == "'INV'-999 x60, <IMV-123> x1, <n/a> x1"
  expect outline(values, Options { max_masks: 1, max_outliers: 1 }) == "'I'A'V'-999 x61, <n/a> x1"
}

test "hashes of two lengths get a mask each, whichever of them sort first" {
  // These two have digits and then letters, but they change over in different places.
  alike = [6, 20].map(zeros => "0".repeat(zeros) + "a".repeat(32 - zeros))
  var first = random.new(7), second = random.new(7)
  values = alike + hashes(edit first, 32, 138) + hashes(edit second, 40, 60)
  expect outline(values) == "[a9]\{32} x140, [a9]\{40} x60"
}

test "a hash that's cut short is listed, even if it fits a chance pattern" {
  short = each("92b7b37", "9200b37", "a200b37", "920037b")
  var rng = random.new(7)
  expect outline(hashes(edit rng, 8, 1000) + [short]) == "[a9]\{8} x1000, <{short}> x1"
}

// Checks that a value with a rare shape, which there's just room to list, changes no mask.
fn check_set_aside(values: [Text], odd: Text, max_masks: Positive) {
  alone = summarize(values, Options { max_masks, min_count: 5, max_outliers: 0 })
  with_odd = summarize(values + [odd], Options { max_masks, min_count: 5, max_outliers: 1 })
  expect with_odd.masks() == alone.masks()
}

test "a value that's set aside has no say in the masks for codes" (seed: u32) {
  var rng = random.new(seed)
  prefix = column("@#-", 1 + rng.below(99)).last() else panic("there's a row")
  values = [2, 4, 7].flat_map(digits => column("{prefix}{"#".repeat(digits)}", 10 + rng.below(20)))
  odd = "Z0-" + "7".repeat([1, 3, 5, 6, 8][rng.below(5)])
  check_set_aside(values, odd, max_masks: Positive(1 + rng.below(3)))
}

test "a value that's set aside has no say in the masks for hashes" (seed: u32) {
  set_time_limit(120s)
  var rng = random.new(seed)
  values = List.filled_by(450, _ => rng.below(1 << 32).hex(8))
  length = [6, 7, 9][rng.below(3)]
  odd = rng.below(1 << (4 * length)).hex(length)
  check_set_aside(values, odd, max_masks: Positive(1 + rng.below(5)))
}

// Free text, which is mostly short and now and then long.
fn notes(edit rng: random.Rng, count: Size) -> List<Text> {
  words = "a call back no unknown see n/a TBD ext. 12 Mr Smith 2nd re-check (home)".words().list()
  List.filled_by(count, _ => {
    length = [1, 1, 2, 2, 2, 3, 3, 4, 6, 12][rng.below(10)]
    List.filled_by(length, _ => words[rng.below(words.size)]).join(" ")
  })
}

test "a common format keeps its mask beside free text, whose mask it also fits" {
  var for_ids = random.new(7), for_notes = random.new(1)
  values =
    drawn(edit for_ids, "%%%%%%%%-%%%%-%%%%-%%%%-%%%%%%%%%%%%", 600) + notes(edit for_notes, 400)
  expect outline(values, Options { max_masks: 2, max_outliers: 0 })
    .starts_with("[a9]\{8}-[a9]\{4}-[a9]\{4}-[a9]\{4}-[a9]\{12} x600, ")
}

test "a fixed format has the same mask beside free text as it has alone" (seed: u32) {
  set_time_limit(120s)
  var rng = random.new(seed)
  fields =
    List.filled_by(3 + rng.below(4), _ => ["@", "~", "#"][rng.below(3)].repeat(3 + rng.below(6)))

  // No note has three digits in a row, so none of them is a code.
  template = fields.join(["-", "/", ".", " "][rng.below(4)]) + "###"
  codes = column(template, 100 + rng.below(400))
  [alone] = summarize(codes).formats else panic("the codes have one shape")

  options = Options { max_masks: Positive(2 + rng.below(2)), max_outliers: 0 }
  count = 50 + rng.below(20)
  expect summarize(codes + notes(edit rng, count), options).formats.has(alone)
}

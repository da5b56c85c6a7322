// The basics of counting, merging and literals. Each further topic has a file in tests/.

import ./tests/helpers { column, outline }

test "a value is counted under the first mask that it fits" {
  known = ["'AB'-99", "AA-99", "a"].map(text => Mask.parse(text))
  summary = apply(known, ["CD-12", "AB-34", "n/a", "AB-56", "", "AB-34", "n/a"])

  expect summary.masks() == known
  expect summary.formats.map(format => (format.count, format.distinct)) == [(3, 2), (1, 1), (0, 0)]
  expect summary.outliers == [Entry { value: "", count: 1 }, Entry { value: "n/a", count: 2 }]
  expect summary.classify("AB-00") == 0 and summary.classify("ZZ-00") == 1
  expect summary.classify("ZZ-000") is none
}

test "with no masks, every value is an outlier" {
  expect apply([], ["b", "a"]).outliers.map(outlier => outlier.value) == ["a", "b"]
}

test "shapes are merged only until the requested number remain, closest first" {
  values = column("@@-####", 50) + column("@@-#####", 30) + column("##/##", 20)
  expect outline(values) == "AA-9999 x50, AA-9\{5} x30, 99/99 x20"
  expect outline(values, Options { max_masks: 2 }) == "AA-9\{4,5} x80, 99/99 x20"
  expect outline(values, Options { max_masks: 1 }) == "[A9]\{2}[/-]9\{2,5} x100"
}

test "rare values are listed, and don't widen a mask" {
  values = column("@@-####", 50) + ["AB-123", "n/a", ""]
  expect outline(values) == "AA-9999 x50, <> x1, <AB-123> x1, <n/a> x1"
  expect outline(values, Options { max_masks: 1 }) == outline(values)
}

test "the caller says what's rare, and how many outliers there may be" {
  values = column("@@-####", 50) + column("@@-###", 2)
  expect outline(values, Options { min_count: 2 }) == "AA-9999 x50, AA-999 x2"
  expect summarize(values, Options { min_count: 3, max_outliers: 2 }).outliers.size == 2
  expect summarize(values, Options { min_count: 3, max_outliers: 1 }).outliers.is_empty()
}

test "a column with no common shape still gets masks" {
  expect outline([]) == ""
  expect outline(["x"]) == "a x1"
  expect outline(["1", "22", "333"]) == "9 x1, 99 x1, 999 x1"
  expect outline(["1", "22", "333"], Options { max_masks: 1, max_outliers: 0 }) == "9\{1,3} x3"
}

test "text that a mask's values all share stays literal" {
  expect outline(column("INV-20##-###", 40)) == "'INV'-'20'99-999 x40"
  expect outline(column("#7#€", 40)) == "9'7'9'€' x40"

  names = column("img~~x.png", 20) + column("img~~~~x.png", 20)
  expect outline(names, Options { max_masks: 1 }) == "'img'a\{2,4}'x'.'png' x40"
}

test "a literal needs enough different values, and repeats don't count" {
  values = ["ID-1", "ID-2", "ID-3"].repeat(100)
  expect outline(values, Options { min_distinct: 3 }) == "'ID'-9 x300"
  expect outline(values, Options { min_distinct: 4 }) == "AA-9 x300"
  expect outline(["secret"].repeat(100)) == "a\{6} x100"
  expect outline(["secret"].repeat(100), Options { min_distinct: 1 }) == "'secret' x100"
}

test "an invisible character is never a literal" {
  expect outline(column("#\t#\u{a0}", 20)) == "9I9I x20"
}

test "a narrow mask stays ahead of a commoner one that its values also fit" {
  values = column("###", 80) + ["@#@", "#@@", "@@#"].flat_map(template => column(template, 30))
  expect outline(values, Options { max_masks: 2 }) == "999 x80, [A9]\{3} x90"
}

test "merging in bulk keeps common shapes, and the runs inside words" {
  var values = column("@@-####", 100)
  for first in 1..=15 {
    for last in 1..=15 {
      values.extend(column("@{"~".repeat(first)} @{"~".repeat(last)}", 2))
    }
  }

  expect outline(values) == "Aa\{1,15} Aa\{1,15} x450, AA-9999 x100"
}

test "values with too many layouts keep the fields that they begin with" {
  tails = List.filled_by(300, n => n.to_radix(2, 1).replace("0", "-a").replace("1", " 1"))
  values = tails.flat_map(tail => column("##:##{tail}", 1))
  expect outline(values, Options { max_masks: 1, min_distinct: 1000, max_outliers: 0 })
    == "99:99[ -][a9 -]\{1,17} x300"
}

test "only the ends of a very long shared text are literal" {
  repeating = "ab".repeat(5000)
  values = ["c{repeating}", "dd{repeating}", "e{repeating}{repeating}"]
  expect outline(values, Options { max_masks: 1, max_outliers: 0 })
    == "a\{9901,19901}'{"ab".repeat(50)}' x3"
}

test "the rule on literals refuses one that's optional, or that too few values share" {
  format = apply([Mask.parse("'ID'-9")], ["ID-1", "ID-1", "ID-2"]).formats[0]
  expect counting.has_enough_distinct(format, 2) and not counting.has_enough_distinct(format, 3)

  optional = apply([Mask.parse("'X'\{0,1}9")], ["X1", "2", "3"]).formats[0]
  expect not counting.has_enough_distinct(optional, 2)
}

test "a symbol outside ASCII needs enough different values, as a letter does" {
  expect outline(["1€", "2€"].repeat(10)) == "9S x20"
  expect outline(["1€", "2€", "3€"].repeat(10)) == "9'€' x30"
}

test "a long shared text is literal for just 100 characters at each end" {
  hundred = "ab".repeat(50)
  expect outline(column("{hundred}cde{hundred}-##", 20)) == "'{hundred}'aaa'{hundred}'-99 x20"
}

test "the outliers from every step share one allowance" {
  values = column("INV-###", 60) + ["IMV-123", "n/a"]
  expect outline(values, Options { max_masks: 1, max_outliers: 2 })
    == "'INV'-999 x60, <IMV-123> x1, <n/a> x1"
  expect outline(values, Options { max_masks: 1, max_outliers: 1 }) == "'I'A'V'-999 x61, <n/a> x1"
}

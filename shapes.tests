test "a value is counted under the first mask that it fits" {
  known = ["'AB'-99", "AA-99", "a"].map(text => Mask.parse(text))
  summary = apply(known, ["CD-12", "AB-34", "n/a", "AB-56", "", "AB-34", "n/a"])

  expect summary.masks() == known
  expect summary.formats.map(format => (format.count, format.distinct)) == [(3, 2), (1, 1), (0, 0)]
  expect summary.outliers == [Entry { value: "", count: 1 }, Entry { value: "n/a", count: 2 }]
  expect summary.classify("AB-00") == 0 and summary.classify("ZZ-00") == 1
  expect summary.classify("ZZ-000") is none
}

test "with no masks, every value is an outlier" {
  expect apply([], ["b", "a"]).outliers.map(outlier => outlier.value) == ["a", "b"]
}

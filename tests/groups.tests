// How a column's outliers are grouped.

import random
import shapes { Group }
import ./helpers { brief, drawn, parsed }

fn heading(group: Group) -> Text {
  position = group.position.map(at => " #{at}") else ""
  "{group.reason.name}{position} x{group.count}"
}

fn report(masks: [Str], values: [Str]) -> List<Text> {
  shapes.explain(parsed(masks), values).flat_map(group => {
    [heading(group)] + group.outliers.map(outlier => {
      "  ({outlier.value}) in {outlier.rows}: {brief(outlier.explanation)}"
    })
  })
}

test "groups come in the order of the reasons" {
  column = [
    "KD-4821",
    "AB-123",
    " AB-1234",
    "ab-1234",
    "AB-12O4",
    "",
    "n/a",
    "AB-123",
    "\u{410}B-1234",
    "AB-1234\u{a0}",
  ]

  expect report(["AA-9999"], column) == [
    "blank x1",
    "  () in [6]: blank",
    "padded #0 x2",
    "  ( AB-1234) in [3]: padded #0 at 1 [A] try AB-1234",
    "  (AB-1234\u{a0}) in [10]: padded #0 at 8 [end] try AB-1234",
    "case #0 x1",
    "  (ab-1234) in [4]: case #0 at 1 [A] try AB-1234",
    "length #0 x2",
    "  (AB-123) in [2, 8]: length #0 at 7 [9]",
    "typo #0 x2",
    "  (AB-12O4) in [5]: typo #0 at 6 [9]",
    "  (\u{410}B-1234) in [9]: typo #0 at 1 [A]",
    "unlike x1",
    "  (n/a) in [7]: unlike",
  ]
}

test "a reason has a group for each mask, in order" {
  expect report(["99", "999"], ["12x", "1234", "1", "77"]) == [
    "length #0 x1",
    "  (1) in [3]: length #0 at 2 [9]",
    "length #1 x1",
    "  (1234) in [2]: length #1 at 4 [end]",
    "typo #0 x1",
    "  (12x) in [1]: typo #0 at 3 [end]",
  ]
}

test "of two equal masks, the first has the values and is the one that's named" {
  (masks, values) = (["99", "99"], ["12", "12", "1"])
  summary = shapes.apply(parsed(masks), values)
  expect summary.formats.map(format => format.count) == [2, 0]
  expect summary.outliers == [shapes.Entry { value: "1", count: 1 }]
  expect report(masks, values) == ["length #0 x1", "  (1) in [3]: length #0 at 2 [9]"]
}

test "a letter and its accent aren't joined into one character" {
  values = ["\u{e9}", "e\u{301}"]
  summary = shapes.apply(parsed(["u"]), values)
  expect summary.formats.map(format => format.count) == [1]
  expect summary.outliers == [shapes.Entry { value: "e\u{301}", count: 1 }]
  expect report(["u"], values) == ["typo #0 x1", "  (e\u{301}) in [2]: typo #0 at 1 [u]"]
  expect shapes.explain_value(parsed(["u"]), values[1])?.mismatch?.departure.found == 'e'
}

test "with no masks, every value is blank or unlike" {
  expect report([], ["a", "", " "]) == [
    "blank x2",
    "  () in [2]: blank",
    "  ( ) in [3]: blank",
    "unlike x1",
    "  (a) in [1]: unlike",
  ]
}

test "a column with no outliers has no groups" {
  expect report(["A"], []).is_empty() and report(["A"], ["X"]).is_empty()
}

test "good values of unusual length don't bury a bad one" {
  column = List.filled_by(20_000, at => "{at + 1}") + ["12a"]
  known = shapes.summarize(column).masks()
  expect known == parsed([`9{5}`, "9999", "999"])

  groups = shapes.explain(known, column)
  expect groups.map(heading) == ["length #0 x99", "typo #2 x1"]
  expect groups[0].outliers.map(outlier => outlier.value) == column[..99].sorted()
  expect groups[1].outliers.map(
    outlier => (outlier.value, outlier.rows, brief(outlier.explanation))
  ) == [("12a", [20_001], "typo #2 at 3 [9]")]
}

fn check_groups(masks: [Str], values: [Str], seed: u32) {
  known = parsed(masks)
  groups = shapes.explain(known, values)
  listed = groups.flat_map(group => group.outliers.map(outlier => {
    shapes.Entry { value: outlier.value, count: outlier.rows.size }
  }))

  expect listed.sorted_by(entry => entry.value[..]) == shapes.apply(known, values).outliers
  order = groups.map(group => (Int(group.reason), group.position else -1))
  expect order.is_sorted() and Set.of(order).size == order.size
  for group in groups {
    expect group.count == group.outliers.sum(outlier => outlier.rows.size) and group.count > 0
    expect group.outliers.map(outlier => outlier.value).is_sorted()
    for outlier in group.outliers {
      rows = List.filled_by(values.size, at => at + 1)
      expect outlier.rows == rows.filter(row => values[row - 1] == outlier.value)
      expect shapes.explain_value(known, outlier.value) == outlier.explanation
      expect outlier.explanation.reason == group.reason
      expect outlier.explanation.mismatch?.position == group.position
    }
  }

  var shuffled = values.list(), rng = random.new(seed)
  rng.shuffle(edit shuffled)
  expect without_rows(shapes.explain(known, shuffled)) == without_rows(groups)
}

fn without_rows(groups: [Group]) -> List<Group> {
  groups.map(group => Group {
    ..group,
    outliers: group.outliers.map(outlier => shapes.Outlier { ..outlier, rows: [] }),
  })
}

const some_masks: List<Text> = ["A9", "99", "999", "a-9", "'x'9", "''", `[Aa]{0,2}-`]

const templates: List<Text> = [
  "@#", "~#", " @#", "#", "####", "~-#", "@-#", "#~", "x", "", " ", "??",
]

test "the groups have exactly the outliers, with their rows" (seed: u32) {
  var rng = random.new(seed)
  masks = List.filled_by(rng.below(5), _ => some_masks[rng.below(some_masks.size)])
  values = List.filled_by(rng.below(60), _ => {
    template = templates[rng.below(templates.size)]
    drawn(edit rng, template, 1)[0]
  })

  check_groups(masks, values, seed)
}

test "the groups have exactly the outliers of any text" (values: [Text], seed: u32) {
  check_groups(some_masks, values, seed)
}

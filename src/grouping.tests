import random

// A value of each length up to the longest, so that no two have the same shape.
fn of_each_length(longest: Size) -> List<Entry> {
  List.filled_by(longest, at => Entry { value: "x".repeat(at + 1), count: 1 })
}

fn starting_counts(entries: [Entry]) -> List<Size> {
  var limits = Limits { max_masks: 5, min_distinct: 3, min_count: 1, max_outliers: 0 }
  starting_shapes(entries, edit limits).map(shape => shape.count)
}

test "shapes are only merged in bulk if there are over 100 more than the masks" {
  expect starting_counts(of_each_length(105)).size == 105
  expect starting_counts(of_each_length(106)) == [106]
}

test "a shape with 1% of the column isn't merged in bulk" {
  expect starting_counts(of_each_length(198) + [Entry { value: "1", count: 2 }]) == [2, 198]

  // Here "1" has just under 1%, so it joins "x", whose one field has the same length.
  expect starting_counts(of_each_length(199) + [Entry { value: "1", count: 2 }]) == [3, 198]
}

test "empty values don't count toward that 1%" {
  blanks = Entry { value: "", count: 1000 }
  expect starting_counts([blanks] + of_each_length(198) + [Entry { value: "1", count: 2 }])
    == [1000, 2, 198]
}

test "a pile's shape fits its values even if they have different numbers of fields" {
  pile = ["ab-12", "cd", "ef-3-x"].map(value => Entry { value, count: 1 })
  expect shape_of(pile, :exact_shape).mask().text() == "aa-\{0,1}9\{0,2}[a-]\{0,2}"
}

type Width = Int where 2 <= it <= 5

// A word of letters and digits, in any mix.
fn random_word(edit rng: random.Rng, length: Size) -> Text {
  Text.from_chars(List.filled_by(length, _ => if rng.below(2) == 0 { 'a' } else { '1' }))
}

test "a pile's shape allows just the lengths that its fields have" (widths: [Width; 3], seed: u32) {
  var rng = random.new(seed)
  spread = rng.below(2)
  var rows = List.filled_by(2 + rng.below(4), _ => {
    widths.map(width => random_word(edit rng, width + rng.below(spread + 1)))
  })

  // With these, no field has the same runs in every value.
  for letter in ["a", "1"] { rows.push(widths.map(width => letter.repeat(width))) }

  fields = List.filled_by(widths.size, at => {
    "[a9]\{{widths[at]},{rows.map(row => row[at].size).max() else 0}}"
  })

  pile = rows.map(row => Entry { value: row.join("-"), count: 1 })
  expect shape_of(pile, :first_fields(8)).mask() == masks.Mask.parse(fields.join("-"))
}

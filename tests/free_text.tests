// Fixed formats beside free text, whose mask they also fit.

import random
import shapes { Options, Positive }
import ./helpers { column, drawn, outline }

// Free text, which is mostly short and now and then long.
fn notes(edit rng: random.Rng, count: Size) -> List<Text> {
  words = "a call back no unknown see n/a TBD ext. 12 Mr Smith 2nd re-check (home)".words().list()
  List.filled_by(count, _ => {
    length = [1, 1, 2, 2, 2, 3, 3, 4, 6, 12][rng.below(10)]
    List.filled_by(length, _ => words[rng.below(words.size)]).join(" ")
  })
}

test "a common format keeps its mask beside free text, whose mask it also fits" {
  var for_ids = random.new(7), for_notes = random.new(1)
  values =
    drawn(edit for_ids, "%%%%%%%%-%%%%-%%%%-%%%%-%%%%%%%%%%%%", 600) + notes(edit for_notes, 400)
  expect outline(values, Options { max_masks: 2, max_outliers: 0 })
    .starts_with("[a9]\{8}-[a9]\{4}-[a9]\{4}-[a9]\{4}-[a9]\{12} x600, ")
}

test "a fixed format has the same mask beside free text as it has alone" (seed: u32) {
  set_time_limit(120s)
  var rng = random.new(seed)
  fields =
    List.filled_by(3 + rng.below(4), _ => ["@", "~", "#"][rng.below(3)].repeat(3 + rng.below(6)))

  // No note has three digits in a row, so none of them is a code.
  template = fields.join(["-", "/", ".", " "][rng.below(4)]) + "###"
  codes = column(template, 100 + rng.below(400))
  [alone] = shapes.summarize(codes).formats else panic("the codes have one shape")

  options = Options { max_masks: Positive(2 + rng.below(2)), max_outliers: 0 }
  count = 50 + rng.below(20)
  expect shapes.summarize(codes + notes(edit rng, count), options).formats.has(alone)
}

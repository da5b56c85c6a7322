// The order of a column's masks.

import random
import shapes { Options }
import ./helpers { code, colors, drawn, outline }

test "the commonest mask is first, though some of its values have rare shapes" {
  var rng = random.new(1)
  expect outline(drawn(edit rng, code, 1800) + colors(2000, step: 8191))
    == `#[a9]{6} x2000, AA-9999 x1800`

  numbers = drawn(edit rng, "###", 100) + drawn(edit rng, "#####", 100) + ["1234", "5678", "9012"]
  expect outline(drawn(edit rng, code, 201) + numbers, Options { max_masks: 2 })
    == `9{3,5} x203, AA-9999 x201`
}

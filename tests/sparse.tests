// Columns that are mostly empty.

import random
import ./columns { addresses, blanks, code, drawn, outline }

test "a mostly empty column's formats get their masks" {
  var rng = random.new(1)
  values = blanks(9900) + drawn(edit rng, code, 60) + drawn(edit rng, "##/##", 39) + ["n/a"]
  expect outline(values) == "'' x9900, AA-9999 x60, 99/99 x39, not n/a"
}

test "addresses among empty values get masks" {
  var rng = random.new(1)
  expect outline(blanks(9000) + addresses(edit rng, 1000))
    == "'' x9000, a\{2,9}.a\{2,9}@a\{2,9}.'com' x1000"
}

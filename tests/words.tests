// Columns whose values have fixed words, such as INV-1234.

import random
import shapes { Options }
import ./columns { counts, drawn }

test "a mistyped word is listed, and doesn't widen another format's mask" {
  var rng = random.new(1)
  values = drawn(edit rng, "INV-####", 1000)
    + drawn(edit rng, "CR-####", 30)
    + drawn(edit rng, "CRED-####", 30)
    + ["IMV-1234"]

  expect counts(values, Options { max_masks: 2 })
    == `'INV'-9999 x1000, 'CR'A{0,2}-9999 x60, <IMV-1234> x1`
  expect counts(values, Options { max_masks: 2, max_outliers: 0 })
    == `'I'A'V'-9999 x1001, 'CR'A{0,2}-9999 x60`
}

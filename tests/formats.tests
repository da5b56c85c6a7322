// Columns with several formats, and masks to spare for them.

import random
import shapes { Options }
import ./columns { code, colors, counts, drawn }

// Hashes of eight digits, which are too short to count as random ids.
fn short_hashes(count: Size) -> List<Text> {
  List.filled_by(count, at => (at * 2654435761 % (1 << 32)).hex(8))
}

test "codes don't share a mask with the colors that have only digits" {
  var rng = random.new(1)
  expect counts(colors(5000) + drawn(edit rng, code, 150)) == `#[a9]{6} x5000, AA-9999 x150`
}

test "numbers don't share a mask with the hashes that have only digits" {
  var rng = random.new(1)
  digits = each(5, 7)
  expect counts(short_hashes(2000) + drawn(edit rng, "#".repeat(digits), 100))
    == "[a9]\{8} x2000, 9\{{digits}} x100"
}

import ./masks { Mask }

fn departure(mask: Str, value: Str) -> (Int, Char?, List<Allowed>) {
  found = departure_from(Mask.parse(mask).parts, value.char_list())
  (found.place, found.found, found.allowed)
}

test departure {
  "AA-9999", "AB-12O4"   => (6, 'O', [:class('9')])
  "AA-9999", "AB-123"    => (7, none, [:class('9')])
  "AA-9999", "AB-12345"  => (8, '5', [:end])
  "AA-9999", "AB1234"    => (3, '1', [:punctuation('-')])
  "'INV'", "IMV"         => (2, 'M', [:literal('N')])
  "9\{1,3}", "12x"       => (3, 'x', [:class('9'), :end])
  "uu9", "éßx"           => (3, 'x', [:class('9')])
  "''", "x"              => (1, 'x', [:end])
  "9\{5000000000}", "12" => (3, none, [:class('9')])
}

test "every way of dividing the value counts" {
  expect departure("[a9]\{1,9}9-", "a1?") == (3, '?', [:class('a'), :class('9'), :punctuation('-')])
  expect departure("[a9]\{1,9}9-", "1a?") == (3, '?', [:class('a'), :class('9')])
}

test "what's allowed is listed once each, in a fixed order" {
  mask = "'y'\{0,1}[ A]\{0,1}'x'\{0,1}[9A]\{0,1}'y'\{0,1}"
  expect departure(mask, "?").2
    == [:class('A'), :class('9'), :punctuation(' '), :literal('x'), :literal('y'), :end]
}

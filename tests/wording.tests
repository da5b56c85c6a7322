// How explanations read.

import shapes
import ./helpers { parsed }

fn line(mask: Str, value: Str) -> Text {
  "{shapes.explain_value(parsed([mask]), value) else return "fits"}"
}

test "a line has the reason, and any mask, place and repair" {
  expect line("AA-9999", "\t ") == "blank: it's empty, or has only spaces and invisible characters"
  expect line("AA-9999", " AB-1234")
    == `padded: found a space (U+0020) at place 1, where AA-9999 allows a capital A-Z; try "AB-1234"`
  expect line("'INV'-9", "inv-1")
    == `case: found "i" at place 1, where 'INV'-9 allows "I"; try "INV-1"`
  expect line("AA-9999", "AB-123")
    == "length: found the end of the value at place 7, where AA-9999 allows a digit"
  expect line(`9{3,5}`, "123x")
    == `typo: found "x" at place 4, where 9{3,5} allows a digit or the end of the value`
  expect line("AA-9999", "n/a") == "unlike: it isn't close to any mask"
}

test "each class has a name" {
  names = [
    "a capital A-Z",
    "a small letter a-z",
    "a digit",
    "a non-ASCII capital",
    "a non-ASCII letter or mark that's no capital",
    "a non-ASCII number",
    "a non-ASCII symbol",
    "an invisible character",
    "a space (U+0020)",
    `"-"`,
  ]

  expect line("[Aa9UuNSI -]", "?").ends_with("allows {names.join(" or ")}")
}

test "a character that's invisible or outside ASCII is named by its code point" {
  expect line("AA-9999", "AB-1234\u{a0}").contains("found U+00A0 at place 8")
  expect line("AA-9999", "\u{410}B-1234").contains("found U+0410 at place 1")
  expect line("AA-9999", "AB-12\n4").contains("found U+000A at place 6")
  expect line("AA-9999", "AB-12\u{7f}4").contains("found U+007F at place 6")
  expect line("AA-9999", "AB-12😀4").contains("found U+1F600 at place 6")
  expect line("'\u{410}'9", "A1").ends_with("allows U+0410")
}

test "a line break in the mask or the repair doesn't break the line" {
  c = each('\n', '\r', '\u{b}', '\u{c}', '\u{1c}', '\u{85}', '\u{2028}', '\u{2029}')
  shown = "<U+{Int(c).hex(4).upper_ascii()}>"
  expect line("'A{c}é'", "a{c}é")
    == "case: found \"a\" at place 1, where 'A{shown}é' allows \"A\"; try \"A{shown}é\""
}

test "a line never has a character that's unsafe to print" (literal: Char, found: Char) {
  if literal == '\'' { return }
  expect not line("9'{literal}'9", "1{found}1").chars.any(c => c.is_unsafe_to_print())
  expect not line("9'{literal}'9", " 1{literal}1").chars.any(c => c.is_unsafe_to_print())
}

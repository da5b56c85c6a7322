// Examples of each reason why a single value fits no mask.

import shapes
import ./helpers { brief, parsed }

fn among(masks: [Str], value: Str) -> Text {
  brief(shapes.explain_value(parsed(masks), value) else return "fits")
}

fn as_code(value: Str) -> Text { among(["AA-9999"], value) }

test as_code {
  "KD-4821"               => "fits"
  ""                      => "blank"
  "\t "                   => "blank"
  "\u{3000}\u{200b}"      => "blank"
  " AB-1234"              => "padded #0 at 1 [A] try AB-1234"
  "AB-1234\u{a0}"         => "padded #0 at 8 [end] try AB-1234"
  "\u{feff} AB-1234 \r\n" => "padded #0 at 1 [A] try AB-1234"
  "ab-1234"               => "case #0 at 1 [A] try AB-1234"
  " ab-1234"              => "case #0 at 1 [A] try AB-1234"
  "AB-123"                => "length #0 at 7 [9]"
  "ABC-12345"             => "length #0 at 3 [-]"
  "AB-12O4"               => "typo #0 at 6 [9]"
  "\u{410}B-1234"         => "typo #0 at 1 [A]"
  "AB-12\n4"              => "typo #0 at 6 [9]"
  "AB1234"                => "typo #0 at 3 [-]"
  "A-B1234"               => "typo #0 at 2 [A]"
  "AB--1234"              => "typo #0 at 4 [9]"
  "AB-"                   => "unlike"
  "AB-12OO"               => "unlike"
  " AB-123"               => "unlike"
}

fn as_invoice(value: Str) -> Text { among(["'INV'-9\{3,5}"], value) }

test as_invoice {
  "inv-123"    => "case #0 at 1 ['I'] try INV-123"
  "INV-12"     => "length #0 at 7 [9]"
  "INV-123456" => "length #0 at 10 [end]"
  "IMV-123"    => "typo #0 at 2 ['N']"
  "INV-123x"   => "typo #0 at 8 [9 end]"
  "IN-12"      => "unlike"
}

test "a repair changes the fewest letters, and in a tie, sorts first" {
  expect among(["[Aa]\{2}-A"], "ab-c") == "case #0 at 4 [A] try ab-C"
  expect among(["A\{1,2}a\{1,2}"], "aaa") == "case #0 at 1 [A] try Aaa"
  expect among(["A\{0,1}a\{0,1}A\{0,1}"], "aa") == "case #0 at 2 [A end] try Aa"
}

test "letters outside ASCII don't change case" { expect among(["UU"], "éé") == "unlike" }

test "an earlier reason wins, even with a later mask" {
  expect among(["9\{4}", "A999"], "a123") == "case #1 at 1 [A] try A123"
}

test "only runs that allow letters or digits can change their length" {
  expect among(["[U-]\{3}"], "É") == "length #0 at 2 [U -]"
  expect among(["A\{0,1}99"], "1") == "length #0 at 2 [9]"
  expect among(["9'0'\{4}"], "10") == "unlike"
  expect among(["9[S-]\{4}"], "1€") == "unlike"
}

test "a typo can come long before the place where the value departs" {
  expect among(["a\{1,9}9a\{5}"], "aaaaaaaa") == "typo #0 at 9 [a 9]"
}

test "a swap can reach across an optional run" {
  expect among(["A'x'\{0,1}9"], "1A") == "typo #0 at 1 [A]"
}

test "one character is a typo of the empty mask" {
  expect among(["''"], "x") == "typo #0 at 1 [end]" and among(["''"], "xy") == "unlike"
}

test "the mask with the latest place is named, and in a tie, the first" {
  expect among(["99", "999"], "1234") == "length #1 at 4 [end]"
  expect among(["99", "999"], "1") == "length #0 at 2 [9]"
  expect among(["99", "999"], "12x") == "typo #0 at 3 [end]"
}

test "a value is blank whatever the masks are, unless it fits one" {
  expect among([], "") == "blank" and among([], "a") == "unlike"
  expect among(["''", "A"], "") == "fits" and among(["''", "A"], " ") == "blank"
}

test "padding comes off whole, even if the mask has some" {
  expect among(["' 'A"], "  A  ") == "unlike"
}

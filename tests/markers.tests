// Columns with values that the caller names as meaning "missing".

import random
import shapes { Options }
import ./helpers { blanks, code, colors, copies, drawn, outline }

fn codes(count: Size) -> List<Text> {
  var rng = random.new(1)
  drawn(edit rng, code, count)
}

test "markers are listed with their counts, and take up no masks" {
  values = codes(2000) + copies("N/A", 40) + copies("NULL", 30)
  expected = "AA-9999 x2000, <N/A> x40, <NULL> x30"
  expect outline(values, Options { markers: ["N/A", "NULL"] }) == expected
  expect outline(values, Options { markers: ["N/A", "NULL"], max_masks: 1 }) == expected
  expect outline(values, Options { markers: ["NULL", "-", "N/A", "NULL"] }) == expected
}

test "only the values that are named are markers" {
  values = codes(2000) + copies("N/A", 40) + copies("NULL", 30)
  expect outline(values, Options { markers: ["NULL"] }) == "AA-9999 x2000, A/A x40, <NULL> x30"
  expect outline(values, Options { markers: ["-"] }) == "AA-9999 x2000, A/A x40, AAAA x30"
  expect outline(values) == "AA-9999 x2000, A/A x40, AAAA x30"
}

test "a marker's case and padding matter" {
  values = codes(2000) + copies("N/A", 40) + copies("n/a", 25) + ["N/A ", "AB-123"]
  expect outline(values, Options { markers: ["N/A"] })
    == "AA-9999 x2000, a/a x25, <AB-123> x1, <N/A> x40, <N/A > x1"
}

test "the empty value is only a marker if it's named" {
  values = codes(2000) + blanks(50) + copies("N/A", 40)
  expect outline(values, Options { markers: ["N/A"] }) == "AA-9999 x2000, '' x50, <N/A> x40"
  expect outline(values, Options { markers: ["N/A", ""] }) == "AA-9999 x2000, <> x50, <N/A> x40"
}

test "a column of empty values has the empty mask, unless they're markers" {
  expect outline(blanks(5)) == "'' x5"
  expect outline(blanks(5), Options { markers: [""] }) == "<> x5"
}

test "a marker doesn't count among the values that share a literal" {
  values = ["ID-1", "ID-2", "ID-3"]
  expect outline(values) == "'ID'-9 x3"
  expect outline(values, Options { markers: ["ID-3"] }) == "AA-9 x3"
}

test "markers don't make other values rare" {
  numbers = List.filled_by(20, at => "{104_729 + at * 43_517}")
  values = codes(1980) + numbers + copies("N/A", 100)
  expect outline(values, Options { markers: ["N/A"] }) == `AA-9999 x1980, 9{6} x20, <N/A> x100`

  listed = numbers.map(number => "<{number}> x1").join(", ")
  expect outline(values) == "AA-9999 x1980, A/A x100, {listed}"
}

test "markers don't make other formats share a mask" {
  var rng = random.new(2)
  values = drawn(edit rng, "INV/#####", 1500) + codes(500) + copies("unknown", 60)
  expect outline(values, Options { markers: ["unknown"], max_masks: 2 })
    == `'INV'/9{5} x1500, AA-9999 x500, <unknown> x60`
  expect outline(values, Options { max_masks: 2 }) == `A{2,3}[/-]9{4,5} x2000, a{7} x60`
}

test "markers don't keep a shared mask from being divided" {
  values = colors(5000) + codes(150) + copies("N/A", 6000)
  expect outline(values, Options { markers: ["N/A"] })
    == `#[a9]{6} x5000, AA-9999 x150, <N/A> x6000`
}

test "an empty column has no masks or outliers, whatever its markers" {
  expect outline([], Options { markers: ["N/A"] }) == ""
}

test "a marker that fits a mask is counted under it" {
  values = codes(200) + copies("XX-0000", 500) + copies("N/A", 4)
  expect outline(values, Options { markers: ["XX-0000", "N/A"] }) == "AA-9999 x700, <N/A> x4"
}

test "a marker that's counted under a mask doesn't change the masks' order" {
  var rng = random.new(2)
  values = codes(200) + drawn(edit rng, "##/##", 100) + copies("00/00", 150)
  expect outline(values, Options { markers: ["00/00"] }) == "AA-9999 x200, 99/99 x250"
}

test "a marker is listed however little room there is" {
  options = Options { markers: ["N/A"], max_outliers: each(none, 50, 49, 0) }
  expect outline(codes(200) + copies("N/A", 50), options) == "AA-9999 x200, <N/A> x50"
}

test "a column of markers has no masks" {
  count = each(30, 9901)
  options = Options { markers: ["N/A"], max_outliers: each(none, 30) }
  expect outline(copies("N/A", count), options) == "<N/A> x{count}"
}

test "every marker that fits no mask is listed" {
  options = Options { markers: ["NULL", "XX-0000", "N/A"] }
  expect outline(codes(2000) + copies("N/A", 500) + copies("NULL", 30), options)
    == "AA-9999 x2000, <N/A> x500, <NULL> x30"

  values = codes(200) + copies("XX-0000", 5) + copies("N/A", 20) + copies("NULL", 40)
  expect outline(values, Options { ..options, max_outliers: 20 })
    == "AA-9999 x205, <N/A> x20, <NULL> x40"
}

test "markers neither take room from rare values nor earn them more" {
  options = Options { markers: ["N/A"], min_count: 5 }
  values = codes(20) + copies("N/A", 100)
  expect outline(values + copies("12/34", 3), options) == "AA-9999 x20, <12/34> x3, <N/A> x100"
  expect outline(values + copies("12/34", 4), options) == "AA-9999 x20, 99/99 x4, <N/A> x100"
}

test "a mostly empty column has no empty mask if the empty value is a marker" {
  values = codes(100) + blanks(900) + copies("N/A", 5)
  expect outline(values, Options { markers: ["", "N/A"] }) == "AA-9999 x100, <> x900, <N/A> x5"
}

test "a marker that fills the column leaves the mask to the real values" {
  markers: List<Text> = ["N/A"]
  values = codes(99) + copies("N/A", 9901)
  expected = "AA-9999 x99, <N/A> x9901"
  expect outline(values, Options { markers }) == expected
  expect outline(values, Options { markers, max_masks: 1, max_outliers: 0 }) == expected
}

test "markers leave the room among the outliers to mistyped values" {
  mistyped = """
    AB-123 CD-456 EF-12345 gh-1234 Ij-1234 KL-12O4 M-1234 NPQ-1234 RS1234 TU_1234 VW--1234 XY.1234
    """.words()
    .map(word => copy word)
  listed = (mistyped.map(value => "<{value}> x1") + ["<N/A> x215"]).sorted().join(", ")
  expect outline(codes(2000) + copies("N/A", 215) + mistyped, Options { markers: ["N/A"] })
    == "AA-9999 x2000, {listed}"
}

test "max_outliers only limits the outliers that aren't markers" {
  values = codes(2000) + ["AB-123"] + copies("N/A", 500)
  options = Options { markers: ["N/A"], max_masks: 1 }
  expect outline(values, Options { ..options, max_outliers: 1 })
    == "AA-9999 x2000, <AB-123> x1, <N/A> x500"
  expect outline(values, Options { ..options, max_outliers: 0 }) == `AA-9{3,4} x2001, <N/A> x500`
}

test "common markers change neither the masks nor their order, whether they fit one or not" {
  var rng = random.new(2)
  values =
    codes(100) + drawn(edit rng, "###/###", 200) + copies("XX-0000", 500) + copies("N/A", 500)
  expect outline(values, Options { markers: ["XX-0000", "N/A"] })
    == "999/999 x200, AA-9999 x600, <N/A> x500"
}

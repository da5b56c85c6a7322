// With so few characters and lengths, generated masks often fit, and often in several ways.
table Letter | char: Char {
  x          | 'x'
  y          | 'y'
  one        | '1'
}

type Short = Int where 0 <= it <= 2
data Drawn { first: Letter, second: Letter?, min: Short, extra: Short }
type DrawnMask = List<Drawn> where it.size <= 4

fn part_of(drawn: Drawn) -> Part {
  symbol: Symbol = match drawn.second {
    none => :literal(drawn.first.char)
    some(second) => :one_of(Class.of_char(drawn.first.char).union(Class.of_char(second.char)))
  }

  Part { symbol, min: drawn.min, max: drawn.min + drawn.extra }
}

// Tries each length for the first part in turn.
fn fits_by_backtracking(parts: [Part], chars: [Char]) -> Bool {
  part = parts.first() else return chars.is_empty()
  for length in part.min..=min(part.max, chars.size) {
    is_allowed = chars[..length].all(c => part.symbol.allows(c))
    if is_allowed and fits_by_backtracking(parts[1..], chars[length..]) { return true }
  }

  false
}

fn all_values(max_length: Int) -> List<Text> {
  if max_length == 0 { return [""] }
  [""] + all_values(max_length - 1).flat_map(rest => Letter.all.map(first => "{first.char}{rest}"))
}

const short_values = all_values(4)

test "fits agrees with backtracking on every short value" (drawn: DrawnMask) {
  parts = drawn.map(part_of)
  mask = mask_of(parts)
  for value in short_values {
    expect mask.fits(value) == fits_by_backtracking(parts, value.char_list())
  }
}

test "a mask that would make backtracking take forever is quick" {
  letters = Part { symbol: :one_of(Class.of_char('x')), min: 0, max: 1000 }
  mask = mask_of([letters, Part { symbol: :literal('x'), min: 0, max: 1000 }].repeat(20))
  expect mask.fits("x".repeat(2000)) and not mask.fits("x".repeat(2000) + "1")
}

test "lengths count characters, and not bytes" {
  mask = mask_of([Part { symbol: :one_of(Class.of_char('é')), min: 2, max: 2 }])
  expect mask.fits("éß") and not mask.fits("é")
}

fn rewritten(text: Str) -> Text { Mask.parse(text).text() }

test rewritten {
  "A\{2}-9\{4}"   => "AA-9999"
  "99999"         => "9\{5}"
  "99\{0,2}"      => "9\{1,3}"
  "'IN''V-'9"     => "'INV'-9"
  "[.9a][.9a]"    => "[a9.]\{2}"
  " A  a "        => "' 'A' '\{2}a' '"
  "'0'\{1,3}'€'"  => "'0'\{1,3}'€'"
  `\[A\'[\]\\]\{` => `\[A\'[\\\]]\{`
  ""              => "''"
  "''"            => "''"
}

fn error_in(text: Str) -> Text {
  _ = Mask.parse(text) catch e { return "{e}" }
  "none"
}

test error_in {
  "AB"       => "expected a class, such as A or 9, at character 2 of the mask"
  "[]"       => "expected a class, such as A or 9, at character 2 of the mask"
  "[A9"      => "expected a class, such as A or 9, at character 4 of the mask"
  "'ab'\{2}" => "expected a class, such as A or 9, at character 5 of the mask"
  "'ab"      => "expected a closing quote at character 4 of the mask"
  "9\{}"     => "expected a length at character 3 of the mask"
  "9\{3,2}"  => "expected a length of at least 3 at character 5 of the mask"
  "9\{3"     => "expected } at character 4 of the mask"
  `\A`       => `expected one of '[]{}\ at character 2 of the mask`
}

test "lengths that add up to more than any text could hold are refused" {
  expect Mask.parse("9\{50000000000000000}".repeat(2)) fails BadMask { .. }
  expect Mask.parse("9\{5000000000000000000}") fails BadMask { .. }
}

test "a mask reads back from its text" (drawn: [(Char, Char?, Short, Short)]) {
  mask = mask_of(drawn.map(((first, second, min, extra)) => {
    symbol: Symbol = match second {
      none => Symbol.exactly(first)
      some(other) => :one_of(Class.of_char(first).union(Class.of_char(other)))
    }

    Part { symbol, min, max: min + extra }
  }))

  expect Mask.parse(mask.text()) == mask
}

test "a value's pieces add up to it, and each fits its part" (drawn: DrawnMask) {
  parts = drawn.map(part_of)
  for value in short_values {
    chars = value.char_list()
    if not fits_by_backtracking(parts, chars) { continue }
    cuts = cuts_of(parts, chars)
    pieces = List.filled_by(parts.size, at => chars[cuts[at]..cuts[at + 1]])
    expect pieces.flat_map(piece => piece.list()) == chars
    for at, part in parts { expect fits_by_backtracking([part], pieces[at]) }
  }
}

test "a huge count on a literal is written as a number" {
  expect rewritten("'ab''c'\{50000000000}'d'") == "'ab''c'\{50000000000}'d'"
}

test "the longest mask that can be read is also read back" {
  text = "9\{0,{Size.largest() - 1}}a"
  expect rewritten(text) == text
  expect Mask.parse("{text}A") fails BadMask { .. }
}

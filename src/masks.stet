// Masks, and the test of whether a value fits one.

part notation

import ./classes { Class }

pub type Symbol = literal(Char) | one_of(Class)

// ASCII punctuation is never a literal, since each mark is a class of its own.
pub fn Symbol.exactly(c: Char) -> Symbol {
  class = Class.of_char(c)
  if class.is_punctuation() { :one_of(class) } else { :literal(c) }
}

pub fn Symbol.allows(self, c: Char) -> Bool {
  match self {
    :literal(only) => c == only
    :one_of(class) => class.has(c)
  }
}

// The most characters of a word, or of each end of a run, that are looked at for fixed text. More
// wouldn't be readable, and matching a long literal that repeats itself takes quadratic time.
pub const longest_literal = 100

// From `min` to `max` characters, each of which the symbol allows.
pub data Part { symbol: Symbol, min: Size, max: Size }

// A format, such as two capital letters, a hyphen and four digits.
pub type Mask { internal parts: List<Part> }

Mask is Equal

// Joins neighbors that have the same symbol, so that a format is only written one way.
pub fn mask_of(parts: [Part]) -> Mask {
  var joined = List<Part>()
  for part in parts {
    if part.max == 0 { continue }
    if edit joined.last() is some(last) and last.symbol == part.symbol {
      last.min += part.min
      last.max += part.max
    } else {
      joined.push(part)
    }
  }

  Mask { parts: joined }
}

pub fn is_fixed_width(mask: Mask) -> Bool { mask.parts.all(part => part.min == part.max) }

// Whether the whole value has this format.
pub fn Mask.fits(self, value: Str) -> Bool { fits_chars(@parts, value.char_list()) }

// Follows every way of dividing the value among the parts at once, so it never backtracks.
pub fn fits_chars(parts: [Part], chars: [Char]) -> Bool {
  var reached: List<Size> = [0]
  for part in parts {
    reached = ends_of(part, chars, reached)
    if reached.is_empty() { return false }
  }

  reached.has(chars.size)
}

// Divides a value that fits into a piece for each part. If there are several ways, the later parts
// get as few characters as they can.
pub fn pieces_of(parts: [Part], chars: [Char]) -> List<[Char]> {
  var reached: List<List<Size>> = [[0]]
  for at, part in parts { reached.push(ends_of(part, chars, reached[at])) }

  var pieces = List<[Char]>(), end = chars.size
  for at, part in reverse parts {
    start = reached[at].last_where(each => each + part.min <= end) else panic("the value fits")
    pieces.push(chars[start..end])
    end = start
  }

  pieces.reverse()
  pieces
}

// The positions where the part can end, if it begins at one of `starts`. Both lists ascend, which
// lets each character be looked at about once.
fn ends_of(part: Part, chars: [Char], starts: [Size]) -> List<Size> {
  var ends = List<Size>(), scanned = 0, unlisted = 0
  for start in starts {
    scanned = max(scanned, start)
    while scanned < chars.size
        and scanned - start < part.max
        and part.symbol.allows(chars[scanned]) {
      scanned += 1
    }

    for end in max(unlisted, start + part.min)..scanned + 1 { ends.push(end) }
    unlisted = scanned + 1
  }

  ends
}

// Masks, and the parts that they're made of.

part grammar, inclusion, matching, notation, notation_lemmas

import ./classes { Class }

pub type Symbol = literal(Char) | one_of(Class)

// ASCII punctuation is never a literal, since each mark is a class of its own.
pub fn Symbol.exactly(c: Char) -> Symbol {
  claim is_writable(result)
  claim every other: Char { result.allows(other) == (other == c) }

  class = Class.of_char(c)
  prove every other: Char {
    if class.is_punctuation() { class.has(other) == (other == c) }
  } by {
    classes.punctuation_is_alone(c, other)
  }

  if class.is_punctuation() { :one_of(class) } else { :literal(c) }
}

pub fn Symbol.allows(self, c: Char) -> Bool {
  match self {
    :literal(only) => c == only
    :one_of(class) => class.has(c)
  }
}

// The most characters of a word, or of each end of a run, that are looked at for fixed text. More
// wouldn't be readable, and matching a long literal that repeats itself takes quadratic time.
pub const longest_literal = 100

// From `min` to `max` characters, each of which the symbol allows.
pub data Part { symbol: Symbol, min: Size, max: Size } where min <= max

pub fn once(symbol: Symbol) -> Part { Part { symbol, min: 1, max: 1 } }

// One part for this one and the next, which has the same symbol. The lengths stop at the largest
// Size, which no text reaches, so that doesn't change what fits.
fn Part.followed_by(self, next: Part) -> Part {
  Part { symbol: @symbol, min: @min.plus_capped(next.min), max: @max.plus_capped(next.max) }
}

// A format, such as two capital letters, a hyphen and four digits.
pub type Mask { internal readonly parts: List<Part> }
  claim are_writable(@parts) and are_joined(@parts)

Mask is Equal

// Whether the notation can express these parts.
pub spec fn are_writable(parts: [Part]) -> Bool {
  longest(parts) <= Size.largest()
    and every part in parts { part.max == 0 or is_writable(part.symbol) }
}

pub spec fn is_writable(symbol: Symbol) -> Bool {
  match symbol {
    :literal(c) => not Class.of_char(c).is_punctuation()
    :one_of(class) => class.kinds != 0
  }
}

// The most characters that could fit.
pub spec fn longest(parts: [Part]) -> Int { parts.sum(part => part.max) }

spec fn are_joined(parts: [Part]) -> Bool {
  every at, part in parts {
    part.max > 0 and (at == 0 or parts[at - 1].symbol != part.symbol)
  }
}

// Joins neighbors that have the same symbol, so that a format is only written one way.
pub fn mask_of(parts: [Part]) -> Mask {
  proved require are_writable(parts)
  claim result.parts == joined(parts)
  claim is_within(parts, result.parts) and is_within(result.parts, parts)
  claim if has_fixed_literals(parts) { has_fixed_literals(result.parts) }
  claim if has_no_literal(parts) { has_no_literal(result.parts) }
  claim result.parts.count(is_letters) <= parts.count(is_letters)

  var kept = List<Part>()
  for part in parts {
    if part.max == 0 { continue }
    if edit kept.last() is some(last) and last.symbol == part.symbol {
      last = last.followed_by(part)
    } else {
      kept.push(part)
    }
  }

  proof {
    joined_fits_the_same(parts)
    joined_is_writable(parts)
  }

  Mask { parts: kept }
}

pub spec fn joined(parts: [Part]) -> [Part] {
  part = parts.last() else return []
  earlier = joined(parts[..parts.size - 1])
  if part.max == 0 { return earlier }
  if earlier.last() is some(last) and last.symbol == part.symbol {
    earlier[..earlier.size - 1] + [last.followed_by(part)]
  } else {
    earlier + [part]
  }
}

proof fn joined_is_writable(parts: [Part]) {
  require are_writable(parts)
  claim are_writable(joined(parts))
    and are_joined(joined(parts))
    and longest(joined(parts)) == longest(parts)

  if parts.size > 0 { joined_is_writable(parts[..parts.size - 1]) }
}

pub fn is_letters(part: Part) -> Bool { part.symbol is :one_of(class) and class.is_letters() }
pub fn is_fixed_width(mask: Mask) -> Bool { mask.parts.all(part => part.min == part.max) }
pub fn has_literal(mask: Mask) -> Bool { mask.parts.any(part => part.symbol is :literal(_)) }

// Whether all the values that fit have the same kind of character in each place.
pub fn fits_one_exact_shape(mask: Mask) -> Bool {
  is_fixed_width(mask)
    and not mask.parts.any(part => part.symbol is :one_of(class) and not class.is_one_kind())
}

pub spec fn has_no_literal(parts: [Part]) -> Bool {
  every part in parts { part.symbol is not :literal(_) }
}

// A literal that was optional wouldn't have to be in any of the values that fit.
pub spec fn has_fixed_literals(parts: [Part]) -> Bool {
  every part in parts {
    if part.symbol is :literal(_) { 0 < part.min == part.max }
  }
}

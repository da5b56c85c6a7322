// Says why a value fits none of the masks.

part wording

import ./classes { Class }
import ./departures { Allowed, Departure, departure_from }
import ./masks { Mask, Part, fits_chars }
import ./recasing { fits_in_some_case, recased }
import ./typos { nearly_fits }

// A value gets the first of these that's true of it with any of the masks.
pub type Reason = blank | padded | case | length | typo | unlike

// The mask that a reason names, and where the value departs from it.
pub data Mismatch {
  // Where the mask is in the caller's list, counted from 0.
  position: Int,
  // A column's explanations all share one copy of each mask.
  mask: Frozen<Mask>,
  departure: Departure,
}

pub data Explanation {
  reason: Reason,
  // Every reason but blank and unlike has one.
  mismatch: Mismatch? = none,
  // Padded and case have one.
  repair: Text? = none,
}

pub fn shareable(known: [Mask]) -> List<Frozen<Mask>> { known.map(mask => Frozen.of(mask)) }

// Explains a value that fits none of the masks.
pub fn explanation_of(known: [Frozen<Mask>], value: Str) -> Explanation {
  chars = value.char_list()
  unpadded = without_padding(chars)
  if unpadded.is_empty() { return Explanation { reason: :blank } }

  if closest(known, chars, parts => fits_chars(parts, unpadded)) is some(mismatch) {
    return Explanation { reason: :padded, mismatch, repair: Text.from_chars(unpadded) }
  }

  if closest(known, chars, parts => fits_in_some_case(parts, unpadded)) is some(mismatch)
      and recased(mismatch.mask.parts, unpadded) is some(repair) {
    return Explanation { reason: :case, mismatch, repair: Text.from_chars(repair) }
  }

  if closest(known, chars, parts => fits_chars(parts.map(stretched), chars)) is some(mismatch) {
    return Explanation { reason: :length, mismatch }
  }

  if closest(known, chars, parts => nearly_fits(parts, chars)) is some(mismatch) {
    return Explanation { reason: :typo, mismatch }
  }

  Explanation { reason: :unlike }
}

// Of the masks that a reason holds with, finds the first that has the latest place.
fn closest(known: [Frozen<Mask>], chars: [Char], holds: fn([Part]) -> Bool) -> Mismatch? {
  var best: Mismatch? = none
  for position, mask in known {
    if not holds(mask.parts) { continue }

    departure = departure_from(mask.parts, chars)
    if best is some(earlier) and earlier.departure.place >= departure.place { continue }
    best = Mismatch { position, mask, departure }
  }

  best
}

fn is_padding(c: Char) -> Bool { c == ' ' or Class.of_char(c).is_invisible() }

fn without_padding(chars: [Char]) -> [Char] {
  rest = chars[chars.find_where(c => not is_padding(c)) else chars.size..]
  last = rest.find_last_where(c => not is_padding(c)) else return rest
  rest[..last + 1]
}

// Lets a run that allows letters or digits have any length. It's only empty if it was optional.
fn stretched(part: Part) -> Part {
  if part.symbol is :one_of(class) and not class.is_separator() {
    Part { symbol: part.symbol, min: min(part.min, 1), max: Size.largest() }
  } else {
    part
  }
}

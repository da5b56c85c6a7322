// Says why a value fits none of the masks.

part wording

import ./classes { Class }
import ./departures { Allowed, Departure, departure_from }
import ./masks { Mask, Part, fits_chars, has_format, same_code_points }
import ./recasing { differ_only_in_case, fits_in_some_case, recased }
import ./typos { nearly_fits }

// A value gets the first of these that's true of it with any of the masks.
pub type Reason = blank | padded | case | length | typo | unlike

// The mask that a reason names, and where the value departs from it.
pub data Mismatch {
  // Where the mask is in the caller's list, counted from 0.
  position: Int,
  // A column's explanations all share one copy of each mask.
  mask: Frozen<Mask>,
  departure: Departure,
}

pub data Explanation {
  reason: Reason,
  // Every reason but blank and unlike has one.
  mismatch: Mismatch? = none,
  // Padded and case have one.
  repair: Text? = none,
}

// Whether the explanation names one of these masks, if any, and has a sound repair, if any.
pub spec fn Explanation.is_sound(self, known: [Mask], value: Str) -> Bool {
  (@mismatch is none) == (@reason is :blank | :unlike)
    and (@repair is not none) == (@reason is :padded | :case)
    and if @mismatch is some(mismatch) {
      0 <= mismatch.position < known.size
        and mismatch.mask.value == known[mismatch.position]
        and if @repair is some(repair) {
          has_format(repair, known[mismatch.position])
            and differ_only_in_padding_and_case(repair.chars.remaining(), value.chars.remaining())
        }
    }
}

spec fn differ_only_in_padding_and_case(repair: [Char], value: [Char]) -> Bool {
  any start in 0..value.size - repair.size + 1 {
    is_padded_at(value, start, start + repair.size)
      and differ_only_in_case(repair, value[start..start + repair.size])
  }
}

// Whether there's nothing but spaces and invisible characters outside chars[start..end].
spec fn is_padded_at(chars: [Char], start: Int, end: Int) -> Bool {
  every at, c in chars {
    start <= at < end or c == ' ' or Class.of_char(c).is_invisible()
  }
}

pub fn shareable(known: [Mask]) -> List<Frozen<Mask>> {
  claim result.map(mask => mask.value) == known

  known.map(mask => Frozen.of(mask))
}

// Explains a value that fits none of the masks.
pub fn explanation_of(known: [Frozen<Mask>], value: Str) -> Explanation {
  claim result.is_sound(known.map(mask => mask.value), value)

  chars = value.char_list()
  (start, end) = inside_padding(chars)
  unpadded = chars[start..end]
  if unpadded.is_empty() { return Explanation { reason: :blank } }

  if closest(known, chars, parts => fits_chars(parts, unpadded)) is some(mismatch) {
    return Explanation { reason: :padded, mismatch, repair: text_of(unpadded) }
  }

  if closest(known, chars, parts => fits_in_some_case(parts, unpadded)) is some(mismatch)
      and recased(mismatch.mask.parts, unpadded) is some(repair) {
    return Explanation { reason: :case, mismatch, repair: text_of(repair) }
  }

  if closest(known, chars, parts => fits_chars(parts.map(with_any_length), chars))
      is some(mismatch) {
    return Explanation { reason: :length, mismatch }
  }

  if closest(known, chars, parts => nearly_fits(parts, chars)) is some(mismatch) {
    return Explanation { reason: :typo, mismatch }
  }

  Explanation { reason: :unlike }
}

// Of the masks that a reason holds with, finds the first that has the latest place.
fn closest(known: [Frozen<Mask>], chars: [Char], holds: fn([Part]) -> Bool) -> Mismatch? {
  claim if result is some(named) {
    0 <= named.position < known.size
      and named.mask == known[named.position]
      and holds(named.mask.parts)
  }

  var best: Mismatch? = none
  for position, mask in known {
    if not holds(mask.parts) { continue }

    departure = departure_from(mask.parts, chars)
    if best is some(earlier) and earlier.departure.place >= departure.place { continue }
    best = Mismatch { position, mask, departure }
  }

  best
}

fn is_padding(c: Char) -> Bool { c == ' ' or Class.of_char(c).is_invisible() }

// Where the value starts and ends without its padding.
fn inside_padding(chars: [Char]) -> (Size, Size) {
  claim result.0 <= result.1 <= chars.size and is_padded_at(chars, result.0, result.1)

  last = chars.find_last_where(c => not is_padding(c)) else return (0, 0)
  (chars[..last].find_where(c => not is_padding(c)) else last, last + 1)
}

fn text_of(chars: [Char]) -> Text {
  claim result.chars.remaining() == chars

  text = Text.from_chars(chars)

  // Without this step the proof needs a long search, which an importer doesn't make.
  proof same_code_points(text.char_list(), chars)
  text
}

// Lets a run that allows letters or digits have any length. It's only empty if it was optional.
fn with_any_length(part: Part) -> Part {
  if part.symbol is :one_of(class) and not class.is_separator() {
    Part { symbol: part.symbol, min: min(part.min, 1), max: Size.largest() }
  } else {
    part
  }
}

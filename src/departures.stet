// Finds where a value departs from a mask, and what the mask allows there.

import ./classes { Class }
import ./masks { Part, Symbol, ends_of, furthest_end }

// One thing that a mask allows at a place. A class is given by its sign, such as A or 9, and a
// space counts as punctuation.
pub type Allowed = class(Char) | punctuation(Char) | literal(Char) | end

pub data Departure {
  // The first character, counted from 1, at which the value stops being the start of anything that
  // fits. It's one past the end if the value is only cut short.
  place: Int,
  // The character at that place, or none at the end of the value.
  found: Char?,
  // Classes come first, then punctuation, then literals, and then the end.
  allowed: List<Allowed>,
}

pub fn departure_from(parts: [Part], chars: [Char]) -> Departure {
  // `next` has the symbols that could follow the first `matched` characters.
  var reached: List<Size> = [0], matched: Size = 0, next = List<Symbol>()
  for part in parts {
    // No start gets further than the last one does, or has more room left when it gets there.
    start = reached.last() else break
    end = furthest_end(part, chars, start, start)
    if end > matched {
      matched = end
      next.clear()
    }

    if end == matched and end - start < part.max { next.push(part.symbol) }
    reached = ends_of(part, chars, reached)
  }

  var allowed = allowed_by(next)
  if reached.has(matched) { allowed.push(:end) }
  Departure { place: matched + 1, found: chars.get(matched), allowed }
}

fn allowed_by(symbols: [Symbol]) -> List<Allowed> {
  var all_classes = Class.empty(), literals = List<Char>()
  for symbol in symbols {
    match symbol {
      :one_of(class) => all_classes = all_classes.union(class)
      :literal(c) => literals.push(c)
    }
  }

  literals.sort()
  literals.dedup()
  all_classes.sign_list().map(allowed_sign) + literals.map(c => Allowed.literal(c))
}

fn allowed_sign(sign: Char) -> Allowed {
  if Class.of_char(sign).is_punctuation() { :punctuation(sign) } else { :class(sign) }
}

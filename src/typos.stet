// Tests whether a value is one slip away from fitting a mask.

import ./masks { Part, ends_of }

// Whether the characters fit after at most one is added, dropped or replaced, or two neighbors are
// swapped. Trying each edit would take quadratic time, so this follows all of them at once.
pub fn nearly_fits(parts: [Part], chars: [Char]) -> Bool {
  // Where the parts so far can end: with no edit, after one, and in the middle of a swap. In that
  // case they've taken the character at the position, and still owe the one before it.
  var exact: List<Size> = [0], edited = List<Size>(), swapping = List<Size>()
  for part in parts {
    invariant every at in swapping { 0 < at < chars.size }

    if exact.is_empty() and edited.is_empty() and swapping.is_empty() { return false }

    one_short = ends_one_short(part, chars, exact)
    after_swap = swapping.filter(at => part.symbol.allows(chars[at - 1])).map(at => Size(at + 1))

    // A part that's one short can be given a character, or take the one after next.
    edited = union(
      union(ends_of(part, chars, edited), ends_with_stray(part, chars, exact)),
      union(one_short, ends_one_short(part, chars, after_swap)),
    )

    begun = one_short.filter_map(end => {
      if chars.get(end + 1) is some(c) and part.symbol.allows(c) { Size(end + 1) } else { none }
    })

    swapping = if part.min == 0 { union(swapping, begun) } else { begun }
    exact = ends_of(part, chars, exact)
  }

  edited.has(chars.size) or exact.any(end => end >= chars.size - 1)
}

// Where the part can end if one of its characters comes from somewhere else.
fn ends_one_short(part: Part, chars: [Char], starts: [Size]) -> List<Size> {
  if part.max == 0 { return [] }
  ends_of(Part { symbol: part.symbol, min: max(part.min - 1, 0), max: part.max - 1 }, chars, starts)
}

// Where the part can end if one character of its piece is replaced or dropped. So the piece can be
// one too long, and can have one stray, which is a character that the part doesn't allow.
fn ends_with_stray(part: Part, chars: [Char], starts: [Size]) -> List<Size> {
  var ends = List<Size>(), scanned = 0, unlisted = 0, last_stray = -1
  for start in starts {
    scanned = max(scanned, start)
    while scanned < chars.size and scanned - start <= part.max {
      if not part.symbol.allows(chars[scanned]) {
        if last_stray >= start { break }
        last_stray = scanned
      }

      scanned += 1
    }

    for end in max(unlisted, start + part.min)..scanned + 1 { ends.push(end) }
    unlisted = scanned + 1
  }

  ends
}

// Merges two ascending lists, with no repeats.
fn union(first: [Size], second: [Size]) -> List<Size> {
  claim every position in result { first.has(position) or second.has(position) }

  var both = List<Size>(), unseen = 0
  for position in first {
    while second.get(unseen) is some(other) and other <= position {
      if other < position { both.push(other) }
      unseen += 1
    }

    both.push(position)
  }

  both.extend(second[unseen..])
  both
}

// When one list of parts accepts all that another does. Each step that widens or narrows a format
// is proved from these few rules.

part of masks

// Whether all text that fits `narrow` also fits `wide`.
pub spec fn is_within(narrow: [Part], wide: [Part]) -> Bool {
  opaque
  every chars: List<Char> {
    every from in 0..chars.size + 1 {
      every end in 0..chars.size + 1 {
        if reaches(narrow, chars, from, end) { reaches(wide, chars, from, end) }
      }
    }
  }
}

pub spec fn Symbol.is_within(self, wide: Symbol) -> Bool {
  every c: Char {
    if @allows(c) { wide.allows(c) }
  }
}

pub spec fn Part.is_within(self, wide: Part) -> Bool {
  wide.min <= @min and @max <= wide.max and @symbol.is_within(wide.symbol)
}

pub proof fn within_itself(parts: [Part]) { claim is_within(parts, parts) }

pub proof fn within_chain(narrow: [Part], between: [Part], wide: [Part]) {
  require is_within(narrow, between), is_within(between, wide)
  claim is_within(narrow, wide)
}

pub proof fn within_join(head: [Part], wide_head: [Part], tail: [Part], wide_tail: [Part]) {
  require is_within(head, wide_head), is_within(tail, wide_tail)
  claim is_within(head + tail, wide_head + wide_tail)

  prove every chars: List<Char> {
    every from in 0..chars.size + 1 {
      every end in 0..chars.size + 1 {
        if reaches(head + tail, chars, from, end) {
          reaches(wide_head + wide_tail, chars, from, end)
        }
      }
    }
  } by {
    middle = boundary(head, tail, chars, from, end)
    reaches_join(wide_head, wide_tail, chars, from, middle, end)
  }
}

pub proof fn within_each(narrow: [Part], wide: [Part]) {
  require narrow.size == wide.size, every at, part in narrow { part.is_within(wide[at]) }
  claim is_within(narrow, wide)

  if narrow.last() is some(last) {
    rest = narrow.size - 1
    within_each(narrow[..rest], wide[..rest])
    within_join(narrow[..rest], wide[..rest], [last], [wide[rest]])
  }
}

pub proof fn within_part(narrow: Part, wide: Part) {
  require narrow.is_within(wide)
  claim is_within([narrow], [wide])
}

pub proof fn within_fused(first: Part, second: Part, both: Part) {
  require first.symbol.is_within(both.symbol), second.symbol.is_within(both.symbol)
  require both.min <= first.min + second.min,
    min(first.max + second.max, Size.max_items()) <= both.max
  claim is_within([first, second], [both])
}

proof fn within_divided(first: Part, second: Part) {
  require first.symbol == second.symbol
  claim is_within([first.followed_by(second)], [first, second])

  both = first.followed_by(second)
  prove every chars: List<Char> {
    every from in 0..chars.size + 1 {
      every end in 0..chars.size + 1 {
        if reaches([both], chars, from, end) { reaches([first, second], chars, from, end) }
      }
    }
  } by {
    middle = min(from + first.max, end - second.min)
    reaches_one(first, chars, from, middle)
  }
}

pub proof fn reaches_one(part: Part, chars: [Char], from: Int, end: Int) {
  claim reaches([part], chars, from, end) == spans(part, chars, from, end)
}

pub proof fn reaches_join(
  head: [Part],
  tail: [Part],
  chars: [Char],
  from: Int,
  middle: Int,
  end: Int,
) {
  require reaches(head, chars, from, middle), reaches(tail, chars, middle, end)
  claim reaches(head + tail, chars, from, end)

  if tail.size > 0 {
    start = last_start(tail, chars, middle, end, end)
    reaches_join(head, tail[..tail.size - 1], chars, from, middle, start)
  }
}

// A place where the head's characters can end, and the tail's begin.
pub spec fn boundary(head: [Part], tail: [Part], chars: [Char], from: Int, end: Int) -> Int {
  require reaches(head + tail, chars, from, end)
  decreases tail.size
  claim reaches(head, chars, from, result) and reaches(tail, chars, result, end)

  if tail.size == 0 { return end }
  start = last_start(head + tail, chars, from, end, end)
  prove (head + tail)[..head.size + tail.size - 1] == head + tail[..tail.size - 1]
  boundary(head, tail[..tail.size - 1], chars, from, start)
}

// A place where the last part's characters can begin. There's one at or before `latest`.
spec fn last_start(parts: [Part], chars: [Char], from: Int, end: Int, latest: Int) -> Int {
  opaque

  require parts.size > 0,
    any start in from..latest + 1 { can_start(parts, chars, from, start, end) }
  decreases latest - from
  claim can_start(parts, chars, from, result, end)

  if can_start(parts, chars, from, latest, end) { return latest }
  last_start(parts, chars, from, end, latest - 1)
}

spec fn can_start(parts: [Part], chars: [Char], from: Int, start: Int, end: Int) -> Bool {
  parts.last() is some(last)
    and spans(last, chars, start, end)
    and reaches(parts[..parts.size - 1], chars, from, start)
}

proof fn joined_fits_the_same(parts: [Part]) {
  claim is_within(parts, joined(parts)) and is_within(joined(parts), parts)

  if parts.last() is some(part) {
    before = parts[..parts.size - 1]
    earlier = joined(before)
    joined_fits_the_same(before)
    within_join(before, earlier, [part], [part])
    within_join(earlier, before, [part], [part])
    prove before + [part] == parts

    if part.max == 0 {
      within_ending(parts, earlier, [part], [])
    } else if earlier.last() is some(last) and last.symbol == part.symbol {
      rest = earlier[..earlier.size - 1]
      both = last.followed_by(part)
      within_fused(last, part, both)
      within_divided(last, part)
      within_join(rest, rest, [both], [last, part])
    }
  }
}

// Widening the last parts keeps all that fitted.
pub proof fn within_ending(narrow: [Part], head: [Part], tail: [Part], wide_tail: [Part]) {
  require is_within(narrow, head + tail), is_within(tail, wide_tail)
  claim is_within(narrow, head + wide_tail)

  within_join(head, head, tail, wide_tail)
}

// Parts that divide up one part's characters accept nothing that it doesn't.
pub proof fn within_run(parts: [Part], whole: Part) {
  require every part in parts { part.symbol.is_within(whole.symbol) }
  require whole.min <= parts.sum(part => part.min), parts.sum(part => part.max) <= whole.max
  claim is_within(parts, [whole])

  prove every chars: List<Char> {
    every from in 0..chars.size + 1 {
      every end in 0..chars.size + 1 {
        if reaches(parts, chars, from, end) { reaches([whole], chars, from, end) }
      }
    }
  } by {
    reaches_run(parts, whole.symbol, chars, from, end)
  }
}

proof fn reaches_run(parts: [Part], symbol: Symbol, chars: [Char], from: Int, end: Int) {
  require every part in parts { part.symbol.is_within(symbol) }
  require 0 <= from, end <= chars.size, reaches(parts, chars, from, end)
  claim parts.sum(part => part.min) <= end - from <= parts.sum(part => part.max)
  claim every at in from..end { symbol.allows(chars[at]) }

  if parts.size > 0 {
    reaches_run(
      parts[..parts.size - 1],
      symbol,
      chars,
      from,
      last_start(parts, chars, from, end, end),
    )
  }
}

// Text fits some parts if each of them allows its piece.
pub proof fn reaches_cuts(parts: [Part], chars: [Char], cuts: [Size]) {
  require cuts.size == parts.size + 1
  require every at, part in parts { spans(part, chars, cuts[at], cuts[at + 1]) }
  claim reaches(parts, chars, cuts[0], cuts[parts.size])

  if parts.size > 0 {
    reaches_cuts(parts[..parts.size - 1], chars, cuts[..parts.size])
  }
}

// The same, for parts of one character each.
pub proof fn reaches_singles(parts: [Part], chars: [Char], from: Int) {
  require 0 <= from, from + parts.size <= chars.size
  require every at, part in parts {
    part.min == part.max == 1 and part.symbol.allows(chars[from + at])
  }

  claim reaches(parts, chars, from, from + parts.size)

  if parts.last() is some(last) { reaches_singles(parts[..parts.size - 1], chars, from) }
}

// Text that fits in one place also fits wherever else it appears.
pub proof fn reaches_elsewhere(
  parts: [Part],
  chars: [Char],
  from: Int,
  end: Int,
  other: [Char],
  at: Int,
) {
  require reaches(parts, chars, from, end),
    0 <= from,
    end <= chars.size,
    0 <= at,
    at + end - from <= other.size
  require every i in from..end { other[at + i - from] == chars[i] }
  claim reaches(parts, other, at, at + end - from)

  if parts.last() is some(last) {
    start = last_start(parts, chars, from, end, end)
    reaches_elsewhere(parts[..parts.size - 1], chars, from, start, other, at)
  }
}

// Parts that spell out some text accept nothing that others don't, if the text fits those.
pub proof fn within_spelled(literals: [Part], text: [Char], parts: [Part]) {
  require reaches(parts, text, 0, text.size), are_spelling(literals, text)
  claim is_within(literals, parts)

  prove every chars: List<Char> {
    every from in 0..chars.size + 1 {
      every end in 0..chars.size + 1 {
        if reaches(literals, chars, from, end) { reaches(parts, chars, from, end) }
      }
    }
  } by {
    only_spelling_fits(literals, text, chars, from, end)
    reaches_elsewhere(parts, text, 0, text.size, chars, from)
  }
}

pub spec fn are_spelling(literals: [Part], text: [Char]) -> Bool {
  literals.size == text.size and every at, part in literals {
    part.min == part.max == 1 and part.symbol == Symbol.exactly(text[at])
  }
}

proof fn only_spelling_fits(literals: [Part], text: [Char], chars: [Char], from: Int, end: Int) {
  require are_spelling(literals, text),
    reaches(literals, chars, from, end),
    0 <= from,
    end <= chars.size
  claim end == from + text.size and every at, c in text { chars[from + at] == c }

  if literals.size > 0 {
    start = last_start(literals, chars, from, end, end)
    only_spelling_fits(literals[..text.size - 1], text[..text.size - 1], chars, from, start)
  }
}

// Text that fits has each literal that isn't optional.
pub proof fn literals_appear(parts: [Part], chars: [Char], end: Int) {
  require reaches(parts, chars, 0, end)
  claim every part in parts {
    if part.symbol is :literal(c) and part.min > 0 { chars.has(c) }
  }

  if parts.last() is some(last) {
    start = last_start(parts, chars, 0, end, end)
    literals_appear(parts[..parts.size - 1], chars, start)
  }
}

pub proof fn reaches_at_most(parts: [Part], chars: [Char], from: Int, end: Int) {
  require reaches(parts, chars, from, end)
  claim end - from <= longest(parts)

  if parts.size > 0 {
    reaches_at_most(parts[..parts.size - 1], chars, from, last_start(parts, chars, from, end, end))
  }
}

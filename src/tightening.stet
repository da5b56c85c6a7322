// Narrows a mask to the values that are counted under it. They all still fit, and nothing new does.

import ./classes { Class }
import ./counting { Entry, all_fit, all_fit_wider }
import ./masks {
  Mask, Part, Symbol, cuts_of, divides, has_fixed_literals, has_no_literal, is_within, is_writable,
  longest, longest_literal, mask_of, reaches, spans,
}

// What both steps here promise: the members all still fit, and nothing new does.
pub spec fn is_tightening(tight: Mask, mask: Mask, members: [Entry]) -> Bool {
  all_fit(members, tight.parts)
    and is_within(tight.parts, mask.parts)
    and if has_fixed_literals(mask.parts) { has_fixed_literals(tight.parts) }
}

// Drops the kinds and the lengths that none of the members has.
pub fn narrowed(mask: Mask, members: [Entry]) -> Mask {
  proved require members.size > 0, all_fit(members, mask.parts)
  claim is_tightening(result, mask, members)
  claim if has_no_literal(mask.parts) { has_no_literal(result.parts) }
  claim never panics

  var seen = List<Part>()
  for index, member in members {
    invariant seen.size == if index == 0 { 0 } else { mask.parts.size }
    invariant all_fit(members[..index], seen)

    spec before = seen
    take_in(edit seen, mask.parts, member.value.char_list())
    proof if index > 0 { all_fit_wider(members[..index], before, seen) }
  }

  proof no_longer(seen, mask.parts)
  narrow = mask_of(seen)
  proof masks.within_each(seen, mask.parts)
  narrow
}

proof fn no_longer(narrow: [Part], parts: [Part]) {
  require narrow.size == parts.size, every at, part in narrow { part.max <= parts[at].max }
  claim longest(narrow) <= longest(parts)
}

spec fn is_narrowing(narrow: Part, part: Part) -> Bool {
  narrow.is_within(part)
    and if part.symbol is :literal(_) {
      narrow.symbol == part.symbol
    } else {
      narrow.symbol is :one_of(class) and (narrow.max == 0 or class.kinds != 0)
    }
}

// Widens what has been seen of each part, to cover one more value.
fn take_in(edit seen: List<Part>, parts: [Part], chars: [Char]) {
  proved require reaches(parts, chars, 0, chars.size), seen.size == 0 or seen.size == parts.size
  proved require every at, part in seen { is_narrowing(part, parts[at]) }
  claim seen.size == parts.size and every at, part in seen { is_narrowing(part, parts[at]) }
  claim reaches(seen, chars, 0, chars.size)
  claim if (old seen).size == parts.size { is_within(old seen, seen) }
  claim never panics

  cuts = cuts_of(parts, chars)
  for at, part in parts {
    invariant seen.size == max(at, (old seen).size)
    invariant every i, each in seen { is_narrowing(each, parts[i]) }

    // The parts so far allow this value's pieces too.
    invariant every i in 0..at { spans(seen[i], chars, cuts[i], cuts[i + 1]) }

    exact = narrowed_to(part, chars, cuts[at], cuts[at + 1])
    if at == seen.size { seen.push(exact) } else { seen[at] = either(seen[at], exact) }
  }

  proof {
    masks.reaches_cuts(seen, chars, cuts)
    if (old seen).size == parts.size { masks.within_each(old seen, seen) }
  }
}

fn narrowed_to(part: Part, chars: [Char], start: Size, end: Size) -> Part {
  proved require spans(part, chars, start, end)
  claim is_narrowing(result, part) and spans(result, chars, start, end)
  claim never panics

  if part.symbol is :literal(_) { return Part { ..part, min: end - start, max: end - start } }

  var class = Class.empty()
  for at in start..end {
    invariant every c: Char {
      if class.has(c) { part.symbol.allows(c) }
    }

    class = class.union(Class.of_char(chars[at]))
  }

  Part { symbol: :one_of(class), min: end - start, max: end - start }
}

// One part for two narrowings of the same part.
fn either(a: Part, b: Part) -> Part {
  symbol: Symbol = if a.symbol is :one_of(first) and b.symbol is :one_of(second) {
    :one_of(first.union(second))
  } else {
    a.symbol
  }

  Part { symbol, min: min(a.min, b.min), max: max(a.max, b.max) }
}

// Makes a literal of each character that all of the members have in the same place.
pub fn with_shared_text(mask: Mask, members: [Entry]) -> Mask {
  proved require members.size > 0, all_fit(members, mask.parts)
  claim is_tightening(result, mask, members)
  claim never panics

  var found = List<Shared>()
  spec var divisions: [[Size]] = []
  for index, member in members {
    invariant found.size == if index == 0 { 0 } else { mask.parts.size }
    invariant divisions.size == index
    invariant every i, cuts in divisions {
      all_cover(found, mask.parts, members[i].value.chars.remaining(), cuts)
    }

    chars = member.value.char_list()
    cuts = cuts_of(mask.parts, chars)
    add_pieces(edit found, mask.parts, chars, cuts)
    spec divisions = divisions + [cuts]
  }

  var parts = List<Part>()
  for at, part in mask.parts {
    // Nothing new fits the parts so far, and each member still fits them up to its cut.
    invariant is_within(parts, mask.parts[..at])
    invariant longest(parts) <= longest(mask.parts[..at])
      and every each in parts { is_writable(each.symbol) }
    invariant if has_fixed_literals(mask.parts) { has_fixed_literals(parts) }
    invariant every i, cuts in divisions {
      reaches(parts, members[i].value.chars.remaining(), 0, cuts[at])
    }

    more = found[at].parts(part)
    proof masks.within_join(parts, mask.parts[..at], more, [part])
    prove every i, cuts in divisions {
      reaches(parts + more, members[i].value.chars.remaining(), 0, cuts[at + 1])
    } by {
      masks.reaches_join(parts, more, members[i].value.chars.remaining(), 0, cuts[at], cuts[at + 1])
    }

    parts.append(more)
  }

  mask_of(parts)
}

// Whether the cuts divide a value among the parts, into pieces that agree with what was found.
spec fn all_cover(found: [Shared], parts: [Part], chars: [Char], cuts: [Size]) -> Bool {
  chars.size <= Size.max_items()
    and divides(cuts, parts, chars)
    and found.size == parts.size
    and every at, shared in found { shared.covers(chars, cuts[at], cuts[at + 1]) }
}

fn add_pieces(edit found: List<Shared>, parts: [Part], chars: [Char], cuts: [Size]) {
  proved require divides(cuts, parts, chars), found.size == 0 or found.size == parts.size
  proved require every at, shared in found { shared.is_for(parts[at]) }
  claim all_cover(found, parts, chars, cuts)
  claim every at, shared in found { shared.is_for(parts[at]) }
  claim every at, before in old found { found[at].covers_as_much_as(before) }
  claim never panics

  for at in 0..parts.size {
    invariant found.size == max(at, (old found).size)
    invariant every i, shared in found { shared.is_for(parts[i]) }
    invariant every i in 0..at { found[i].covers(chars, cuts[i], cuts[i + 1]) }

    piece = chars[cuts[at]..cuts[at + 1]]
    if at == found.size { found.push(Shared.new(piece)) } else { found[at].add(piece) }
  }
}

// What one part's pieces have in common, with a character for each place where they all agree.
// Both lists are as long as the shortest piece. `head` lines the pieces up at their starts, and
// `tail` at their ends.
type Shared { head: List<Char?>, tail: List<Char?>, longest: Size }

// Whether chars[start..end] could be one of the pieces.
spec fn Shared.covers(self, chars: [Char], start: Int, end: Int) -> Bool {
  0 <= start
    and end <= chars.size
    and @tail.size == @head.size <= end - start <= @longest
    and (every at, shared in @head { shared is none or shared == chars[start + at] })
    and every at, shared in @tail { shared is none or shared == chars[end - @tail.size + at] }
}

spec fn Shared.covers_as_much_as(self, before: Shared) -> Bool {
  @tail.size == @head.size <= before.head.size == before.tail.size
    and @longest >= before.longest
    and (every at, shared in @head { shared is none or shared == before.head[at] })
    and every at, shared in @tail {
      shared is none or shared == before.tail[before.tail.size - @tail.size + at]
    }
}

// Whether the part allows these lengths and characters.
spec fn Shared.is_for(self, part: Part) -> Bool {
  @tail.size == @head.size
    and part.min <= @head.size <= @longest <= part.max
    and all_allowed(@head, part.symbol)
    and all_allowed(@tail, part.symbol)
}

spec fn all_allowed(shared: [Char?], symbol: Symbol) -> Bool {
  every each in shared {
    if each is some(c) { symbol.allows(c) }
  }
}

fn Shared.new(piece: [Char]) -> Shared {
  claim result.head.size == result.longest == piece.size and result.tail == result.head
  claim every at, shared in result.head { shared is none or shared == piece[at] }

  eligible: List<Char?> = List.filled_by(piece.size, at => {
    is_near_an_end = at < longest_literal or piece.size - at <= longest_literal

    // An invisible literal would make a mask's text misleading, or break it across lines.
    if is_near_an_end and not Class.of_char(piece[at]).is_invisible() {
      some(piece[at])
    } else {
      none
    }
  })

  Shared { head: eligible, tail: eligible, longest: piece.size }
}

fn Shared.add(edit self, piece: [Char]) {
  proved require @head.size == @tail.size
  claim @covers(piece, 0, piece.size) and @covers_as_much_as(old self)
  claim @head.size == min(old @head.size, piece.size) and @longest == max(old @longest, piece.size)
  claim never panics

  shortest = min(@head.size, piece.size)
  @head.truncate(shortest)
  @tail.remove_range(0, @tail.size - shortest)
  @longest = max(@longest, piece.size)
  for at in 0..shortest {
    if @head[at] != piece[at] { @head[at] = none }
    if @tail[at] != piece[piece.size - shortest + at] { @tail[at] = none }
  }
}

// Where lengths vary, places in the middle don't line up, so only a prefix and a suffix are kept.
fn Shared.parts(self, part: Part) -> List<Part> {
  proved require @is_for(part)
  claim is_within(result, [part]) and longest(result) <= part.max
  claim if is_writable(part.symbol) {
    every each in result { is_writable(each.symbol) }
  }

  claim if has_fixed_literals([part]) { has_fixed_literals(result) }
  claim every chars: List<Char> {
    every start in 0..chars.size + 1 {
      every end in 0..chars.size + 1 {
        if spans(part, chars, start, end) and @covers(chars, start, end) {
          reaches(result, chars, start, end)
        }
      }
    }
  }

  claim never panics

  shortest = @head.size
  prefix = if shortest == @longest { @head[..] } else { @head[..@head.find(none) else shortest] }
  rest = @tail[prefix.size..]
  suffix = rest[(rest.find_last(none) else -1) + 1..]
  fixed = prefix.size + suffix.size
  middle = Part { symbol: part.symbol, min: shortest - fixed, max: @longest - fixed }
  first = singles(prefix, part.symbol)
  last = singles(suffix, part.symbol)
  between: List<Part> = if middle.max == 0 { [] } else { [middle] }

  proof masks.within_run(first + between + last, part)
  prove every chars: List<Char> {
    every start in 0..chars.size + 1 {
      every end in 0..chars.size + 1 {
        if spans(part, chars, start, end) and @covers(chars, start, end) {
          reaches(first + between + last, chars, start, end)
        }
      }
    }
  } by {
    masks.reaches_singles(first, chars, start)
    masks.reaches_one(middle, chars, start + prefix.size, end - suffix.size)
    masks.reaches_singles(last, chars, end - suffix.size)
    masks.reaches_join(first + between, last, chars, start, end - suffix.size, end)
  }

  first + between + last
}

// A part for each place: a literal if the pieces agree there, and otherwise the symbol.
fn singles(shared: [Char?], otherwise: Symbol) -> List<Part> {
  claim result.size == shared.size
  claim every at, part in result {
    part.min == part.max == 1
      and part.symbol == if shared[at] is some(c) { Symbol.exactly(c) } else { otherwise }
  }

  claim result.sum(part => part.min) == shared.size and result.sum(part => part.max) == shared.size

  shared.map(each => Part {
    symbol: each.map(c => Symbol.exactly(c)) else otherwise,
    min: 1,
    max: 1,
  })
}

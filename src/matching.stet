// Tests whether a value fits a mask, and finds which of its characters belong to each part.

part of masks

// What it means to fit: the value's characters can be divided into a piece for each part, in order.
pub spec fn has_format(value: Str, mask: Mask) -> Bool { has_parts(value, mask.parts) }

pub spec fn has_parts(value: Str, parts: [Part]) -> Bool {
  chars = value.chars.remaining()
  reaches(parts, chars, 0, chars.size)
}

// Whether chars[from..end] can be divided among the parts.
pub spec fn reaches(parts: [Part], chars: [Char], from: Int, end: Int) -> Bool {
  claim if result { from <= end }

  last = parts.last() else return end == from
  any start in from..end + 1 {
    spans(last, chars, start, end) and reaches(parts[..parts.size - 1], chars, from, start)
  }
}

// Whether chars[start..end] is a piece that the part allows.
pub spec fn spans(part: Part, chars: [Char], start: Int, end: Int) -> Bool {
  0 <= start
    and end <= chars.size
    and part.min <= end - start <= part.max
    and every at in start..end { part.symbol.allows(chars[at]) }
}

// Whether the whole value has this format.
pub fn Mask.fits(self, value: Str) -> Bool {
  claim result == has_format(value, self)

  fits_chars(@parts, value.char_list())
}

// Follows every way of dividing the value among the parts at once, so it never backtracks.
pub fn fits_chars(parts: [Part], chars: [Char]) -> Bool {
  claim result == reaches(parts, chars, 0, chars.size)

  var reached: List<Size> = [0]
  for at, part in parts {
    invariant every end in 0..chars.size + 1 {
      reached.has(end) == reaches(parts[..at], chars, 0, end)
    }

    if reached.is_empty() {
      proof dead_end(parts, chars, at, chars.size)
      return false
    }

    reached = ends_of(part, chars, reached)
  }

  reached.has(chars.size)
}

pub spec fn ascends_within(positions: [Size], last: Int) -> Bool {
  every i, position in positions {
    position <= last and every j in 0..i { positions[j] < position }
  }
}

// Divides a value that fits into a piece for each part. If there are several ways, the later parts
// get as few characters as they can.
pub fn cuts_of(parts: [Part], chars: [Char]) -> List<Size> {
  proved require reaches(parts, chars, 0, chars.size)
  claim divides(result, parts, chars)
  claim never panics

  var reached: List<List<Size>> = [[0]]
  for at, part in parts {
    invariant reached.size == at + 1
    invariant every count, ends in reached { are_ends(ends, parts[..count], chars) }

    reached.push(ends_of(part, chars, reached[at]))
  }

  var cuts: List<Size> = List.filled(parts.size + 1, chars.size)
  for at, part in reverse parts {
    invariant cuts.size == parts.size + 1 and cuts[parts.size] == chars.size
    invariant cuts[at] <= chars.size and reaches(parts[..at], chars, 0, cuts[at])
    invariant every i in at..parts.size { spans(parts[i], chars, cuts[i], cuts[i + 1]) }

    cuts[at] = last_start_of(part, chars, reached[at], cuts[at + 1])
  }

  cuts
}

fn last_start_of(part: Part, chars: [Char], starts: [Size], end: Size) -> Size {
  proved require ascends_within(starts, chars.size), can_end_at(part, chars, starts, end)
  claim starts.has(result) and spans(part, chars, result, end)
  claim never panics

  starts[starts.find_last_where(start => start + part.min <= end) else panic("the value fits")]
}

// Part i allows the characters from cuts[i] to cuts[i + 1], and no character is left over.
pub spec fn divides(cuts: [Size], parts: [Part], chars: [Char]) -> Bool {
  cuts.size == parts.size + 1
    and cuts[0] == 0
    and cuts[parts.size] == chars.size
    and every at, part in parts { spans(part, chars, cuts[at], cuts[at + 1]) }
}

// Whether these are all the positions where the parts can end, in order.
spec fn are_ends(ends: [Size], parts: [Part], chars: [Char]) -> Bool {
  ascends_within(ends, chars.size)
    and every end in 0..chars.size + 1 { ends.has(end) == reaches(parts, chars, 0, end) }
}

// The positions where the part can end, if it begins at one of `starts`. Both lists ascend, which
// lets each character be looked at about once.
pub fn ends_of(part: Part, chars: [Char], starts: [Size]) -> List<Size> {
  spec is_ordered = ascends_within(starts, chars.size)

  claim if is_ordered { ascends_within(result, chars.size) }
  claim if is_ordered {
    every end in 0..chars.size + 1 { result.has(end) == can_end_at(part, chars, starts, end) }
  }

  var ends = List<Size>(), scanned = 0, unlisted = 0
  for index, start in starts {
    invariant 0 <= scanned and unlisted == if index == 0 { 0 } else { scanned + 1 }
    invariant if index == 0 { scanned == 0 }
    invariant if is_ordered and index > 0 { is_furthest(part, chars, starts[index - 1], scanned) }

    // A later start adds no end before `unlisted`, since an earlier start reaches those too.
    invariant if is_ordered {
      every end in 0..chars.size + 1 {
        ends.has(end) == can_end_at(part, chars, starts[..index], end)
      }
    }

    scanned = furthest_end(part, chars, start, max(scanned, start))
    spec before = ends
    first = max(unlisted, start + part.min)
    for end in first..scanned + 1 {
      invariant if is_ordered { ascends_within(ends, end - 1) }
      invariant every each in 0..chars.size + 1 {
        ends.has(each) == (before.has(each) or first <= each < end)
      }

      ends.push(end)
    }

    unlisted = scanned + 1
  }

  ends
}

// Where the longest piece from `start` ends. The characters before `from` are known to be allowed.
pub fn furthest_end(part: Part, chars: [Char], start: Size, from: Size) -> Size {
  claim result >= from
  claim if could_reach(part, chars, start, from) { is_furthest(part, chars, start, result) }

  var end = from
  while end < chars.size and end - start < part.max and part.symbol.allows(chars[end]) { end += 1 }

  end
}

spec fn can_end_at(part: Part, chars: [Char], starts: [Size], end: Int) -> Bool {
  any start in starts { spans(part, chars, start, end) }
}

spec fn could_reach(part: Part, chars: [Char], start: Int, end: Int) -> Bool {
  0 <= start <= end <= chars.size
    and end - start <= part.max
    and every at in start..end { part.symbol.allows(chars[at]) }
}

spec fn is_furthest(part: Part, chars: [Char], start: Int, end: Int) -> Bool {
  could_reach(part, chars, start, end)
    and (end == chars.size or end - start == part.max or not part.symbol.allows(chars[end]))
}

// If the first parts can't end anywhere, then nor can all of them.
proof fn dead_end(parts: [Part], chars: [Char], count: Int, end: Int) {
  require 0 <= count <= parts.size, 0 <= end <= chars.size
  require every each in 0..chars.size + 1 { not reaches(parts[..count], chars, 0, each) }
  claim not reaches(parts, chars, 0, end)

  if count < parts.size {
    prove every start in 0..end + 1 { not reaches(parts[..parts.size - 1], chars, 0, start) } by {
      dead_end(parts[..parts.size - 1], chars, count, start)
    }
  }
}

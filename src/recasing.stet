// Changes the case of as few ASCII letters as it can, so that a value fits a mask.
//
// A part that only allows one case decides the case of every letter that it takes. So this is a
// search for the best way to divide the value among the parts. One pass from the end finds what
// each way costs, and one from the start picks among the cheapest.

import ./classes { Class }
import ./masks { Part, Symbol, ascends_within, ends_of, fits_chars, furthest_end, reaches }

pub fn fits_in_some_case(parts: [Part], chars: [Char]) -> Bool {
  fits_chars(parts.map(for_lowered), lowered(chars))
}

// In a tie, returns the repair that sorts first. Returns none if no change of case would do.
pub fn recased(parts: [Part], chars: [Char]) -> List<Char>? {
  claim if result is some(repair) {
    reaches(parts, repair, 0, repair.size) and differ_only_in_case(repair, chars)
  }

  spellings = Spellings {
    upper: Spelling.new(chars, c => c.upper_ascii()),
    lower: Spelling.new(chars, c => c.lower_ascii()),
    unchanged: Spelling.new(chars, c => c),
  }

  ways = cheapest_ways(parts, spellings)
  var repair = List<Char>(), chosen = ways[0]
  for at, part in parts {
    chosen = follow(part, spellings.under(part.symbol), chosen, ways[at + 1], edit repair)
  }

  // The search isn't proved, so its answer is checked.
  if lowered(repair) == lowered(chars) and fits_chars(parts, repair) { repair } else { none }
}

pub spec fn differ_only_in_case(a: [Char], b: [Char]) -> Bool {
  a.size == b.size and every at, c in a { c.lower_ascii() == b[at].lower_ascii() }
}

fn lowered(chars: [Char]) -> List<Char> { chars.map(c => c.lower_ascii()) }

// A part that allows a piece in lower case if this one allows it in any.
fn for_lowered(part: Part) -> Part {
  symbol: Symbol = match part.symbol {
    :literal(c) => :literal(c.lower_ascii())
    :one_of(class) => :one_of(if class.has('A') { class.union(Class.of_char('a')) } else { class })
  }

  Part { ..part, symbol }
}

// The whole value in one case, and how many letters that changes before each position.
type Spelling { chars: List<Char>, changes_before: List<Size> }
  claim @changes_before.size == @chars.size + 1 and rises_by_steps(@changes_before)

spec fn rises_by_steps(counts: [Size]) -> Bool {
  every end, count in counts {
    every start in 0..end { 0 <= count - counts[start] <= end - start }
  }
}

fn Spelling.new(original: [Char], spell: fn(Char) -> Char) -> Spelling {
  claim result.chars.size == original.size

  chars = original.map(spell)
  var changes_before: List<Size> = [0]
  for at, c in chars {
    changes_before.push(changes_before[at] + Int(c != original[at]))
  }

  Spelling { chars, changes_before }
}

type Spellings { upper: Spelling, lower: Spelling, unchanged: Spelling }
  claim @upper.chars.size == @lower.chars.size == @unchanged.chars.size

// How the characters are spelled when a part with this symbol takes them.
fn Spellings.under(self, symbol: Symbol) -> read Spelling {
  (has_upper, has_lower) = match symbol {
    :literal(c) => (c is 'A'..='Z', c is 'a'..='z')
    :one_of(class) => (class.has('A'), class.has('a'))
  }

  if has_upper == has_lower { @unchanged } else if has_upper { @upper } else { @lower }
}

// If a part begins at `start`, then it and the later parts can take the rest of the value with
// this many changes and no fewer. `end` is the furthest that the part can go at that cost.
data Way { start: Size, end: Size, changes: Int }

// Whether a way stays within a value of this size, and changes each character at most once.
spec fn Way.is_within(self, size: Int) -> Bool { @end <= size and 0 <= @changes <= size - @start }

spec fn are_within(ways: [Way], size: Int) -> Bool {
  every way in ways { way.is_within(size) }
}

// The ways for each part, by ascending start, and then one for the end of the value.
fn cheapest_ways(parts: [Part], spellings: Spellings) -> List<List<Way>> {
  claim result.size == parts.size + 1
  claim every each in result { are_within(each, spellings.lower.chars.size) }

  chars = spellings.lower.chars
  var starts: List<List<Size>> = [[0]]
  for at, part in parts {
    invariant starts.size == at + 1 and every each in starts { ascends_within(each, chars.size) }

    starts.push(ends_of(for_lowered(part), chars, starts[at]))
  }

  var ways = List.filled(parts.size + 1, List<Way>())
  ways[parts.size].push(Way { start: chars.size, end: chars.size, changes: 0 })
  for at, part in reverse parts {
    invariant ways.size == parts.size + 1 and every each in ways { are_within(each, chars.size) }

    limits = furthest_ends(for_lowered(part), chars, starts[at])
    ways[at] = ways_through(part, spellings.under(part.symbol), starts[at], limits, ways[at + 1])
  }

  ways
}

// The furthest that the part can go from each start.
fn furthest_ends(part: Part, chars: [Char], starts: [Size]) -> List<Size> {
  claim result.size == starts.size

  var ends = List<Size>(), scanned: Size = 0
  for start in starts {
    scanned = furthest_end(part, chars, start, max(scanned, start))
    ends.push(scanned)
  }

  ends
}

// The ends that are in reach move back as the start does, so this is a sliding window's minimum.
fn ways_through(
  part: Part,
  spelling: Spelling,
  starts: [Size],
  limits: [Size],
  later: [Way],
) -> List<Way> {
  spec size = spelling.chars.size
  proved require ascends_within(starts, size), limits.size == starts.size, are_within(later, size)
  claim are_within(result, size)

  // The window has the later ways that could still be the best, from the furthest and cheapest.
  var ways = List<Way>(), window = Deque<Way>(), unseen = later.size
  for at, start in reverse starts {
    invariant are_within(ways, size)

    while unseen > 0 and later[unseen - 1].start >= start + part.min {
      invariant every way in window { way.is_within(size) and way.start >= start }

      unseen -= 1
      next = later[unseen]
      while window.last() is some(last) and cost(spelling, next.start, last) > next.changes {
        window.pop_back()
      }

      window.push_back(next)
    }

    while window.first() is some(first) and first.start > limits[at] { window.pop_front() }
    if window.first() is some(best) {
      ways.push(Way { start, end: best.start, changes: cost(spelling, start, best) })
    }
  }

  ways.reversed()
}

// The changes that it takes to go from `start` in this spelling, and then on by the next way.
fn cost(spelling: Spelling, start: Size, next: Way) -> Int {
  proved require start <= spelling.chars.size, next.is_within(spelling.chars.size)
  claim if start <= next.start { 0 <= result <= spelling.chars.size - start }

  spelling.changes_before[next.start] - spelling.changes_before[start] + next.changes
}

// Carries the repair through one part, and returns the later ways that go on from there. Every
// chosen way spells the same text as the repair up to its start. They all finish at the same cost,
// so where two differ, the one that sorts first wins at once.
fn follow(
  part: Part,
  spelling: Spelling,
  chosen: [Way],
  later: [Way],
  edit repair: List<Char>,
) -> List<Way> {
  spec size = spelling.chars.size
  proved require are_within(chosen, size), are_within(later, size)
  claim are_within(result, size)

  var onward = List<Way>(), kept = repair.size, end = 0, unseen = 0
  for way in chosen {
    if way.start > kept { break }

    end = max(end, way.start)
    while end < way.end {
      c = spelling.chars[end]
      if repair.get(end) is some(rival) and rival != c {
        if rival < c { break }
        repair.truncate(end)
        kept = end
      }

      if end == repair.size { repair.push(c) }
      end += 1
    }

    while later.get(unseen) is some(next) and next.start <= end {
      if next.start >= way.start + part.min and cost(spelling, way.start, next) == way.changes {
        onward.push(next)
      }

      unseen += 1
    }
  }

  onward
}

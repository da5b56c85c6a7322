// Changes the case of as few ASCII letters as it can, so that a value fits a mask.
//
// A part that only allows one case decides the case of every letter that it takes. So this is a
// search for the best way to divide the value among the parts. One pass from the end finds what
// each way costs, and one from the start picks among the cheapest.

import ./classes { Class }
import ./masks { Part, Symbol, ends_of, fits_chars, furthest_end }

pub fn fits_in_some_case(parts: [Part], chars: [Char]) -> Bool {
  fits_chars(parts.map(for_lowered), lowered(chars))
}

// In a tie, returns the repair that sorts first. Returns none if no change of case would do.
pub fn recased(parts: [Part], chars: [Char]) -> List<Char>? {
  spellings = Spellings {
    upper: Spelling.new(chars, c => c.upper_ascii()),
    lower: Spelling.new(chars, c => c.lower_ascii()),
    unchanged: Spelling.new(chars, c => c),
  }

  ways = cheapest_ways(parts, spellings)
  var repair = List<Char>(), chosen = ways[0]
  for at, part in parts {
    chosen = follow(part, spellings.under(part.symbol), chosen, ways[at + 1], edit repair)
  }

  // The search isn't proved, so its answer is checked.
  if lowered(repair) == lowered(chars) and fits_chars(parts, repair) { repair } else { none }
}

fn lowered(chars: [Char]) -> List<Char> { chars.map(c => c.lower_ascii()) }

// A part that allows a piece in lower case if this one allows it in any.
fn for_lowered(part: Part) -> Part {
  symbol: Symbol = match part.symbol {
    :literal(c) => :literal(c.lower_ascii())
    :one_of(class) => :one_of(if class.has('A') { class.union(Class.of_char('a')) } else { class })
  }

  Part { ..part, symbol }
}

// The whole value in one case, and how many letters that changes before each position.
type Spelling { chars: List<Char>, changes_before: List<Size> }

fn Spelling.new(original: [Char], spell: fn(Char) -> Char) -> Spelling {
  chars = original.map(spell)
  var changes_before: List<Size> = [0]
  for at, c in chars {
    changes_before.push(changes_before[at] + Int(c != original[at]))
  }

  Spelling { chars, changes_before }
}

fn Spelling.changes_in(self, start: Size, end: Size) -> Int {
  @changes_before[end] - @changes_before[start]
}

type Spellings { upper: Spelling, lower: Spelling, unchanged: Spelling }

// How the characters are spelled when a part with this symbol takes them.
fn Spellings.under(self, symbol: Symbol) -> read Spelling {
  (has_upper, has_lower) = match symbol {
    :literal(c) => (c is 'A'..='Z', c is 'a'..='z')
    :one_of(class) => (class.has('A'), class.has('a'))
  }

  if has_upper == has_lower { @unchanged } else if has_upper { @upper } else { @lower }
}

// If a part begins at `start`, then it and the later parts can take the rest of the value with
// this many changes and no fewer. `end` is the furthest that the part can go at that cost.
data Way { start: Size, end: Size, changes: Int }

// The ways for each part, by ascending start, and then one for the end of the value.
fn cheapest_ways(parts: [Part], spellings: Spellings) -> List<List<Way>> {
  chars = spellings.lower.chars
  var starts: List<List<Size>> = [[0]]
  for at, part in parts { starts.push(ends_of(for_lowered(part), chars, starts[at])) }

  var ways = List.filled(parts.size + 1, List<Way>())
  ways[parts.size].push(Way { start: chars.size, end: chars.size, changes: 0 })
  for at, part in reverse parts {
    pieces = longest_pieces(for_lowered(part), chars, starts[at])
    ways[at] = ways_through(part, spellings.under(part.symbol), pieces, ways[at + 1])
  }

  ways
}

// Each start, with the furthest that the part can go from it.
fn longest_pieces(part: Part, chars: [Char], starts: [Size]) -> List<(Size, Size)> {
  var pieces = List<(Size, Size)>(), scanned: Size = 0
  for start in starts {
    scanned = furthest_end(part, chars, start, max(scanned, start))
    pieces.push((start, scanned))
  }

  pieces
}

// The ends that are in reach move back as the start does, so this is a sliding window's minimum.
fn ways_through(part: Part, spelling: Spelling, pieces: [(Size, Size)], later: [Way]) -> List<Way> {
  // The window has the later ways that could still be the best, from the furthest and cheapest.
  var ways = List<Way>(), window = Deque<Way>(), unseen = later.size
  for (start, furthest) in reverse pieces {
    while unseen > 0 and later[unseen - 1].start >= start + part.min {
      unseen -= 1
      next = later[unseen]
      while window.last() is some(last) and cost(spelling, next.start, last) > next.changes {
        window.pop_back()
      }

      window.push_back(next)
    }

    while window.first() is some(first) and first.start > furthest { window.pop_front() }
    if window.first() is some(best) {
      ways.push(Way { start, end: best.start, changes: cost(spelling, start, best) })
    }
  }

  ways.reversed()
}

// The changes that it takes to go from `start` in this spelling, and then on by the next way.
fn cost(spelling: Spelling, start: Size, next: Way) -> Int {
  spelling.changes_in(start, next.start) + next.changes
}

// Carries the repair through one part, and returns the later ways that go on from there. Every
// chosen way spells the same text as the repair up to its start. They all finish at the same cost,
// so where two differ, the one that sorts first wins at once.
fn follow(
  part: Part,
  spelling: Spelling,
  chosen: [Way],
  later: [Way],
  edit repair: List<Char>,
) -> List<Way> {
  var onward = List<Way>(), kept = repair.size, end = 0, unseen = 0
  for way in chosen {
    if way.start > kept { break }

    end = max(end, way.start)
    while end < way.end {
      c = spelling.chars[end]
      if repair.get(end) is some(rival) and rival != c {
        if rival < c { break }
        repair.truncate(end)
        kept = end
      }

      if end == repair.size { repair.push(c) }
      end += 1
    }

    while later.get(unseen) is some(next) and next.start <= end {
      if next.start >= way.start + part.min and cost(spelling, way.start, next) == way.changes {
        onward.push(next)
      }

      unseen += 1
    }
  }

  onward
}

// Narrows a mask to the values that are counted under it. They all still fit, and nothing new does.

import ./classes { Class }
import ./counting { Entry }
import ./masks { Mask, Part, Symbol, longest_literal, mask_of, pieces_of }

// Drops the kinds and the lengths that none of the members has.
pub fn narrowed(mask: Mask, members: [Entry]) -> Mask {
  var seen = mask.parts.map(part => (Class.empty(), part.max, Size(0)))
  for member in members {
    for at, piece in pieces_of(mask.parts, member.value.char_list()) {
      var (class, shortest, longest) = seen[at]
      for c in piece { class = class.union(Class.of_char(c)) }
      seen[at] = (class, min(shortest, piece.size), max(longest, piece.size))
    }
  }

  mask_of(List.filled_by(seen.size, at => {
    (class, shortest, longest) = seen[at]
    symbol = mask.parts[at].symbol
    Part {
      symbol: if symbol is :literal(_) { symbol } else { :one_of(class) },
      min: shortest,
      max: longest,
    }
  }))
}

// Makes a literal of each character that all of the members have in the same place.
pub fn with_shared_text(mask: Mask, members: [Entry]) -> Mask {
  var found = List<Shared>()
  for index, member in members {
    for at, piece in pieces_of(mask.parts, member.value.char_list()) {
      if index == 0 { found.push(Shared.new(piece)) } else { found[at].add(piece) }
    }
  }

  var parts = List<Part>()
  for at, part in mask.parts { parts.extend(found[at].parts(part)) }
  mask_of(parts)
}

// What one part's pieces have in common, with a character for each place where they all agree.
// Both lists are as long as the shortest piece. `head` lines the pieces up at their starts, and
// `tail` at their ends.
type Shared { head: List<Char?>, tail: List<Char?>, longest: Size }

fn Shared.new(piece: [Char]) -> Shared {
  eligible: List<Char?> = List.filled_by(piece.size, at => {
    is_near_an_end = at < longest_literal or piece.size - at <= longest_literal

    // An invisible literal would make a mask's text misleading, or break it across lines.
    if is_near_an_end and not Class.of_char(piece[at]).is_invisible() {
      some(piece[at])
    } else {
      none
    }
  })

  Shared { head: eligible, tail: eligible, longest: piece.size }
}

fn Shared.add(edit self, piece: [Char]) {
  shortest = min(@head.size, piece.size)
  @head.truncate(shortest)
  @tail.remove_range(0, @tail.size - shortest)
  @longest = max(@longest, piece.size)
  for at in 0..shortest {
    if @head[at] != piece[at] { @head[at] = none }
    if @tail[at] != piece[piece.size - shortest + at] { @tail[at] = none }
  }
}

// Where lengths vary, places in the middle don't line up, so only a prefix and a suffix are kept.
fn Shared.parts(self, part: Part) -> List<Part> {
  shortest = @head.size
  if shortest == @longest { return @head.map(shared => one_char(shared, part.symbol)) }

  prefix = @head[..@head.find(none) else shortest]
  rest = @tail[prefix.size..]
  suffix = rest[(rest.find_last(none) else -1) + 1..]
  fixed = prefix.size + suffix.size
  middle = Part { symbol: part.symbol, min: shortest - fixed, max: @longest - fixed }
  prefix.map(shared => one_char(shared, part.symbol))
    + [middle]
    + suffix.map(shared => one_char(shared, part.symbol))
}

fn one_char(shared: Char?, otherwise: Symbol) -> Part {
  Part { symbol: shared.map(c => Symbol.exactly(c)) else otherwise, min: 1, max: 1 }
}

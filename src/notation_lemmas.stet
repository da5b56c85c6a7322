// Shows that each piece of a mask's text means the parts that it was written for.

part of masks

// Whether the text means these parts, wherever it appears. A brace after it would be taken for its
// count, so no text begins with one.
spec fn reads_as(text: [Char], parts: [Part]) -> Bool {
  opaque
  not is_at(text, 0, '{') and every chars: List<Char> {
    every at in 0..chars.size + 1 { reads_at(chars, at, text, parts) }
  }
}

spec fn reads_at(chars: [Char], at: Int, text: [Char], parts: [Part]) -> Bool {
  if appears(chars, at, text)
      and not is_at(chars, at + text.size, '{')
      and parts_from(chars, at + text.size) is some(rest) {
    parts_from(chars, at) is some(all) and all == parts + rest
  }
}

// Whether the text means this one symbol, wherever it appears.
spec fn is_symbol(text: [Char], symbol: Symbol) -> Bool {
  opaque
  text.size > 0 and text[0] != '{' and every chars: List<Char> {
    every at in 0..chars.size + 1 { is_symbol_at(chars, at, text, symbol) }
  }
}

spec fn is_symbol_at(chars: [Char], at: Int, text: [Char], symbol: Symbol) -> Bool {
  if appears(chars, at, text) {
    symbols_at(chars, at) is some((symbols, end)) and symbols == [symbol] and end == at + text.size
  }
}

spec fn appears(chars: [Char], at: Int, text: [Char]) -> Bool {
  0 <= at and at + text.size <= chars.size and chars[at..at + text.size] == text
}

spec fn spelled(chars: [Char]) -> [Part] { chars.map(c => once(Symbol.exactly(c))) }

spec fn units(symbol: Symbol, count: Int) -> [Part] {
  claim result.size == max(count, 0) and every part in result { part == once(symbol) }

  if count <= 0 { [] } else { units(symbol, count - 1) + [once(symbol)] }
}

spec fn as_written(part: Part) -> [Part] {
  if is_spelled_out(part) { units(part.symbol, part.min) } else { [part] }
}

spec fn escaped(signs: [Char]) -> [Char] {
  signs.flat_map(sign => if is_reserved(sign) { ['\\', sign] } else { [sign] })
}

spec fn digits_of(number: Size) -> [Char] { decimal(number).map(digit => Char(digit)) }

spec fn counts_of(part: Part) -> [Char] {
  if part.min == part.max { return ['{'] + digits_of(part.min) + ['}'] }
  ['{'] + digits_of(part.min) + [','] + digits_of(part.max) + ['}']
}

proof fn units_join(before: [Part], symbol: Symbol, count: Size) {
  require count > 0, if joined(before).last() is some(last) { last.symbol != symbol }
  claim joined(before + units(symbol, count))
    == joined(before) + [Part { symbol, min: count, max: count }]
  claim longest(units(symbol, count)) == count

  if count > 1 { units_join(before, symbol, count - 1) }
}

proof fn nothing_reads() { claim reads_as([], []) }

proof fn reads_whole(text: [Char], parts: [Part]) {
  require reads_as(text, parts), text.size <= Size.max_items()
  claim parts_from(text, 0) is some(all) and all == parts
}

proof fn reads_join(first: [Char], first_parts: [Part], second: [Char], second_parts: [Part]) {
  require reads_as(first, first_parts), reads_as(second, second_parts)
  claim reads_as(first + second, first_parts + second_parts)
}

proof fn appears_apart(chars: [Char], at: Int, first: [Char], second: [Char]) {
  require appears(chars, at, first + second)
  claim appears(chars, at, first) and appears(chars, at + first.size, second)
}

proof fn counted_reads(text: [Char], part: Part) {
  require is_symbol(text, part.symbol)
  claim reads_as(text + counts_of(part), [part])

  prove every chars: List<Char> {
    every at in 0..chars.size + 1 { reads_at(chars, at, text + counts_of(part), [part]) }
  } by {
    counts_are_read(chars, at + text.size, part)
  }
}

proof fn counts_are_read(chars: [Char], at: Int, part: Part) {
  require appears(chars, at, counts_of(part))

  spec min_end = at + 1 + digits_of(part.min).size
  spec last = at + counts_of(part).size - 1
  claim is_at(chars, at, '{')
    and is_at(chars, last, '}')
    and number_at(chars, at + 1) == (part.min, min_end)
  claim if part.min == part.max {
    min_end == last
  } else {
    is_at(chars, min_end, ',') and number_at(chars, min_end + 1) == (part.max, last)
  }

  number_is_read(chars, at + 1, part.min)
  if part.min != part.max { number_is_read(chars, min_end + 1, part.max) }
}

proof fn number_is_read(chars: [Char], at: Int, number: Size) {
  spec end = at + digits_of(number).size

  require appears(chars, at, digits_of(number)), is_at(chars, end, ',') or is_at(chars, end, '}')

  claim number_at(chars, at) == (number, end)

  prove every i in 0..end - at {
    chars[at + i] == Char(decimal(number)[i]) and chars[at + i] is '0'..='9'
  }
}

proof fn quoted_reads(quoted: [Char]) {
  require not quoted.has('\'')

  spec text = ['\''] + quoted + ['\'']
  claim reads_as(text, spelled(quoted))

  prove every chars: List<Char> {
    every at in 0..chars.size + 1 { reads_at(chars, at, text, spelled(quoted)) }
  }
}

proof fn signs_are_symbol(signs: [Char], text: [Char]) {
  require signs.size > 0, every sign in signs { Class.of_sign(sign) is not none }
  require text == if signs.size == 1 { escaped(signs) } else { ['['] + escaped(signs) + [']'] }
  claim is_symbol(text, :one_of(classes.named_by(signs)))

  prove escaped(signs[..1]) == escaped([signs[0]])
  prove classes.named_by(signs[..1]) == Class.of_sign(signs[0])
  prove every chars: List<Char> {
    every at in 0..chars.size + 1 {
      is_symbol_at(chars, at, text, :one_of(classes.named_by(signs)))
    }
  } by {
    if signs.size > 1 {
      appears_apart(chars, at, ['['], escaped(signs))
      signs_are_read(chars, at + 1 + escaped([signs[0]]).size, signs, 1)
    }
  }
}

proof fn sign_is_read(chars: [Char], at: Int, sign: Char) {
  require Class.of_sign(sign) is not none, appears(chars, at, escaped([sign]))
  claim sign_at(chars, at) is some((class, end))
    and class == Class.of_sign(sign)
    and end == at + escaped([sign]).size
  claim chars[at] is not '[' | ']' | '{' | '\''
}

// The rest of a class, after its first `done` signs.
proof fn signs_are_read(chars: [Char], at: Int, signs: [Char], done: Int) {
  require 0 <= done <= signs.size, every sign in signs { Class.of_sign(sign) is not none }

  spec end = at + escaped(signs[done..]).size

  require appears(chars, at, escaped(signs[done..])), is_at(chars, end, ']')
  decreases signs.size - done

  claim rest_of_class(chars, at, classes.named_by(signs[..done]))
    == (classes.named_by(signs), end + 1)

  if done < signs.size {
    next = escaped([signs[done]])
    prove escaped(signs[done..]) == next + escaped(signs[done + 1..])
    sign_is_read(chars, at, signs[done])
    signs_are_read(chars, at + next.size, signs, done + 1)
  }
}

pub proof fn same_code_points(a: [Char], b: [Char]) {
  require a.map(c => Int(u32(c))) == b.map(c => Int(u32(c)))
  claim a == b
}

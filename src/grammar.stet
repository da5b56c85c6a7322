// What the notation means, for proofs. Each function here says what's written at a position, and
// where that ends, or is none if the text there isn't valid.

part of masks

// All the parts from here to the end.
spec fn parts_from(chars: [Char], at: Int) -> [Part]? {
  require 0 <= at
  decreases chars.size - at

  if at >= chars.size { return [] }
  (parts, end) = try parts_at(chars, at)
  parts + (try parts_from(chars, end))
}

// A class or some quoted text, and the count that may follow it.
spec fn parts_at(chars: [Char], at: Int) -> ([Part], Int)? {
  require 0 <= at
  claim if result is some((_, end)) { at < end <= chars.size }

  (symbols, end) = try symbols_at(chars, at)
  if symbols.size != 1 or not is_at(chars, end, '{') { return (symbols.map(once), end) }

  (min, min_end) = try number_at(chars, end + 1)
  (max, max_end) = if is_at(chars, min_end, ',') {
    try number_at(chars, min_end + 1)
  } else {
    (min, min_end)
  }

  if max < min or not is_at(chars, max_end, '}') { return none }
  ([Part { symbol: symbols[0], min, max }], max_end + 1)
}

spec fn symbols_at(chars: [Char], at: Int) -> ([Symbol], Int)? {
  require 0 <= at
  claim if result is some((_, end)) { at < end <= chars.size }

  if is_at(chars, at, '\'') {
    end = at + 1 + (try chars[at + 1..].find_where(c => c == '\''))
    return (chars[at + 1..end].map(c => Symbol.exactly(c)), end + 1)
  }

  (class, end) = try class_at(chars, at)
  ([Symbol.one_of(class)], end)
}

spec fn class_at(chars: [Char], at: Int) -> (Class, Int)? {
  require 0 <= at
  claim if result is some((_, end)) { at < end <= chars.size }

  if not is_at(chars, at, '[') { return sign_at(chars, at) }
  (first, end) = try sign_at(chars, at + 1)
  rest_of_class(chars, end, first)
}

spec fn rest_of_class(chars: [Char], at: Int, so_far: Class) -> (Class, Int)? {
  require 0 <= at
  decreases chars.size - at
  claim if result is some((_, end)) { at < end <= chars.size }

  if is_at(chars, at, ']') { return (so_far, at + 1) }
  (next, end) = try sign_at(chars, at)
  rest_of_class(chars, end, so_far.union(next))
}

spec fn sign_at(chars: [Char], at: Int) -> (Class, Int)? {
  require 0 <= at
  claim if result is some((_, end)) { at < end <= chars.size }

  is_escaped = is_at(chars, at, '\\')
  sign = try chars.get(at + Int(is_escaped))
  if is_reserved(sign) != is_escaped { return none }
  (try Class.of_sign(sign), at + Int(is_escaped) + 1)
}

spec fn number_at(chars: [Char], at: Int) -> (Size, Int)? {
  require 0 <= at <= chars.size
  claim if result is some((_, end)) { at <= end <= chars.size }

  end = at + (chars[at..].find_where(c => c is not '0'..='9') else chars.size - at)
  number = try parsed_int(chars[at..end].map(c => u8.wrap(Int(c))))
  if not 0 <= number <= Size.largest() { return none }
  (Size(number), end)
}

spec fn is_at(chars: [Char], at: Int, c: Char) -> Bool { 0 <= at < chars.size and chars[at] == c }

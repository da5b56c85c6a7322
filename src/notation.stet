// Writes a mask as text, such as 'INV'-9{4,6}, and reads it back. README.md has the notation.

part of masks

// Punctuation that means something in the notation, and so needs a backslash to stand for itself.
const reserved = "'[]\{}\\"

// A run that's longer than this is easier to read as a number than to count.
const longest_spelled_out = 4

pub Mask is Shown {
  fn text(self) -> Text {
    claim parts_from(result.chars.remaining(), 0) is some(written)
      and joined(written) == @parts
      and longest(written) == longest(@parts)
    claim never panics
    claim terminates

    chars = if @parts.is_empty() { in_quotes([]) } else { mask_text(self) }
    text = Text.from_chars(chars)
    prove text.chars.remaining() == chars by { same_code_points(text.char_list(), chars) }
    proof if @parts.is_empty() {
      quoted_reads([])
      reads_whole(chars, [])
    }

    text
  }
}

fn mask_text(mask: Mask) -> List<Char> {
  claim parts_from(result, 0) is some(written)
    and joined(written) == mask.parts
    and longest(written) == longest(mask.parts)

  var out = List<Char>(), quoted = List<Char>()
  spec var read: [Part] = []
  proof nothing_reads()
  for at, part in mask.parts {
    invariant reads_as(out, read) and not quoted.has('\'')
    invariant joined(read + spelled(quoted)) == mask.parts[..at]
    invariant longest(read + spelled(quoted)) == longest(mask.parts[..at])

    spec before = read + spelled(quoted)
    is_at_edge = at == 0 or at == mask.parts.size - 1
    if quotable_char(part, is_at_edge) is some(c) and part.min == part.max <= longest_literal {
      repeated = List.filled(part.min, c)
      proof {
        prove spelled(repeated) == units(part.symbol, part.min)
        prove read + spelled(quoted + repeated) == before + units(part.symbol, part.min)
        units_join(before, part.symbol, part.min)
      }

      quoted.append(repeated)
    } else {
      end_quote(edit out, quoted, proof_only(read))
      quoted.clear()
      written = part_text(part)
      proof {
        reads_join(out, before, written, as_written(part))
        if is_spelled_out(part) { units_join(before, part.symbol, part.min) }
      }

      out.append(written)
      spec read = before + as_written(part)
    }
  }

  end_quote(edit out, quoted, proof_only(read))
  proof reads_whole(out, read + spelled(quoted))
  out
}

fn end_quote(edit out: List<Char>, quoted: [Char], read: ProofOnly<[Part]>) {
  proved require reads_as(out, read), not quoted.has('\'')
  claim reads_as(out, read + spelled(quoted))

  if quoted.is_empty() { return }

  written = in_quotes(quoted)
  proof quoted_reads(quoted)
  out.append(written)
}

fn in_quotes(chars: [Char]) -> List<Char> {
  claim result == ['\''] + chars + ['\'']

  var out: List<Char> = ['\'']
  out.extend(chars)
  out.push('\'')
  out
}

// A space is quoted too where it would be hard to see.
fn quotable_char(part: Part, is_at_edge: Bool) -> Char? {
  proved require is_writable(part.symbol)
  claim if result is some(c) { c != '\'' and Symbol.exactly(c) == part.symbol }

  match part.symbol {
    :literal(c) => c
    :one_of(class) => if class == Class.of_char(' ') and is_at_edge { ' ' } else { none }
  }
}

// Whether a part is written as AAA, and not with a count.
fn is_spelled_out(part: Part) -> Bool {
  if part.min != part.max { return false }
  if part.max == 1 { return true }

  part.max <= longest_spelled_out
    and part.symbol is :one_of(class)
    and class != Class.of_char(' ')
    and class.sign_list() is [sign]
    and not is_reserved(sign)
}

fn part_text(part: Part) -> List<Char> {
  proved require is_writable(part.symbol)
  claim reads_as(result, as_written(part))

  symbol = symbol_text(part.symbol)
  if is_spelled_out(part) {
    var out = List<Char>()
    for count in 0..part.max {
      proof reads_join(out, units(part.symbol, count), symbol, [once(part.symbol)])
      out.extend(symbol)
    }

    return out
  }

  is_space = part.symbol == :one_of(Class.of_char(' '))
  var out = if is_space { in_quotes([' ']) } else { symbol }
  proof counted_reads(out, part)
  out.append(count_text(part))
  out
}

fn count_text(part: Part) -> List<Char> {
  claim result == counts_of(part)

  var out: List<Char> = ['{']
  out.append(number_text(part.min))
  if part.min != part.max {
    out.push(',')
    out.append(number_text(part.max))
  }

  out.push('}')
  out
}

fn number_text(number: Size) -> List<Char> {
  claim result == digits_of(number)

  "{number}".bytes.map(digit => Char(digit))
}

fn symbol_text(symbol: Symbol) -> List<Char> {
  proved require is_writable(symbol)
  claim is_symbol(result, symbol)

  match symbol {
    :literal(c) => in_quotes([c])
    :one_of(class) => class_text(class)
  }
}

fn class_text(class: Class) -> List<Char> {
  proved require class.kinds != 0
  claim is_symbol(result, :one_of(class))

  signs = class.sign_list()
  var out = List<Char>()
  if signs.size != 1 { out.push('[') }
  spec opening = out
  for at, sign in signs {
    invariant out == opening + escaped(signs[..at])

    if is_reserved(sign) { out.push('\\') }
    out.push(sign)
  }

  if signs.size != 1 { out.push(']') }
  proof signs_are_symbol(signs, out)
  out
}

fn is_reserved(c: Char) -> Bool { Int(c) < 128 and reserved.bytes.has(u8(Int(c))) }

// Why a mask's text couldn't be read. `position` counts characters from 1.
pub data BadMask { position: Int, expected: Text }

pub BadMask is Shown {
  fn text(self) -> Text { "expected {@expected} at character {@position} of the mask" }
}

// Reads what `text` wrote, or a mask that was written by hand.
pub fn Mask.parse(text: Str) -> Mask fails BadMask {
  spec written = parts_from(text.chars.remaining(), 0)
  spec is_valid = written is some(all) and longest(all) <= Size.largest()
  claim if is_valid { succeeds and result.parts == joined(written else []) }
  claim never panics
  claim terminates

  var reader = Reader { chars: text.char_list() }, parts = List<Part>(), length = 0
  while not reader.is_done() {
    invariant reader.chars == text.chars.remaining()
    invariant are_writable(parts) and length == longest(parts)
    invariant if written is some(all) {
      parts_from(reader.chars, reader.at) is some(rest) and all == parts + rest
    }

    decreases reader.chars.size - reader.at

    spec before = parts
    more = reader.read_parts()
    prove if is_valid { longest(before) + longest(more) <= Size.largest() } by {
      rest = parts_from(reader.chars, reader.at) else []
      prove (written else []) == before + more + rest
      prove longest(rest) >= 0
    }

    for at, part in more {
      invariant are_writable(parts) and length == longest(parts) and parts == before + more[..at]

      prove longest(more[..at]) + part.max <= longest(more)
      length += part.max
      if Size.of(length) is none { fail reader.error("a shorter mask") }
      parts.push(part)
    }
  }

  mask_of(parts)
}

type Reader { chars: List<Char>, at: Size = 0 }
  claim @at <= @chars.size

fn Reader.is_done(self) -> Bool { @at >= @chars.size }
fn Reader.error(self, expected: Str) -> BadMask { BadMask { position: @at + 1, expected } }

fn Reader.skip(edit self, c: Char) -> Bool {
  claim @at == old @at + Int(result)

  if @chars.get(@at) != c { return false }
  @at += 1
  true
}

// Reads a class or some quoted text, and the count that may follow it.
fn Reader.read_parts(edit self) -> List<Part> {
  claim if parts_at(@chars, old @at) is some((written, end)) {
    succeeds and result == written and @at == end
  }

  claim if succeeds { old @at < @at <= @chars.size }
  claim if succeeds {
    every part in result { is_writable(part.symbol) }
  }

  symbols = @read_symbols()

  // A count after longer text could mean all of it or only its last character, so it's refused.
  if symbols is [symbol] and @skip('{') {
    min = @read_number(least: 0)
    max = if @skip(',') { @read_number(least: min) } else { min }
    if not @skip('}') { fail @error("}") }
    return [Part { symbol, min, max }]
  }

  symbols.map(once)
}

fn Reader.read_symbols(edit self) -> List<Symbol> {
  claim if symbols_at(@chars, old @at) is some((written, end)) {
    succeeds and result == written and @at == end
  }

  claim if succeeds { old @at < @at <= @chars.size }
  claim if succeeds {
    every symbol in result { is_writable(symbol) }
  }

  if not @skip('\'') { return [:one_of(@read_class())] }

  start = @at
  @at += @chars[start..].find_where(c => c == '\'') else @chars.size - start
  symbols = @chars[start..@at].map(c => Symbol.exactly(c))
  if not @skip('\'') { fail @error("a closing quote") }
  symbols
}

fn Reader.read_class(edit self) -> Class {
  claim if class_at(@chars, old @at) is some((written, end)) {
    succeeds and result == written and @at == end
  }

  claim if succeeds { old @at < @at <= @chars.size }
  claim if succeeds { result.kinds != 0 }

  if not @skip('[') { return @read_sign() }

  var class = @read_sign()
  while not @skip(']') {
    invariant if class_at(@chars, old @at) is some(whole) {
      rest_of_class(@chars, @at, class) == whole
    }

    decreases @chars.size - @at

    class = class.union(@read_sign())
  }

  class
}

fn Reader.read_sign(edit self) -> Class {
  claim if succeeds { old @at < @at <= @chars.size }
  claim if sign_at(@chars, old @at) is some((written, end)) {
    succeeds and result == written and @at == end
  }

  is_escaped = @skip('\\')
  expected = if is_escaped { "one of {reserved}" } else { "a class, such as A or 9," }
  sign = @chars.get(@at) else fail @error(expected)
  if is_reserved(sign) != is_escaped { fail @error(expected) }
  class = Class.of_sign(sign) else fail @error(expected)
  @at += 1
  class
}

fn Reader.read_number(edit self, least: Size) -> Size {
  claim @at >= old @at
  claim if number_at(@chars, old @at) is some((written, end)) and written >= least {
    succeeds and result == written and @at == end
  }

  rest = @chars[@at..]
  digits = rest[..rest.find_where(c => c is not '0'..='9') else rest.size]
  written = digits.map(c => u8.wrap(Int(c))).to_int() else fail @error("a length")
  number = Size.of(written) else fail @error("a shorter length")
  if number < least { fail @error("a length of at least {least}") }
  @at += digits.size
  number
}

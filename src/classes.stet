// Character classes. Every character has exactly one kind, and a class is a set of kinds.

import unicode

// The sign that stands for each kind in a mask. The space and each ASCII punctuation mark are a
// kind of their own, and these stand for many characters:
//
//     A  A to Z       U  any other capital letter      S  a visible symbol outside ASCII
//     a  a to z       u  any other letter, or a mark   I  an invisible character, such as a tab
//     9  0 to 9       N  any other digit or number
//
// ASCII is kept apart from the rest so that a Cyrillic А in a column of Latin codes stands out. The
// hyphen comes last so that a class such as [ /-] can't be mistaken for a range.
const signs = "Aa9UuNSI !\"#$%&'()*+,./:;<=>?@[\\]^_`\{|}~-"

// A position in `signs`.
pub type Kind = u8 where it <= 40

const ascii_kinds: List<Kind> = List.filled_by(128, code => kind_of_sign(ascii_sign(u8(code))))

fn ascii_sign(byte: u8) -> u8 {
  match byte {
    'A'..='Z' => 'A'
    'a'..='z' => 'a'
    '0'..='9' => '9'
    0..=31 | 127 => 'I'
    else => byte
  }
}

fn non_ascii_sign(c: Char) -> u8 {
  if not unicode.is_printable(c) or unicode.is_default_ignorable(c) { return 'I' }

  match unicode.category(c) {
    :uppercase_letter | :titlecase_letter => 'U'
    :lowercase_letter | :modifier_letter | :other_letter => 'u'
    :nonspacing_mark | :spacing_mark | :enclosing_mark => 'u'
    :decimal_number | :letter_number | :other_number => 'N'
    else => 'S'
  }
}

fn kind_of_sign(sign: u8) -> Kind {
  proved require signs.bytes.has(sign)

  Kind(signs.bytes.find(sign) else panic("every sign is listed"))
}

pub fn kind_of(c: Char) -> Kind {
  if Int(c) < 128 { ascii_kinds[Int(c)] } else { kind_of_sign(non_ascii_sign(c)) }
}

pub data Class { kinds: u64 } where kinds < 1 << 41

const broad = class_of_signs("Aa9UuNSI")
const invisible = class_of_signs("I")
const letters = class_of_signs("AaUu")
const word_kinds = class_of_signs("Aa9UuN")

// Roughly how many characters of each broad kind one column uses, in the order of `signs`. These
// only rank one merge against another.
const broad_sizes: [Int; 8] = [26, 26, 10, 40, 40, 10, 20, 5]

fn class_of_signs(text: Str) -> Class {
  proved require every sign in text.bytes { signs.bytes.has(sign) }

  var class = Class.empty()
  for sign in text.bytes { class = class.union(Class.of_kind(kind_of_sign(sign))) }
  class
}

pub fn Class.empty() -> Class { Class { kinds: 0 } }
pub fn Class.of_kind(kind: Kind) -> Class { Class { kinds: u64(1) << kind } }
pub fn Class.of_char(c: Char) -> Class { Class.of_kind(kind_of(c)) }

// Returns none if the character isn't the sign of a kind.
pub fn Class.of_sign(sign: Char) -> Class? {
  Class.of_kind(Kind(try signs.bytes.find(try u8.of(Int(sign)))))
}

pub fn Class.union(self, other: Class) -> Class {
  claim every c: Char { result.has(c) == (@has(c) or other.has(c)) }

  Class { kinds: @kinds | other.kinds }
}

pub fn Class.overlaps(self, other: Class) -> Bool { (@kinds & other.kinds) != 0 }
pub fn Class.has(self, c: Char) -> Bool { @overlaps(Class.of_char(c)) }

pub fn Class.is_within(self, other: Class) -> Bool { @union(other) == other }

// Whether the class has nothing but letters and digits. Any other character separates words.
pub fn Class.is_word(self) -> Bool { @is_within(word_kinds) }
pub fn Class.is_separator(self) -> Bool { not @overlaps(word_kinds) }

pub fn Class.is_one_kind(self) -> Bool { @kinds.count_ones() == 1 }
pub fn Class.is_letters(self) -> Bool { @is_within(letters) }
pub fn Class.is_invisible(self) -> Bool { @is_within(invisible) }

pub fn Class.rough_size(self) -> Int {
  var size = (@kinds & ~broad.kinds).count_ones()
  for kind, kind_size in broad_sizes {
    if @overlaps(Class.of_kind(Kind(kind))) { size += kind_size }
  }

  size
}

// Whether the class has nothing but the space and ASCII punctuation.
pub fn Class.is_punctuation(self) -> Bool { not @overlaps(broad) }

// The signs of the class's kinds, always in the same order.
pub fn Class.sign_list(self) -> List<Char> {
  claim named_by(result) == self and every sign in result { Class.of_sign(sign) is not none }

  var found = List<Char>()
  for kind, sign in signs.bytes {
    invariant named_by(found).kinds == @kinds_before(kind)

    prove Class.of_sign(Char(sign)) == Class.of_kind(Kind(kind))
    proof one_more_kind(self, Kind(kind))
    if @overlaps(Class.of_kind(Kind(kind))) { found.push(Char(sign)) }
  }

  found
}

fn Class.kinds_before(self, end: Int) -> u64 {
  require 0 <= end <= 41

  @kinds & ((u64(1) << end) - 1)
}

proof fn one_more_kind(class: Class, kind: Kind) {
  spec alone = Class.of_kind(kind)
  claim class.kinds_before(kind + 1)
    == (class.kinds_before(kind) | if class.overlaps(alone) { alone.kinds } else { 0 }) by bits
}

// The class that has the kinds of these signs.
pub spec fn named_by(listed: [Char]) -> Class {
  last = listed.last() else return Class.empty()
  named_by(listed[..listed.size - 1]).union(Class.of_sign(last) else Class.empty())
}

// Each punctuation mark is the only character of its kind.
pub proof fn punctuation_is_alone(mark: Char, other: Char) {
  require Class.of_char(mark).is_punctuation()
  claim Class.of_char(mark).has(other) == (other == mark)

  punctuation_is_its_sign(mark)
  if Class.of_char(mark).has(other) { punctuation_is_its_sign(other) }
}

proof fn punctuation_is_its_sign(c: Char) {
  require Class.of_char(c).is_punctuation()
  claim Int(c) == signs.bytes[kind_of(c)]
}

fn sign_of(c: Char) -> Text { Text.from_chars(Class.of_char(c).sign_list()) }

test sign_of {
  'Q'        => "A"
  'q'        => "a"
  '0'        => "9"
  ' '        => " "
  '~'        => "~"
  'É'        => "U"
  'А'        => "U"
  'ǅ'        => "U"
  'ß'        => "u"
  '語'       => "u"
  '\u{301}'  => "u"
  '٣'        => "N"
  '½'        => "N"
  '€'        => "S"
  '\t'       => "I"
  '\u{7f}'   => "I"
  '\u{a0}'   => "I"
  '\u{200b}' => "I"
  '\u{fe0f}' => "I"
}

test "a character is in the class that its sign names" (c: Char) {
  [sign] = Class.of_char(c).sign_list() else panic("a character has one kind")
  expect Class.of_sign(sign) is some(class) and class.has(c)
}

expect Class.of_sign('B') is none and Class.of_sign('Ł') is none

// The proofs take the classes as they are, so this is what ties them to README.md.
test "every ASCII character has the sign that README.md gives it" {
  for code in 0..128 {
    c = Char(u8(code))
    expected = match c {
      'A'..='Z' => "A"
      'a'..='z' => "a"
      '0'..='9' => "9"
      ' '..='~' => "{c}"
      else => "I"
    }

    expect sign_of(c) == expected
  }
}

// Writes an explanation for a person to read.

part of explaining

pub Explanation is Shown {
  fn text(self) -> Text {
    claim never panics
    claim terminates

    var line = "{@reason.name}: "
    if @mismatch is some(mismatch) {
      line.add(mismatch_text(mismatch))
    } else if @reason == :blank {
      line.add("it's empty, or has only spaces and invisible characters")
    } else {
      line.add("it isn't close to any mask")
    }

    if @repair is some(repair) { line.add("; try \"{repair}\"") }
    made_visible(line)
  }
}

fn mismatch_text(mismatch: Mismatch) -> Text {
  departure = mismatch.departure
  found = departure.found.map(char_name) else allowed_name(:end)
  allowed = departure.allowed.map(allowed_name).join(" or ")
  "found {found} at place {departure.place}, where {mismatch.mask.text()} allows {allowed}"
}

fn allowed_name(allowed: Allowed) -> Text {
  match allowed {
    :class(sign) => class_name(sign)
    :punctuation(c) | :literal(c) => char_name(c)
    :end => "the end of the value"
  }
}

table class_name(sign: Char) -> Str {
  'A'  => "a capital A-Z"
  'a'  => "a small letter a-z"
  '9'  => "a digit"
  'U'  => "a non-ASCII capital"
  'u'  => "a non-ASCII letter or mark that's no capital"
  'N'  => "a non-ASCII number"
  'S'  => "a non-ASCII symbol"
  else => "an invisible character"
}

// A character outside ASCII may look just like one that's in it, so it's given by number.
fn char_name(c: Char) -> Text {
  match c {
    ' ' => "a space (U+0020)"
    '!'..='~' => "\"{c}\""
    else => code_point(c)
  }
}

fn code_point(c: Char) -> Text { "U+{Int(c).hex(4).upper_ascii()}" }

// A mask or a repair can have any character. Every kind of line break is an invisible one.
fn made_visible(line: Str) -> Text {
  var visible = ""
  for c in line.chars {
    if Class.of_char(c).is_invisible() {
      visible.add("<{code_point(c)}>")
    } else {
      visible.push_char(c)
    }
  }

  visible
}

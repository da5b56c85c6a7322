import ./masks { Mask }

fn repair(mask: Str, value: Str) -> Text {
  Text.from_chars(recased(Mask.parse(mask).parts, value.char_list()) else return "none")
}

test repair {
  "'Inv'-9", "iNV-1"             => "Inv-1"
  "[Aa]\{2}-A", "ab-c"           => "ab-C"
  "A\{1,2}a\{1,2}", "aaa"        => "Aaa"
  "A\{0,1}a\{0,1}A\{0,1}", "aa"  => "Aa"
  "a\{0,1}A\{0,1}a\{0,1}", "AA"  => "Aa"
  "a\{0,3}A\{2}a\{0,3}", "aaaAa" => "aaAAa"
  "[Au]\{2}", "éa"               => "éA"
  "U", "é"                       => "none"
  "AA", "a"                      => "none"
  "''", "a"                      => "none"
}

type Cased = upper | lower | either
type Short = Int where 0 <= it <= 3
type Runs = List<(Cased, Short, Short)> where it.size <= 6

table class_of(cased: Cased) -> Str {
  :upper  => "A"
  :lower  => "a"
  :either => "[Aa]"
}

// Every value of this length that has just x and X, sorted.
fn all_cases(length: Int) -> List<Text> {
  if length == 0 { return [""] }
  ["X", "x"].flat_map(first => all_cases(length - 1).map(rest => "{first}{rest}"))
}

// A mask of nothing but letters can divide a value in many ways, so ties are common.
test "a repair is the nearest value that fits, and in a tie, the first" (runs: Runs) {
  set_time_limit(120s)
  text = runs.map(((cased, least, extra)) => "{class_of(cased)}\{{least},{least + extra}}").join("")
  mask = Mask.parse(text)
  for length in 0..=6 {
    values = all_cases(length)
    fitting = values.filter(value => mask.fits(value))
    for value in values {
      nearest = fitting.min_by(other => distance(value, other))
      expect repair(text, value) == (nearest else "none")
    }
  }
}

fn distance(a: Str, b: Str) -> Int { List.filled_by(a.size, at => Int(a[at] != b[at])).sum() }

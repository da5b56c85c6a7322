// Explains very long values and a very long column, and summarizes that column with many markers,
// and another whose masks have to be divided. Each would take minutes in quadratic time.

import shapes { Explanation, Mask, Options }

data CheckFailed { what: Text }

fn timed(what: Str, is_right: fn() -> Bool, limit: Duration = 10s) {
  start = Clock.monotonic()
  if not is_right() { fail CheckFailed { what: "{what}: wrong answer" } }

  took = Clock.monotonic() - start
  Console.print("{what}: {took}")
  if took >= limit { fail CheckFailed { what: "{what}: too slow" } }
}

fn explained(mask: Str, value: Str) -> Explanation {
  known = [Mask.parse(mask) catch _ { panic("the mask is valid") }]
  shapes.explain_value(known, value) else panic("the value is an outlier")
}

fn main() {
  long = "a".repeat(200_000)
  timed("a typo at the end of a long run", () => {
    found = explained(`a{1,1000000}-9`, "{long}_7")
    found.reason == :typo
      and found.mismatch?.departure == shapes.Departure {
        place: 200_001,
        found: '_',
        allowed: [:class('a'), :punctuation('-')],
      }
  })

  timed("a long run in the wrong case", () => {
    found = explained(`A{1,1000000}`, long)
    found.reason == :case and found.repair == long.upper_ascii()
  })

  timed("a repair that ties with 100,000 others", () => {
    half = long[..100_000]
    explained(`a{0,1000000}A{100000}a{0,1000000}`, long).repair == half.upper_ascii() + half
  })

  timed("a long value that 16 runs could divide in any way", () => {
    mask = `[a9]{1,1000000}a{1,1000000}`.repeat(8)
    explained(mask, "{long}??").reason == :unlike and explained(mask, "A{long}").repair == "a{long}"
  })

  timed("a long literal", () => {
    word = "ab".repeat(100_000)
    explained("'{word}'", word.upper_ascii()).repair == word
      and explained("'{word}'", word[1..]).reason == :typo
  })

  known = [Mask.parse("AA-9999")]
  codes = List.filled_by(1_000_000, at => {
    letters = "{Char(u8('A' + at % 26))}{Char(u8('A' + at / 26 % 26))}"
    "{letters}{if at % 20 == 0 { "/" } else { "-" }}{(at / 676).zero_pad(4)}"
  })

  timed("a million codes", () => {
    shapes.explain(known, codes).map(group => (group.reason, group.count)) == [(:typo, 50_000)]
  })

  markers = codes.filter(code => code.has('/'))
  timed("a million codes, of which 50,000 are markers", () => {
    summary = shapes.summarize(codes, Options { markers, max_outliers: 0 })
    summary.formats.map(format => format.count) == [950_000] and summary.outliers.size == 50_000
  }, limit: 30s)

  mixed = List.filled_by(1_000_000, at => match at % 50 {
    0 => "INV-{(at / 50).zero_pad(5)}"
    1 => "ORD-{(at / 50).zero_pad(5)}"
    2 => codes[at]
    else => "#{(at * 2654435761 % (1 << 24)).hex(6)}"
  })

  timed("a million colors, codes and words", () => {
    summary = shapes.summarize(mixed)
    summary.formats
        .filter(format => format.count == 20_000)
        .map(format => format.mask.text())
        .sorted()
        .join(" ")
      == `'INV'-9{5} 'ORD'-9{5} AA-9999`
  }, limit: 30s)
}

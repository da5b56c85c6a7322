// The helpers that the tests share. They make columns, and write out summaries and explanations.

import random
import shapes { Allowed, Entry, Explanation, Mask, Options }

pub const code = "@@-####"
pub const uuid = "%%%%%%%%-%%%%-4%%%-^%%%-%%%%%%%%%%%%"
pub const uuid_mask = "[a9]\{8}-[a9]\{4}-'4'[a9]\{3}-[a9]\{4}-[a9]\{12}"

// Draws values from a template, with a random choice for each sign.
pub fn drawn(edit rng: random.Rng, template: Str, count: Size) -> List<Text> {
  List.filled_by(count, _ => filled_in(template, (_, choices) => rng.below(choices)))
}

// Makes values from a template with no randomness. Neighboring values differ at every sign.
pub fn column(template: Str, count: Size) -> List<Text> {
  List.filled_by(count, row => {
    var left = row
    filled_in(template, (at, choices) => {
      left /= choices
      (row + left + at) % choices
    })
  })
}

// Replaces each sign in the template with one of its choices. `pick` is given the sign's position
// and how many choices it has.
fn filled_in(template: Str, pick: fn(Size, Size) -> Int) -> Text {
  var value = ""
  for at, c in template.char_list() {
    choices = choices_for(c)
    value.push_char(if choices.is_empty() { c } else { Char(choices[pick(at, choices.size)]) })
  }

  value
}

// A template's signs. Any other character stands for itself.
table choices_for(c: Char) -> Str {
  '@'  => "ABCDEFGHIJKLMNOPQRSTUVWXYZ"
  '~'  => "abcdefghijklmnopqrstuvwxyz"
  '#'  => "0123456789"
  '%'  => "0123456789abcdef"
  '^'  => "89ab"
  '*'  => "ABCDEFGHIJKLMNOPQRSTUVWXYZabcdefghijklmnopqrstuvwxyz0123456789_-"
  else => ""
}

pub fn hashes(edit rng: random.Rng, length: Size, count: Size) -> List<Text> {
  drawn(edit rng, "%".repeat(length), count)
}

// Evenly spread hashes of eight digits, which are too short to count as random ids.
pub fn short_hashes(count: Size) -> List<Text> {
  List.filled_by(count, at => (at * 2654435761 % (1 << 32)).hex(8))
}

// Colors that are evenly spread, as `i * step` is for each `i` below the count.
pub fn colors(count: Size, step: Int = 2654435761) -> List<Text> {
  List.filled_by(count, at => "#{(at * step % (1 << 24)).hex(6)}")
}

// E-mail addresses, whose words vary too much in length for any shape to be common.
pub fn addresses(edit rng: random.Rng, count: Size) -> List<Text> {
  List.filled_by(count, _ => {
    words = List.filled_by(3, _ => {
      length = 2 + rng.below(8)
      drawn(edit rng, "~".repeat(length), 1)[0]
    })

    "{words[0]}.{words[1]}@{words[2]}.com"
  })
}

pub fn copies(value: Text, count: Size) -> List<Text> { List.filled(count, value) }
pub fn blanks(count: Size) -> List<Text> { copies("", count) }

// An entry for each word, for the tests in src/.
pub fn once_each(words: Str) -> List<Entry> {
  words.words().map(value => Entry { value, count: 1 })
}

// The masks and then the outliers, each with its count.
pub fn outline(values: [Str], options: Options = Options {}) -> Text {
  summary = shapes.summarize(values, options)
  lines = summary.formats.map(format => "{format.mask} x{format.count}")
  (lines + summary.outliers.map(outlier => "<{outlier.value}> x{outlier.count}")).join(", ")
}

pub fn parsed(masks: [Str]) -> List<Mask> { masks.map(text => Mask.parse(text)) }

// Writes out an explanation's fields, as in "length #0 at 7 [9 end]".
pub fn brief(explanation: Explanation) -> Text {
  var text = "{explanation.reason.name}"
  if explanation.mismatch is some(mismatch) {
    allowed = mismatch.departure.allowed.map(brief_allowed).join(" ")
    text.add(" #{mismatch.position} at {mismatch.departure.place} [{allowed}]")
  }

  if explanation.repair is some(repair) { text.add(" try {repair}") }
  text
}

fn brief_allowed(allowed: Allowed) -> Text {
  match allowed {
    :class(c) | :punctuation(c) => "{c}"
    :literal(c) => "'{c}'"
    :end => "end"
  }
}

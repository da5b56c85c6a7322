// Helpers that draw columns at random, and describe their summaries.

import random
import shapes { Options }

pub const code = "@@-####"
pub const uuid = "%%%%%%%%-%%%%-4%%%-^%%%-%%%%%%%%%%%%"
pub const uuid_mask = "[a9]\{8}-[a9]\{4}-'4'[a9]\{3}-[a9]\{4}-[a9]\{12}"

// Draws values from a template, with a random choice for each sign in `choices_for`.
pub fn drawn(edit rng: random.Rng, template: Str, count: Size) -> List<Text> {
  List.filled_by(count, _ => {
    var value = ""
    for c in template.chars {
      choices = choices_for(c)
      value.push_char(if choices.is_empty() { c } else { Char(choices[rng.below(choices.size)]) })
    }

    value
  })
}

table choices_for(c: Char) -> Str {
  '@'  => "ABCDEFGHIJKLMNOPQRSTUVWXYZ"
  '~'  => "abcdefghijklmnopqrstuvwxyz"
  '#'  => "0123456789"
  '%'  => "0123456789abcdef"
  '^'  => "89ab"
  '*'  => "ABCDEFGHIJKLMNOPQRSTUVWXYZabcdefghijklmnopqrstuvwxyz0123456789_-"
  else => ""
}

pub fn hashes(edit rng: random.Rng, length: Size, count: Size) -> List<Text> {
  drawn(edit rng, "%".repeat(length), count)
}

// Colors that are evenly spread, as `i * step` is for each `i` below the count.
pub fn colors(count: Size, step: Int = 2654435761) -> List<Text> {
  List.filled_by(count, at => "#{(at * step % (1 << 24)).hex(6)}")
}

// E-mail addresses, whose words vary too much in length for any shape to be common.
pub fn addresses(edit rng: random.Rng, count: Size) -> List<Text> {
  List.filled_by(count, _ => {
    words = List.filled_by(3, _ => {
      length = 2 + rng.below(8)
      drawn(edit rng, "~".repeat(length), 1)[0]
    })

    "{words[0]}.{words[1]}@{words[2]}.com"
  })
}

pub fn blanks(count: Size) -> List<Text> { List.filled(count, "") }

pub fn outline(values: [Str], options: Options = Options {}) -> Text {
  summary = shapes.summarize(values, options)
  lines = summary.formats.map(format => "{format.mask} x{format.count}")
  (lines + summary.outliers.map(outlier => "not {outlier.value}")).join(", ")
}

// The masks and then the outliers, each with its count.
pub fn counts(values: [Str], options: Options = Options {}) -> Text {
  summary = shapes.summarize(values, options)
  lines = summary.formats.map(format => "{format.mask} x{format.count}")
  (lines + summary.outliers.map(outlier => "<{outlier.value}> x{outlier.count}")).join(", ")
}

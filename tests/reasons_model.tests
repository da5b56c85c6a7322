// Compares explanations with a slow model, which tries everything that README.md's words allow.

import random
import shapes { Allowed, Departure, Mask }

// With so few characters, a drawn value is often close to a mask in several ways. Each sign that a
// mask can have allows at least one of them.
const alphabet = "xyXY1- \t"

// `signs` is a class's signs, or a literal's one character.
data Run { signs: Text, is_literal: Bool, min: Int, max: Int }

const class_signs: List<Text> = ["A", "A", "a", "a", "Aa", "9", "a9", "-", "A-", " ", "I"]

fn random_runs(edit rng: random.Rng) -> List<Run> {
  var runs = List<Run>()
  for _ in 0..rng.below(6) {
    is_literal = rng.below(4) == 0
    signs = if is_literal { "{Char("xX1"[rng.below(3)])}" } else { class_signs[rng.below(11)] }
    least = rng.below(3)
    run = Run { signs, is_literal, min: least, max: max(1, least + rng.below(3)) }

    // Neighbors that are alike would be one run.
    if runs.last()?.signs != signs { runs.push(run) }
  }

  runs
}

fn mask_from(runs: [Run]) -> Mask {
  Mask.parse(
    runs
      .map(run => {
        symbol = if run.is_literal { "'{run.signs}'" } else { "[{run.signs}]" }
        "{symbol}\{{run.min},{run.max}}"
      })
      .join("")
  )
}

table sign_of(c: Char) -> Char {
  'A'..='Z' => 'A'
  'a'..='z' => 'a'
  '0'..='9' => '9'
  '\t'      => 'I'
  else      => c
}

fn Run.allows(self, c: Char) -> Bool {
  @signs.chars.has(if @is_literal { c } else { sign_of(c) })
}

// What's left of the runs once the first has taken a character.
fn after_one(runs: [Run]) -> List<Run> {
  var rest = runs.list()
  rest[0].min = max(0, rest[0].min - 1)
  rest[0].max -= 1
  rest
}

// Each way that the runs can take all the characters, given as the runs that are then left.
fn leftovers(runs: [Run], chars: [Char]) -> List<List<Run>> {
  if chars.is_empty() { return [runs.list()] }
  run = runs.first() else return []
  var found = List<List<Run>>()
  if run.max > 0 and run.allows(chars[0]) { found.append(leftovers(after_one(runs), chars[1..])) }
  if run.min == 0 { found.append(leftovers(runs[1..], chars)) }
  found
}

fn fits(runs: [Run], chars: [Char]) -> Bool {
  leftovers(runs, chars).any(left => left.all(run => run.min == 0))
}

fn departure_by_model(runs: [Run], chars: [Char]) -> Departure {
  var matched = 0
  while matched < chars.size and not leftovers(runs, chars[..matched + 1]).is_empty() {
    matched += 1
  }

  next = leftovers(runs, chars[..matched]).flat_map(left => {
    optional = left.find_where(run => run.min > 0) else left.size
    left.first_items(optional + 1).filter(run => run.max > 0)
  })

  is_next = next.flat_map(run => run.signs.chars.map(sign => (sign, run.is_literal)))
  var allowed = List<Allowed>()
  for sign in "Aa9I".chars {
    if is_next.has((sign, false)) { allowed.push(:class(sign)) }
  }

  for sign in " -".chars {
    if is_next.has((sign, false)) { allowed.push(:punctuation(sign)) }
  }

  for c in "1Xx".chars {
    if is_next.has((c, true)) { allowed.push(:literal(c)) }
  }

  if fits(runs, chars[..matched]) { allowed.push(:end) }
  Departure { place: matched + 1, found: chars.get(matched), allowed }
}

fn with_any_lengths(runs: [Run]) -> List<Run> {
  runs.map(run => {
    is_word = not run.is_literal and run.signs.chars.any(sign => "Aa9".chars.has(sign))
    if is_word { Run { ..run, min: Int(run.min > 0), max: 1000 } } else { run }
  })
}

fn with_one_edit(chars: [Char]) -> List<List<Char>> {
  var edits = List<List<Char>>()
  for at in 0..=chars.size {
    before = chars[..at].list()
    for c in alphabet.chars {
      edits.push(before + [c] + chars[at..].list())
      if at < chars.size { edits.push(before + [c] + chars[at + 1..].list()) }
    }

    if at < chars.size { edits.push(before + chars[at + 1..].list()) }
    if at + 1 < chars.size {
      edits.push(before + [chars[at + 1], chars[at]] + chars[at + 2..].list())
    }
  }

  edits
}

fn trimmed(value: Str) -> List<Char> { value.trim_chars(ascii_set(" \t")).char_list() }

// Of the ways to change letters' case so that they fit, the one with the fewest changes that sorts
// first. It drops a beginning as soon as nothing that fits could start with it.
fn repair_by_model(runs: [Run], chars: [Char]) -> Text? {
  var tries: List<(Int, List<Char>)> = [(0, [])]
  for c in chars {
    tries = tries
      .flat_map(((changes, start)) => {
        Set.of([c.upper_ascii(), c.lower_ascii()])
          .map(each => (changes + Int(each != c), start + [each]))
      })
      .filter(((_, start)) => not leftovers(runs, start).is_empty())
  }

  (_, best) = try tries.filter(((_, whole)) => fits(runs, whole)).min()
  Text.from_chars(best)
}

fn holds(reason: shapes.Reason, runs: [Run], value: Str) -> Bool {
  match reason {
    :padded => fits(runs, trimmed(value))
    :case => repair_by_model(runs, trimmed(value)) is not none
    :length => fits(with_any_lengths(runs), value.char_list())
    :typo => with_one_edit(value.char_list()).any(edited => fits(runs, edited))
    :blank | :unlike => false
  }
}

fn explained_by_model(masks: [List<Run>], value: Str) -> shapes.Explanation? {
  if masks.any(runs => fits(runs, value.char_list())) { return none }
  if trimmed(value).is_empty() { return shapes.Explanation { reason: :blank } }

  for reason in [shapes.Reason.padded, :case, :length, :typo] {
    var mismatches = List<shapes.Mismatch>()
    for position, runs in masks {
      if not holds(reason, runs, value) { continue }
      departure = departure_by_model(runs, value.char_list())
      mismatches.push(shapes.Mismatch { position, mask: Frozen.of(mask_from(runs)), departure })
    }

    mismatch = mismatches.min_by(each => (-each.departure.place, each.position)) else continue
    has_repair = reason is :padded | :case
    repair = if has_repair {
      repair_by_model(masks[mismatch.position], trimmed(value))
    } else {
      none
    }

    return shapes.Explanation { reason, mismatch, repair }
  }

  shapes.Explanation { reason: :unlike }
}

// A value that fits the runs, after up to three slips.
fn near_value(edit rng: random.Rng, runs: [Run]) -> Text {
  var chars = List<Char>()
  for run in runs {
    choices = alphabet.chars.filter(c => run.allows(c))
    for _ in 0..run.min + rng.below(run.max - run.min + 1) {
      chars.push(choices[rng.below(choices.size)])
    }
  }

  for _ in 0..rng.below(4) {
    at = rng.below(chars.size + 1)
    c = Char(alphabet[rng.below(alphabet.size)])
    match rng.below(5) {
      0 if at < chars.size => _ = chars.remove(at)
      1 if at < chars.size => chars[at] = c
      2 if at + 1 < chars.size => chars.swap(at, at + 1)
      3 => chars = chars.map(each => [each.lower_ascii(), each.upper_ascii()][rng.below(2)])
      else => chars.insert(at, c)
    }
  }

  Text.from_chars(chars)
}

test "explanations agree with the model" (seed: u32) {
  set_time_limit(120s)
  var rng = random.new(seed)
  masks = List.filled_by(1 + rng.below(3), _ => random_runs(edit rng))
  known = masks.map(runs => mask_from(runs))
  for runs in masks.repeat(10) {
    value = near_value(edit rng, runs)
    expect (value, shapes.explain_value(known, value)) == (value, explained_by_model(masks, value))
  }
}

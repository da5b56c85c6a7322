// Tells whether the values under a mask are of two formats, or are one format that varies.
//
// That takes a guess, and the rule is that some of the values are a format of their own if they
// wouldn't fit the mask once it was narrowed to the others.

import ./classes { Kind }
import ./counting { Entry, are_countable, all_fit, total, total_count }
import ./grouping { Likeness, key_of, piles_of, same_separators, total_in }
import ./masks { Mask, Part, fits_chars }
import ./options { Limits }
import ./strays { without_strays }
import ./tightening { narrowed }

// What the values of one format can have in common.
const likenesses: List<Likeness> = [:field_lengths, :exact_shape, same_separators]

spec fn are_some_of(chosen: [Entry], values: [Entry]) -> Bool {
  total(chosen) <= total(values) and every entry in chosen { values.has(entry) }
}

// The values of a common format that stands apart, and the other values, if they're common too.
// Any strays are in neither.
pub fn two_formats(mask: Mask, values: [Entry], limits: Limits) -> (List<Entry>, List<Entry>)? {
  proved require are_countable(values), all_fit(values, mask.parts)
  claim if result is some((first, second)) {
    are_some_of(first, values) and are_some_of(second, values)
  }

  shapes = one_of_each_shape(values)
  if are_one_kind_of_id(shapes, limits) { return none }

  samples = without_strays(shapes, limits)
  for likeness in likenesses {
    key = key_apart(likeness, mask, samples, limits) else continue
    return by_key(without_strays(values, limits), likeness, key)
  }

  none
}

// A value of each shape, with the count of all that have it.
pub fn one_of_each_shape(values: [Entry]) -> List<Entry> {
  proved require are_countable(values)
  claim total(result) == total(values)
  claim every shape in result {
    any entry in values { entry.value == shape.value }
  }

  piles = piles_of(values, :exact_shape)
  var shapes = List<Entry>()
  for at, pile in piles {
    invariant total(shapes) == total_in(piles[..at])
    invariant every shape in shapes {
      any entry in values { entry.value == shape.value }
    }

    prove 0 <= total(pile) <= total_in(piles)
    shapes.push(Entry { value: pile[0].value, count: total_count(pile) })
  }

  shapes
}

// Whether no shape is common, and all have the same lengths of fields. No pile could stand apart
// then, and with a shape for each value, it's slow to find that out.
fn are_one_kind_of_id(shapes: [Entry], limits: Limits) -> Bool {
  first = shapes.first() else return false
  lengths = key_of(first.value, :field_lengths)
  shapes.all(
    shape => limits.is_rare(shape.count) and key_of(shape.value, :field_lengths) == lengths
  )
}

// The key of the commonest pile that stands apart from the others.
fn key_apart(likeness: Likeness, mask: Mask, samples: [Entry], limits: Limits) -> List<Kind>? {
  proved require are_countable(samples), all_fit(samples, mask.parts)

  // Each try looks at all the samples, so the 1% keeps it to 100 tries, whatever `min_count` is.
  all = total_count(samples)
  least = max(limits.min_count, all.ceil_div(100))
  var common = List<(Size, List<Kind>)>()
  for pile in piles_of(samples, likeness) {
    count = total_count(pile)
    if least <= count <= all - limits.min_count {
      common.push((count, key_of(pile[0].value, likeness)))
    }
  }

  for (_, key) in common.sorted_by(((count, _)) => -count) {
    (pile, others) = by_key(samples, likeness, key)

    // Narrowing can't divide a run such as [A9]{4} or [9-]{7,10}, so it misses some plain cases.
    is_plain =
      samples.size == 2 or (likeness != same_separators and has_own_separators(pile, others))
    if is_plain or stand_apart(pile, others, mask) { return key }
  }

  none
}

// The values that have this key, and the others.
fn by_key(values: [Entry], likeness: Likeness, key: [Kind]) -> (List<Entry>, List<Entry>) {
  claim are_some_of(result.0, values) and are_some_of(result.1, values)

  (
    values.filter(entry => key_of(entry.value, likeness) == key),
    values.filter(entry => key_of(entry.value, likeness) != key),
  )
}

// Whether none of the others has the separators of this pile's values.
fn has_own_separators(pile: [Entry], others: [Entry]) -> Bool {
  first = pile.first() else return false
  own = key_of(first.value, same_separators)
  not others.any(other => key_of(other.value, same_separators) == own)
}

// Whether none of the values fits the mask once it's narrowed to the others.
pub fn stand_apart(values: [Entry], others: [Entry], mask: Mask) -> Bool {
  proved require all_fit(others, mask.parts)

  if others.is_empty() { return false }
  parts = narrowed(mask, others).parts.map(with_next_lengths)
  not values.any(entry => fits_chars(parts, entry.value.char_list()))
}

// A run that allows three or more lengths also gets the next at each end, so that the shortest and
// longest names aren't taken for formats.
fn with_next_lengths(part: Part) -> Part {
  if part.max - part.min < 2 { return part }
  Part { ..part, min: max(part.min - 1, 0), max: part.max.plus_capped(1) }
}

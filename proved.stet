// Laws about several calls. This file is only here for its proofs, and users can't import it.

import ./shapes { Mask, Options, apply, explain, summarize }
import ./src/reporting { differ_only_in_rows, groups_of }

// The order of the values never changes a summary.
pub fn summaries_agree(a: [Str], b: [Str], options: Options) -> Bool {
  claim if is_permutation(a, b) { result }

  prove if is_permutation(a, b) { a.sorted() == b.sorted() }
  prove if is_permutation(a, b) {
    a.count(value => not value.is_empty()) == b.count(value => not value.is_empty())
  }

  summarize(a, options) == summarize(b, options)
}

// Nor does it change what applying masks gives.
pub fn applications_agree(known: [Mask], a: [Str], b: [Str]) -> Bool {
  claim if is_permutation(a, b) { result }

  prove if is_permutation(a, b) { a.sorted() == b.sorted() }
  apply(known, a) == apply(known, b)
}

// It only changes the rows in a column's explanations.
pub proof fn explanations_agree(known: [Mask], a: [Str], b: [Str]) {
  require is_permutation(a, b)
  claim differ_only_in_rows(explain(known, a), explain(known, b))

  prove a.sorted() == b.sorted()
  prove apply(known, a).outliers == apply(known, b).outliers

  groups = groups_of(known, apply(known, a).outliers)
  prove differ_only_in_rows(explain(known, a), groups)
  prove differ_only_in_rows(explain(known, b), groups)
}

// Applying a summary's masks to its own column gives the same summary.
pub fn reapplying_agrees(values: [Str], options: Options) -> Bool {
  claim result

  summary = summarize(values, options)
  apply(summary.masks(), values) == summary
}

// A mask that's saved as text reads back as the same mask.
pub fn reading_back_agrees(mask: Mask) -> Bool {
  claim succeeds and result

  Mask.parse(mask.text()) == mask
}

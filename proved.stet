// Laws about several calls. This file is only here for its proofs, and users can't import it.

import ./shapes { Mask, Options, apply, explain, summarize }
import ./src/counting
import ./src/learning { learn_masks }
import ./src/markers { masks_without_markers }
import ./src/options { Limits }
import ./src/reporting { differ_only_in_rows, groups_of }

// The order of the values never changes a summary.
pub fn summaries_agree(a: [Str], b: [Str], options: Options) -> Bool {
  claim if is_permutation(a, b) { result }

  prove if is_permutation(a, b) { a.sorted() == b.sorted() }
  prove if is_permutation(a, b) { counting.entries_of(a) == counting.entries_of(b) }
  summarize(a, options) == summarize(b, options)
}

// Nor does it change what applying masks gives.
pub fn applications_agree(known: [Mask], a: [Str], b: [Str]) -> Bool {
  claim if is_permutation(a, b) { result }

  prove if is_permutation(a, b) { a.sorted() == b.sorted() }
  apply(known, a) == apply(known, b)
}

// It only changes the rows in a column's explanations.
pub proof fn explanations_agree(known: [Mask], a: [Str], b: [Str]) {
  require is_permutation(a, b)
  claim differ_only_in_rows(explain(known, a), explain(known, b))

  prove a.sorted() == b.sorted()
  prove apply(known, a).outliers == apply(known, b).outliers

  groups = groups_of(known, apply(known, a).outliers)
  prove differ_only_in_rows(explain(known, a), groups)
  prove differ_only_in_rows(explain(known, b), groups)
}

// Applying a summary's masks to its own column gives the same summary.
pub fn reapplying_agrees(values: [Str], options: Options) -> Bool {
  claim result

  summary = summarize(values, options)
  apply(summary.masks(), values) == summary
}

// Markers that aren't in the column change nothing.
pub proof fn absent_markers_agree(values: [Str], options: Options) {
  require every value in values { not options.markers.has(value) }
  claim summarize(values, options) == summarize(values, Options { ..options, markers: [] })

  entries = counting.entries_of(values)
  counting.have_the_same_values(entries, values)

  // This spares the prover a long search.
  prove every entry in entries { not options.markers.has(entry.value) }
}

// It only matters which values are markers, and not their order or their repeats.
pub proof fn marker_lists_agree(values: [Str], options: Options, markers: List<Text>) {
  require every marker in markers { options.markers.has(marker) }
  require every marker in options.markers { markers.has(marker) }
  claim summarize(values, options) == summarize(values, Options { ..options, markers })

  entries = counting.entries_of(values)
  filter_same(
    entries,
    entry => not options.markers.has(entry.value),
    entry => not markers.has(entry.value),
  )

  prove if masks_without_markers(entries, options) returns found
      and masks_without_markers(entries, Options { ..options, markers }) returns other {
    found == other
  }
}

// Whatever the limits, a column is counted under the masks that it would get without its markers.
pub fn markers_shape_no_masks(values: [Str], options: Options) -> Bool {
  claim result

  others = values.filter(value => not options.markers.has(value))
  known = summarize(others, Options { ..options, markers: [] }).masks()
  wanted = apply(known, values)
  summary = summarize(values, options)

  proof {
    entries = counting.entries_of(values)
    kept = counting.entries_of(others)
    counting.filtering_agrees(entries, kept, values, value => not options.markers.has(value))

    limits = Limits.new(options, counting.filled_count(kept))
    plain = Options { ..options, markers: [] }
    prove if masks_without_markers(kept, plain) returns found { known == found }
    prove if learn_masks(kept, limits) returns found { known == found }
    prove limits == Limits.new(plain, counting.filled_count(kept))
    prove if masks_without_markers(entries, options) returns found { known == found }

    // These spare the prover a long search.
    prove summary == counting.count_under(known, entries)
    prove wanted == counting.count_under(known, entries)
  }

  summary == wanted
}

// A mask that's saved as text reads back as the same mask.
pub fn reading_back_agrees(mask: Mask) -> Bool {
  claim succeeds and result

  Mask.parse(mask.text()) == mask
}

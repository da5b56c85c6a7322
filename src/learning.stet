// Works out a column's masks.

part id_masks, spare_masks

import ./bucketing {
  Bucket, add_buckets, are_allowed, are_shared_out, left_out, masks_for, total_held,
}
import ./chance_patterns { drop_chance_patterns }
import ./counting {
  Entry, Summary, all_fit, are_countable, are_supported, by_fit, count_under, filled_count,
  first_fit, has_enough_distinct, missed_by, total, total_count,
}
import ./dividing { one_of_each_shape, stand_apart, two_formats }
import ./grouping { piles_of, starting_shapes }
import ./ids { find_id_length, has_length, id_shape }
import ./layouts { common_layouts, layout_of }
import ./masks { Mask, has_fixed_literals, is_fixed_width, is_one_shape }
import ./merging { merge_closest }
import ./options { Limits, Options, Positive }
import ./ordering { sort_commonest_first }
import ./picking { buckets_for, tightened }
import ./strays { without_strays }

pub fn learn_masks(entries: [Entry], allowed: Limits) -> List<Mask> {
  proved require are_countable(entries)
  claim result.size <= allowed.max_masks
  claim are_supported(result, entries, allowed.min_distinct)
  claim missed_by(result, entries) <= allowed.max_outliers

  length = find_id_length(entries)
  var buckets = main_buckets(entries, length, allowed)
  if needs_recount(buckets, entries, allowed) {
    buckets = recounted(buckets, entries, length, allowed)
  }

  if buckets.size < allowed.max_masks {
    by_format = separate_formats(edit buckets, entries, length, allowed)
    by_word = separate_words(edit buckets, entries, length, allowed)
    if by_format or by_word { buckets = recounted(buckets, entries, length, allowed) }
  }

  masks_for(buckets, proof_only(entries), proof_only(allowed))
}

fn main_buckets(entries: [Entry], id_length: Size?, limits: Limits) -> List<Bucket> {
  proved require are_countable(entries)
  proved require if id_length is some(length) {
    any entry in entries { has_length(entry, length) }
  }

  claim are_allowed(result, entries, limits)

  length = id_length else return merged_buckets(entries, limits)
  buckets_with_ids(entries, length, limits)
}

fn merged_buckets(entries: [Entry], allowed: Limits, ids: [Entry] = []) -> List<Bucket> {
  proved require total(entries) + total(ids) <= Size.max_items()
  claim are_allowed(result, entries, allowed)

  var limits = allowed
  starting = starting_shapes(entries, edit limits, ids)
  shapes = merge_closest(starting, edit limits)

  var buckets = buckets_for(shapes, edit limits)
  drop_chance_patterns(edit buckets, proof_only(limits.min_distinct))
  sort_commonest_first(edit buckets, proof_only(limits.min_distinct))
  buckets
}

// Whether the values that are in no bucket could affect how the spare masks are used, or could put
// the buckets out of order if some of them fit a mask. Most columns leave out too few, and this
// spares them from being matched against their masks twice.
fn needs_recount(buckets: [Bucket], entries: [Entry], limits: Limits) -> Bool {
  proved require are_countable(entries), total_held(buckets) <= total(entries)

  count = left_out(buckets, entries)
  if count == 0 { return false }
  if buckets.size < limits.max_masks and not limits.is_rare(count) { return true }

  for at in 1..buckets.size {
    if buckets[at].count() + count > buckets[at - 1].count() { return true }
  }

  false
}

// Buckets with all the values that the summary will count, including any that were set aside and
// fit anyway. They're sorted by those counts.
fn recounted(before: [Bucket], entries: [Entry], id_length: Size?, limits: Limits) -> List<Bucket> {
  proved require are_countable(entries), are_allowed(before, entries, limits)
  claim are_allowed(result, entries, limits)

  spec min_distinct = limits.min_distinct
  found = masks_for(before, proof_only(entries), proof_only(limits))
  var buckets = List<Bucket>(), outliers = entries.list()
  add_buckets(
    edit buckets,
    found,
    edit outliers,
    proof_only(entries),
    proof_only(min_distinct),
    before,
  )
  add_second_formats(edit buckets, outliers, proof_only(entries), id_length, limits)
  sort_commonest_first(edit buckets, proof_only(min_distinct))
  buckets
}

// Gives the spare masks to the formats among the outliers.
fn add_second_formats(
  edit buckets: List<Bucket>,
  take outliers: List<Entry>,
  entries: ProofOnly<[Entry]>,
  id_length: Size?,
  limits: Limits,
) {
  proved require are_countable(entries), buckets.size <= limits.max_masks
  proved require are_shared_out(buckets, outliers, entries, limits.min_distinct)
  proved require total(outliers) <= limits.max_outliers
  claim are_allowed(buckets, entries, limits)

  spec min_distinct = limits.min_distinct
  layouts = common_layouts(outliers, id_length, limits)
  if layouts.is_empty() or buckets.size == limits.max_masks { return }

  var counted = layouts_in(buckets)
  for layout in layouts {
    invariant are_shared_out(buckets, outliers, entries, min_distinct)
    invariant total(outliers) <= total(old outliers) <= total(entries)

    if buckets.size == limits.max_masks { break }

    // Outliers with a counted value's layout are more likely to be mistakes in that format.
    if counted.has(layout) { continue }

    (alone, learned) = mask_alone(layout, outliers, limits.min_distinct)
    add_buckets(edit buckets, alone, edit outliers, entries, proof_only(min_distinct), learned)
    counted.add_all(layouts_in(buckets.last_items(alone.size)))
  }
}

fn layouts_in(buckets: [Bucket]) -> Set<Text> {
  var layouts = Set<Text>()
  for bucket in buckets {
    for member in bucket.members { layouts.add(layout_of(member.value)) }
  }

  layouts
}

// The one mask that the outliers of this layout would get as a column by themselves, and its
// bucket.
fn mask_alone(
  layout: Str,
  outliers: [Entry],
  min_distinct: Positive,
) -> (List<Mask>, List<Bucket>) {
  proved require are_countable(outliers)
  claim result.0.size <= 1 and are_supported(result.0, outliers, min_distinct)

  column = outliers.filter(entry => layout_of(entry.value) == layout)
  limits = Limits.new(Options { max_masks: 1, min_distinct }, filled_count(column))
  buckets = main_buckets(column, find_id_length(column), limits)
  found = masks_for(buckets, proof_only(column), proof_only(limits))
  (found, buckets)
}

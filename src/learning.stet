// Works out a column's masks, by the four steps in README.md's "How it works".

part id_masks, spare_masks

import ./bucketing {
  Bucket, add_buckets, are_allowed, are_shared_out, buckets_are_counted, left_out, masks_in,
  recount, total_held,
}
import ./chance_patterns { drop_chance_patterns, is_shared_chance_pattern, owners_among }
import ./counting {
  Entry, Summary, all_fit, are_countable, are_supported, by_fit, count_under, filled_count,
  first_fit, has_enough_distinct, missed_by, total, total_count,
}
import ./dividing { stand_apart, two_formats }
import ./grouping { starting_shapes }
import ./ids { find_id_length, has_length, id_shape }
import ./layouts { common_layouts, layout_of }
import ./masks { Mask, fits_one_exact_shape, has_fixed_literals }
import ./merging { merge_closest }
import ./options { Limits, Options, Positive }
import ./ordering { sort_commonest_first }
import ./picking { buckets_for, tightened }
import ./strays { without_strays }

pub fn learn_masks(entries: [Entry], limits: Limits) -> List<Mask> {
  proved require are_countable(entries)
  claim result.size <= limits.max_masks
  claim are_supported(result, entries, limits.min_distinct)
  claim missed_by(result, entries) <= limits.max_outliers

  // Steps 1 to 3: the values become shapes, which are merged, and then narrowed into masks.
  id_length = find_id_length(entries)
  var buckets = main_buckets(entries, id_length, limits)

  // Step 4: spare masks go to second formats, to formats that share a mask, and to words.
  use_spare_masks(edit buckets, entries, id_length, limits)

  proof buckets_are_counted(buckets, entries, limits.min_distinct)
  buckets.map(bucket => bucket.mask)
}

// Steps 1 to 3. Random ids go straight to one shape, and only the values beside them are merged.
fn main_buckets(entries: [Entry], id_length: Size?, limits: Limits) -> List<Bucket> {
  proved require are_countable(entries)
  proved require if id_length is some(length) {
    any entry in entries { has_length(entry, length) }
  }

  claim are_allowed(result, entries, limits)

  length = id_length else return merged_buckets(entries, limits)
  buckets_with_ids(entries, length, limits)
}

// `ids` are the rest of the column, if it has random ids, and get no bucket here.
fn merged_buckets(entries: [Entry], allowed: Limits, ids: [Entry] = []) -> List<Bucket> {
  proved require total(entries) + total(ids) <= Size.max_items()
  claim are_allowed(result, entries, allowed)

  var limits = allowed

  // Step 1: each value becomes a shape.
  starting = starting_shapes(entries, edit limits, ids)

  // Step 2: the closest shapes are merged, and rare ones are set aside.
  shapes = merge_closest(starting, edit limits)

  // Step 3: each mask is narrowed to its own values, and keeps their shared text and common words.
  var buckets = buckets_for(shapes, edit limits)
  drop_chance_patterns(edit buckets, proof_only(limits.min_distinct))
  sort_commonest_first(edit buckets, proof_only(limits.min_distinct))
  buckets
}

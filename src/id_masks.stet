// Gives a column's random ids their one mask, and leaves its other values to be merged as usual.

part of learning

fn buckets_with_ids(entries: [Entry], length: Size, limits: Limits) -> List<Bucket> {
  proved require are_countable(entries), any entry in entries { has_length(entry, length) }
  claim are_allowed(result, entries, limits)

  ids = entries.filter(entry => has_length(entry, length))
  if limits.max_masks > 1 { return buckets_beside_ids(entries, ids, length, limits) }

  // With no mask for the other lengths, they have to be listed, even if they're common.
  listed = total_count(entries) - total_count(ids)
  if listed > limits.max_outliers { return merged_buckets(entries, limits) }
  id_buckets(ids, length, Limits { ..limits, max_outliers: limits.max_outliers - listed })
}

fn id_buckets(ids: [Entry], length: Size, allowed: Limits) -> List<Bucket> {
  proved require are_countable(ids), ids.size > 0, every id in ids { has_length(id, length) }
  claim are_allowed(result, ids, allowed)

  var limits = allowed
  shape = id_shape(ids, length, edit limits)
  buckets_for([shape], edit limits)
}

// The ids get the first mask, and the values of other lengths share the rest.
fn buckets_beside_ids(
  entries: [Entry],
  ids: [Entry],
  length: Size,
  limits: Limits,
) -> List<Bucket> {
  proved require are_countable(entries), limits.max_masks > 1
  proved require ids.size > 0, ids == entries.filter(entry => has_length(entry, length))
  claim are_allowed(result, entries, limits)

  spec min_distinct = limits.min_distinct
  var buckets = List<Bucket>(), unclaimed = entries.list()

  first = id_buckets(ids, length, Limits { ..limits, max_masks: 1 })
  proof buckets_are_counted(first, ids, min_distinct)
  add_buckets(edit buckets, first, edit unclaimed, proof_only(entries), proof_only(min_distinct))

  others = unclaimed.filter(entry => not has_length(entry, length))
  proof rare_ids_are_missed(masks_in(first), entries, length)
  prove 0 <= total(others) <= total(unclaimed) <= total(entries)
  rare_ids = total_count(unclaimed) - total_count(others)
  left = Limits {
    ..limits,
    max_masks: limits.max_masks - 1,
    max_outliers: limits.max_outliers - rare_ids,
  }

  rest = merged_buckets(others, left, ids)
  proof {
    buckets_are_counted(rest, others, min_distinct)
    among_more(masks_in(rest), unclaimed, entry => not has_length(entry, length), min_distinct)
  }

  add_buckets(edit buckets, rest, edit unclaimed, proof_only(entries), proof_only(min_distinct))

  prove 0 <= total(unclaimed) <= limits.max_outliers
  prove are_allowed(buckets, entries, limits)
  sort_commonest_first(edit buckets, proof_only(min_distinct))
  buckets
}

// Masks that were learned from some of the entries take as many from all of them, and at worst miss
// all the others.
proof fn among_more(found: [Mask], entries: [Entry], test: fn(Entry) -> Bool, min_distinct: Int) {
  spec chosen = entries.filter(test)

  require are_supported(found, chosen, min_distinct)

  claim are_supported(found, entries, min_distinct)
  claim missed_by(found, entries) <= missed_by(found, chosen) + total(entries) - total(chosen)
}

// The entries that the ids' mask leaves are the ids that it misses, and some of other lengths.
proof fn rare_ids_are_missed(found: [Mask], entries: [Entry], length: Size) {
  spec ids = entries.filter(entry => has_length(entry, length))
  spec unclaimed = entries.filter(entry => first_fit(found, entry.value) is none)
  spec others = unclaimed.filter(entry => not has_length(entry, length))
  claim total(unclaimed) - total(others) == missed_by(found, ids)
  claim total(others) + total(ids) <= total(entries)

  if entries.size > 0 {
    rare_ids_are_missed(found, entries[..entries.size - 1], length)
  }
}

// Uses the masks that are left once all the others are known: for second formats, then for formats
// that share a mask, and then for words.
//
// Merging stops at `max_masks` shapes, but some of those are dropped later, such as the patterns
// that hashes have by chance. So formats may have been merged, and words refused their masks, for
// want of room that's there after all.

part of learning

// Leaves the buckets in their final order, even if there was no mask to spare.
fn use_spare_masks(edit buckets: List<Bucket>, entries: [Entry], id_length: Size?, limits: Limits) {
  proved require are_countable(entries), are_allowed(buckets, entries, limits)
  claim are_allowed(buckets, entries, limits)

  if needs_recount(buckets, entries, limits) {
    outliers = recount(edit buckets, entries, proof_only(limits))
    add_second_formats(edit buckets, outliers, proof_only(entries), id_length, limits)
    sort_commonest_first(edit buckets, proof_only(limits.min_distinct))
  }

  if buckets.size == limits.max_masks { return }
  by_format = separate_formats(edit buckets, entries, id_length, limits)
  by_word = separate_words(edit buckets, entries, id_length, limits)

  // Those can change the counts, list more values and free a mask, so the first part is done again.
  if by_format or by_word {
    outliers = recount(edit buckets, entries, proof_only(limits))
    add_second_formats(edit buckets, outliers, proof_only(entries), id_length, limits)
    sort_commonest_first(edit buckets, proof_only(limits.min_distinct))
  }
}

// Whether the values that are in no bucket could affect how the spare masks are used, or could put
// the buckets out of order if some of them fit a mask. Most columns leave out too few, and this
// spares them from being matched against their masks twice.
fn needs_recount(buckets: [Bucket], entries: [Entry], limits: Limits) -> Bool {
  proved require are_countable(entries), total_held(buckets) <= total(entries)

  count = left_out(buckets, entries)
  if count == 0 { return false }
  if buckets.size < limits.max_masks and not limits.is_rare(count) { return true }

  for at in 1..buckets.size {
    if buckets[at].count() + count > buckets[at - 1].count() { return true }
  }

  false
}

// Gives the spare masks to the formats among the outliers.
fn add_second_formats(
  edit buckets: List<Bucket>,
  take outliers: List<Entry>,
  entries: ProofOnly<[Entry]>,
  id_length: Size?,
  limits: Limits,
) {
  proved require are_countable(entries), buckets.size <= limits.max_masks
  proved require are_shared_out(buckets, outliers, entries, limits.min_distinct)
  proved require total(outliers) <= limits.max_outliers
  claim are_allowed(buckets, entries, limits)

  spec min_distinct = limits.min_distinct
  layouts = common_layouts(outliers, id_length, limits)
  if layouts.is_empty() or buckets.size == limits.max_masks { return }

  var counted = layouts_in(buckets)
  for layout in layouts {
    invariant are_shared_out(buckets, outliers, entries, min_distinct)
    invariant total(outliers) <= total(old outliers) <= total(entries)

    if buckets.size == limits.max_masks { break }

    // Outliers with a counted value's layout are more likely to be mistakes in that format.
    if counted.has(layout) { continue }

    alone = bucket_alone(layout, outliers, limits.min_distinct)
    add_buckets(edit buckets, alone, edit outliers, entries, proof_only(min_distinct))
    counted.add_all(layouts_in(buckets.last_items(alone.size)))
  }
}

fn layouts_in(buckets: [Bucket]) -> Set<Text> {
  var layouts = Set<Text>()
  for bucket in buckets {
    for member in bucket.members { layouts.add(layout_of(member.value)) }
  }

  layouts
}

// The bucket that the outliers of this layout would get as a column by themselves, with one mask.
fn bucket_alone(layout: Str, outliers: [Entry], min_distinct: Positive) -> List<Bucket> {
  proved require are_countable(outliers)
  claim result.size <= 1 and are_supported(masks_in(result), outliers, min_distinct)

  column = outliers.filter(entry => layout_of(entry.value) == layout)
  limits = Limits.new(Options { max_masks: 1, min_distinct }, filled_count(column))
  buckets = main_buckets(column, find_id_length(column), limits)
  proof buckets_are_counted(buckets, column, min_distinct)
  buckets
}

// Gives each of the formats that share a mask one of its own, and returns whether anything changed.
fn separate_formats(
  edit buckets: List<Bucket>,
  entries: [Entry],
  id_length: Size?,
  limits: Limits,
) -> Bool {
  proved require are_countable(entries), are_allowed(buckets, entries, limits)
  claim are_allowed(buckets, entries, limits)

  // A round divides each mask at most once.
  var is_changed = false
  for _ in 0..limits.max_masks {
    if not divide_each(edit buckets, entries, id_length, limits) { break }
    drop_chance_patterns(edit buckets, proof_only(limits.min_distinct))
    is_changed = true
  }

  is_changed
}

// The widest masks are last, and dividing those first lets them take their values from the others.
fn divide_each(
  edit buckets: List<Bucket>,
  entries: [Entry],
  id_length: Size?,
  limits: Limits,
) -> Bool {
  proved require are_countable(entries), are_allowed(buckets, entries, limits)
  claim are_allowed(buckets, entries, limits)

  var is_changed = false
  for at in reverse 0..buckets.size {
    if fits_one_exact_shape(buckets[at].mask) or holds_ids(buckets[at], id_length) { continue }
    has_spare = buckets.size < limits.max_masks
    left = with_room_left(limits, buckets, entries)
    found: List<Mask> = match verdict_on(buckets[at], buckets[at + 1..], has_spare, left) {
      :keep => continue
      :drop => []
      :replace(replacements) => replacements
    }

    if replace_mask(edit buckets, at, found, entries, limits) { is_changed = true }
  }

  is_changed
}

// What becomes of a mask that may hold more than one format.
type Verdict = keep | drop | replace(List<Mask>)

// A bucket first hands over any values that belong to later masks, which takes no spare one. It's
// only divided if that doesn't settle it.
fn verdict_on(bucket: Bucket, later: [Bucket], has_spare: Bool, limits: Limits) -> Verdict {
  proved require total(bucket.members) + total_held(later) <= Size.max_items()
  proved require all_fit(bucket.members, bucket.mask.parts), has_fixed_literals(bucket.mask.parts)
  claim if result is :replace(found) {
    every mask in found { has_fixed_literals(mask.parts) }
  }

  owners = owners_among(later, bucket.members)
  if owners.size > 0 {
    (borrowed, own) = by_fit(owners, bucket.members)
    if own.is_empty() {
      return if is_shared_chance_pattern(bucket) { :drop } else { :keep }
    }

    if limits.is_rare(total_count(own)) { return :keep }
    if handed_over(borrowed, own, bucket.mask, later, limits) is some(found) {
      return :replace(found)
    }
  }

  if has_spare and divided(bucket, later, limits) is some(found) { :replace(found) } else { :keep }
}

// A mask for just a bucket's own values, if the borrowed ones stand apart from those. The borrowed
// ones then go to the later masks that they fit.
fn handed_over(
  borrowed: [Entry],
  own: [Entry],
  shared: Mask,
  later: [Bucket],
  limits: Limits,
) -> List<Mask>? {
  proved require are_countable(own), all_fit(own, shared.parts), has_fixed_literals(shared.parts)
  claim if result is some(found) {
    every mask in found { has_fixed_literals(mask.parts) }
  }

  kept = without_strays(own, limits)
  if not stand_apart(borrowed, kept, shared) { return none }
  masks_for_part(kept, shared, later, limits)
}

// A mask for each of the bucket's two formats, if it has two.
fn divided(bucket: Bucket, later: [Bucket], limits: Limits) -> List<Mask>? {
  proved require are_countable(bucket.members)
  proved require all_fit(bucket.members, bucket.mask.parts), has_fixed_literals(bucket.mask.parts)
  claim if result is some(found) {
    every mask in found { has_fixed_literals(mask.parts) }
  }

  (first, second) = try two_formats(bucket.mask, bucket.members, limits)
  masks_for_part(first, bucket.mask, later, limits)
    + masks_for_part(second, bucket.mask, later, limits)
}

// A mask for some of the values that had this one. Merging them afresh finds runs that the shared
// mask had fused, but it can also let in more, and narrowing can't.
fn masks_for_part(values: [Entry], shared: Mask, later: [Bucket], limits: Limits) -> List<Mask> {
  proved require are_countable(values),
    all_fit(values, shared.parts),
    has_fixed_literals(shared.parts)
  claim every mask in result { has_fixed_literals(mask.parts) }

  found = merged_afresh(values, 1, limits)
  if values.size > 0 and would_take_from(found, later) {
    [tightened(shared, values, limits)]
  } else {
    found
  }
}

// Splits masks by the words that there's now room for, and returns whether anything changed.
fn separate_words(
  edit buckets: List<Bucket>,
  entries: [Entry],
  id_length: Size?,
  limits: Limits,
) -> Bool {
  proved require are_countable(entries), are_allowed(buckets, entries, limits)
  claim are_allowed(buckets, entries, limits)

  // Each of the original buckets gets one turn. `at` skips any new ones that take its place, since
  // those have just been searched for words.
  var is_changed = false, at = 0
  for turn in 0..buckets.size {
    invariant at >= 0 and buckets.size - at == old buckets.size - turn

    if split_by_words(buckets, at, entries, id_length, limits) is some(found)
        and replace_mask(edit buckets, at, found, entries, limits) {
      is_changed = true
      at += found.size
    } else {
      at += 1
    }
  }

  is_changed
}

// The masks for the words of the bucket at this position, if there are enough spare ones.
fn split_by_words(
  buckets: [Bucket],
  at: Size,
  entries: [Entry],
  id_length: Size?,
  limits: Limits,
) -> List<Mask>? {
  proved require are_countable(entries), are_allowed(buckets, entries, limits), at < buckets.size
  claim if result is some(found) {
    found.size > 1 and every mask in found { has_fixed_literals(mask.parts) }
  }

  bucket = buckets[at]
  spare = limits.max_masks - buckets.size
  if not bucket.word_hint.is_worth_a_look(spare) or holds_ids(bucket, id_length) { return none }

  // The letters of a chance pattern aren't words.
  owners = owners_among(buckets[at + 1..], bucket.members)
  if bucket.members.all(member => owners.any(mask => mask.fits(member.value))) { return none }

  found = merged_afresh(bucket.members, spare + 1, with_room_left(limits, buckets, entries))
  if found.size > 1 { found } else { none }
}

// Random ids only get one mask.
fn holds_ids(bucket: Bucket, id_length: Size?) -> Bool {
  id_length is some(length) and bucket.members.any(member => has_length(member, length))
}

fn with_room_left(limits: Limits, buckets: [Bucket], entries: [Entry]) -> Limits {
  proved require are_countable(entries), are_allowed(buckets, entries, limits)

  Limits { ..limits, max_outliers: limits.max_outliers - left_out(buckets, entries) }
}

// Whether any of these masks fits a value that's in one of the buckets.
fn would_take_from(found: [Mask], buckets: [Bucket]) -> Bool {
  buckets.any(bucket => bucket.members.any(member => found.any(mask => mask.fits(member.value))))
}

// Merges all the values into one shape, which words may then split into up to this many masks.
fn merged_afresh(values: [Entry], max_masks: Positive, limits: Limits) -> List<Mask> {
  proved require are_countable(values)
  claim every mask in result { has_fixed_literals(mask.parts) }

  var for_shape = Limits { ..limits, max_masks: 1, max_outliers: 0 }
  starting = starting_shapes(values, edit for_shape)
  shapes = merge_closest(starting, edit for_shape)

  var for_words = Limits { ..limits, max_masks }
  buckets_for(shapes, edit for_words).map(bucket => bucket.mask)
}

// Puts any number of masks in place of one, and counts the column again. The guesses that led to
// them aren't proved, so this changes nothing unless they only share out that mask's values, within
// the limits.
fn replace_mask(
  edit buckets: List<Bucket>,
  at: Size,
  found: [Mask],
  entries: [Entry],
  limits: Limits,
) -> Bool {
  proved require are_countable(entries), are_allowed(buckets, entries, limits), at < buckets.size
  proved require every mask in found { has_fixed_literals(mask.parts) }
  claim are_allowed(buckets, entries, limits)
  claim buckets.size == old buckets.size + if result { found.size - 1 } else { 0 }

  known = buckets.map(bucket => bucket.mask)
  proposed = known[..at] + found + known[at + 1..]
  summary = count_under(proposed, entries)

  before = buckets[at].count()
  are_smaller = summary.formats[at..at + found.size].all(format => 0 < format.count < before)
  if not are_smaller
      or would_take_from(found, buckets[at + 1..])
      or not keeps_limits(summary, limits) {
    return false
  }

  // Other buckets may gain values, so all the hints about words are forgotten.
  fresh = proposed.map(mask => Bucket { mask, members: [], word_hint: :unknown })
  prove masks_in(fresh) == proposed

  var outliers = entries.list()
  buckets = []
  add_buckets(
    edit buckets,
    fresh,
    edit outliers,
    proof_only(entries),
    proof_only(limits.min_distinct),
  )
  true
}

fn keeps_limits(summary: Summary, limits: Limits) -> Bool {
  proved require are_countable(summary.outliers)

  summary.formats.size <= limits.max_masks
    and total_count(summary.outliers) <= limits.max_outliers
    and summary.formats.all(format => has_enough_distinct(format, limits.min_distinct))
}

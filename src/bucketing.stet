// Holds a column's masks with their values, while the masks are being worked out.

part bucketing_lemmas

import ./counting {
  Entry, all_fit, are_countable, are_supported, claim_fitting, first_fit, missed_by, taken_by,
  total, total_count,
}
import ./keywords { WordHint }
import ./masks { Mask, has_fixed_literals, has_format, has_no_literal }
import ./options { Limits }

// A mask, and the values that are counted under it.
pub data Bucket { mask: Mask, members: List<Entry>, word_hint: WordHint = :unknown }

pub spec fn masks_in(buckets: [Bucket]) -> [Mask] { buckets.map(bucket => bucket.mask) }

pub fn Bucket.count(self) -> Size {
  proved require are_countable(@members)

  total_count(@members)
}

// Each bucket's members fit its mask and no earlier one, and there are enough for its literals.
pub spec fn are_sound(buckets: [Bucket], min_distinct: Int) -> Bool {
  every at, bucket in buckets {
    all_fit(bucket.members, bucket.mask.parts)
      and (every i in 0..at { none_fit(bucket.members, buckets[i].mask) })
      and has_fixed_literals(bucket.mask.parts)
      and (has_no_literal(bucket.mask.parts) or bucket.members.size >= min_distinct)
  }
}

pub spec fn none_fit(entries: [Entry], mask: Mask) -> Bool {
  every entry in entries { not has_format(entry.value, mask) }
}

pub spec fn total_held(buckets: [Bucket]) -> Int { buckets.sum(bucket => total(bucket.members)) }

pub spec fn times_held(buckets: [Bucket], entry: Entry) -> Int {
  buckets.sum(bucket => bucket.members.count_of(entry))
}

pub spec fn hold_the_same(buckets: [Bucket], others: [Bucket]) -> Bool {
  total_held(buckets) == total_held(others)
    and every entry: Entry { times_held(buckets, entry) == times_held(others, entry) }
}

// The buckets hold only the column's values, and are within the limits.
pub spec fn are_allowed(buckets: [Bucket], entries: [Entry], limits: Limits) -> Bool {
  buckets.size <= limits.max_masks
    and are_sound(buckets, limits.min_distinct)
    and (every entry: Entry { times_held(buckets, entry) <= entries.count_of(entry) })
    and 0 <= total(entries) - total_held(buckets) <= limits.max_outliers
}

// How many of the values are in no bucket.
pub fn left_out(buckets: [Bucket], entries: [Entry]) -> Size {
  proved require are_countable(entries), total_held(buckets) <= total(entries)
  claim result == total(entries) - total_held(buckets)

  var count = total_count(entries)
  for at, bucket in buckets {
    invariant count == total(entries) - total_held(buckets[..at])

    count -= bucket.count()
  }

  count
}

// Each entry is in the first bucket whose mask it fits, or is unclaimed if it fits none.
pub spec fn are_shared_out(
  buckets: [Bucket],
  unclaimed: [Entry],
  entries: [Entry],
  min_distinct: Int,
) -> Bool {
  are_sound(buckets, min_distinct)
    and (every bucket in buckets { none_fit(unclaimed, bucket.mask) })
    and total_held(buckets) + total(unclaimed) == total(entries)
    and every entry: Entry {
      times_held(buckets, entry) + unclaimed.count_of(entry) == entries.count_of(entry)
    }
}

// Adds each of `more` in turn, and makes its members the unclaimed entries that fit its mask.
pub fn add_buckets(
  edit buckets: List<Bucket>,
  more: [Bucket],
  edit unclaimed: List<Entry>,
  entries: ProofOnly<[Entry]>,
  min_distinct: ProofOnly<Int>,
) {
  spec found = masks_in(more)

  proved require are_shared_out(buckets, unclaimed, entries, min_distinct)
  proved require are_supported(found, unclaimed, min_distinct)
  claim are_shared_out(buckets, unclaimed, entries, min_distinct)
  claim buckets.size == old buckets.size + found.size
  claim total(unclaimed) == missed_by(found, old unclaimed)
  claim unclaimed == (old unclaimed).filter(entry => first_fit(found, entry.value) is none)

  for at, bucket in more {
    invariant are_shared_out(buckets, unclaimed, entries, min_distinct)
    invariant buckets.size == old buckets.size + at
    invariant unclaimed
      == (old unclaimed).filter(entry => first_fit(found[..at], entry.value) is none)

    spec before = unclaimed
    members = claim_fitting(bucket.mask, edit unclaimed)
    proof after_filling(found, at, old unclaimed, before, members, unclaimed)
    buckets.push(Bucket { mask: bucket.mask, members, word_hint: bucket.word_hint })
  }

  prove found[..found.size] == found
  proof missed_are_left(found, old unclaimed)
}

// Fills the buckets with all the values that the summary will count, including any that were set
// aside and fit anyway. It returns the outliers.
pub fn recount(
  edit buckets: List<Bucket>,
  entries: [Entry],
  limits: ProofOnly<Limits>,
) -> List<Entry> {
  proved require are_allowed(buckets, entries, limits)
  claim are_shared_out(buckets, result, entries, limits.min_distinct)
  claim buckets.size == old buckets.size and total(result) <= limits.max_outliers

  proof buckets_are_counted(buckets, entries, limits.min_distinct)
  before = buckets.take()
  var outliers = entries.list()
  add_buckets(
    edit buckets,
    before,
    edit outliers,
    proof_only(entries),
    proof_only(limits.min_distinct),
  )
  outliers
}

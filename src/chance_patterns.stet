// Finds the masks that only show a pattern that some hashes, or other short ids, have by chance.
//
// There are two rules for dropping one. `drop_chance_patterns` has the first. The second is
// `is_shared_chance_pattern`, which only applies while a mask is unused.

import ./bucketing { Bucket, are_sound, hold_the_same, none_fit, times_held, total_held }
import ./counting { Entry, all_fit, are_countable, claim_fitting, total }
import ./dividing { one_of_each_shape }
import ./grouping { piles_of }
import ./masks { Mask, is_fixed_width }

// Some hashes happen to fit 9{1,6}a9{1,6}, which says nothing that [a9]{8} doesn't. So a mask whose
// runs vary gives way to a later one of fixed width that fits all its values, and has as many.
pub fn drop_chance_patterns(edit buckets: List<Bucket>, min_distinct: ProofOnly<Int>) {
  proved require total_held(buckets) <= Size.max_items()
  proved require are_sound(buckets, min_distinct)
  claim buckets.size <= old buckets.size
    and are_sound(buckets, min_distinct)
    and hold_the_same(buckets, old buckets)

  for at in reverse 0..buckets.size {
    invariant at <= buckets.size <= old buckets.size
    invariant are_sound(buckets, min_distinct) and hold_the_same(buckets, old buckets)

    if buckets[at + 1..].any(later => is_chance_pattern(buckets[at], later)) {
      dissolve(edit buckets, at, min_distinct)
    }
  }
}

fn is_chance_pattern(bucket: Bucket, wider: Bucket) -> Bool {
  proved require are_countable(bucket.members), are_countable(wider.members)

  not is_fixed_width(bucket.mask)
    and is_fixed_width(wider.mask)
    and bucket.count() <= wider.count()
    and bucket.members.all(member => wider.mask.fits(member.value))
}

// The first rule misses a pattern that's in ids of two kinds, since neither of their masks fits all
// its values. This is only asked of a bucket whose values all belong to later masks.
pub fn is_shared_chance_pattern(bucket: Bucket) -> Bool {
  piles_of(bucket.members, :field_lengths).size > 1
}

// The later masks of fixed width that some of these values belong to, as 12345678 does to [a9]{8}.
// They don't if more of them have one shape than that mask has values.
pub fn owners_among(later: [Bucket], values: [Entry]) -> List<Mask> {
  proved require are_countable(values), total_held(later) <= Size.max_items()

  var owners = List<Mask>()
  for bucket in later {
    if not is_fixed_width(bucket.mask) { continue }
    taken = one_of_each_shape(values.filter(entry => bucket.mask.fits(entry.value)))
    count = bucket.count()
    if taken.size > 0 and taken.all(shape => shape.count <= count) { owners.push(bucket.mask) }
  }

  owners
}

// Removes a bucket, and gives each of its members to the first later one that it fits.
fn dissolve(edit buckets: List<Bucket>, at: Size, min_distinct: ProofOnly<Int>) {
  proved require at < buckets.size, are_sound(buckets, min_distinct)
  proved require any i in at + 1..buckets.size {
    all_fit(buckets[at].members, buckets[i].mask.parts)
  }

  claim buckets.size == old buckets.size - 1
    and are_sound(buckets, min_distinct)
    and hold_the_same(buckets, old buckets)

  var unclaimed = buckets.remove(at).members
  for later in at..buckets.size {
    invariant buckets.size == old buckets.size - 1 and are_sound(buckets, min_distinct)
    invariant every i in 0..later { none_fit(unclaimed, buckets[i].mask) }
    invariant any i in at..buckets.size { all_fit(unclaimed, buckets[i].mask.parts) }
    invariant total_held(buckets) + total(unclaimed) == total_held(old buckets)
    invariant every entry: Entry {
      times_held(buckets, entry) + unclaimed.count_of(entry) == times_held(old buckets, entry)
    }

    spec all = unclaimed
    fitting = claim_fitting(buckets[later].mask, edit unclaimed)
    buckets[later].members.append(fitting)
  }

  prove unclaimed.is_empty()
}

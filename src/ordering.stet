// Puts a column's masks in order.

import ./bucketing { Bucket, are_sound, hold_the_same, total_held }
import ./counting { are_countable }

// A mask never moves ahead of one whose values it would take, since that could leave a literal
// with too few values to support it.
pub fn sort_commonest_first(edit buckets: [Bucket], min_distinct: ProofOnly<Int>) {
  proved require total_held(buckets) <= Size.max_items()
  proved require are_sound(buckets, min_distinct)
  claim are_sound(buckets, min_distinct) and hold_the_same(buckets, old buckets)

  for next in 1..buckets.size {
    invariant are_sound(buckets, min_distinct) and hold_the_same(buckets, old buckets)

    var at = next
    while at > 0 and should_overtake(buckets[at], buckets[at - 1]) {
      buckets.swap(at - 1, at)
      at -= 1
    }
  }
}

fn should_overtake(bucket: Bucket, ahead: Bucket) -> Bool {
  proved require are_countable(bucket.members), are_countable(ahead.members)

  bucket.count() > ahead.count() and not ahead.members.any(member => bucket.mask.fits(member.value))
}

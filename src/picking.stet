// Turns shapes into finished masks. Each in turn picks the values that fit it, and is then dropped,
// split by a word, or narrowed to those values.

part picking_lemmas

import ./bucketing { Bucket, are_sound, none_fit, times_held, total_held }
import ./counting {
  Entry, all_fit, are_supported, by_fit, claim_fitting, first_fit, missed_by, taken_by, total,
  total_count,
}
import ./joining { bits }
import ./keywords { split_by_keyword }
import ./masks { Mask, has_fixed_literals, has_format, has_no_literal, is_letters, is_within }
import ./options { Limits }
import ./runs { Shape, count_in, into_members, members_in, times_in }
import ./tightening { is_tightening, narrowed, with_shared_text }

// A mask that's waiting for its pick of the values.
data Candidate { mask: Mask, was_common: Bool }

spec fn masks_of(waiting: [Candidate]) -> [Mask] { waiting.map(candidate => candidate.mask) }

// Shapes can overlap, so the one that would take the least from the others picks first. Of those
// that would take the same, it's the one whose values need the fewest bits.
fn candidates_for(shapes: [Shape], limits: Limits) -> List<Candidate> {
  claim result.size == shapes.size
    and every candidate in result { has_no_literal(candidate.mask.parts) }
  claim missed_by(masks_of(result), members_in(shapes)) == 0

  ranked = List.filled_by(shapes.size, at => {
    shape = shapes[at]
    rank = (share_taken(at, shapes), bits(shape.runs, shape.count) / F64(shape.count))
    (rank, Candidate { mask: shape.mask(), was_common: not limits.is_rare(shape.count) })
  })

  waiting = ranked.sorted_by(((rank, _)) => rank).map(((_, candidate)) => candidate)
  proof none_are_missed(masks_of(waiting), shapes)
  waiting
}

// Adds up the share of each other shape's values that fit the one at this position. Shares count,
// and not values, so that a small shape can't take much of a large one and still come first.
fn share_taken(at: Size, shapes: [Shape]) -> F64 {
  proved require at < shapes.size

  mask = shapes[at].mask()
  var share = 0.0
  for other, shape in shapes {
    if other == at { continue }
    taken =
      shape.members.sum(member => if mask.fits(member.value) { F64(member.count) } else { 0.0 })
    share += taken / F64(shape.count)
  }

  share
}

// This only sees the shapes' own values, so those that were set aside can't affect a mask. Nor can
// the rare ones that a word leaves out, which only join a bucket if they fit its finished mask.
pub fn buckets_for(take shapes: List<Shape>, edit limits: Limits) -> List<Bucket> {
  proved require count_in(shapes) <= Size.max_items()
  proved require shapes.size <= limits.max_masks
  claim limits == Limits { ..old limits, max_outliers: limits.max_outliers }
  claim result.size <= limits.max_masks and are_sound(result, limits.min_distinct)
  claim every entry: Entry { times_held(result, entry) <= times_in(old shapes, entry) }
  claim 0 <= count_in(old shapes) - total_held(result) <= old limits.max_outliers

  spec entries = members_in(shapes)
  proof runs.members_add_up(shapes)
  var waiting = candidates_for(shapes, limits)
  var buckets = List<Bucket>(), unclaimed = into_members(shapes), set_aside = List<Entry>()
  spec var was_split = false
  while not waiting.is_empty() {
    invariant buckets.size + waiting.size <= limits.max_masks
    invariant are_sound(buckets, limits.min_distinct)
    invariant every bucket in buckets {
      none_fit(unclaimed, bucket.mask) and none_fit(set_aside, bucket.mask)
    }

    invariant are_all_kept(buckets, unclaimed, set_aside, entries)
    invariant total_held(buckets) + total(unclaimed) + total(set_aside) == total(entries)

    // The waiting masks will get enough values for their literals, and miss no more than was paid
    // for.
    invariant are_supported(masks_of(waiting), unclaimed, limits.min_distinct)
    invariant missed_by(masks_of(waiting), unclaimed) + total(set_aside) + limits.max_outliers
      <= old limits.max_outliers

    // After a split, the first mask is either kept or split again, by another word.
    invariant if was_split {
      waiting.size > 0
        and not waiting[0].was_common
        and taken_by(masks_of(waiting), 0, unclaimed) > 0
    }

    decreases (
      limits.max_masks - buckets.size,
      if was_split { 0 } else { waiting.size },
      if waiting.size > 0 { waiting[0].mask.parts.count(is_letters) } else { 0 },
    )

    spec all = unclaimed
    spec queue = masks_of(waiting)
    Candidate { mask, was_common } = waiting.remove(0)
    members = claim_fitting(mask, edit unclaimed)
    prove total(set_aside) >= 0 and total_held(buckets) >= 0 and total(unclaimed) >= 0
    prove every earlier in buckets { none_fit(members, earlier.mask) }
    prove total(members) <= total(entries)
    count = total_count(members)
    spare = limits.max_masks - buckets.size - waiting.size - 1
    spec later = masks_of(waiting)
    prove queue == [mask] + later
    proof after_pick(mask, later, all, limits.min_distinct)
    spec was_split = false

    if members.is_empty() or (was_common and limits.can_list(count)) {
      // Narrower masks have left this one with too few values to be worth showing.
      limits.max_outliers -= count
      proof after_drop(later, unclaimed, members, limits.min_distinct)
      unclaimed.append(members)
      prove are_all_kept(buckets, unclaimed, set_aside, entries)
      continue
    }

    match split_by_keyword(mask, members, limits, spare) {
      :split(split) => {
        limits.max_outliers -= split.left_out
        (spelled, rare) = by_fit(split.masks, members)
        proof after_split(mask, split.masks, later, unclaimed, spelled, limits.min_distinct)
        prove every earlier in buckets {
          none_fit(spelled, earlier.mask) and none_fit(rare, earlier.mask)
        }

        unclaimed.append(spelled)
        set_aside.append(rare)
        prove are_all_kept(buckets, unclaimed, set_aside, entries)
        waiting = split.masks.map(each => Candidate { mask: each, was_common: false }) + waiting
        prove masks_of(waiting) == split.masks + later
        spec was_split = true
      }
      :unsplit(hint) => {
        var bucket = finished_bucket(mask, members, edit set_aside, limits)
        bucket.word_hint = hint
        proof none_fit_narrower(unclaimed, mask, bucket.mask)
        prove every earlier in buckets { none_fit(bucket.members, earlier.mask) }
        prove every earlier in buckets { none_fit(set_aside, earlier.mask) }
        buckets.push(bucket)
        prove are_all_kept(buckets, unclaimed, set_aside, entries)
      }
    }
  }

  prove missed_by([], unclaimed) == total(unclaimed)
  buckets
}

spec fn are_all_kept(
  buckets: [Bucket],
  unclaimed: [Entry],
  set_aside: [Entry],
  entries: [Entry],
) -> Bool {
  every entry: Entry {
    times_held(buckets, entry) + unclaimed.count_of(entry) + set_aside.count_of(entry)
      == entries.count_of(entry)
  }
}

// Tightens a mask to its members, and then adds the values that were set aside and fit anyway.
fn finished_bucket(
  mask: Mask,
  take members: List<Entry>,
  edit set_aside: List<Entry>,
  limits: Limits,
) -> Bucket {
  proved require members.size > 0, all_fit(members, mask.parts), has_fixed_literals(mask.parts)
  proved require has_no_literal(mask.parts) or members.size >= limits.min_distinct
  claim are_sound([result], limits.min_distinct) and is_within(result.mask.parts, mask.parts)
  claim none_fit(set_aside, result.mask) and every entry in set_aside { (old set_aside).has(entry) }
  claim every entry in result.members { (old members).has(entry) or (old set_aside).has(entry) }
  claim total(result.members) + total(set_aside) == total(old members) + total(old set_aside)
  claim 0 <= total(set_aside) <= total(old set_aside)
  claim every entry: Entry {
    result.members.count_of(entry) + set_aside.count_of(entry)
      == (old members).count_of(entry) + (old set_aside).count_of(entry)
  }

  tight = tightened(mask, members, limits)
  members.append(claim_fitting(tight, edit set_aside))
  Bucket { mask: tight, members }
}

pub fn tightened(mask: Mask, members: [Entry], limits: Limits) -> Mask {
  proved require members.size > 0, all_fit(members, mask.parts)
  claim is_tightening(result, mask, members)
  claim if has_no_literal(mask.parts) and members.size < limits.min_distinct {
    has_no_literal(result.parts)
  }

  if members.size < limits.min_distinct { return narrowed(mask, members) }

  with_text = with_shared_text(mask, members)
  narrowed(with_text, members)
}

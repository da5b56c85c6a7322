// Follows how many values each mask takes, and how many are missed, through each step of learning.

part of learning

// The first mask takes the entries that fit it, and the later ones share the rest.
proof fn after_pick(mask: Mask, later: [Mask], entries: [Entry], min_distinct: Int) {
  require are_supported([mask] + later, entries, min_distinct)

  spec others = entries.filter(entry => not has_format(entry.value, mask))
  claim are_supported(later, others, min_distinct)
  claim missed_by(later, others) == missed_by([mask] + later, entries)
  claim taken_by([mask] + later, 0, entries)
    == entries.filter(entry => has_format(entry.value, mask)).size

  pick_counts(mask, later, entries, 0)
  prove every at in 0..later.size {
    taken_by(later, at, others) == taken_by([mask] + later, at + 1, entries)
  } by {
    pick_counts(mask, later, entries, at)
  }
}

proof fn pick_counts(mask: Mask, later: [Mask], entries: [Entry], at: Int) {
  require 0 <= at

  spec others = entries.filter(entry => not has_format(entry.value, mask))
  claim taken_by(later, at, others) == taken_by([mask] + later, at + 1, entries)
  claim missed_by(later, others) == missed_by([mask] + later, entries)
  claim taken_by([mask] + later, 0, entries)
    == entries.filter(entry => has_format(entry.value, mask)).size

  if entries.last() is some(last) {
    pick_counts(mask, later, entries[..entries.size - 1], at)
    find_join([mask], later, each => has_format(last.value, each))
  }
}

// Putting entries back takes none from a mask, and at worst they're all missed.
proof fn after_drop(later: [Mask], others: [Entry], members: [Entry], min_distinct: Int) {
  require are_supported(later, others, min_distinct)
  claim are_supported(later, others + members, min_distinct)
  claim missed_by(later, others + members) <= missed_by(later, others) + total(members)
}

// A split's masks fit none of the other entries, so they take none from the later masks.
proof fn after_split(
  mask: Mask,
  split: [Mask],
  later: [Mask],
  others: [Entry],
  members: [Entry],
  min_distinct: Int,
) {
  require split.size > 0,
    none_fit(others, mask),
    every each in split { is_within(each.parts, mask.parts) }
  require are_supported(split, members, min_distinct), are_supported(later, others, min_distinct)
  claim are_supported(split + later, others + members, min_distinct)
  claim missed_by(split + later, others + members)
    <= missed_by(later, others) + missed_by(split, members)
  claim taken_by(split + later, 0, others + members) >= taken_by(split, 0, members)

  prove every each in split { none_fit(others, each) }

  prove every at in 0..later.size {
    taken_by(split + later, split.size + at, others) == taken_by(later, at, others)
  }
}

proof fn none_fit_narrower(entries: [Entry], mask: Mask, narrow: Mask) {
  require none_fit(entries, mask), is_within(narrow.parts, mask.parts)
  claim none_fit(entries, narrow)
}

// Counting the column under the buckets' masks gives each at least its members.
proof fn buckets_are_counted(buckets: [Bucket], entries: [Entry], min_distinct: Int) {
  require are_sound(buckets, min_distinct)
  require every entry: Entry { times_held(buckets, entry) <= entries.count_of(entry) }

  spec found = buckets.map(bucket => bucket.mask)
  claim are_supported(found, entries, min_distinct)
  claim missed_by(found, entries) <= total(entries) - total_held(buckets)

  piles = buckets.map(bucket => bucket.members)

  few_are_missed(found, piles, entries)

  prove every at, bucket in buckets { bucket.members.size <= taken_by(found, at, entries) } by {
    prove every member in bucket.members { first_fit(found, member.value) == at }
    sum_of_some(bucket.members, entries, entry => Int(first_fit(found, entry.value) == at))
    prove bucket.members.sum(entry => Int(first_fit(found, entry.value) == at))
      == bucket.members.size
  }
}

// If each shape has its mask among these, all of their values fit one.
proof fn none_are_missed(found: [Mask], shapes: [Shape]) {
  require every shape in shapes {
    any mask in found { all_fit(shape.members, mask.parts) }
  }

  claim missed_by(found, members_in(shapes)) == 0

  prove every entry in members_in(shapes) { first_fit(found, entry.value) is not none }
}

// If each mask fits a pile of the entries, only the entries that are in no pile can be missed.
proof fn few_are_missed(found: [Mask], piles: [[Entry]], entries: [Entry]) {
  require piles.size == found.size, every at, pile in piles { all_fit(pile, found[at].parts) }
  require every entry: Entry {
    piles.sum(pile => pile.count_of(entry)) <= entries.count_of(entry)
  }

  claim missed_by(found, entries) <= total(entries) - piles.sum(pile => total(pile))

  held = piles.flat_map(pile => pile)
  prove every entry: Entry {
    held.count_of(entry) == piles.sum(pile => pile.count_of(entry))
  } by {
    count_in_piles(piles, entry)
  }

  prove every entry in held { first_fit(found, entry.value) is not none }
  sum_of_some(held, entries, entry => if first_fit(found, entry.value) is none {
    0
  } else {
    Int(entry.count)
  })

  missed_or_not(found, entries)
  sum_by_pieces(held, piles, entry => Int(entry.count))
}

proof fn missed_or_not(found: [Mask], entries: [Entry]) {
  claim missed_by(found, entries) + entries.sum(entry => if first_fit(found, entry.value) is none {
    0
  } else {
    Int(entry.count)
  }) == total(entries)
}

proof fn count_in_piles(piles: [[Entry]], entry: Entry) {
  claim piles.flat_map(pile => pile).count_of(entry) == piles.sum(pile => pile.count_of(entry))

  if piles.size > 0 { count_in_piles(piles[..piles.size - 1], entry) }
}

// A sum over some of the entries is at most the sum over all of them.
proof fn sum_of_some(chosen: [Entry], entries: [Entry], amount: fn(Entry) -> Int) {
  require every entry in chosen { chosen.count_of(entry) <= entries.count_of(entry) }
  require every entry in entries { amount(entry) >= 0 }
  decreases chosen.size
  claim chosen.sum(amount) <= entries.sum(amount)

  if chosen.last() is some(last) {
    if entries.find_where(entry => entry == last) is some(at) {
      sum_of_some(chosen[..chosen.size - 1], entries.without(at), amount)
    }
  }
}

// Masks that were learned from some of the entries take as many from all of them, and at worst miss
// all the others.
proof fn among_more(found: [Mask], entries: [Entry], test: fn(Entry) -> Bool, min_distinct: Int) {
  spec chosen = entries.filter(test)

  require are_supported(found, chosen, min_distinct)

  claim are_supported(found, entries, min_distinct)
  claim missed_by(found, entries) <= missed_by(found, chosen) + total(entries) - total(chosen)
}

// The entries that the ids' mask leaves are the ids that it misses, and some of other lengths.
proof fn rare_ids_are_missed(found: [Mask], entries: [Entry], length: Size) {
  spec ids = entries.filter(entry => has_length(entry, length))
  spec unclaimed = entries.filter(entry => first_fit(found, entry.value) is none)
  spec others = unclaimed.filter(entry => not has_length(entry, length))
  claim total(unclaimed) - total(others) == missed_by(found, ids)
  claim total(others) + total(ids) <= total(entries)

  if entries.size > 0 {
    rare_ids_are_missed(found, entries[..entries.size - 1], length)
  }
}

proof fn missed_are_left(found: [Mask], entries: [Entry]) {
  claim total(entries.filter(entry => first_fit(found, entry.value) is none))
    == missed_by(found, entries)
}

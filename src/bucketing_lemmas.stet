// Shows that counting a column under its buckets' masks gives each mask at least its members.

part of bucketing

// Counting the column under the buckets' masks gives each at least its members.
pub proof fn buckets_are_counted(buckets: [Bucket], entries: [Entry], min_distinct: Int) {
  require are_sound(buckets, min_distinct)
  require every entry: Entry { times_held(buckets, entry) <= entries.count_of(entry) }

  spec found = masks_in(buckets)
  claim are_supported(found, entries, min_distinct)
  claim missed_by(found, entries) <= total(entries) - total_held(buckets)

  piles = buckets.map(bucket => bucket.members)

  few_are_missed(found, piles, entries)

  prove every at, bucket in buckets { bucket.members.size <= taken_by(found, at, entries) } by {
    prove every member in bucket.members { first_fit(found, member.value) == at }
    sum_of_some(bucket.members, entries, entry => Int(first_fit(found, entry.value) == at))
    prove bucket.members.sum(entry => Int(first_fit(found, entry.value) == at))
      == bucket.members.size
  }
}

// If each mask fits a pile of the entries, only the entries that are in no pile can be missed.
proof fn few_are_missed(found: [Mask], piles: [[Entry]], entries: [Entry]) {
  require piles.size == found.size, every at, pile in piles { all_fit(pile, found[at].parts) }
  require every entry: Entry {
    piles.sum(pile => pile.count_of(entry)) <= entries.count_of(entry)
  }

  claim missed_by(found, entries) <= total(entries) - piles.sum(pile => total(pile))

  held = piles.flat_map(pile => pile)
  prove every entry: Entry {
    held.count_of(entry) == piles.sum(pile => pile.count_of(entry))
  } by {
    count_in_piles(piles, entry)
  }

  prove every entry in held { first_fit(found, entry.value) is not none }
  sum_of_some(held, entries, entry => if first_fit(found, entry.value) is none {
    0
  } else {
    Int(entry.count)
  })

  missed_or_not(found, entries)
  sum_by_pieces(held, piles, entry => Int(entry.count))
}

proof fn missed_or_not(found: [Mask], entries: [Entry]) {
  claim missed_by(found, entries) + entries.sum(entry => if first_fit(found, entry.value) is none {
    0
  } else {
    Int(entry.count)
  }) == total(entries)
}

proof fn count_in_piles(piles: [[Entry]], entry: Entry) {
  claim piles.flat_map(pile => pile).count_of(entry) == piles.sum(pile => pile.count_of(entry))

  if piles.size > 0 { count_in_piles(piles[..piles.size - 1], entry) }
}

// A sum over some of the entries is at most the sum over all of them.
proof fn sum_of_some(chosen: [Entry], entries: [Entry], amount: fn(Entry) -> Int) {
  require every entry in chosen { chosen.count_of(entry) <= entries.count_of(entry) }
  require every entry in entries { amount(entry) >= 0 }
  decreases chosen.size
  claim chosen.sum(amount) <= entries.sum(amount)

  if chosen.last() is some(last) {
    if entries.find_where(entry => entry == last) is some(at) {
      sum_of_some(chosen[..chosen.size - 1], entries.without(at), amount)
    }
  }
}

proof fn missed_are_left(found: [Mask], entries: [Entry]) {
  claim total(entries.filter(entry => first_fit(found, entry.value) is none))
    == missed_by(found, entries)
}

// The mask at this position takes its members from what the earlier masks left, and leaves the
// rest.
proof fn after_filling(
  found: [Mask],
  at: Int,
  entries: [Entry],
  before: [Entry],
  members: [Entry],
  rest: [Entry],
) {
  require 0 <= at < found.size
  require before == entries.filter(entry => first_fit(found[..at], entry.value) is none)
  require members == before.filter(entry => has_format(entry.value, found[at]))
  require rest == before.filter(entry => not has_format(entry.value, found[at]))
  claim members.size == taken_by(found, at, entries)
  claim rest == entries.filter(entry => first_fit(found[..at + 1], entry.value) is none)

  keywords.next_pick(found, at, entries)
}

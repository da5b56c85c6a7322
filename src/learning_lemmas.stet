// Follows how many values each mask takes, and how many are missed, beside random ids.

part of learning

// Masks that were learned from some of the entries take as many from all of them, and at worst miss
// all the others.
proof fn among_more(found: [Mask], entries: [Entry], test: fn(Entry) -> Bool, min_distinct: Int) {
  spec chosen = entries.filter(test)

  require are_supported(found, chosen, min_distinct)

  claim are_supported(found, entries, min_distinct)
  claim missed_by(found, entries) <= missed_by(found, chosen) + total(entries) - total(chosen)
}

// The entries that the ids' mask leaves are the ids that it misses, and some of other lengths.
proof fn rare_ids_are_missed(found: [Mask], entries: [Entry], length: Size) {
  spec ids = entries.filter(entry => has_length(entry, length))
  spec unclaimed = entries.filter(entry => first_fit(found, entry.value) is none)
  spec others = unclaimed.filter(entry => not has_length(entry, length))
  claim total(unclaimed) - total(others) == missed_by(found, ids)
  claim total(others) + total(ids) <= total(entries)

  if entries.size > 0 {
    rare_ids_are_missed(found, entries[..entries.size - 1], length)
  }
}

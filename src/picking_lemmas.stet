// Follows how many values each mask takes, and how many are missed, through each pick.

part of picking

// The first mask takes the entries that fit it, and the later ones share the rest.
proof fn after_pick(mask: Mask, later: [Mask], entries: [Entry], min_distinct: Int) {
  require are_supported([mask] + later, entries, min_distinct)

  spec others = entries.filter(entry => not has_format(entry.value, mask))
  claim are_supported(later, others, min_distinct)
  claim missed_by(later, others) == missed_by([mask] + later, entries)
  claim taken_by([mask] + later, 0, entries)
    == entries.filter(entry => has_format(entry.value, mask)).size

  pick_counts(mask, later, entries, 0)
  prove every at in 0..later.size {
    taken_by(later, at, others) == taken_by([mask] + later, at + 1, entries)
  } by {
    pick_counts(mask, later, entries, at)
  }
}

proof fn pick_counts(mask: Mask, later: [Mask], entries: [Entry], at: Int) {
  require 0 <= at

  spec others = entries.filter(entry => not has_format(entry.value, mask))
  claim taken_by(later, at, others) == taken_by([mask] + later, at + 1, entries)
  claim missed_by(later, others) == missed_by([mask] + later, entries)
  claim taken_by([mask] + later, 0, entries)
    == entries.filter(entry => has_format(entry.value, mask)).size

  if entries.last() is some(last) {
    pick_counts(mask, later, entries[..entries.size - 1], at)
    find_join([mask], later, each => has_format(last.value, each))
  }
}

// Putting entries back takes none from a mask, and at worst they're all missed.
proof fn after_drop(later: [Mask], others: [Entry], members: [Entry], min_distinct: Int) {
  require are_supported(later, others, min_distinct)
  claim are_supported(later, others + members, min_distinct)
  claim missed_by(later, others + members) <= missed_by(later, others) + total(members)
}

// A split's masks fit none of the other entries, so they take none from the later masks.
proof fn after_split(
  mask: Mask,
  split: [Mask],
  later: [Mask],
  others: [Entry],
  members: [Entry],
  min_distinct: Int,
) {
  require split.size > 0,
    none_fit(others, mask),
    every each in split { is_within(each.parts, mask.parts) }
  require are_supported(split, members, min_distinct), are_supported(later, others, min_distinct)
  claim are_supported(split + later, others + members, min_distinct)
  claim missed_by(split + later, others + members)
    <= missed_by(later, others) + missed_by(split, members)
  claim taken_by(split + later, 0, others + members) >= taken_by(split, 0, members)

  prove every each in split { none_fit(others, each) }

  prove every at in 0..later.size {
    taken_by(split + later, split.size + at, others) == taken_by(later, at, others)
  }
}

proof fn none_fit_narrower(entries: [Entry], mask: Mask, narrow: Mask) {
  require none_fit(entries, mask), is_within(narrow.parts, mask.parts)
  claim none_fit(entries, narrow)
}

// If each shape has its mask among these, all of their values fit one.
proof fn none_are_missed(found: [Mask], shapes: [Shape]) {
  require every shape in shapes {
    any mask in found { all_fit(shape.members, mask.parts) }
  }

  claim missed_by(found, members_in(shapes)) == 0

  prove every entry in members_in(shapes) { first_fit(found, entry.value) is not none }
}

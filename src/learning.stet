// Works out a column's masks.

import ./counting { Entry, all_fit, claim_fitting, total_count }
import ./grouping { starting_shapes }
import ./joining { bits }
import ./keywords { split_by_keyword }
import ./masks { Mask, is_fixed_width }
import ./merging { merge_closest }
import ./options { Limits, Options }
import ./runs { Shape }
import ./tightening { narrowed, with_shared_text }

// A mask, and the values that are counted under it.
data Group { mask: Mask, members: List<Entry> }

fn Group.count(self) -> Size { total_count(@members) }

pub fn learn_masks(entries: [Entry], options: Options) -> List<Mask> {
  claim result.size <= options.max_masks

  var limits = Limits.new(options, total_count(entries))
  starting = starting_shapes(entries, edit limits)
  shapes = merge_closest(starting, edit limits)

  var groups = groups_for(shapes, entries, edit limits)
  drop_chance_patterns(edit groups)
  sort_commonest_first(edit groups)
  groups.map(group => group.mask)
}

// A mask that's waiting for its pick of the values.
data Candidate { mask: Mask, was_common: Bool }

fn groups_for(shapes: [Shape], entries: [Entry], edit limits: Limits) -> List<Group> {
  claim result.size <= max(shapes.size, old limits.max_masks)

  // Shapes can overlap, so the narrowest picks first. The next to pick is at the end of the list.
  widest_first = shapes.sorted_by(shape => bits(shape) / F64(shape.count)).reversed()
  var waiting = widest_first.map(shape => {
    Candidate { mask: shape.mask(), was_common: not limits.is_rare(shape.count) }
  })

  var groups = List<Group>(), unclaimed = entries.list()
  while waiting.pop() is some(Candidate { mask, was_common }) {
    invariant groups.size + waiting.size <= max(shapes.size, limits.max_masks)

    members = claim_fitting(mask, edit unclaimed)
    count = total_count(members)
    spare = limits.max_masks - groups.size - waiting.size - 1

    if count == 0 or (was_common and limits.can_list(count)) {
      // Narrower masks have left this one with too few values to be worth showing.
      limits.max_outliers -= count
      unclaimed.append(members)
    } else if split_by_keyword(mask, members, limits, spare) is some(split) {
      limits.max_outliers -= split.left_out
      unclaimed.append(members)
      for each in reverse split.masks { waiting.push(Candidate { mask: each, was_common: false }) }
    } else {
      groups.push(Group { mask: tightened(mask, members, limits), members })
    }
  }

  groups
}

fn tightened(mask: Mask, members: [Entry], limits: Limits) -> Mask {
  proved require members.size > 0, all_fit(members, mask.parts)

  if members.size < limits.min_distinct { return narrowed(mask, members) }
  narrowed(with_shared_text(mask, members), members)
}

// Some hashes happen to fit 9{1,6}a9{1,6}, which says nothing that [a9]{8} doesn't. So a mask whose
// runs vary gives way to a later one of fixed width that fits all its values, and has as many.
fn drop_chance_patterns(edit groups: List<Group>) {
  claim groups.size <= old groups.size

  for at in reverse 0..groups.size {
    if not groups[at + 1..].any(later => is_chance_pattern(groups[at], later)) { continue }

    var unclaimed = groups.remove(at).members
    for edit later in groups[at..] {
      later.members.append(claim_fitting(later.mask, edit unclaimed))
    }
  }
}

fn is_chance_pattern(group: Group, wider: Group) -> Bool {
  not is_fixed_width(group.mask)
    and is_fixed_width(wider.mask)
    and group.count() <= wider.count()
    and group.members.all(member => wider.mask.fits(member.value))
}

// A mask never moves ahead of one whose values it would take, since that could leave a literal
// with too few values to support it.
fn sort_commonest_first(edit groups: [Group]) {
  for next in 1..groups.size {
    var at = next
    while at > 0 and should_overtake(groups[at], groups[at - 1]) {
      groups.swap(at - 1, at)
      at -= 1
    }
  }
}

fn should_overtake(group: Group, ahead: Group) -> Bool {
  group.count() > ahead.count() and not ahead.members.any(member => group.mask.fits(member.value))
}

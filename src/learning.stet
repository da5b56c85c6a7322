// Works out a column's masks.

import ./counting { Entry, total_count }
import ./grouping { starting_shapes }
import ./joining { bits }
import ./masks { Mask }
import ./merging { merge_closest }
import ./options { Limits, Options }
import ./tightening { narrowed, with_shared_text }

// A mask, and the values that are counted under it.
data Group { mask: Mask, members: List<Entry> }

fn Group.count(self) -> Size { total_count(@members) }

pub fn learn_masks(entries: [Entry], options: Options) -> List<Mask> {
  var limits = Limits.new(options, total_count(entries))
  starting = starting_shapes(entries, edit limits)
  shapes = merge_closest(starting, edit limits)

  // Shapes can overlap, so the narrowest gets the first pick of the values.
  by_width = shapes.sorted_by(shape => bits(shape) / F64(shape.count))
  var groups = List<Group>(), unclaimed = entries.list()
  for shape in by_width {
    mask = shape.mask()
    members = claim_fitting(mask, edit unclaimed)
    if not members.is_empty() {
      groups.push(Group { mask: tightened(mask, members, limits), members })
    }
  }

  sort_commonest_first(edit groups)
  groups.map(group => group.mask)
}

// Removes the entries that fit the mask, and returns them.
fn claim_fitting(mask: Mask, edit entries: List<Entry>) -> List<Entry> {
  var fitting = List<Entry>()
  for entry in entries.take() {
    if mask.fits(entry.value) { fitting.push(entry) } else { entries.push(entry) }
  }

  fitting
}

fn tightened(mask: Mask, members: [Entry], limits: Limits) -> Mask {
  if members.size < limits.min_distinct { return narrowed(mask, members) }
  narrowed(with_shared_text(mask, members), members)
}

// A mask never moves ahead of one whose values it would take, since that could leave a literal
// with too few values to support it.
fn sort_commonest_first(edit groups: [Group]) {
  for next in 1..groups.size {
    var at = next
    while at > 0 and should_overtake(groups[at], groups[at - 1]) {
      groups.swap(at - 1, at)
      at -= 1
    }
  }
}

fn should_overtake(group: Group, ahead: Group) -> Bool {
  group.count() > ahead.count() and not ahead.members.any(member => group.mask.fits(member.value))
}

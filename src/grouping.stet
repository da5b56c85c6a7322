// Finds the shapes that merging starts from.
//
// Merging compares every pair of shapes, and a column of hashes or sentences has about as many
// shapes as values. So while there are too many, the uncommon ones are merged in bulk, by looser
// and looser tests of what's alike.

import ./classes { Class, Kind, kind_of }
import ./counting { Entry, total_count }
import ./options { Limits }
import ./runs { Run, Shape, fused, runs_of }

// How many more uncommon shapes than masks there can be before they're merged in bulk.
const max_surplus = 100

// What the values in a pile have in common. A field is a word or a run of one separator.
type Likeness = exact_shape | field_lengths | run_classes | first_fields(Size)

// The last of these puts everything in one pile, so no value is left over.
const loosening: List<Likeness> = [:exact_shape, :field_lengths, :run_classes]
  + [Size.max_items(), 16, 8, 4, 2, 1, 0].map(count => Likeness.first_fields(count))

pub fn starting_shapes(entries: [Entry], edit limits: Limits) -> List<Shape> {
  claim limits.max_masks == old limits.max_masks

  column_size = total_count(entries)
  var shapes = List<Shape>(), crowd = entries.list()
  for likeness in loosening {
    var piles = crowd.group_by(entry => key_of(entry.value, likeness)).values()

    if limits.can_set_aside(
      shapes.map(shape => shape.count) + piles.map(pile => total_count(pile))
    ) {
      shapes.retain(shape => not limits.set_aside_if_rare(shape.count))
      piles.retain(pile => not limits.set_aside_if_rare(total_count(pile)))
    }

    is_crowded = piles.size - limits.max_masks > max_surplus
    crowd.clear()
    for pile in take piles {
      is_uncommon = total_count(pile) < column_size.ceil_div(100)
      if is_crowded and is_uncommon {
        crowd.append(pile)
      } else {
        shapes.push(shape_of(pile, likeness))
      }
    }
  }

  shapes
}

fn key_of(value: Str, likeness: Likeness) -> List<Kind> {
  var key = List<Kind>()
  for c in value.chars { key.push(kind_of(c)) }

  if likeness is :field_lengths | :first_fields(_) {
    for edit kind in key {
      if Class.of_kind(kind).is_word() { kind = kind_of('a') }
    }
  }

  if likeness is :run_classes | :first_fields(_) { key.dedup() }
  if likeness is :first_fields(count) { key.truncate(count) }
  key
}

fn shape_of(pile: [Entry], likeness: Likeness) -> Shape {
  var fields = fields_of(pile[0], likeness)
  for entry in pile[1..] {
    for at, field in fields_of(entry, likeness) { widen(edit fields[at], field) }
  }

  Shape.new(fields.flatten().filter(run => run.max > 0), total_count(pile))
}

// The runs of each field that the likeness covers, and then all the rest. So the values in a pile
// all have the same number of lists.
fn fields_of(entry: Entry, likeness: Likeness) -> List<List<Run>> {
  runs = runs_of(entry.value, entry.count)
  fields = runs.chunks_by(run => if run.class.is_word() { Class.empty() } else { run.class })
  covered = if likeness is :first_fields(count) { min(count, fields.size) } else { fields.size }
  fields[..covered].map(field => field.list()) + [fields[covered..].flat_map(field => field.list())]
}

// A field keeps its separate runs for as long as every value has the same classes there.
fn widen(edit field: List<Run>, other: [Run]) {
  if field.map(run => run.class) == other.map(run => run.class) {
    for at, run in other { field[at] = field[at].union(run) }
  } else {
    field = [fused(field).union(fused(other))]
  }
}

// The shape of a group of values, as a list of runs.

import ./classes { Class }
import ./counting { Entry, are_countable, all_fit, total, total_count }
import ./masks { Mask, Part, has_no_literal, has_parts, is_within, mask_of, reaches }

// Nobody reads a mask with more runs than this, and joining two shapes takes time that grows with
// the square of their runs. So the rest of a longer shape becomes one run.
pub const max_runs = 40

// Each value has from `min` to `max` characters of the class here, and together they have `total`.
// That only ranks merges, and it's a float so that no column can overflow it.
pub data Run { class: Class, min: Size, max: Size, total: F64 }
  where min <= max <= Size.max_items() and (max == 0 or class.kinds != 0)

pub fn Run.part(self) -> Part { Part { symbol: :one_of(@class), min: @min, max: @max } }
pub spec fn parts_of(runs: [Run]) -> [Part] { runs.map(run => run.part()) }

// What a group has in a place where only another group has a run.
pub fn Run.absent() -> Run { Run { class: Class.empty(), min: 0, max: 0, total: 0.0 } }

// One run for this one and the next, in the same values. The lengths stop at the most
// characters that a text can have, so that doesn't change what fits.
pub fn Run.followed_by(self, next: Run) -> Run {
  claim is_within([@part(), next.part()], [result.part()])

  Run {
    class: @class.union(next.class),
    min: min(@min + next.min, Size.max_items()),
    max: min(@max + next.max, Size.max_items()),
    total: @total + next.total,
  }
}

// One run for this one and its counterpart in other values.
pub fn Run.union(self, other: Run) -> Run {
  claim @part().is_within(result.part()) and other.part().is_within(result.part())

  Run {
    class: @class.union(other.class),
    min: min(@min, other.min),
    max: max(@max, other.max),
    total: @total + other.total,
  }
}

// Takes one more run into a run that stands for the parts before it.
pub fn Run.absorb(edit self, next: Run, earlier: ProofOnly<[Part]>) {
  proved require is_within(earlier, [@part()])
  claim is_within(earlier + [next.part()], [@part()])

  self = @followed_by(next)
}

pub fn fused(runs: [Run]) -> Run {
  claim is_within(parts_of(runs), [result.part()])

  var all = Run.absent()
  for at, run in runs { all.absorb(run, proof_only(parts_of(runs[..at]))) }

  all
}

// The runs of a value that occurs `count` times.
pub fn runs_of(value: Str, count: Size) -> List<Run> {
  claim has_parts(value, parts_of(result))

  spec chars = value.chars.remaining()
  spec var done = 0
  var runs = List<Run>()
  for c in value.chars {
    invariant 0 <= done <= chars.size and chars[done..] == _rest.chars.remaining()

    // The runs so far fit the characters so far.
    invariant reaches(parts_of(runs), chars, 0, done)

    run = Run { class: Class.of_char(c), min: 1, max: 1, total: F64(count) }
    spec before = parts_of(runs)
    extend_runs(edit runs, run)
    proof {
      masks.reaches_singles([run.part()], chars, done)
      masks.reaches_join(before, [run.part()], chars, 0, done, done + 1)
    }

    spec done += 1
  }

  runs
}

// The runs of `count` values that have a character of each class in turn.
pub fn runs_for(places: [Class], count: Size) -> List<Run> {
  proved require every class in places { class.kinds != 0 }
  claim is_within(singles_of(places), parts_of(result))

  var runs = List<Run>()
  for class in places {
    extend_runs(edit runs, Run { class, min: 1, max: 1, total: F64(count) })
  }

  runs
}

pub spec fn singles_of(places: [Class]) -> [Part] {
  places.map(class => Part { symbol: :one_of(class), min: 1, max: 1 })
}

fn extend_runs(edit runs: List<Run>, run: Run) {
  claim is_within(parts_of(old runs) + [run.part()], parts_of(runs))
  claim runs.size <= old runs.size + 1

  if runs.last() is some(last) and last.class == run.class {
    runs[runs.size - 1] = last.followed_by(run)
  } else {
    runs.push(run)
  }
}

// Joins neighbors of the same class, and makes one run of those past the limit.
pub fn shortened(runs: [Run]) -> List<Run> {
  claim is_within(parts_of(runs), parts_of(result)) and result.size <= max_runs

  separate = min(runs.size, max_runs - 1)
  var kept = List<Run>()
  for at in 0..min(runs.size, max_runs) {
    spec done = if at == max_runs { runs.size } else { at }

    invariant is_within(parts_of(runs[..done]), parts_of(kept)) and kept.size <= at

    next = if at < separate { runs[at..at + 1] } else { runs[at..] }
    run = fused(next)
    spec before = parts_of(kept)
    extend_runs(edit kept, run)
    proof masks.within_join(parts_of(runs[..at]), before, parts_of(next), [run.part()])
  }

  kept
}

// A shape that `count` values have.
pub type Shape {
  pub readonly runs: List<Run>,
  pub readonly count: Size,
  pub readonly members: List<Entry>,
}
  // However often a shape is joined with others, it fits all the values that it came from.
  claim all_fit(@members, parts_of(@runs))
  claim @count == total(@members)
  claim @runs.size <= max_runs

pub fn Shape.new(runs: [Run], take members: List<Entry>) -> Shape {
  proved require are_countable(members)
  proved require all_fit(members, parts_of(runs))
  claim result.members == old members

  kept = shortened(runs)
  Shape { runs: kept, count: total_count(members), members }
}

// One shape for the values of two, given runs that cover both.
pub fn Shape.of_both(runs: [Run], take a: Shape, take b: Shape) -> Shape {
  proved require a.count + b.count <= Size.max_items()
  proved require is_within(parts_of(a.runs), parts_of(runs)),
    is_within(parts_of(b.runs), parts_of(runs))
  claim result.members == a.members + b.members and result.count == a.count + b.count

  kept = shortened(runs)

  Shape { runs: kept, count: a.count + b.count, members: a.members + b.members }
}

pub fn Shape.mask(self) -> Mask {
  claim all_fit(@members, result.parts) and has_no_literal(result.parts)

  proof sum_bounds(parts_of(@runs), part => part.max, 0, Size.max_items())
  mask_of(@runs.map(run => run.part()))
}

pub spec fn members_in(shapes: [Shape]) -> [Entry] { shapes.flat_map(shape => shape.members) }

// The values of all the shapes.
pub fn into_members(take shapes: List<Shape>) -> List<Entry> {
  claim result == members_in(old shapes)

  var members = List<Entry>()
  for shape in take shapes { members.append(take shape.members) }

  members
}

pub proof fn members_add_up(shapes: [Shape]) {
  claim total(members_in(shapes)) == count_in(shapes)
  claim every entry: Entry {
    members_in(shapes).count_of(entry) == times_in(shapes, entry)
  }

  if shapes.size > 0 { members_add_up(shapes[..shapes.size - 1]) }
}

pub spec fn count_in(shapes: [Shape]) -> Int { shapes.sum(shape => Int(shape.count)) }

// How many times the entry is among the shapes' members.
pub spec fn times_in(shapes: [Shape], entry: Entry) -> Int {
  shapes.sum(shape => shape.members.count_of(entry))
}

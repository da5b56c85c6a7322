// The shape of a group of values, as a list of runs.

import ./classes { Class }
import ./masks { Mask, Part, mask_of }

// Nobody reads a mask with more runs than this, and joining two shapes takes time that grows with
// the square of their runs. So the rest of a longer shape becomes one run.
pub const max_runs = 40

// Each value has from `min` to `max` characters of the class here, and together they have `total`.
pub data Run { class: Class, min: Size, max: Size, total: Size }

// What a group has in a place where only another group has a run.
pub fn Run.absent() -> Run { Run { class: Class.empty(), min: 0, max: 0, total: 0 } }

// One run for this one and the next, in the same values.
pub fn Run.followed_by(self, next: Run) -> Run {
  Run {
    class: @class.union(next.class),
    min: @min + next.min,
    max: @max + next.max,
    total: @total + next.total,
  }
}

// One run for this one and its counterpart in other values.
pub fn Run.union(self, other: Run) -> Run {
  Run {
    class: @class.union(other.class),
    min: min(@min, other.min),
    max: max(@max, other.max),
    total: @total + other.total,
  }
}

pub fn fused(runs: [Run]) -> Run {
  var all = Run.absent()
  for run in runs { all = all.followed_by(run) }
  all
}

// The runs of a value that occurs `count` times.
pub fn runs_of(value: Str, count: Size) -> List<Run> {
  var runs = List<Run>()
  for c in value.chars {
    extend_runs(edit runs, Run { class: Class.of_char(c), min: 1, max: 1, total: count })
  }

  runs
}

fn extend_runs(edit runs: List<Run>, run: Run) {
  if edit runs.last() is some(last) and last.class == run.class {
    last = last.followed_by(run)
  } else {
    runs.push(run)
  }
}

// A shape that `count` values have.
pub data Shape { runs: List<Run>, count: Size }

pub fn Shape.new(runs: [Run], count: Size) -> Shape {
  var kept = List<Run>()
  for run in runs.first_items(max_runs - 1) { extend_runs(edit kept, run) }
  if runs.size >= max_runs { extend_runs(edit kept, fused(runs[max_runs - 1..])) }
  Shape { runs: kept, count }
}

pub fn Shape.mask(self) -> Mask {
  mask_of(@runs.map(run => Part { symbol: :one_of(run.class), min: run.min, max: run.max }))
}

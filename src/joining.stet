// Joins two shapes into one that the values of both fit, and measures what that loses.
//
// The measure is how many bits it would take to write the values down, given their shape. A wider
// class or a wider range of lengths takes more bits for every value, so a common shape is slow to
// give way.

import ./runs { Run, Shape }

// Extra bits for each value, to steer away from runs that make a mask hard to read.
const optional_run_bits = 3.0
const hidden_separator_bits = 3.0
const blurred_boundary_bits = 3.0

fn bits_for(run: Run, following: Run, count: Size) -> F64 {
  var per_value = F64(run.max - run.min + 1).log2()
  if run.min == 0 { per_value += optional_run_bits }
  if not run.class.is_word() and not run.class.is_separator() { per_value += hidden_separator_bits }
  if run.class.overlaps(following.class) { per_value += blurred_boundary_bits }
  per_value * F64(count) + F64(run.class.rough_size()).log2() * F64(run.total)
}

pub fn bits(shape: Shape) -> F64 {
  var total = 0.0, following = Run.absent()
  for run in reverse shape.runs {
    total += bits_for(run, following, shape.count)
    following = run
  }

  total
}

// How far apart two shapes are.
pub fn bits_lost(a: Shape, b: Shape) -> F64 { bits(join(a, b)) - bits(a) - bits(b) }

pub fn join(a: Shape, b: Shape) -> Shape {
  count = a.count + b.count
  Shape.new(cheapest_runs(align(a.runs, b.runs), count), count)
}

// A run from each shape. One of the two may be absent.
data Pair { left: Run, right: Run }

// How strongly two runs suggest that they're the same part of a format. Shared punctuation counts
// for most, since it's what divides a value into fields.
fn likeness(a: Run, b: Run) -> Int {
  if a.class.is_separator() and b.class.is_separator() {
    return if a.class.overlaps(b.class) { 12 } else { 3 }
  }

  if not a.class.overlaps(b.class) { return Int(a.class.is_word() and b.class.is_word()) }
  2 + Int(a.class == b.class) + Int(a.min <= b.max and b.min <= a.max)
}

// Lines up the runs, in order, for the greatest total likeness.
fn align(left: [Run], right: [Run]) -> List<Pair> {
  // best[i * width + j] is the score for left[i..] and right[j..].
  width = right.size + 1
  var best = List.filled((left.size + 1) * width, 0)
  for i, a in reverse left {
    for j, b in reverse right {
      at = i * width + j
      best[at] = max(likeness(a, b) + best[at + width + 1], max(best[at + width], best[at + 1]))
    }
  }

  var pairs = List<Pair>(), row = 0, column = 0
  while row < left.size and column < right.size {
    decreases left.size - row + right.size - column

    at = row * width + column
    score = likeness(left[row], right[column])
    if score > 0 and best[at] == score + best[at + width + 1] {
      pairs.push(Pair { left: left[row], right: right[column] })
      row += 1
      column += 1
    } else if best[at] == best[at + width] {
      pairs.push(Pair { left: left[row], right: Run.absent() })
      row += 1
    } else {
      pairs.push(Pair { left: Run.absent(), right: right[column] })
      column += 1
    }
  }

  for run in left[row..] { pairs.push(Pair { left: run, right: Run.absent() }) }
  for run in right[column..] { pairs.push(Pair { left: Run.absent(), right: run }) }
  pairs
}

// The cheapest way to cover the pairs from some position on. Its first run stops before `next`.
data Choice { bits: F64, run: Run, next: Size }

// Makes a run of each pair, or of several neighbors where that takes fewer bits.
fn cheapest_runs(pairs: [Pair], count: Size) -> List<Run> {
  var best = List.filled(pairs.size + 1, Choice { bits: 0.0, run: Run.absent(), next: pairs.size })
  for from in reverse 0..pairs.size {
    var left = Run.absent(), right = Run.absent()
    for next in from + 1..=pairs.size {
      left = left.followed_by(pairs[next - 1].left)
      right = right.followed_by(pairs[next - 1].right)
      run = left.union(right)
      total = bits_for(run, best[next].run, count) + best[next].bits
      if next == from + 1 or total < best[from].bits {
        best[from] = Choice { bits: total, run, next }
      }
    }
  }

  var chosen = List<Run>(), start = 0
  for at, choice in best[..pairs.size] {
    if at == start {
      chosen.push(choice.run)
      start = choice.next
    }
  }

  chosen
}

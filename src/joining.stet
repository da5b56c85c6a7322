// Joins two shapes into one that the values of both fit, and measures what that loses.
//
// The measure is how many bits it would take to write the values down, given their shape. A wider
// class or a wider range of lengths takes more bits for every value, so a common shape is slow to
// give way.

import ./masks { Part, is_within }
import ./runs { Run, Shape, max_runs, parts_of, shortened }

// Extra bits for each value, to steer away from runs that make a mask hard to read.
const optional_run_bits = 3.0
const hidden_separator_bits = 3.0
const blurred_boundary_bits = 3.0

fn bits_for(run: Run, following: Run, count: Size) -> F64 {
  var per_value = F64(run.max - run.min + 1).log2()
  if run.min == 0 { per_value += optional_run_bits }
  if not run.class.is_word() and not run.class.is_separator() { per_value += hidden_separator_bits }
  if run.class.overlaps(following.class) { per_value += blurred_boundary_bits }
  per_value * F64(count) + F64(run.class.rough_size()).log2() * run.total
}

pub fn bits(runs: [Run], count: Size) -> F64 {
  var total = 0.0, following = Run.absent()
  for run in reverse runs {
    total += bits_for(run, following, count)
    following = run
  }

  total
}

// How far apart two shapes are.
pub fn bits_lost(a: Shape, b: Shape) -> F64 {
  proved require a.count + b.count <= Size.max_items()

  joined = shortened(runs_for_both(a, b))
  bits(joined, a.count + b.count) - bits(a.runs, a.count) - bits(b.runs, b.count)
}

pub fn join(take a: Shape, take b: Shape) -> Shape {
  proved require a.count + b.count <= Size.max_items()
  claim result.members == a.members + b.members and result.count == a.count + b.count

  runs = runs_for_both(a, b)
  Shape.of_both(runs, a, b)
}

fn runs_for_both(a: Shape, b: Shape) -> List<Run> {
  proved require a.count + b.count <= Size.max_items()
  claim is_within(parts_of(a.runs), parts_of(result))
    and is_within(parts_of(b.runs), parts_of(result))

  cheapest_runs(align(a.runs, b.runs), a.count + b.count)
}

// A run from each shape. One of the two may be absent.
data Pair { left: Run, right: Run }

spec fn lefts(pairs: [Pair]) -> [Part] { pairs.map(pair => pair.left.part()) }
spec fn rights(pairs: [Pair]) -> [Part] { pairs.map(pair => pair.right.part()) }

const best_likeness = 12

// How strongly two runs suggest that they're the same part of a format. Shared punctuation counts
// for most, since it's what divides a value into fields.
fn likeness(a: Run, b: Run) -> Int {
  if a.class.is_separator() and b.class.is_separator() {
    return if a.class.overlaps(b.class) { best_likeness } else { 3 }
  }

  if not a.class.overlaps(b.class) { return Int(a.class.is_word() and b.class.is_word()) }
  2 + Int(a.class == b.class) + Int(a.min <= b.max and b.min <= a.max)
}

// Lines up the runs, in order, for the greatest total likeness.
fn align(left: [Run], right: [Run]) -> List<Pair> {
  proved require left.size <= max_runs, right.size <= max_runs
  claim is_within(parts_of(left), lefts(result)) and is_within(parts_of(right), rights(result))
  claim never panics

  // best[i * width + j] is the score for left[i..] and right[j..].
  width = right.size + 1
  var best = List.filled((left.size + 1) * width, 0)
  for i, a in reverse left {
    invariant every score in best { 0 <= score <= best_likeness * (left.size - i) * width }

    for j, b in reverse right {
      invariant every score in best {
        0 <= score <= best_likeness * ((left.size - i - 1) * width + right.size - j)
      }

      at = i * width + j
      best[at] = max(likeness(a, b) + best[at + width + 1], max(best[at + width], best[at + 1]))
    }
  }

  var pairs = List<Pair>(), row = 0, column = 0
  while row < left.size or column < right.size {
    // Each side of the pairs so far accepts all that its runs did.
    invariant is_within(parts_of(left[..row]), lefts(pairs))
      and is_within(parts_of(right[..column]), rights(pairs))
    decreases left.size - row + right.size - column

    var has_left = row < left.size, has_right = column < right.size
    if has_left and has_right {
      at = row * width + column
      score = likeness(left[row], right[column])
      if score == 0 or best[at] != score + best[at + width + 1] {
        has_left = best[at] == best[at + width]
        has_right = not has_left
      }
    }

    pair = Pair {
      left: if has_left { left[row] } else { Run.absent() },
      right: if has_right { right[column] } else { Run.absent() },
    }

    proof {
      lined_up(left, row, has_left, lefts(pairs))
      lined_up(right, column, has_right, rights(pairs))
    }

    pairs.push(pair)
    row += Int(has_left)
    column += Int(has_right)
  }

  pairs
}

// Putting an absent run among a shape's runs loses nothing that fitted.
proof fn lined_up(runs: [Run], at: Int, is_present: Bool, side: [Part]) {
  require 0 <= at, at + Int(is_present) <= runs.size, is_within(parts_of(runs[..at]), side)

  spec next = if is_present { runs[at] } else { Run.absent() }
  claim is_within(parts_of(runs[..at + Int(is_present)]), side + [next.part()])
}

// The cheapest way to cover the pairs from some position on. Its first run stops before `next`.
data Choice { bits: F64, run: Run, next: Size }

spec fn Choice.covers(self, pairs: [Pair], from: Int) -> Bool {
  0 <= from < @next <= pairs.size and covers_both([@run], pairs[from..@next])
}

spec fn covers_both(runs: [Run], pairs: [Pair]) -> Bool {
  is_within(lefts(pairs), parts_of(runs)) and is_within(rights(pairs), parts_of(runs))
}

// Makes a run of each pair, or of several neighbors where that takes fewer bits.
fn cheapest_runs(pairs: [Pair], count: Size) -> List<Run> {
  claim covers_both(result, pairs)
  claim never panics

  var best = List.filled(pairs.size + 1, Choice { bits: 0.0, run: Run.absent(), next: pairs.size })
  for from in reverse 0..pairs.size {
    invariant every at in from..pairs.size { best[at].covers(pairs, at) }

    choice = cheapest_choice(pairs, from, best, count)
    best[from] = choice
  }

  var chosen = List<Run>(), start = 0
  for at, choice in best[..pairs.size] {
    invariant at <= start <= pairs.size and covers_both(chosen, pairs[..start])

    if at == start {
      proof covers_joined(chosen, pairs[..start], [choice.run], pairs[start..choice.next])
      chosen.push(choice.run)
      start = choice.next
    }
  }

  chosen
}

// `best` has the choices for the positions after `from`.
fn cheapest_choice(pairs: [Pair], from: Size, best: [Choice], count: Size) -> Choice {
  proved require from < pairs.size, best.size == pairs.size + 1
  claim result.covers(pairs, from)
  claim never panics

  var left = Run.absent(), right = Run.absent(), cheapest = best[from]
  for at in from..pairs.size {
    // `left` and `right` each stand for one side of the pairs so far.
    invariant is_within(lefts(pairs[from..at]), [left.part()])
      and is_within(rights(pairs[from..at]), [right.part()])
    invariant at == from or cheapest.covers(pairs, from)

    left.absorb(pairs[at].left, proof_only(lefts(pairs[from..at])))
    right.absorb(pairs[at].right, proof_only(rights(pairs[from..at])))
    run = left.union(right)

    // So their union covers both sides.
    proof {
      covered = pairs[from..at + 1]
      prove lefts(covered) == lefts(pairs[from..at]) + [pairs[at].left.part()]
      prove rights(covered) == rights(pairs[from..at]) + [pairs[at].right.part()]
      masks.within_part(left.part(), run.part())
      masks.within_part(right.part(), run.part())
      masks.within_chain(lefts(covered), [left.part()], [run.part()])
      masks.within_chain(rights(covered), [right.part()], [run.part()])
    }

    total = bits_for(run, best[at + 1].run, count) + best[at + 1].bits
    if at == from or total < cheapest.bits { cheapest = Choice { bits: total, run, next: at + 1 } }
  }

  cheapest
}

proof fn covers_joined(runs: [Run], pairs: [Pair], more_runs: [Run], more_pairs: [Pair]) {
  require covers_both(runs, pairs), covers_both(more_runs, more_pairs)
  claim covers_both(runs + more_runs, pairs + more_pairs)

  masks.within_join(lefts(pairs), parts_of(runs), lefts(more_pairs), parts_of(more_runs))
  masks.within_join(rights(pairs), parts_of(runs), rights(more_pairs), parts_of(more_runs))
}

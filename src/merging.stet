// Merges the two closest shapes, again and again, until few enough remain.

import ./counting { Entry }
import ./joining { bits_lost, join }
import ./options { Limits }
import ./runs { Shape, count_in, times_in }

// Leaves out the rare shapes as soon as the limits allow, so that they don't widen the others.
pub fn merge_closest(take shapes: List<Shape>, edit limits: Limits) -> List<Shape> {
  proved require count_in(shapes) <= Size.max_items()
  claim result.size <= limits.max_masks
  claim limits == Limits { ..old limits, max_outliers: limits.max_outliers }

  // No value is gained, and each that's lost was taken out of the allowance.
  claim every entry: Entry { times_in(result, entry) <= times_in(old shapes, entry) }
  claim count_in(result) <= count_in(old shapes)
  claim count_in(old shapes) - count_in(result) == old limits.max_outliers - limits.max_outliers

  var pool = Pool { shapes, distances: [] }
  loop {
    invariant limits == Limits { ..old limits, max_outliers: limits.max_outliers }
    invariant every entry: Entry { times_in(pool.shapes, entry) <= times_in(old shapes, entry) }
    invariant count_in(old shapes) - count_in(pool.shapes)
      == old limits.max_outliers - limits.max_outliers
    invariant limits.max_outliers <= old limits.max_outliers
    decreases pool.shapes.size

    proof options.total_without_rare(pool.shapes, shape => shape.count, limits)
    if limits.set_aside_rare(pool.shapes.map(shape => shape.count)) { pool.remove_rare(limits) }
    prove every entry: Entry { times_in(pool.shapes, entry) <= times_in(old shapes, entry) }
    if pool.shapes.size <= limits.max_masks { return pool.shapes }

    (earlier, later) = pool.closest_pair()
    pool.merge(earlier, later)
  }
}

// Row i of `distances` has the distance from shape i to each shape before it. Rows are only added
// when a merge needs them.
type Pool { shapes: List<Shape>, distances: List<List<F64>> }
  claim @distances.size <= @shapes.size and every at, row in @distances { row.size == at }
  claim count_in(@shapes) <= Size.max_items()

fn Pool.remove(edit self, at: Size) -> Shape {
  proved require at < @shapes.size
  claim identical(result, (old @shapes)[at]) and identical(@shapes, (old @shapes).without(at))

  if at < @distances.size {
    @distances.remove(at)
    for later in at..@distances.size {
      invariant every i, row in @distances { row.size == i + Int(i >= later) }

      @distances[later].remove(at)
    }
  }

  @shapes.remove(at)
}

fn Pool.merge(edit self, earlier: Size, later: Size) {
  proved require earlier < later < @shapes.size
  claim @shapes.size == old @shapes.size - 1
  claim count_in(@shapes) == count_in(old @shapes)
  claim every entry: Entry { times_in(@shapes, entry) == times_in(old @shapes, entry) }

  second = @remove(later)
  merged = join(@remove(earlier), second)
  @shapes.push(merged)
}

fn Pool.remove_rare(edit self, limits: Limits) {
  claim @shapes.size <= old @shapes.size
  claim identical(@shapes, (old @shapes).filter(shape => not limits.is_rare(shape.count)))

  for at in reverse 0..@shapes.size {
    invariant identical(
      @shapes,
      (old @shapes)[..at] + (old @shapes)[at..].filter(shape => not limits.is_rare(shape.count)),
    )

    if limits.is_rare(@shapes[at].count) { _ = @remove(at) }
  }
}

// A tie goes to the pair that comes first.
fn Pool.closest_pair(edit self) -> (Size, Size) {
  proved require @shapes.size >= 2
  claim result.0 < result.1 < @shapes.size and identical(@shapes, old @shapes)

  for at in @distances.size..@shapes.size {
    @distances.push(@shapes[..at].map(earlier => bits_lost(earlier, @shapes[at])))
  }

  var closest: (Size, Size) = (0, 1), least = F64.infinity()
  for later, row in @distances {
    for earlier, distance in row {
      if distance < least { (closest, least) = ((earlier, later), distance) }
    }
  }

  closest
}

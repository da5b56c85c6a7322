// Merges the two closest shapes, again and again, until few enough remain.

import ./joining { bits_lost, join }
import ./options { Limits }
import ./runs { Shape }

// Leaves out the rare shapes as soon as the limits allow, so that they don't widen the others.
pub fn merge_closest(shapes: [Shape], edit limits: Limits) -> List<Shape> {
  claim result.size <= limits.max_masks and limits.max_masks == old limits.max_masks

  var pool = Pool { shapes: shapes.list(), distances: [] }
  loop {
    decreases pool.shapes.size

    if limits.can_set_aside(pool.shapes.map(shape => shape.count)) {
      for at in reverse 0..pool.shapes.size {
        if limits.set_aside_if_rare(pool.shapes[at].count) { _ = pool.remove(at) }
      }
    }

    if pool.shapes.size <= limits.max_masks { return pool.shapes }

    (earlier, later) = pool.closest_pair()
    second = pool.remove(later)
    merged = join(pool.remove(earlier), second)
    pool.shapes.push(merged)
  }
}

// Row i of `distances` has the distance from shape i to each shape before it. Rows are only added
// when a merge needs them.
type Pool { shapes: List<Shape>, distances: List<List<F64>> }

fn Pool.remove(edit self, at: Size) -> Shape {
  if at < @distances.size {
    @distances.remove(at)
    for edit row in @distances[at..] { row.remove(at) }
  }

  @shapes.remove(at)
}

// A tie goes to the pair that comes first.
fn Pool.closest_pair(edit self) -> (Size, Size) {
  for at in @distances.size..@shapes.size {
    @distances.push(@shapes[..at].map(earlier => bits_lost(earlier, @shapes[at])))
  }

  var closest: (Size, Size) = (0, 1), least = F64.infinity()
  for later, row in @distances {
    for earlier, distance in row {
      if distance < least { (closest, least) = ((earlier, later), distance) }
    }
  }

  closest
}

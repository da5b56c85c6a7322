// Finds the shapes that merging starts from.

import ./counting { Entry }
import ./runs { Shape, runs_of }

pub fn starting_shapes(entries: [Entry]) -> List<Shape> {
  piles = entries.group_by(entry => runs_of(entry.value, 1))
  piles.map((_, pile) => {
    count = pile.sum(entry => Int(entry.count))
    Shape.new(runs_of(pile[0].value, count), count)
  })
}

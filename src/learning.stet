// Works out a column's masks.

import ./counting { Entry }
import ./grouping { starting_shapes }
import ./masks { Mask }
import ./merging { merge_closest }
import ./options { Limits }

pub fn learn_masks(entries: [Entry], take limits: Limits) -> List<Mask> {
  shapes = merge_closest(starting_shapes(entries), edit limits)
  shapes.sorted_by(shape => -shape.count).map(shape => shape.mask())
}

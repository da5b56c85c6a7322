import ./joining { join }
import ./runs { runs_of }

fn shape_of(entry: Entry) -> Shape { Shape.new(runs_of(entry.value, entry.count), [entry]) }

test "a common shape that's left with a rare few is dropped, if they can be outliers" {
  entries = [("123", 9), ("456", 5), ("A12", 1)].map(((value, count)) => Entry { value, count })
  shapes = [shape_of(entries[0]), join(shape_of(entries[1]), shape_of(entries[2]))]

  var limits = Limits { max_masks: 2, min_distinct: 3, min_count: 2, max_outliers: 1 }
  expect buckets_for(shapes, edit limits).map(bucket => bucket.mask.text()) == ["999"]
  expect limits.max_outliers == 0
  expect buckets_for(shapes, edit limits).map(bucket => bucket.mask.text()) == ["999", "A99"]
}

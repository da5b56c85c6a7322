import ./counting { Entry }
import ./masks { Mask }

// Whether a mask for two values gives way to a later one that has this many.
fn gives_way(mask: Str, later: Str, count: Size) -> Bool {
  is_chance_pattern(
    Bucket {
      mask: Mask.parse(mask),
      members: ["1a22", "11a2"].map(value => Entry { value, count: 1 }),
    },
    Bucket { mask: Mask.parse(later), members: [Entry { value: "abcd", count }] },
  )
}

test gives_way {
  "9\{1,2}a9\{1,2}", "[a9]\{4}", 2      => true
  "9\{1,2}a9\{1,2}", "[a9]\{4}", 1      => false
  "9\{1,2}a9\{1,2}", "[a9]\{3,4}", 2    => false
  "9\{1,2}a9\{1,2}", "[a9]a[a9]\{2}", 2 => false
  "9[a9]\{2}9", "[a9]\{4}", 2           => false
}

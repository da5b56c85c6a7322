// So many values of eight characters, no two of which have the same shape.
fn unlike(count: Size) -> List<Text> {
  List.filled_by(count, n => n.to_radix(2, 8).replace("0", "a"))
}

fn length_among(count: Size, others: [Str]) -> Size? {
  values = unlike(count) + others.map(other => copy other)
  find_id_length(counting.entries_of(values))
}

test length_among {
  0, []              => none
  9, []              => none
  10, []             => 8
  9, ["x"]           => none
  18, ["x", "y"]     => 8
  17, ["x", "y"]     => none
  // Empty values and repeats don't count, and lengths are in characters.
  10, ["", "x", "x"] => 8
  10, ["aaaaaaaa"]   => 8
  9, ["éééééééé"]    => 8
  // This has the first one's shape, so neither of them counts.
  19, ["bbbbbbbb"]   => 8
  18, ["bbbbbbbb"]   => none
}

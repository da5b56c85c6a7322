// Summarizes a column, and reports why each outlier fits no mask. README.md shows this program.

import shapes

fn main() {
  good: List<Text> = ["KD-4821", "QB-1937", "MX-5502", "TR-7164", "HN-6675", "JU-9256"]
  column = good + ["AB-123", "ab-1234", "ZP-2048 ", "WE-88l3", "\u{410}B-3390", "n/a"]

  known = shapes.summarize(column, shapes.Options { max_outliers: 6 }).masks()
  for group in shapes.explain(known, column) {
    Console.print("{group.count} {group.reason.name}")
    for outlier in group.outliers { Console.print("  rows {outlier.rows} {outlier.explanation}") }
  }
}

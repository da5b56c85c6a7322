// Groups a column's outliers by why they fit no mask, and finds their rows.

import ./counting { Entry }
import ./explaining { Explanation, Reason, explanation_of, shareable }
import ./masks { Mask }

pub data Outlier {
  value: Text,
  explanation: Explanation,
  // Every row that has the value, ascending and counted from 1.
  rows: List<Int>,
}

// The outliers that have one reason, and name one mask.
pub data Group {
  reason: Reason,
  // Where the mask is in the caller's list, counted from 0. Blank and unlike have none.
  position: Int?,
  // How many of the column's values are in the group, counting repeats.
  count: Size,
  // Sorted by their bytes.
  outliers: List<Outlier>,
}

// Leaves the rows empty, since only they depend on the column's order.
pub fn groups_of(known: [Mask], entries: [Entry]) -> List<Group> {
  shared = shareable(known)
  explanations = entries.map(entry => explanation_of(shared, entry.value))
  var headings = explanations.map(heading_of)
  headings.sort_by(rank_of)
  headings.dedup()
  headings.map(heading => group_under(heading, entries, explanations))
}

// What a group's outliers have in common.
data Heading { reason: Reason, position: Int? }

fn rank_of(heading: Heading) -> (Int, Int) { (Int(heading.reason), heading.position else -1) }

fn heading_of(explanation: Explanation) -> Heading {
  Heading { reason: explanation.reason, position: explanation.mismatch?.position }
}

fn group_under(heading: Heading, entries: [Entry], explanations: [Explanation]) -> Group {
  var group = Group { reason: heading.reason, position: heading.position, count: 0, outliers: [] }
  for at, entry in entries {
    if heading_of(explanations[at]) != heading { continue }
    group.count += entry.count
    group.outliers.push(Outlier { value: entry.value, explanation: explanations[at], rows: [] })
  }

  group
}

// The rows that have each of the entries' values.
pub fn rows_of(entries: [Entry], values: [Str]) -> Map<Text, List<Int>> {
  var rows = Map<Text, List<Int>>()
  for entry in entries { rows[entry.value] = [] }
  for at, value in values {
    if edit rows.get(value) is some(found) { found.push(at + 1) }
  }

  rows
}

pub fn add_rows(edit groups: List<Group>, rows: Map<Text, List<Int>>) {
  for edit group in groups {
    for edit outlier in group.outliers {
      outlier.rows = rows.get(outlier.value) else panic("every outlier has rows")
    }
  }
}

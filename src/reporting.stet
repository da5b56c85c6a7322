// Groups a column's outliers by why they fit no mask, and finds their rows.

import ./counting { Entry, are_countable, first_fit, is_ascending, total }
import ./explaining { Explanation, Reason, explanation_of, shareable }
import ./masks { Mask }

pub data Outlier {
  value: Text,
  explanation: Explanation,
  // Every row that has the value, ascending and counted from 1.
  rows: List<Int>,
}

// The outliers that have one reason, and name one mask.
pub data Group {
  reason: Reason,
  // Where the mask is in the caller's list, counted from 0. Blank and unlike have none.
  position: Int?,
  // How many of the column's values are in the group, counting repeats.
  count: Size,
  // Sorted by their bytes.
  outliers: List<Outlier>,
}

// The groups have each value that fits no mask, once, and nothing else.
pub spec fn list_the_outliers(groups: [Group], known: [Mask], values: [Str]) -> Bool {
  (every value in values {
    if first_fit(known, value) is none { is_listed(groups, value) }
  })
    and (every group in groups {
      every outlier in group.outliers {
        first_fit(known, outlier.value) is none and values.has(outlier.value)
      }
    })
    and have_no_repeats(groups)
}

spec fn is_listed(groups: [Group], value: Str) -> Bool {
  any group in groups {
    any outlier in group.outliers { outlier.value == value }
  }
}

spec fn have_no_repeats(groups: [Group]) -> Bool {
  every at, group in groups {
    are_ascending(group.outliers) and every earlier in 0..at {
      every outlier in group.outliers {
        every other in groups[earlier].outliers { other.value != outlier.value }
      }
    }
  }
}

spec fn are_ascending(outliers: [Outlier]) -> Bool {
  every at, outlier in outliers {
    every earlier in 0..at { outliers[earlier].value < outlier.value }
  }
}

pub spec fn are_sound(groups: [Group], known: [Mask]) -> Bool {
  every group in groups {
    every outlier in group.outliers { outlier.explanation.is_sound(known, outlier.value) }
  }
}

pub spec fn have_their_rows(groups: [Group], values: [Str]) -> Bool {
  every group in groups {
    every outlier in group.outliers { outlier.rows == rows_holding(values, outlier.value) }
  }
}

spec fn rows_holding(values: [Str], wanted: Str) -> [Int] {
  last = values.last() else return []
  earlier = rows_holding(values[..values.size - 1], wanted)
  if last == wanted { earlier + [values.size] } else { earlier }
}

pub spec fn differ_only_in_rows(a: [Group], b: [Group]) -> Bool {
  a.size == b.size and every at, group in a { group.matches_but_for_rows(b[at]) }
}

spec fn Group.matches_but_for_rows(self, other: Group) -> Bool {
  @reason == other.reason
    and @position == other.position
    and @count == other.count
    and @outliers.size == other.outliers.size
    and every at, outlier in @outliers {
      outlier.value == other.outliers[at].value
        and outlier.explanation == other.outliers[at].explanation
    }
}

// The groups have each of the entries' values, once, and nothing else.
pub spec fn list_the_entries(groups: [Group], entries: [Entry]) -> Bool {
  (every entry in entries { is_listed(groups, entry.value) })
    and (every group in groups {
      every outlier in group.outliers {
        any entry in entries { entry.value == outlier.value }
      }
    })
    and have_no_repeats(groups)
}

// Leaves the rows empty, since only they depend on the column's order.
pub fn groups_of(known: [Mask], entries: [Entry]) -> List<Group> {
  proved require are_countable(entries), is_ascending(entries)
  claim list_the_entries(result, entries) and are_sound(result, known)

  shared = shareable(known)
  explanations = entries.map(entry => explanation_of(shared, entry.value))
  headings = headings_of(explanations)
  var groups = List<Group>()
  for at, heading in headings {
    invariant groups.size == at
    invariant every i, group in groups {
      is_under(group.outliers, headings[i], entries, explanations)
    }

    groups.push(group_under(heading, entries, explanations))
  }

  groups
}

// What a group's outliers have in common.
data Heading { reason: Reason, position: Int? }

fn heading_of(explanation: Explanation) -> Heading {
  Heading { reason: explanation.reason, position: explanation.mismatch?.position }
}

// The explanations' different headings, in the order of the reasons and then of the masks.
fn headings_of(explanations: [Explanation]) -> List<Heading> {
  claim every explanation in explanations { result.has(heading_of(explanation)) }
  claim every at, heading in result {
    every earlier in 0..at { result[earlier] != heading }
  }

  Set.of(explanations.map(heading_of))
    .keys()
    .sorted_by(heading => (Int(heading.reason), heading.position else 0))
}

// Whether the outliers are just the entries that have this heading.
spec fn is_under(
  outliers: [Outlier],
  heading: Heading,
  entries: [Entry],
  explanations: [Explanation],
) -> Bool {
  entries.size <= explanations.size
    and are_ascending(outliers)
    and (every outlier in outliers {
      heading_of(outlier.explanation) == heading and any at in 0..entries.size {
        outlier.value == entries[at].value and outlier.explanation == explanations[at]
      }
    })
    and every at, entry in entries {
      if heading_of(explanations[at]) == heading {
        any outlier in outliers { outlier.value == entry.value }
      }
    }
}

fn group_under(heading: Heading, entries: [Entry], explanations: [Explanation]) -> Group {
  proved require are_countable(entries), is_ascending(entries), explanations.size == entries.size
  claim is_under(result.outliers, heading, entries, explanations)

  var group = Group { reason: heading.reason, position: heading.position, count: 0, outliers: [] }
  for at, entry in entries {
    invariant group.count <= total(entries[..at])

    // The entries are in order, so the outliers are too, and none is repeated.
    invariant is_under(group.outliers, heading, entries[..at], explanations)

    if heading_of(explanations[at]) != heading { continue }
    group.count += entry.count
    group.outliers.push(Outlier { value: entry.value, explanation: explanations[at], rows: [] })
  }

  group
}

pub fn add_rows(edit groups: List<Group>, entries: [Entry], values: [Str]) {
  proved require list_the_entries(groups, entries)
  claim differ_only_in_rows(groups, old groups) and have_their_rows(groups, values)

  rows = rows_of(entries, values)
  for edit group in groups {
    for edit outlier in group.outliers {
      outlier.rows = rows.get(outlier.value) else panic("every outlier is one of the entries")
    }
  }
}

// The rows that have each of the entries' values.
fn rows_of(entries: [Entry], values: [Str]) -> Map<Text, List<Int>> {
  claim every entry in entries { result.has(entry.value) }
  claim are_rows_in(result, values)

  var rows = Map.of(entries, entry => (copy entry.value, List<Int>()))
  for at, value in values {
    invariant every entry in entries { rows.has(entry.value) }
    invariant are_rows_in(rows, values[..at])

    if edit rows.get(value) is some(found) { found.push(at + 1) }
  }

  rows
}

spec fn are_rows_in(rows: Map<Text, List<Int>>, values: [Str]) -> Bool {
  every value: Text {
    if rows.get(value) is some(found) { found == rows_holding(values, value) }
  }
}

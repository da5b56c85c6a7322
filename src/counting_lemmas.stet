// Shows that counting a column's entries is the same as counting its values.

part of counting

pub proof fn count_accounts_for(summary: Summary, masks: [Mask], entries: [Entry], values: [Str]) {
  require stand_for(entries, values), is_count_of(summary, masks, entries)
  claim accounts_for(summary, values)

  prove every at, format in summary.formats {
    format.count == values.count(value => first_fit(masks, value) == at)
  } by {
    expanded_fitting(entries, masks, at)
  }

  prove every at, format in summary.formats {
    format.distinct == count_different(values, value => first_fit(masks, value) == at)
  } by {
    one_entry_each(entries, values, value => first_fit(masks, value) == at)
  }

  prove every value in values {
    any entry in entries { entry.value == value }
  } by {
    expanded_has(entries, value)
  }

  prove every at, entry in entries {
    entry.count == values.count(value => value == entry.value)
  } by {
    expanded_count(entries, at)
  }
}

pub proof fn literals_are_held(summary: Summary, masks: [Mask], entries: [Entry], values: [Str]) {
  require stand_for(entries, values), is_count_of(summary, masks, entries)
  claim values_have_the_literals(summary, values)

  prove every at, mask in masks {
    every part in mask.parts {
      if part.symbol is :literal(c) and part.min > 0 {
        count_holding(c, masks, at, values) == taken_by(masks, at, entries)
      }
    }
  } by {
    if part.symbol is :literal(c) {
      one_entry_each(
        entries,
        values,
        value => first_fit(masks, value) == at and value.chars.remaining().has(c),
      )
      prove every entry in entries {
        if first_fit(masks, entry.value) == at { entry.value.chars.remaining().has(c) }
      } by {
        chars = entry.value.chars.remaining()
        literals_appear(mask.parts, chars, chars.size)
      }
    }
  }
}

pub proof fn have_the_same_values(entries: [Entry], values: [Str]) {
  require stand_for(entries, values)
  claim every entry in entries { values.has(entry.value) }
  claim every value in values {
    any entry in entries { entry.value == value }
  }

  prove every at, entry in entries { values.has(entry.value) } by { expanded_count(entries, at) }
  prove every value in values {
    any entry in entries { entry.value == value }
  } by {
    expanded_has(entries, value)
  }
}

// Filtering a column's entries gives the entries of the filtered column.
pub proof fn filtering_agrees(
  entries: [Entry],
  kept: [Entry],
  values: [Str],
  test: fn(Str) -> Bool,
) {
  require stand_for(entries, values), stand_for(kept, values.filter(test))
  claim kept == entries.filter(entry => test(entry.value))

  passing = entries.filter(entry => test(entry.value))
  have_their_counts(entries, values)
  have_their_counts(kept, values.filter(test))
  have_the_same_values(entries, values)
  have_the_same_values(kept, values.filter(test))
  prove every entry in kept { passing.has(entry) } by { count_passing(values, test, entry.value) }
  prove every entry in passing { kept.has(entry) } by { count_passing(values, test, entry.value) }
  prove is_ascending(passing)
  same_members_sorted(kept, passing, (a, b) => a.value < b.value)
}

proof fn count_passing(values: [Str], test: fn(Str) -> Bool, wanted: Str) {
  claim values.filter(test).count(value => value == wanted)
    == if test(wanted) { values.count(value => value == wanted) } else { 0 }
}

proof fn have_their_counts(entries: [Entry], values: [Str]) {
  require stand_for(entries, values)
  claim every entry in entries { entry.count == values.count(value => value == entry.value) }

  prove every at, entry in entries {
    entry.count == values.count(value => value == entry.value)
  } by {
    expanded_count(entries, at)
  }
}

pub proof fn filled_agree(entries: [Entry], values: [Str], test: fn(Str) -> Bool) {
  require stand_for(entries, values)
  claim total_filled(entries.filter(entry => test(entry.value)))
    == values.count(value => test(value) and not value.is_empty())

  expanded_filled(entries, test)
}

proof fn expanded_filled(entries: [Entry], test: fn(Str) -> Bool) {
  claim expanded(entries).count(value => test(value) and not value.is_empty())
    == total_filled(entries.filter(entry => test(entry.value)))

  if entries.last() is some(last) {
    expanded_filled(entries[..entries.size - 1], test)
    copies_count(last.value, last.count, value => test(value) and not value.is_empty())
  }
}

// The outliers that pass a test are the outliers of the entries that pass it.
pub proof fn listed_are_missed(masks: [Mask], entries: [Entry], test: fn(Str) -> Bool) {
  spec outliers = entries.filter(entry => first_fit(masks, entry.value) is none)
  claim total(outliers.filter(entry => test(entry.value)))
    == missed_by(masks, entries.filter(entry => test(entry.value)))

  if entries.size > 0 { listed_are_missed(masks, entries[..entries.size - 1], test) }
}

proof fn one_entry_each(entries: [Entry], values: [Str], test: fn(Str) -> Bool) {
  require stand_for(entries, values)
  claim count_different(values, test) == entries.count(entry => test(entry.value))

  have_the_same_values(entries, values)
  count_seen(entries, values, test)
}

proof fn count_seen(entries: [Entry], values: [Str], test: fn(Str) -> Bool) {
  require is_ascending(entries)
  require every value in values {
    any entry in entries { entry.value == value }
  }

  claim count_different(values, test)
    == entries.count(entry => values.has(entry.value) and test(entry.value))

  if values.last() is some(last) {
    earlier = values[..values.size - 1]
    count_seen(entries, earlier, test)
    if entries.find_where(entry => entry.value == last) is some(at) {
      count_differs_at(
        entries,
        at,
        entry => values.has(entry.value) and test(entry.value),
        entry => earlier.has(entry.value) and test(entry.value),
      )
    }
  }
}

proof fn copies_count(value: Str, count: Int, test: fn(Str) -> Bool) {
  require count >= 0
  claim copies(value, count).count(test) == if test(value) { count } else { 0 }
}

proof fn expanded_fitting(entries: [Entry], masks: [Mask], at: Int) {
  claim expanded(entries).count(value => first_fit(masks, value) == at)
    == entries.sum(entry => if first_fit(masks, entry.value) == at { Int(entry.count) } else { 0 })

  if entries.last() is some(last) {
    expanded_fitting(entries[..entries.size - 1], masks, at)
    copies_count(last.value, last.count, value => first_fit(masks, value) == at)
  }
}

proof fn expanded_has(entries: [Entry], wanted: Str) {
  claim if expanded(entries).count(value => value == wanted) > 0 {
    any entry in entries { entry.value == wanted }
  }

  if entries.last() is some(last) {
    expanded_has(entries[..entries.size - 1], wanted)
    copies_count(last.value, last.count, value => value == wanted)
  }
}

proof fn expanded_count(entries: [Entry], at: Int) {
  require is_ascending(entries), 0 <= at < entries.size
  claim expanded(entries).count(value => value == entries[at].value) == entries[at].count

  last = entries[entries.size - 1]
  earlier = entries[..entries.size - 1]
  wanted = entries[at].value
  copies_count(last.value, last.count, value => value == wanted)
  if at < earlier.size { expanded_count(earlier, at) } else { expanded_has(earlier, last.value) }
}

pub proof fn all_fit_wider(entries: [Entry], narrow: [Part], wide: [Part]) {
  require all_fit(entries, narrow), is_within(narrow, wide)
  claim all_fit(entries, wide)
}

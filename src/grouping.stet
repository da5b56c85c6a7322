// Finds the shapes that merging starts from.
//
// Merging compares every pair of shapes, and a column of hashes or sentences has about as many
// shapes as values. So while there are too many, the uncommon ones are merged in bulk, by looser
// and looser tests of what's alike.

import ./classes { Class, Kind, kind_of }
import ./counting { Entry, are_countable, all_fit, filled_count, total, total_count }
import ./masks { Part, has_parts, is_within }
import ./options { Limits }
import ./runs { Run, Shape, count_in, fused, parts_of, runs_of, times_in }

// How many more uncommon shapes than masks there can be before they're merged in bulk.
const max_surplus = 100

// What the values in a pile have in common. A field is a word or a run of one separator.
pub type Likeness = exact_shape | field_lengths | run_classes | first_fields(Size)

// With no limit on the fields, values are alike if they have the same separators in the same order,
// whatever the words between them.
pub const same_separators = Likeness.first_fields(Size.max_items())

// The last of these puts everything in one pile, so no value is left over.
const loosening: List<Likeness> = [:exact_shape, :field_lengths, :run_classes, same_separators]
  + [16, 8, 4, 2, 1, 0].map(count => Likeness.first_fields(count))

// `ids` are the rest of the column, if it has random ids. They have their mask already, but they
// count as they would if they were here: at first as a rare shape each, and then as a common one.
pub fn starting_shapes(entries: [Entry], edit limits: Limits, ids: [Entry] = []) -> List<Shape> {
  proved require total(entries) + total(ids) <= Size.max_items()
  claim limits == Limits { ..old limits, max_outliers: limits.max_outliers }

  // No value is in two shapes, and each that's in none was taken out of the allowance.
  claim every entry: Entry { times_in(result, entry) <= entries.count_of(entry) }
  claim count_in(result) <= total(entries)
  claim total(entries) - count_in(result) == old limits.max_outliers - limits.max_outliers

  spec column_size = total(entries)
  filled = filled_count(entries) + filled_count(ids)
  var shapes = List<Shape>(), crowd = entries.list()
  for step, likeness in loosening {
    invariant every entry: Entry {
      times_in(shapes, entry) + crowd.count_of(entry) <= entries.count_of(entry)
    }

    invariant column_size - count_in(shapes) - total(crowd)
      == old limits.max_outliers - limits.max_outliers
    invariant count_in(shapes) + total(crowd) <= column_size
    invariant if step == loosening.size { crowd.is_empty() }

    var piles = piles_of(crowd, likeness)
    id_shapes = if likeness is :exact_shape { ids.size } else { 0 }
    if id_shapes == 0 {
      set_aside_rare(edit shapes, edit piles, edit limits, has_mask: ids.size > 0)
    }

    is_crowded = piles.size + id_shapes - limits.max_masks > max_surplus
    crowd = add_shapes(
      edit shapes,
      piles,
      likeness,
      least: if is_crowded { filled.ceil_div(100) } else { 0 },
    )
  }

  shapes
}

pub spec fn total_in(piles: [List<Entry>]) -> Int { piles.sum(pile => total(pile)) }

pub spec fn times_among(piles: [List<Entry>], entry: Entry) -> Int {
  piles.sum(pile => pile.count_of(entry))
}

pub fn piles_of(entries: [Entry], likeness: Likeness) -> List<List<Entry>> {
  claim every pile in result { pile.size > 0 }
  claim total_in(result) == total(entries)
  claim every entry: Entry { times_among(result, entry) == entries.count_of(entry) }
  claim if likeness == :first_fields(0) { result.size <= 1 }

  groups = entries.group_by(entry => key_of(entry.value, likeness))
  proof sum_by_groups(
    entries,
    entry => key_of(entry.value, likeness),
    groups,
    entry => Int(entry.count),
  )
  prove every wanted: Entry {
    times_among(groups.values(), wanted) == entries.count_of(wanted)
  } by {
    sum_by_groups(
      entries,
      entry => key_of(entry.value, likeness),
      groups,
      entry => Int(entry == wanted),
    )
  }

  prove if likeness == :first_fields(0) { groups.size <= 1 } by {
    rows = groups.entry_list()
    if rows.size > 1 {
      prove rows[0].key == key_of(rows[0].value[0].value, likeness)
      prove rows[1].key == key_of(rows[1].value[0].value, likeness)
    }
  }

  groups.values()
}

fn set_aside_rare(
  edit shapes: List<Shape>,
  edit piles: List<List<Entry>>,
  edit limits: Limits,
  has_mask: Bool,
) {
  proved require count_in(shapes) + total_in(piles) <= Size.max_items()
  claim limits == Limits { ..old limits, max_outliers: limits.max_outliers }
  claim every pile in piles { (old piles).has(pile) }
  claim piles.size <= old piles.size and limits.max_outliers <= old limits.max_outliers
  claim every entry: Entry {
    times_in(shapes, entry) <= times_in(old shapes, entry)
      and times_among(piles, entry) <= times_among(old piles, entry)
  }

  claim count_in(old shapes) + total_in(old piles) - count_in(shapes) - total_in(piles)
    == old limits.max_outliers - limits.max_outliers

  prove every pile in piles { are_countable(pile) }
  pile_counts = piles.map(pile => total_count(pile))
  proof options.total_without_rare(shapes, shape => shape.count, limits)
  if not limits.set_aside_rare(shapes.map(shape => shape.count) + pile_counts, has_mask) { return }

  shapes.retain(shape => not limits.is_rare(shape.count))
  spec before = piles
  for at, pile in piles.take() {
    invariant piles == before[..at].filter(each => total(each) >= limits.min_count)

    if not limits.is_rare(pile_counts[at]) { piles.push(pile) }
  }

  proof piles_without_rare(before, pile_counts, limits)
}

proof fn piles_without_rare(piles: [List<Entry>], counts: [Size], limits: Limits) {
  require counts.size == piles.size, every at, pile in piles { counts[at] == total(pile) }
  claim total_in(piles.filter(pile => total(pile) >= limits.min_count))
    == total_in(piles) - options.rare_total(counts, limits.min_count)

  if piles.size > 0 {
    piles_without_rare(piles[..piles.size - 1], counts[..piles.size - 1], limits)
  }
}

// Makes a shape of each pile that has at least so many values, and returns the other values.
fn add_shapes(
  edit shapes: List<Shape>,
  take piles: List<List<Entry>>,
  likeness: Likeness,
  least: Size,
) -> List<Entry> {
  proved require total_in(piles) <= Size.max_items()
  proved require every pile in piles { pile.size > 0 }
  claim if least == 0 { result.is_empty() }
  claim count_in(shapes) + total(result) == count_in(old shapes) + total_in(old piles)
  claim every entry: Entry {
    times_in(shapes, entry) + result.count_of(entry)
      == times_in(old shapes, entry) + times_among(old piles, entry)
  }

  var others = List<Entry>()
  for at, pile in take piles {
    invariant count_in(shapes) + total(others) == count_in(old shapes) + total_in((old piles)[..at])
    invariant every entry: Entry {
      times_in(shapes, entry) + others.count_of(entry)
        == times_in(old shapes, entry) + times_among((old piles)[..at], entry)
    }

    if total_count(pile) < least {
      others.append(pile)
    } else {
      shapes.push(shape_of(pile, likeness))
    }
  }

  others
}

pub fn key_of(value: Str, likeness: Likeness) -> List<Kind> {
  claim if likeness is :first_fields(count) { result.size <= count }

  var key = List<Kind>()
  for c in value.chars { key.push(kind_of(c)) }

  if likeness is :field_lengths | :first_fields(_) {
    for edit kind in key {
      if Class.of_kind(kind).is_word() { kind = kind_of('a') }
    }
  }

  if likeness is :run_classes | :first_fields(_) { key.dedup() }
  if likeness is :first_fields(count) { key.truncate(count) }
  key
}

fn shape_of(take pile: List<Entry>, likeness: Likeness) -> Shape {
  proved require are_countable(pile)
  proved require pile.size > 0
  claim result.members == pile

  first = fields_of(pile[0])
  covered = if likeness is :first_fields(count) { min(count, first.size) } else { first.size }
  start = with_rest(first, covered)
  var fields = start.map(runs => Field.new(runs))
  spec var seen: [[List<Run>]] = [start]
  for at in 1..pile.size {
    invariant fields.size == covered + 1 and seen.size == at

    // Each value so far fits its own fields, and the pile's fields cover those.
    invariant every i, own in seen {
      has_parts(pile[i].value, parts_in(own)) and all_cover(fields, own)
    }

    other = with_rest(fields_of(pile[at]), covered)
    spec before = fields
    widen_each(edit fields, other)
    prove every own in seen { all_cover(fields, own) } by { still_cover(before, fields, own) }
    spec seen = seen + [other]
  }

  widened = fields.map(field => field.runs)
  prove every i, entry in pile { has_parts(entry.value, parts_in(widened)) } by {
    within_fields(seen[i], widened)
  }

  all = widened.flatten()
  runs = all.filter(run => run.max > 0)
  proof without_absent(all)
  Shape.new(runs, pile)
}

spec fn parts_in(fields: [List<Run>]) -> [Part] { parts_of(fields.flat_map(field => field)) }

proof fn without_absent(runs: [Run]) {
  claim is_within(parts_of(runs), parts_of(runs.filter(run => run.max > 0)))

  if runs.last() is some(last) {
    earlier = runs[..runs.size - 1]
    kept = parts_of(earlier.filter(run => run.max > 0))
    without_absent(earlier)
    if last.max > 0 {
      masks.within_join(parts_of(earlier), kept, [last.part()], [last.part()])
    }
  }
}

// The runs of each of the value's fields.
fn fields_of(entry: Entry) -> List<List<Run>> {
  claim has_parts(entry.value, parts_in(result))

  runs = runs_of(entry.value, entry.count)
  chunks = runs.chunks_by(run => if run.class.is_word() { Class.empty() } else { run.class })
  fields = chunks.map(field => field.list())
  prove identical(fields.flat_map(field => field), runs)
  fields
}

// That many fields, and then all the other runs as one more. So the values in a pile all have the
// same number of lists.
fn with_rest(take fields: List<List<Run>>, count: Size) -> List<List<Run>> {
  claim result.size == count + 1 and parts_in(result) == parts_in(old fields)

  rest = fields.split_off(min(count, fields.size)).flatten()
  fields.push(rest)
  while fields.size <= count { fields.push([]) }

  fields
}

proof fn within_fields(narrow: [List<Run>], wide: [List<Run>]) {
  require narrow.size == wide.size
  require every at, field in narrow { is_within(parts_of(field), parts_of(wide[at])) }
  claim is_within(parts_in(narrow), parts_in(wide))

  if narrow.last() is some(last) {
    rest = narrow.size - 1
    within_fields(narrow[..rest], wide[..rest])
    masks.within_join(
      parts_in(narrow[..rest]),
      parts_in(wide[..rest]),
      parts_of(last),
      parts_of(wide[rest]),
    )
  } else {
    masks.within_itself([])
  }
}

// What a pile's values have in one field. `whole` is the field as one run. It's kept from the start
// because `runs` can't give its lengths: 1aaa and 111a have 9{1,3}a{1,3}, which allows 2 to 6.
data Field { runs: List<Run>, whole: Run }

spec fn Field.covers(self, runs: [Run]) -> Bool {
  is_within(parts_of(runs), parts_of(@runs)) and is_within(parts_of(runs), [@whole.part()])
}

spec fn all_cover(fields: [Field], own: [List<Run>]) -> Bool {
  fields.size == own.size and every at, field in fields { field.covers(own[at]) }
}

fn Field.new(runs: [Run]) -> Field {
  claim result.covers(runs)

  Field { runs: runs.list(), whole: fused(runs) }
}

fn widen_each(edit fields: [Field], other: [List<Run>]) {
  proved require fields.size == other.size
  claim all_cover(fields, other)
  claim every at, before in old fields { fields[at].covers_as_much_as(before) }

  for at, runs in other { fields[at].widen(runs) }
}

spec fn Field.covers_as_much_as(self, before: Field) -> Bool {
  is_within([before.whole.part()], [@whole.part()])
    and (is_within(parts_of(before.runs), parts_of(@runs)) or parts_of(@runs) == [@whole.part()])
}

proof fn still_cover(before: [Field], fields: [Field], own: [List<Run>]) {
  require all_cover(before, own), fields.size == before.size
  require every at, field in fields { field.covers_as_much_as(before[at]) }
  claim all_cover(fields, own)
}

// A field keeps its separate runs for as long as every value has the same classes there.
fn Field.widen(edit self, other: [Run]) {
  claim @covers(other) and @covers_as_much_as(old self)

  added = fused(other)
  @whole = @whole.union(added)
  proof {
    masks.within_part((old self).whole.part(), @whole.part())
    masks.within_part(added.part(), @whole.part())
  }

  if @runs.map(run => run.class) == other.map(run => run.class) {
    for at, run in other { @runs[at] = @runs[at].union(run) }

    proof {
      masks.within_each(parts_of(old @runs), parts_of(@runs))
      masks.within_each(parts_of(other), parts_of(@runs))
    }
  } else {
    @runs = [@whole]
    prove parts_of(@runs) == [@whole.part()]
  }
}

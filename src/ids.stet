// Recognizes a column of random ids, such as hashes or tokens, and finds one shape for them. Their
// own shapes differ only by chance, so merging the closest of those would find patterns in noise.

import ./classes { Class, Kind }
import ./counting { Entry, are_countable, total, total_count }
import ./grouping { key_of }
import ./masks { has_parts }
import ./options { Limits }
import ./runs { Shape, parts_of, runs_for, singles_of }
import ./strays { without_rare_ids }

const min_ids = 10

// The length of the column's random ids, if it holds some. That takes 90% of its different values
// that aren't empty, each with that length and a shape of its own.
pub fn find_id_length(entries: [Entry]) -> Size? {
  claim if result is some(length) {
    any entry in entries { has_length(entry, length) }
  }

  lengths = entries.map(entry => entry.value.char_count()).filter(length => length > 0).sorted()
  needed = max((lengths.size * 9).ceil_div(10), min_ids)
  if lengths.size < needed { return none }

  // If most of the values have one length, it's the median.
  length = lengths[lengths.size / 2]

  var seen = Set<List<Kind>>(), repeated = Set<List<Kind>>()
  for at, entry in entries {
    // Most columns repeat their shapes, and are ruled out early.
    if seen.size - repeated.size + (entries.size - at) < needed { return none }
    if not has_length(entry, length) { continue }

    shape = key_of(entry.value, :exact_shape)
    if seen.has(shape) { repeated.add(shape) } else { seen.add(shape) }
  }

  if seen.size - repeated.size >= needed { length } else { none }
}

pub fn has_length(entry: Entry, length: Size) -> Bool { entry.value.char_count() == length }

// A shape of fixed width for the ids. Any that it leaves out are taken out of the allowance.
pub fn id_shape(ids: [Entry], length: Size, edit limits: Limits) -> Shape {
  proved require are_countable(ids), ids.size > 0, every id in ids { has_length(id, length) }
  claim limits == Limits { ..old limits, max_outliers: limits.max_outliers }
  claim every entry: Entry { result.members.count_of(entry) <= ids.count_of(entry) }
  claim 0 <= total(ids) - result.count == old limits.max_outliers - limits.max_outliers

  members = without_rare_ids(ids, limits)
  count = total_count(members)
  limits.max_outliers -= total_count(ids) - count

  var places = classes_in(members, length)
  widen_fields(edit places)
  runs = runs_for(places, count)
  prove every id in members { has_parts(id.value, singles_of(places)) } by {
    masks.reaches_singles(singles_of(places), id.value.chars.remaining(), 0)
  }

  Shape.new(runs, members)
}

// The class of the characters that the ids have in each place.
fn classes_in(ids: [Entry], length: Size) -> List<Class> {
  proved require every id in ids { has_length(id, length) }
  claim result.size == length and every id in ids { allow(result, id.value.chars.remaining()) }

  var places = List.filled(length, Class.empty())
  for id in ids { take_in(edit places, id.value.char_list()) }

  places
}

fn take_in(edit places: [Class], chars: [Char]) {
  proved require places.size == chars.size
  claim allow(places, chars) and are_wider(places, old places)

  for at, c in chars { places[at] = places[at].union(Class.of_char(c)) }
}

spec fn allow(places: [Class], chars: [Char]) -> Bool {
  places.size == chars.size and every at, class in places { class.has(chars[at]) }
}

spec fn are_wider(places: [Class], before: [Class]) -> Bool {
  places.size == before.size and every at, class in before {
    every c: Char {
      if class.has(c) { places[at].has(c) }
    }
  }
}

// A field is what lies between the places where every id has a separator.
fn widen_fields(edit places: [Class]) {
  claim are_wider(places, old places)

  var start = 0
  for end in 0..places.size + 1 {
    if end == places.size or places[end].is_separator() {
      widen_field(edit places[start..end])
      start = end + 1
    }
  }
}

// A field keeps its separate runs only if every id has the same ones. Otherwise it becomes one run,
// since a few hashes may well all have a digit in some place.
fn widen_field(edit field: [Class]) {
  claim are_wider(field, old field)

  if field.all(class => class.is_one_kind()) { return }

  var whole = Class.empty()
  for class in field { whole = whole.union(class) }
  for edit class in field { class = class.union(whole) }
}

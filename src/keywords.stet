// Finds the fixed words in a mask's values when they don't all have the same one, as with INV-1234
// and ORD-5678, or a prefix that's mistyped once.

import ./counting {
  Entry, are_countable, all_fit, are_supported, claim_fitting, first_fit, missed_by, taken_by,
  total, total_count,
}
import ./masks {
  Mask, Part, Symbol, cuts_of, has_fixed_literals, has_literal, is_letters, is_within,
  longest_literal, mask_of, reaches,
}
import ./options { Limits, sum_of }

// The masks that replace one mask, and how many of its values fit none of them.
pub data Split { masks: List<Mask>, left_out: Size }

pub type WordSearch = split(Split) | unsplit(WordHint)

// What's known of the words of a mask that wasn't split: nothing, that none of them can split it,
// or the fewest spare masks with which one can.
//
// Looking for words is slow, so this decides whether to look again when masks turn out to be spare.
// A second look merges the mask's values afresh, and now and then finds a word that the first
// couldn't. So a change to when hints are followed changes a few columns' masks, as well as the
// time.
pub type WordHint = unknown | no_word | needs_spare(Int)

pub fn WordHint.is_worth_a_look(self, spare: Int) -> Bool {
  match self {
    :unknown => spare > 0
    :no_word => false
    :needs_spare(fewest) => spare >= fewest
  }
}

// Notes a word that could split the mask with this many spare masks.
fn WordHint.add_word(edit self, needed: Int) {
  self = :needs_spare(if self is :needs_spare(fewest) { min(fewest, needed) } else { needed })
}

// Splits the mask by the first word where that takes at most `spare` more masks.
pub fn split_by_keyword(mask: Mask, members: [Entry], limits: Limits, spare: Int) -> WordSearch {
  proved require are_countable(members)
  proved require all_fit(members, mask.parts)
  proved require has_fixed_literals(mask.parts)
  claim if result is :split(split) {
    1 <= split.masks.size <= spare + 1
      and is_sharper(split.masks[0], mask)
      and taken_by(split.masks, 0, members) > 0
      and (every each in split.masks { is_within(each.parts, mask.parts) })
      and are_supported(split.masks, members, limits.min_distinct)
      and missed_by(split.masks, members) == split.left_out <= limits.max_outliers
  }

  var hint = WordHint.no_word
  for word in words_of(mask.parts) {
    keywords = keywords_at(word, mask, members, limits)
    if keywords.is_empty() { continue }
    if keywords.size - 1 > spare {
      hint.add_word(keywords.size - 1)
      continue
    }

    narrow = keywords.map(keyword => with_keyword(mask, word, keyword))
    rest = left_over(narrow, members, limits) else continue
    if rest.count == 0 or limits.can_list(rest.count) {
      return :split(Split { masks: narrow, left_out: rest.count })
    }

    // The mask stays for the other values, which have to support any keyword that it already has.
    is_supported = rest.distinct >= limits.min_distinct or not has_literal(mask)
    if is_supported and narrow.size <= spare {
      proof {
        prove every at in 0..narrow.size + 1 {
          taken_by(narrow + [mask], at, members)
            == if at < narrow.size { taken_by(narrow, at, members) } else { Int(rest.distinct) }
        } by {
          last_takes_the_rest(narrow, mask, members, at)
        }

        last_takes_the_rest(narrow, mask, members, 0)
      }

      return :split(Split { masks: narrow + [mask], left_out: 0 })
    }

    if is_supported { hint.add_word(narrow.size) }
  }

  :unsplit(hint)
}

proof fn last_takes_the_rest(narrow: [Mask], mask: Mask, members: [Entry], at: Int) {
  require all_fit(members, mask.parts), 0 <= at <= narrow.size
  claim missed_by(narrow + [mask], members) == 0
  claim taken_by(narrow + [mask], at, members)
    == if at < narrow.size {
      taken_by(narrow, at, members)
    } else {
      members.count(member => first_fit(narrow, member.value) is none)
    }

  if members.size > 0 {
    last_takes_the_rest(narrow, mask, members[..members.size - 1], at)
  }
}

// Whether the first mask has fewer parts that could still become keywords. This is why splitting
// ends.
pub spec fn is_sharper(sharp: Mask, mask: Mask) -> Bool {
  sharp.parts.count(is_letters) < mask.parts.count(is_letters)
}

// A stretch of a mask's parts that holds only letters. Digits aren't looked at, since they're
// mostly amounts or dates, which would be no easier to read with a mask for each year.
data Word { start: Size, end: Size }

spec fn Word.is_in(self, parts: [Part]) -> Bool {
  @start < @end <= parts.size and every at in @start..@end { is_letters(parts[at]) }
}

fn words_of(parts: [Part]) -> List<Word> {
  claim every word in result { word.is_in(parts) }

  var words = List<Word>()
  for at, part in parts {
    if not is_letters(part) { continue }
    if edit words.last() is some(last) and last.end == at {
      last.end += 1
    } else {
      words.push(Word { start: at, end: at + 1 })
    }
  }

  words
}

data Tally { count: Size = 0, distinct: Size = 0 }

fn Tally.of(entries: [Entry]) -> Tally {
  proved require are_countable(entries)

  Tally { count: total_count(entries), distinct: entries.size }
}

fn Tally.earns_mask(self, limits: Limits) -> Bool {
  @distinct >= limits.min_distinct and not limits.is_rare(@count)
}

// The common spellings of a word. There are none unless it has several spellings, and the common
// ones cover most of the values.
fn keywords_at(word: Word, mask: Mask, members: [Entry], limits: Limits) -> List<List<Char>> {
  proved require are_countable(members)
  proved require all_fit(members, mask.parts), word.is_in(mask.parts)
  claim every keyword in result { spells(keyword, mask.parts[word.start..word.end]) }

  var spellings = Map<List<Char>, Tally>()
  for at, member in members {
    invariant spellings.values().sum(tally => Int(tally.count)) == total(members[..at])
    invariant every _, tally in spellings { tally.distinct <= at }
    invariant every spelling, _ in spellings { spells(spelling, mask.parts[word.start..word.end]) }

    spelling = spelling_of(word, mask.parts, member.value.char_list())
    edit tally = spellings.get_or_insert(spelling, Tally {})
    tally.count += member.count
    tally.distinct += 1
  }

  common = spellings.filter(
    (spelling, tally) => 1 <= spelling.size <= longest_literal and tally.earns_mask(limits)
  )
  covered = sum_of(common.values().map(tally => tally.count))
  if spellings.size > 1 and covered * 2 > total_count(members) { common.keys() } else { [] }
}

// Whether the text fits the parts.
spec fn spells(text: [Char], parts: [Part]) -> Bool { reaches(parts, text, 0, text.size) }

fn spelling_of(word: Word, parts: [Part], chars: [Char]) -> List<Char> {
  proved require spells(chars, parts), word.is_in(parts)
  claim spells(result, parts[word.start..word.end])

  cuts = cuts_of(parts, chars)

  spelling = chars[cuts[word.start]..cuts[word.end]].list()
  proof masks.reaches_elsewhere(
    parts[word.start..word.end],
    chars,
    cuts[word.start],
    cuts[word.end],
    spelling,
    0,
  )
  spelling
}

fn with_keyword(mask: Mask, word: Word, keyword: [Char]) -> Mask {
  proved require word.is_in(mask.parts), spells(keyword, mask.parts[word.start..word.end])
  claim is_within(result.parts, mask.parts) and is_sharper(result, mask)
  claim if has_fixed_literals(mask.parts) { has_fixed_literals(result.parts) }

  (before, after) = (mask.parts[..word.start], mask.parts[word.end..])
  literals = keyword.map(c => Part { symbol: Symbol.exactly(c), min: 1, max: 1 })
  spec spelled = literals
  spec replaced = mask.parts[word.start..word.end]
  proof {
    prove before + replaced + after == mask.parts
    masks.reaches_at_most(replaced, keyword, 0, keyword.size)
    prove masks.longest(literals) == keyword.size
  }

  sharp = mask_of(before + literals + after)
  proof {
    masks.within_spelled(spelled, keyword, replaced)
    masks.within_itself(before)
    masks.within_join(before + spelled, before + replaced, after, after)
    masks.within_chain(sharp.parts, before + spelled + after, mask.parts)
    prove every part in spelled { not is_letters(part) }
    prove spelled.count(is_letters) == 0 and replaced.count(is_letters) > 0
  }

  sharp
}

// How many values fit none of the masks. A value may fit several, so this returns none if the
// earlier masks leave a later one without enough values for its keyword.
fn left_over(narrow: [Mask], members: [Entry], limits: Limits) -> Tally? {
  proved require are_countable(members)
  claim if result is some(rest) {
    rest.count == missed_by(narrow, members)
      and rest.distinct == members.count(member => first_fit(narrow, member.value) is none)
      and every at in 0..narrow.size { taken_by(narrow, at, members) >= limits.min_distinct }
  }

  var unclaimed = members.list()
  for at, mask in narrow {
    invariant unclaimed == members.filter(member => first_fit(narrow[..at], member.value) is none)
    invariant every i in 0..at { taken_by(narrow, i, members) >= limits.min_distinct }

    proof next_pick(narrow, at, members)
    if not Tally.of(claim_fitting(mask, edit unclaimed)).earns_mask(limits) { return none }
  }

  Tally.of(unclaimed)
}

pub proof fn next_pick(narrow: [Mask], at: Int, members: [Entry]) {
  require 0 <= at < narrow.size

  spec unclaimed = members.filter(member => first_fit(narrow[..at], member.value) is none)
  claim unclaimed.filter(entry => masks.has_format(entry.value, narrow[at])).size
    == taken_by(narrow, at, members)
  claim unclaimed.filter(entry => not masks.has_format(entry.value, narrow[at]))
    == members.filter(member => first_fit(narrow[..at + 1], member.value) is none)

  if members.size > 0 { next_pick(narrow, at, members[..members.size - 1]) }
}

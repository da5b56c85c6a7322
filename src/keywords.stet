// Finds the fixed words in a mask's values when they don't all have the same one, as with INV-1234
// and ORD-5678, or a prefix that's mistyped once.

import ./counting { Entry, all_fit, claim_fitting, total_count }
import ./masks { Mask, Part, Symbol, has_literal, longest_literal, mask_of, cuts_of }
import ./options { Limits }

// The masks that replace one mask, and how many of its values fit none of them.
pub data Split { masks: List<Mask>, left_out: Size }

// Splits the mask by the first word where that takes at most `spare` more masks. The members all
// have to fit the mask.
pub fn split_by_keyword(mask: Mask, members: [Entry], limits: Limits, spare: Int) -> Split? {
  proved require all_fit(members, mask.parts)
  claim if result is some(split) { split.masks.size <= spare + 1 }

  for word in words_of(mask.parts) {
    keywords = keywords_at(word, mask, members, limits)
    if not 1 <= keywords.size <= spare + 1 { continue }

    masks = keywords.map(keyword => with_keyword(mask, word, keyword))
    rest = left_over(masks, members, limits) else continue
    if rest.count == 0 or limits.can_list(rest.count) {
      return Split { masks, left_out: rest.count }
    }

    // The mask stays for the other values, which have to support any keyword that it already has.
    is_supported = rest.distinct >= limits.min_distinct or not has_literal(mask)
    if is_supported and masks.size <= spare { return Split { masks: masks + [mask], left_out: 0 } }
  }

  none
}

// A stretch of a mask's parts that holds only letters. Digits aren't looked at, since they're
// mostly amounts or dates, which would be no easier to read with a mask for each year.
data Word { start: Size, end: Size }

fn words_of(parts: [Part]) -> List<Word> {
  var words = List<Word>()
  for at, part in parts {
    if not (part.symbol is :one_of(class) and class.is_letters()) { continue }
    if edit words.last() is some(last) and last.end == at {
      last.end += 1
    } else {
      words.push(Word { start: at, end: at + 1 })
    }
  }

  words
}

data Tally { count: Size = 0, distinct: Size = 0 }

fn Tally.of(entries: [Entry]) -> Tally {
  Tally { count: total_count(entries), distinct: entries.size }
}

fn Tally.earns_mask(self, limits: Limits) -> Bool {
  @distinct >= limits.min_distinct and not limits.is_rare(@count)
}

// The common spellings of a word. There are none unless it has several spellings, and the common
// ones cover most of the values.
fn keywords_at(word: Word, mask: Mask, members: [Entry], limits: Limits) -> List<List<Char>> {
  proved require all_fit(members, mask.parts)

  var spellings = Map<List<Char>, Tally>()
  for member in members {
    chars = member.value.char_list()
    cuts = cuts_of(mask.parts, chars)
    spelling = chars[cuts[word.start]..cuts[word.end]].list()
    edit tally = spellings.get_or_insert(spelling, Tally {})
    tally.count += member.count
    tally.distinct += 1
  }

  common = spellings.filter(
    (spelling, tally) => 1 <= spelling.size <= longest_literal and tally.earns_mask(limits)
  )
  covered = common.values().sum(tally => Int(tally.count))
  if spellings.size > 1 and covered * 2 > total_count(members) { common.keys() } else { [] }
}

fn with_keyword(mask: Mask, word: Word, keyword: [Char]) -> Mask {
  literals = keyword.map(c => Part { symbol: Symbol.exactly(c), min: 1, max: 1 })
  mask_of(mask.parts[..word.start] + literals + mask.parts[word.end..])
}

// How many values fit none of the masks. A value may fit several, so this returns none if the
// earlier masks leave a later one without enough values for its keyword.
fn left_over(masks: [Mask], members: [Entry], limits: Limits) -> Tally? {
  var unclaimed = members.list()
  for mask in masks {
    if not Tally.of(claim_fitting(mask, edit unclaimed)).earns_mask(limits) { return none }
  }

  Tally.of(unclaimed)
}

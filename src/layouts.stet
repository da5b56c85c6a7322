// Looks for further formats among the outliers. A format whose words vary has no common shape, but
// its values still have one layout.

import ./classes { Class }
import ./counting { Entry, are_countable, total_count }
import ./ids { has_length }
import ./options { Limits }

// How many different outliers have to share a layout for it to get a mask.
const min_different = 20

// The value's spaces and ASCII punctuation, with a `w` for each stretch of other characters.
pub fn layout_of(value: Str) -> Text {
  var layout = ""
  for c in value.chars {
    if Class.of_char(c).is_punctuation() {
      layout.push_char(c)
    } else if not layout.ends_with("w") {
      layout.push('w')
    }
  }

  layout
}

// The layouts that enough of the outliers have, commonest first. The outliers are sorted, so a tie
// goes to the layout whose first value sorts first.
pub fn common_layouts(outliers: [Entry], id_length: Size?, limits: Limits) -> List<Text> {
  proved require are_countable(outliers)

  piles = outliers.group_by(outlier => layout_of(outlier.value))

  var common = List<(Text, Size)>()
  for layout, pile in piles {
    count = total_count(pile)
    are_enough = not limits.is_rare(count) and pile.size >= min_different
    if are_enough and not are_mostly_ids(pile, id_length) { common.push((layout, count)) }
  }

  common.sorted_by(((_, count)) => -count).map(((layout, _)) => layout)
}

// A mask for these would be a second one for the column's random ids, which only get one.
fn are_mostly_ids(pile: [Entry], id_length: Size?) -> Bool {
  id_length is some(length) and pile.count(entry => has_length(entry, length)) * 2 > pile.size
}

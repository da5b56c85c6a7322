# Notes

## Rules that always hold
1. Every value is counted under exactly one mask that it fits, or is listed as an outlier. An outlier
   fits none of the masks.
2. The order of the values never changes the result, apart from the rows in an explanation.
3. A letter or digit stays literal only when my minimum number of distinct values share it.
4. I never get more masks than I allowed, or more outliers that aren't markers. By default, that's
   10% of the values that are neither empty nor markers, rounded up.
5. Applying the masks to the column that they came from gives the same counts and outliers.
6. A mask that I save as text reads back as the same mask.
7. No call panics or runs forever, whatever the masks and values. Any column gets a summary.
8. A column's groups have exactly the outliers that applying the masks lists, each once and with all
   its rows.
9. A repair always fits the mask that's named, and differs from my value only in padding and case.
10. Whatever my limits, I get the masks that the column would get without its markers, in the same
    order, and the same outliers apart from markers. So a marker that isn't in the column changes
    nothing, and nor do the order of my markers or repeats among them.
11. A mask never comes directly after one with a smaller count, unless it fits a value that's
    counted under that one. Markers are left out of this comparison.

## Other rules

### Values and counts
- Values are taken as they are, with no trimming or Unicode normalizing. Lengths count code points.
- A format's count includes repeats, and so does `min_count`.
- A summary's outliers are sorted by their bytes.

### Merging
- Rare shapes aren't set aside if that would leave the column with no mask.
- While there are over 100 more shapes than `max_masks`, those with under 1% of the values that are
  neither empty nor markers are merged in bulk: by the lengths of their fields, then by their
  classes, and then by their separators.
- After 39 runs, the rest of a shape is one run.
- Where shapes overlap, the one that fits the smallest share of the others' values picks first.

### Literals and words
- A symbol outside ASCII needs `min_distinct` values to be literal, as a letter does. An invisible
  character is never made a literal.
- Fixed text is only looked for in words of up to 100 letters, and within 100 characters of each end
  of a run.
- A mask is split by a word only if the word's common spellings cover more than half of its values,
  and there are masks for all of those spellings. Its other values keep a general mask, or if they're
  rare, are set aside and shape no mask. Digits never split a mask.

### Dropped masks
- A mask is dropped if narrower ones take all its values, or leave a common shape with a rare few.
- A mask whose runs vary in length is dropped if a later one of fixed width fits all its values, and
  has at least as many at the time. Each mask is checked once after merging, from the last one back,
  and again after each round of dividing that changed something. So it can stay if the later mask
  only gains its values afterward, as with the hashes in README.md's "Known limits".
- While a mask is unused, one is also dropped if later ones of fixed width fit all its values, and
  those have different separators or lengths.

### Unused masks
- Formats that share a mask get the unused ones from the last mask back, and words get them from the
  first mask on.
- A format that's divided from another gets the mask of all its values merged into one shape. If
  that would take values from a later mask, it gets the shared mask, narrowed to its values.
- When a mask is divided, its values with rare shapes are listed, if they're rare even between them,
  are at most a tenth of its values, and there's room.
- A word gets no unused mask if that would take values from a later one, or if its mask's values all
  belong to later ones of fixed width.

### Random ids
- In deciding whether a column holds random ids, a value's shape has all of its runs.
- The ids' mask has a field between the places where they all have a separator. A field keeps its
  runs if every id has the same ones, and is otherwise one run.
- An id is rare if its separators are, or are in rare places, or if it lacks a word that nearly all
  the others have. Separators only count if they single out at most 10% of the different ids,
  rounded up. A rare id is left out of the ids' mask.
- Rare ids have first call on `max_outliers`, unless `max_masks` is 1. Then the values of other
  lengths do, and they're listed even if they're common.
- A layout gets no mask as a second format if over half of its different outliers have the length
  of the column's random ids.

### Explanations
- Padding is taken off whole, even if the mask itself begins or ends with a space.
- For the length reason, neighbors with the same class are one run, so `99` and `9{2}` are alike. A
  run that allows both a letter and punctuation, such as `[a-]`, can have any length too.
- What's allowed at a place is listed once each: classes, punctuation, literals, and then the end. A
  space counts as punctuation, and a literal is listed even if a listed class has it.
- In an explanation's line, an invisible character in the mask or the repair is written as its code
  point, as in `<U+000A>`.

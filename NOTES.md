# Notes

## Open questions
1. **Should a second format's mask be divided?** You asked for one mask for a second format, and
   later that two common formats not share one while masks go unused. I let the later rule win, so
   MD5 and SHA-1 hashes beside codes get a mask each, and not `[a9]{32,40}`.

## Rules that always hold
1. Every value is counted under exactly one mask that it fits, or is listed as an outlier.
2. An outlier fits none of the masks.
3. The order of the values never changes the result.
4. A letter or digit stays literal only when my minimum number of distinct values share it.
5. I never get more masks than I allowed, or more outliers that aren't markers. By default, that's
   10% of the values that are neither empty nor markers, rounded up.
6. Applying the masks to the column that they came from gives the same counts and outliers.
7. A mask that I save as text reads back as the same mask.
8. Any column gets a summary: no call panics or runs forever.
9. A column's groups have exactly the outliers that applying the masks lists, each once and with all
   its rows. Reordering the column changes only the rows.
10. A repair always fits the mask that's named, and differs from my value only in padding and case.
11. Explaining never panics or runs forever, whatever the masks and values.
12. If none of my markers is in the column, the summary is the one that I get with no markers.
13. The order of my markers, and repeats among them, never change the result.
14. Whatever my limits, I get the masks that the column would get without its markers, in the same
    order, and the same outliers apart from markers.
15. A mask never comes directly after one with a smaller count, unless it fits a value that's
    counted under that one. Markers are left out of this comparison.

## Other rules
- A shape is rare if it has fewer than `min_count` values. Rare shapes become outliers only if they
  hold at most `max_outliers` values between them, and the column is left with a mask.
- Masks may overlap. A value that fits several is counted under the first in the list.
- The values that have to share a literal are those that are counted under the mask that shows it.
- There can be fewer masks than were requested. The column may have fewer shapes, and the rules on
  random ids, bulk merging and dropped masks can leave fewer too.
- Values are taken as they are, with no trimming or Unicode normalizing. Lengths count code points.
- An empty value has a shape like any other, so it can be a mask or an outlier.
- Counts include repeats, and so do `min_count` and `max_outliers`. `min_distinct` doesn't.
- Outliers are sorted by their bytes. A column gets at least one mask, unless it's empty or all its
  values are markers.
- A marker that fits a mask is counted under it. Any other is listed, however common it is, and
  doesn't count toward `max_outliers`.
- A symbol outside ASCII needs `min_distinct` values to be literal, as a letter does. An invisible
  character is never made a literal.
- While there are over 100 more shapes than `max_masks`, those with under 1% of the values that are
  neither empty nor markers are merged in bulk: by the lengths of their fields, then by their
  classes, and then by their separators.
- Masks that are unused at the end go to second formats, then to formats that share a mask, from the
  last mask back, and then to words, from the first mask on.
- A format that's divided from another gets the mask of all its values merged into one shape. If
  that would take values from a later mask, it gets the shared mask, narrowed to its values.
- When a mask is divided, its values with rare shapes are listed, if they're rare even between them,
  are at most a tenth of its values, and there's room.
- A word gets no unused mask if that would take values from a later one, or if its mask's values all
  belong to later ones of fixed width.
- A word's common spellings only get masks if there are enough for them all.
- A value that's set aside as rare, for its shape or for a word's spelling, doesn't shape the masks
  of the values that are kept. If it fits one anyway, it's counted.
- Where shapes overlap, the one that fits the smallest share of the others' values picks first. So
  free text doesn't take the values of a format that it also fits.
- A mask is split by a word only if the word's common spellings cover more than half of its values.
  Its other values keep a general mask, or are outliers if they're rare. Digits never split a mask.
- A mask is dropped if narrower ones take all its values, or leave a common shape with a rare few.
- A mask whose runs vary in length is dropped if a wider one of fixed width fits all its values and
  has at least as many, so that hashes don't get masks for their chance patterns.
- While a mask is unused, one is also dropped if later ones of fixed width fit all its values, and
  those have different separators or lengths.
- In deciding whether a column holds random ids, a value's shape has all of its runs.
- The ids' mask has a field between the places where they all have a separator. A field keeps its
  runs if every id has the same ones, and is otherwise one run.
- An id is rare if its separators are, or are in rare places, or if it lacks a word that nearly all
  the others have. Separators only count if they single out at most 10% of the different ids,
  rounded up.
- Rare ids have first call on `max_outliers`, unless `max_masks` is 1. Then the values of other
  lengths do, and they're listed even if they're common.
- A rare value that's as long as the column's random ids is left out of the ids' mask. If it fits
  another format's mask, it's counted there.
- A layout gets no mask as a second format if over half of its different outliers have the length
  of the column's random ids.
- After 39 runs, the rest of a shape is one run. Fixed text is only looked for in words of up to 100
  letters, and within 100 characters of each end of a run.
- An outlier gets the first of these reasons that's true of it with any mask: blank, padded, case,
  length, typo, unlike. Of the masks that it's true with, the one with the latest place is named,
  and in a tie, the first.
- A repair changes the case of as few letters as it can, and in a tie, sorts first by bytes.
- A named mask's position counts from 0, as it does for `classify`. Places and rows count from 1.
- Padding is taken off whole, even if the mask itself begins or ends with a space.
- For the length reason, neighbors with the same class are one run, so `99` and `9{2}` are alike. A
  run that allows both a letter and punctuation, such as `[a-]`, can have any length too.
- What's allowed at a place is listed once each: classes, punctuation, literals, and then the end. A
  space counts as punctuation, and a literal is listed even if a listed class has it.
- In an explanation's line, an invisible character in the mask or the repair is written as its code
  point, as in `<U+000A>`.

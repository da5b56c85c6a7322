# Notes

## Open questions
The spec leaves this open, and the answer here is what the package does today.

- **What if a value as long as the column's random ids belongs with another format?** Among tokens of
  22 characters, a rare e-mail address of 22 is left out of the tokens' mask. If the other addresses
  have a mask that it fits, it's counted there, since an outlier fits no mask. The only other way is
  to widen the tokens' mask. And where the rules on second formats and on ids disagree, a layout
  gets no mask if over half of its different outliers have the ids' length.

## Rules that always hold
1. Every value is counted under exactly one mask that it fits, or is listed as an outlier.
2. An outlier fits none of the masks.
3. The order of the values never changes the result.
4. A letter or digit stays literal only when my minimum number of distinct values share it.
5. I never get more masks, or more outliers, than I allowed. By default, I get no more outliers than
   10% of the values that aren't empty, rounded up.
6. Applying the masks to the column that they came from gives the same counts and outliers.
7. A mask that I save as text reads back as the same mask.
8. Any column gets a summary: no call panics or runs forever.

## Other rules
- A shape is rare if it has fewer than `min_count` values. Rare shapes become outliers only if they
  hold at most `max_outliers` values between them, and the column is left with a mask.
- Masks may overlap. A value that fits several is counted under the first in the list.
- The values that have to share a literal are those that are counted under the mask that shows it.
- There can be fewer masks than were requested. The column may have fewer shapes, and the rules on
  random ids, bulk merging and dropped masks can leave fewer too.
- Values are taken as they are, with no trimming or Unicode normalizing. Lengths count code points.
- An empty value has a shape like any other, so it can be a mask or an outlier.
- Counts include repeats, and so do `min_count` and `max_outliers`. `min_distinct` doesn't.
- Outliers are sorted by their bytes. A column that has any values gets at least one mask.
- A symbol outside ASCII needs `min_distinct` values to be literal, as a letter does. An invisible
  character is never made a literal.
- While there are over 100 more shapes than `max_masks`, those with under 1% of the values that
  aren't empty are merged in bulk: by the lengths of their fields, then by their classes, and then
  by their separators.
- A value that's set aside as rare doesn't shape the masks of the values that are kept. If it fits
  one anyway, it's counted.
- Where shapes overlap, the one that fits the smallest share of the others' values picks first. So
  free text doesn't take the values of a format that it also fits.
- A mask is split by a word only if the word's common spellings cover more than half of its values.
  Its other values keep a general mask, or are outliers if they're rare. Digits never split a mask.
- A mask is dropped if narrower ones take all its values, or leave a common shape with a rare few.
- A mask whose runs vary in length is dropped if a wider one of fixed width fits all its values and
  has at least as many, so that hashes don't get masks for their chance patterns.
- In deciding whether a column holds random ids, a value's shape has all of its runs.
- The ids' mask has a field between the places where they all have a separator. A field keeps its
  runs if every id has the same ones, and is otherwise one run.
- An id is rare if its separators are, or are in rare places, or if it lacks a word that nearly all
  the others have. Separators only count if they single out at most 10% of the different ids,
  rounded up.
- Rare ids have first call on `max_outliers`, unless `max_masks` is 1. Then the values of other
  lengths do, and they're listed even if they're common.
- After 39 runs, the rest of a shape is one run. Fixed text is only looked for in words of up to 100
  letters, and within 100 characters of each end of a run.

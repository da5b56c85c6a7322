# Notes

## Open questions
SPEC.md leaves these open. Each says what the package does today.

- **What is rare?** A shape with fewer than `min_count` values. Rare shapes become outliers only if
  they hold at most `max_outliers` values between them. Otherwise a column of hashes, where every
  shape is rare, would have no masks at all.
- **Does "exactly one mask" mean that masks never overlap?** No. A narrow mask and a wide one may
  both fit a value, and it's counted under the first in the list.
- **Which values have to share a literal?** Those that are counted under the mask that shows it.

## Rules that always hold
1. Every value is counted under exactly one mask that it fits, or is listed as an outlier.
2. An outlier fits none of the masks.
3. The order of the values never changes the result.
4. A letter or digit stays literal only when my minimum number of distinct values share it.
5. I never get more masks, or more outliers, than I allowed.
6. Applying the masks to the column that they came from gives the same counts and outliers.

# shapes

A Stet package that turns a column of strings into a few readable format masks. It generalizes only
as far as it has to, and lists the values that fit none of the masks.

Add it to your project with `stet add PATH/TO/THIS/FOLDER local/shapes`, and then:

```stet
import local/shapes

fn main() {
  column = ["KD-4821", "QB-1937", "MX-5502", "KD-4821", "INV/17", "INV/203", "INV/88", "INV/451", "?"]
  summary = shapes.summarize(column, shapes.Options { max_masks: 2 })

  for format in summary.formats { Console.print("{format.count} like {format.mask}") }
  for outlier in summary.outliers { Console.print("outlier: {outlier.value}") }

  if summary.classify("RS-118O") is none { Console.print("RS-118O fits no mask") }
}
```

```text
4 like AA-9999
4 like 'INV'/9{2,3}
outlier: ?
RS-118O fits no mask
```

demo/main.stet also saves masks as text, and checks a new column against them.

## Calls

| Call | What it does |
|-|-|
| `summarize(values, options)` | Finds the masks, and returns a `Summary`. |
| `apply(masks, values)` | Returns a `Summary` of new values under masks that you already have. |
| `summary.formats` | Each `mask`, with its `count` of values and how many of those are `distinct`. |
| `summary.outliers` | Each `value` that fits no mask, with its `count`. |
| `summary.classify(value)` | The position in `formats` of the first mask that the value fits, or none. |
| `summary.masks()` | Just the masks, in order. |
| `mask.fits(value)` | Whether the whole value fits the mask. |
| `mask.text()`, `Mask.parse(text)` | Write a mask, and read it back. Bad text fails with `BadMask`. |

A value is counted under the first mask that it fits, so keep saved masks in their order. The
commonest come first, except that a wide mask stays behind a narrow one whose values it would take.

| Option | Default | Meaning |
|-|-|-|
| `max_masks` | 5 | The most masks to return. Ask for fewer to get more general ones. |
| `min_distinct` | 3 | How many different values have to share a letter or digit for it to stay literal. |
| `min_count` | 1%, and at least 2 | A shape with fewer values than this is rare. |
| `max_outliers` | 10% | The most values to list as outliers. With 0, every value gets a mask. |

An outlier is unusual, and needn't be wrong: in a column of names, it may just be the longest. If
many outliers still look alike, lower `max_outliers` to give them a mask.

## Columns with rules of their own

Your limits on masks and outliers outrank all of these rules.

**Mostly empty columns.** Every percentage of the column, in the defaults and in bulk merging, is of
the values that aren't empty, and is rounded up. Empty values are counted or listed as any others
are, so if they're common they take up one of your masks. A value such as `n/a` or a space isn't
empty, so a column that's mostly those can still have all its other values listed.

**Second formats.** A value's layout is its spaces and ASCII punctuation, in order, with each stretch
of other characters counting as one word. So `AB-1234` and `x-9z` have the same layout. While a mask
is to spare, the outliers of one layout get a mask if there are at least `min_count` of them, at
least 20 are different, and no value that's counted under a mask has that layout.

It's the mask that they'd get as a column by themselves, with `max_masks: 1`, your `min_distinct` and
the other defaults. Those that don't fit it stay outliers. The layout with the most values goes
first, and in a tie, the one whose first value sorts first by bytes. The other masks keep their text
and their values. Mistyped codes stay listed, but so does a real format that has another's layout,
such as hashes among plain numbers. Junk that has one layout can get a mask.

**Random ids.** Take a column's different values that aren't empty. If at least 90% of them, and at
least 10, have one length and each has a shape that no other has, the column holds random ids. The
values of that length get just one mask, of fixed width, however many masks you allow. A rare one
among them, such as a UUID with a space for a hyphen, may still be an outlier, or be counted under
another format's mask if it fits that.

Values of other lengths get masks or are listed as usual. They only widen the ids' mask if
`max_masks` is 1 and there are more of them than `max_outliers`. The rule misses ids that are short
enough to repeat their shapes, such as hashes of eight digits, and ids of two common lengths. It can
also hide a real pattern: ids that begin with `live` or `test` share one mask.

## Reading a mask

| Written | Stands for |
|-|-|
| `A`, `a`, `9` | A to Z, a to z, 0 to 9 |
| `U`, `u`, `N`, `S` | Outside ASCII: a capital, any other letter or mark, a number, a symbol |
| `I` | An invisible character, such as a tab or a non-breaking space |
| `'INV'` | Exactly that text. `''` is the empty value. |
| A space or ASCII punctuation | Itself. Each of `' [ ] { } \` has a backslash before it. |
| `[a9.-]` | One character that's any of those. There are no ranges. |
| `9{5}`, `9{1,3}` | Five digits, and one to three digits |

## How it works

1. Each value becomes a shape: its runs of character classes, with their lengths.
2. The two closest shapes are merged until `max_masks` remain. Rare shapes are set aside as soon as
   they all fit within `max_outliers`, so that they don't widen the others. Random ids skip this
   step, and get one shape.
3. Each mask is narrowed to its own values, and keeps the text that they all share. A few common
   words, as in `'INV'-999` and `'ORD'-999`, get a mask each if there are masks to spare.
4. Any masks that are still spare go to second formats among the outliers.

It's all done in memory. A million values took from 1 second (short codes) to about 10 (URLs), and
up to 650 MB. Long values with many words take longer. The time also grows with `max_masks`,
which is meant to be small.

## What's proved, and what's tested

Proved, for every column and all options:

- Every value is counted under the first mask that it fits, or else is listed as an outlier, once
  and with its count. No outlier fits a mask.
- A format's `distinct` is the number of different values counted under it. Each of them has all
  the mask's literals, apart from optional ones in a mask that you wrote.
- `summarize` only shows a literal if `min_distinct` different values under that mask have it.
- It never returns more than `max_masks` masks, or lists more than `max_outliers` values. By
  default that's 10% of the values that aren't empty, rounded up.
- Joining shapes never loses one of their values. Narrowing a mask, or giving it shared text, keeps
  all of its values and lets in nothing new.
- `fits` is true exactly when the value can be divided into the mask's parts.
- The order of the values never changes the result of `summarize` or `apply`.
- Applying a summary's masks to its own column gives the same summary.
- `Mask.parse(mask.text())` succeeds, and gives the same mask, for every mask.
- No call panics. `summarize`, `apply`, `Mask.parse` and `mask.text()` always finish.

None of these relies on a check at run time. The proofs say nothing about how much time or memory a
call takes, and it can still run out of memory.

Only tested, on examples and generated columns:

- That the masks are good ones: the closest shapes merge first, shared text and common words are
  found, only rare values become outliers (apart from those beside random ids, with `max_masks: 1`),
  and a column with any values gets a mask. One mask that fits everything would meet all the proved
  rules.
- The rules on mostly empty columns, second formats and random ids. The proved rules do cover the
  masks that these give.
- That free text doesn't take a fixed format's values, and that values set aside don't change the
  masks of those that are kept.
- Which characters are in each class. The proofs take the classes as they are.
- That masks are spelled as "Reading a mask" says, and which texts `Mask.parse` refuses.
- The defaults, apart from the 10% limit on outliers, and the other rules in NOTES.md.

`stet add` mentions one loop that may not terminate, since it doesn't run the full prover.
`stet prove deps` proves that it ends. To rely on that in your own proofs, put `claim never panics`
and `claim terminates` on your function that calls the package, as slow/importer.sh does. Stet
doesn't accept these proofs for a `must not panic` or `must terminate` line in your program.

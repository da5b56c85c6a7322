# shapes

This Stet package tells you what the values in a column of strings look like. If you're importing
unfamiliar data, it can tell you that most codes are two capitals, a hyphen and four digits, which it
writes as the mask `AA-9999`. It finds a few such masks, generalizing only as far as it has to, and
counts the values under each. It lists the values that fit none of them, which are called outliers.
You can also check new values against the masks, and ask why an outlier doesn't fit.

## Summarizing a column

Make a project, and add the package to it:

```sh
stet new orders tool empty
cd orders
stet add PATH/TO/THIS/FOLDER local/shapes
```

Put this program in src/main.stet:

```stet
import local/shapes

fn main() {
  column = ["KD-4821", "QB-1937", "MX-5502", "KD-4821", "INV/17", "INV/203", "INV/88", "INV/451", "?"]
  summary = shapes.summarize(column, shapes.Options { max_masks: 2 })

  for format in summary.formats { Console.print("{format.count} like {format.mask}") }
  for outlier in summary.outliers { Console.print("outlier: {outlier.value}") }

  if summary.classify("RS-118O") is none { Console.print("RS-118O fits no mask") }
}
```

Then `stet run` prints:

```text
4 like AA-9999
4 like 'INV'/9{2,3}
outlier: ?
RS-118O fits no mask
```

The last line is there because that code ends in a capital O, and not a zero. For a longer example,
see demo/main.stet, which saves masks as text and checks a new column against them.

## Reading a mask

| Written | Stands for |
|-|-|
| `A`, `a`, `9` | A to Z, a to z, 0 to 9 |
| `U`, `u`, `N`, `S` | Outside ASCII: a capital, any other letter or mark, a number, a symbol |
| `I` | An invisible character, such as a tab or a non-breaking space |
| `'INV'` | Exactly that text. `''` is the empty value. |
| A space or ASCII punctuation | Itself. Each of `' [ ] { } \` has a backslash before it. |
| `[a9.-]` | One character that's any of those. There are no ranges. |
| `9{5}`, `9{1,3}` | Five digits, and one to three digits |

## Calls

| Call | What it does |
|-|-|
| `summarize(values, options)` | Finds the masks, and returns a `Summary`. |
| `apply(masks, values)` | Returns a `Summary` of new values under masks that you already have. |
| `explain(masks, values)` | Says why each outlier fits no mask, in groups. See "Explaining outliers". |
| `explain_value(masks, value)` | The `Explanation` of one value, or none if it fits a mask. |
| `summary.formats` | Each `mask`, with its `count` of values and how many of those are `distinct`. |
| `summary.outliers` | Each `value` that fits no mask, with its `count`. |
| `summary.classify(value)` | The position in `formats` of the first mask that the value fits, or none. |
| `summary.masks()` | Just the masks, in order. |
| `mask.fits(value)` | Whether the whole value fits the mask. |
| `mask.text()`, `Mask.parse(text)` | Write a mask, and read it back. Bad text fails with `BadMask`. |

A value is counted under the first mask that it fits, so keep saved masks in their order. The
commonest come first, not counting markers, except that a wide mask stays behind a narrow one whose
values it would take.

| Option | Default | Meaning |
|-|-|-|
| `max_masks` | 5 | The most masks to return. Ask for fewer to get more general ones. |
| `min_distinct` | 3 | How many different values have to share a letter or digit for it to stay literal. |
| `min_count` | 1%, and at least 2 | A shape with fewer values than this is rare. |
| `max_outliers` | 10% | The most values to list as outliers, apart from markers. With 0, every other value gets a mask. |
| `markers` | Empty | The values that mean "missing". See "Missing values". |

An outlier is unusual, and needn't be wrong: in a column of names, it may just be the longest. If
many outliers still look alike, lower `max_outliers` to give them a mask.

## What's proved, and what's tested

These rules are proved for every column and all options. Markers and repairs are described under
"Missing values" and "Explaining outliers".

- Every value is counted under the first mask that it fits, or else is listed as an outlier, once
  and with its count. No outlier fits a mask.
- A format's `distinct` is the number of different values counted under it. Each of them has all
  the mask's literals, apart from optional ones in a mask that you wrote.
- A letter or digit is only literal in a mask from `summarize` if at least `min_distinct` different
  values under that mask have it. Spaces and ASCII punctuation are shown however few have them.
- `summarize` never returns more than `max_masks` masks, or lists more than `max_outliers` values
  that aren't markers, counting repeats. By default that's 10% of the values that are neither empty
  nor markers, rounded up.
- Merging two shapes loses none of their values. Narrowing a mask to its values, or filling in the
  text that they all share, loses none either, and lets in nothing new.
- `fits` is true exactly when the whole value matches the mask's runs and literals, in order.
- The order of the values never changes the result of `summarize` or `apply`.
- If none of your markers is in the column, the summary is the one that you get with no markers.
- The order of your markers, and repeats among them, never change the result.
- Your column is counted under the masks that it would get without its markers, in the same order.
  So it has the same outliers, and also each marker that fits none of those masks.
- Applying a summary's masks to its own column gives the same summary.
- Any mask that you save with `mask.text()` reads back with `Mask.parse` as the same mask.
- The groups of `explain` have exactly the outliers that `apply` lists, each once and with all its
  rows. Reordering the column changes only the rows.
- `explain_value` gives nothing exactly when the value fits a mask.
- An outlier whose reason is `padded` or `case` always has a repair. It fits the mask that's named,
  and differs from the value only in padding and the case of ASCII letters.
- No call panics. `summarize`, `apply`, `explain`, `explain_value`, `Mask.parse`, `mask.text()` and
  writing an explanation always finish.

The rule on repairs relies on a check at run time. The search for a change of case isn't proved, so
its repair is checked on every call, and a value whose repair failed would get a later reason.
Dividing a mask isn't proved either, so the limits on masks, literals and outliers are checked each
time, and a division that broke one wouldn't be made. The proofs say nothing about how much time or
memory a call takes, and it can still run out of memory.

The rest is only tested, on examples and generated columns:

- Tests check that the masks are good ones: the closest shapes merge first, shared text and common
  words are found, only rare values become outliers (apart from markers, and those beside random ids
  with `max_masks: 1`), and a column with any values besides markers gets a mask. One mask that fits
  everything would meet all the proved rules.
- They check that the commonest masks come first, that free text doesn't take a fixed format's
  values, and that values set aside don't change the masks of those that are kept.
- They check the rules on mostly empty columns, second formats, formats that share a mask and random
  ids.
- A slow model checks which reason and mask an outlier gets, its place, what's allowed there, and
  that its repair is the best one. Calling every outlier unlike would meet all the proved rules.
- Tests check which group an outlier is in, the groups' order and counts, and the wording of an
  explanation, including that it's on one line.
- They check which characters are in each class. The proofs take the classes as they are.
- They check that masks are spelled as "Reading a mask" says, and which texts `Mask.parse` refuses.
- The defaults, apart from the 10% limit on outliers, and the other rules in NOTES.md are only tested
  too.

`stet add` mentions one loop that may not terminate, since it doesn't run the full prover.
`stet prove deps` proves that it ends. To rely on that in your own proofs, put `claim never panics`
and `claim terminates` on your function that calls the package, as test/importer.sh does. Stet
doesn't accept these proofs for a `must not panic` or `must terminate` line in your program.

## Known limits

- A wrong letter in a random id can widen the ids' mask and go unlisted. One Cyrillic letter among
  2,000 MD5 hashes gives `[a9u]{32}`.
- The rule that gives random ids one mask misses ids that are under 90% of the different values, and
  ids of two common lengths. It also misses ids that are short enough to repeat their shapes, such as
  hashes of eight digits, or tokens of 11 characters in a column as large as 50,000.
- Short ids can keep masks for their chance patterns, and have good values listed. For example, take
  `i` × 2654435761 modulo 2^32 as eight hexadecimal digits, for `i` from 1 to 44. Those hashes give
  `9{1,7}a{1,5}9{0,5}` (9) and `[a9]{8}` (35).
- A very large `max_outliers` can list many good values of a varied format.
- When every mask is used, free text can have several while small real formats share one.

## Missing values

To keep text such as `N/A` from being summarized as a format, name it as a marker:

```stet
summary = shapes.summarize(column, shapes.Options { markers: ["N/A", "NULL"] })
```

For 2,000 codes, 40 `N/A` and 30 `NULL`, that gives the one mask `AA-9999` (2,000), and the outliers
`N/A` (40) and `NULL` (30).

A value is a marker if it's exactly equal to one in your list, so case and padding matter, and the
empty value is only a marker if you list it. You get the masks that the column would get without its
markers, in the same order. That holds however common they are, so a column of only markers has no
masks. Each marker that fits none of the masks is listed among the outliers with its count, and
doesn't count toward `max_outliers`. **A marker that fits a mask is counted under it,** as `XX-0000`
is under `AA-9999`, since an outlier never fits a mask.

`apply`, `explain` and `explain_value` take no markers, and treat them as any other values.

## Explaining outliers

```stet
import local/shapes

fn main() {
  good: List<Text> = ["KD-4821", "QB-1937", "MX-5502", "TR-7164", "HN-6675", "JU-9256"]
  column = good + ["AB-123", "ab-1234", "ZP-2048 ", "WE-88l3", "\u{410}B-3390", "n/a"]

  known = shapes.summarize(column, shapes.Options { max_outliers: 6 }).masks()
  for group in shapes.explain(known, column) {
    Console.print("{group.count} {group.reason.name}")
    for outlier in group.outliers { Console.print("  rows {outlier.rows} {outlier.explanation}") }
  }
}
```

```text
1 padded
  rows [9] padded: found a space (U+0020) at place 8, where AA-9999 allows the end of the value; try "ZP-2048"
1 case
  rows [8] case: found "a" at place 1, where AA-9999 allows a capital A-Z; try "AB-1234"
1 length
  rows [7] length: found the end of the value at place 7, where AA-9999 allows a digit
2 typo
  rows [10] typo: found "l" at place 6, where AA-9999 allows a digit
  rows [11] typo: found U+0410 at place 1, where AA-9999 allows a capital A-Z
1 unlike
  rows [12] unlike: it isn't close to any mask
```

A value's padding is the spaces and invisible characters at both its ends. An outlier gets the first
of these reasons that's true of it with any of the masks:

| Reason | The value |
|-|-|
| `blank` | Is empty, or all padding. |
| `padded` | Fits without its padding. |
| `case` | Without its padding, fits once some of its ASCII letters change case. |
| `length` | Would fit if each run that allows any of `A`, `a`, `9`, `U`, `u` or `N` could have any length from one up. An optional run stays optional. Literals and other runs keep their lengths. |
| `typo` | Fits after one character is added, dropped or replaced, or two neighbors are swapped. |
| `unlike` | Is none of these. |

Length and typo take the value as it is, with its padding. **A reason is only a guess at the cause.**
`McDonald` may be right, though it's listed under case, so look before you use a repair.

An `Explanation` prints as one line. It has a `reason`, and may have a `mismatch` and a `repair`.

| Field | Meaning |
|-|-|
| `mismatch` | The mask that's named, for every reason but blank and unlike. If the reason holds with several, it's the one with the latest place, and in a tie, the first. |
| `mismatch.position` | Where that mask is in your list, counted from 0. `mismatch.mask.value` is the mask itself. |
| `mismatch.departure.place` | The first character at which the value, as it is, stops being the start of anything that fits, or one past its end if it's only cut short. Places count code points, from 1. |
| `mismatch.departure.found` | The character there, or none at the end of the value. |
| `mismatch.departure.allowed` | All that the mask allows there, such as `:class('9')`, `:punctuation('-')`, `:literal('N')` and `:end`. |
| `repair` | For padded and case: the value without its padding, with the fewest letters changed in case that make it fit the named mask. In a tie, it's the one that sorts first by bytes. |

`explain` returns a `Group` for each reason and mask that has any outliers, in the order of the
reasons and then of the masks. A group has its `reason`, its mask's `position`, its `count` with
repeats, and its different `outliers`, sorted by bytes. Each of those has its `value`, its
`explanation` and all its `rows`, ascending and counted from 1.

A million codes with 50,000 outliers took under a second to explain. A million different URLs that
were all outliers of five masks took up to 10 seconds and 550 MB. For one value, the time and memory
grow at worst with its length times the number of runs and literal characters in the mask.

## How it works

1. Each value becomes a shape: its runs of character classes, with their lengths.
2. The two closest shapes are merged until `max_masks` remain. Rare shapes are set aside as soon as
   they all fit within `max_outliers`, so that they don't widen the others. Random ids skip this
   step, and get one shape.
3. Each mask is narrowed to its own values, and keeps the text that they all share. A few common
   words, as in `'INV'-999` and `'ORD'-999`, get a mask each if there are masks to spare.
4. Any masks that are still spare go to second formats among the outliers, then to formats that
   share a mask, and then to words that had no room before.

It's all done in memory. A million values took from 1 second (short codes) to about 10 (URLs), and
up to 650 MB. Long values with many words take longer. The time also grows with `max_masks`,
which is meant to be small.

## Columns with rules of their own

Your limits on masks and outliers outrank all of these rules.

**Mostly empty columns.** Every percentage of the column, in the defaults and in bulk merging, is of
the values that are neither empty nor markers, and is rounded up. Empty values are counted or listed
as any others are, so if they're common they take up one of your masks. A value such as `n/a` or a
space isn't empty, so a column that's mostly those can still have all its other values listed,
unless you name them as markers.

**Second formats.** A value's layout is its spaces and ASCII punctuation, in order, with each stretch
of other characters counting as one word. So `AB-1234` and `x-9z` have the same layout. While a mask
is to spare, the outliers of one layout get a mask if there are at least `min_count` of them, at
least 20 are different, and no value that's counted under a mask has that layout.

It's the mask that they'd get as a column by themselves, with `max_masks: 1`, your `min_distinct` and
the other defaults. Those that don't fit it stay outliers. The layout with the most values goes
first, and in a tie, the one whose first value sorts first by bytes. The other masks keep their text
and their values. Mistyped codes stay listed, but so does a real format that has another's layout,
such as hashes among plain numbers. Junk that has one layout can get a mask. If masks are still
unused, a second format's mask can be divided as any other can.

**Formats that share a mask.** While a mask is unused, two common formats don't share one. Telling
two formats from one that varies takes a guess, and the rule is that **values are a format of their
own if they wouldn't fit the mask once it was narrowed to its other values.** A run that then allows
three or more lengths is taken to allow the next at each end too. A mask's only two shapes always
count as formats, and so do values of fixed width whose separators no other has.

That's tried for the values with one shape, with the same lengths of fields, or with the same
separators, if they're at least 1% of the mask's. They and the rest each need `min_count` values.
It's first tried for any that a later mask of fixed width fits, and those go to that mask, unless
more of them have one shape than it has values. So a hash that happens to be all digits is counted
with the other hashes.

The rule can't tell apart formats that overlap, such as numbers of eight digits and hashes of eight,
or hashes in capitals and hashes in small letters. It takes four or more lengths in a row for one
format, so names can keep `Aa{2,9}`, and numbers of four to seven digits `9{4,7}`. It takes two or
three lengths for as many formats, so it may divide `9{1,2}/99/9999`.

**Random ids.** Take a column's different values that aren't empty. If at least 90% of them, and at
least 10, have one length and each has a shape that no other has, the column holds random ids. The
values of that length get just one mask, of fixed width, however many masks you allow. A rare one
among them, such as a UUID with a space for a hyphen, may still be an outlier, or be counted under
another format's mask if it fits that.

Values of other lengths get masks or are listed as usual. They only widen the ids' mask if
`max_masks` is 1 and there are more of them than `max_outliers`. Having one mask can hide a
real pattern. For example, ids that begin with `live` or `test` share it.

## Working on the package

| Place | What's there |
|-|-|
| shapes.stet | The public calls and types, with their claims. |
| proved.stet | The proved laws that compare several calls. |
| src/ | The code. Start at src/learning.stet, which has the steps in "How it works". Each `.tests` file there tests the private functions of the module beside it. |
| shapes.tests | Tests of the basics of counting, merging and literals. |
| tests/ | Tests through the public calls, with a file for each topic. They share tests/helpers.tests. |
| test/ | Scripts and programs that use the package from outside, which only run with `--scripts`. |
| slow/ | A script that takes too long for CI. Run it by hand after you change code or proofs in src/. |

A change has to pass `stet prove --thorough` and `stet test --thorough --scripts`.

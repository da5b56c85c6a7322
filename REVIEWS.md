# Reviews

## 2027-01-09, at 80f5021

One small bug, in the order of the masks. No value was lost or miscounted, and nothing panicked.

Below, codes are two capitals, a hyphen and four digits, drawn at random. Options that aren't given
have their defaults.

### Bug: the commonest mask doesn't always come first

- **Input:** 1,800 codes and the 2,000 colors `"#%06x" % (i * 8191 % 2**24)`, for `i` from 0 to 1,999.
- **Right answer:** `#[a9]{6}` (2,000), and then `AA-9999` (1,800). README.md says that the commonest
  come first, unless a mask would take another's values. No value fits both, and there are no markers.
- **What it did:** `AA-9999` (1,800), and then `#[a9]{6}` (2,000). So a caller who takes `formats[0]`
  as the column's main format gets the wrong one. With random colors, 31 columns in 100 did this.
- **A smaller input:** 201 codes, 100 numbers of three digits, 100 of five, and `1234`, `5678` and
  `9012`, with `max_masks: 2`. It gives `AA-9999` (201), and then `9{3,5}` (203).

### For the owner to decide

Each of these follows README.md or NOTES.md, but could hurt a user. The first four bear on the two
open questions in NOTES.md.

1. **A marker that there's room for can still go unlisted.** With 2,000 codes, 221 of the marker
   `NULL`, one `NONE` and one `TODO`, you get `AA-9999` and three outliers. With 222 `NULL` you get
   `AA-9999` and `AAAA` (224), and no outliers, though 223 are allowed. The two rare values get a
   mask, and it takes the marker. Likewise 2,000 codes, 222 of the marker `N/A`, and one each of `n/a`,
   `None`, `12/34` and `?`, with `max_masks: 1`, give `[Aa9/?]{1,5}-{0,1}9{0,4}` and no outliers.
2. **Ordinary markers fit ordinary masks, and then their counts are lost.** 2,000 values of four
   capitals and 30 of the marker `NULL` give just `AAAA` (2,030). The same happens to `unknown` among
   words and `9999` among numbers. Nothing in the summary says that any value was missing.
3. **A column that's nearly all markers can have every real value listed as an outlier.** 99 codes
   and 9,901 of the marker `N/A` give the one mask `A/A`, and the 99 codes as outliers. Raising
   `max_outliers` mends it. With less `N/A`, 500 beside 2,000 codes, `max_masks: 1` still gives a
   wrecked mask, `A{1,2}[/-][A9]{1,4}`.
4. **When room is short, a marker that needs no room shapes the masks too.** Take 100 codes, 100
   values like `123/456`, and the markers `XX-0000` (20,000) and `N/A`. With 2,000 `N/A`, `999/999`
   gets a mask. With 3,000, its values are all outliers, unless you remove the `XX-0000`.
5. **Random ids that are under 90% of the different values get masks for their chance patterns.**
   2,000 base64 tokens of 44 characters and 300 codes gave the tokens four masks, such as
   `[Aa9]{1,41}[+/]{1,2}[Aa9]{1,41}=`, and listed 128 good tokens as outliers.
6. **A few typos can triple the time on long values.** A million values of one 19-word sentence and a
   number took 27 s in a development build. Three more values, each with a typo in one of the last
   three words, made it 89 s.

### What was tried

All through a separate caller, which isn't committed.

- About 30 kinds of realistic column, such as dates, amounts, addresses, URLs, hashes and free text,
  alone and mixed, with markers and without.
- 6,500 generated columns with typos, junk and varied options. 4,000 were checked for empty or
  repeated masks, common outliers and the masks' order. 2,500 were recounted by regular expressions,
  and checked against the rules on random ids and second formats. Only the order was wrong.
- 1,500 columns built from known formats, half of them with tied counts. All but six gave those
  formats' counts. The five of those that were looked at had split about 40 values by a chance letter,
  as the rule on words allows.
- 50,000 explanations' reasons, rows and case repairs, against a brute-force model. All agreed.
- Invisible and look-alike characters, malformed masks, and masks of the greatest length.
- A value of 6 MB, columns of up to 100 MB, `max_masks` up to 5,000, and 50,000 markers.
- README.md's two programs, in a project that added the package. Both print what it shows.

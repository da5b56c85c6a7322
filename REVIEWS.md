# Reviews

## 2027-01-09, at 80f5021

One small bug, in the order of the masks. No value was lost or miscounted, and nothing panicked.

Below, codes are two capitals, a hyphen and four digits, drawn at random. Options that aren't given
have their defaults.

### Bug: the commonest mask doesn't always come first

- **Input:** 1,800 codes and the 2,000 colors `"#%06x" % (i * 8191 % 2**24)`, for `i` from 0 to 1,999.
- **Right answer:** `#[a9]{6}` (2,000), and then `AA-9999` (1,800). README.md says that the commonest
  come first, unless a mask would take another's values. No value fits both, and there are no markers.
- **What it did:** `AA-9999` (1,800), and then `#[a9]{6}` (2,000). So a caller who takes `formats[0]`
  as the column's main format gets the wrong one. With random colors, 31 columns in 100 did this.
- **A smaller input:** 201 codes, 100 numbers of three digits, 100 of five, and `1234`, `5678` and
  `9012`, with `max_masks: 2`. It gives `AA-9999` (201), and then `9{3,5}` (203).

### For the owner to decide

Each of these follows README.md or NOTES.md, but could hurt a user. The first four bear on the two
open questions in NOTES.md.

1. **A marker that there's room for can still go unlisted.** With 2,000 codes, 221 of the marker
   `NULL`, one `NONE` and one `TODO`, you get `AA-9999` and three outliers. With 222 `NULL` you get
   `AA-9999` and `AAAA` (224), and no outliers, though 223 are allowed. The two rare values get a
   mask, and it takes the marker. Likewise 2,000 codes, 222 of the marker `N/A`, and one each of `n/a`,
   `None`, `12/34` and `?`, with `max_masks: 1`, give `[Aa9/?]{1,5}-{0,1}9{0,4}` and no outliers.
2. **Ordinary markers fit ordinary masks, and then their counts are lost.** 2,000 values of four
   capitals and 30 of the marker `NULL` give just `AAAA` (2,030). The same happens to `unknown` among
   words and `9999` among numbers. Nothing in the summary says that any value was missing.
3. **A column that's nearly all markers can have every real value listed as an outlier.** 99 codes
   and 9,901 of the marker `N/A` give the one mask `A/A`, and the 99 codes as outliers. Raising
   `max_outliers` mends it. With less `N/A`, 500 beside 2,000 codes, `max_masks: 1` still gives a
   wrecked mask, `A{1,2}[/-][A9]{1,4}`.
4. **When room is short, a marker that needs no room shapes the masks too.** Take 100 codes, 100
   values like `123/456`, and the markers `XX-0000` (20,000) and `N/A`. With 2,000 `N/A`, `999/999`
   gets a mask. With 3,000, its values are all outliers, unless you remove the `XX-0000`.
5. **Random ids that are under 90% of the different values get masks for their chance patterns.**
   2,000 base64 tokens of 44 characters and 300 codes gave the tokens four masks, such as
   `[Aa9]{1,41}[+/]{1,2}[Aa9]{1,41}=`, and listed 128 good tokens as outliers.
6. **A few typos can triple the time on long values.** A million values of one 19-word sentence and a
   number took 27 s in a development build. Three more values, each with a typo in one of the last
   three words, made it 89 s.

### What was tried

All through a separate caller, which isn't committed.

- About 30 kinds of realistic column, such as dates, amounts, addresses, URLs, hashes and free text,
  alone and mixed, with markers and without.
- 6,500 generated columns with typos, junk and varied options. 4,000 were checked for empty or
  repeated masks, common outliers and the masks' order. 2,500 were recounted by regular expressions,
  and checked against the rules on random ids and second formats. Only the order was wrong.
- 1,500 columns built from known formats, half of them with tied counts. All but six gave those
  formats' counts. The five of those that were looked at had split about 40 values by a chance letter,
  as the rule on words allows.
- 50,000 explanations' reasons, rows and case repairs, against a brute-force model. All agreed.
- Invisible and look-alike characters, malformed masks, and masks of the greatest length.
- A value of 6 MB, columns of up to 100 MB, `max_masks` up to 5,000, and 50,000 markers.
- README.md's two programs, in a project that added the package. Both print what it shows.

## 2027-01-09, second review, at bae88ea

Four more bugs, all in which masks are chosen. The counts were right for those masks, and nothing
panicked. The first review's bug is still there.

Codes and options are as above. Color `i` is `"#%06x" % (i * 2654435761 % 2**24)`, and hash `i` is
`"%08x" % (i * 2654435761 % 2**32)`.

### Bug 1: two unrelated formats share a mask, while three masks go unused

- **Input:** colors 0 to 4,999, and 150 codes.
- **Right answer:** `AA-9999` (150), and one or more masks for the 5,000 colors. SPEC.md says to
  generalize only as far as needed. NOTES.md allows fewer masks than were requested, but nothing
  calls for this merge: the colors alone get two masks, and `max_masks: 8` gives those two and
  `AA-9999`, which is within the default of five.
- **What it did:** `A{0,2}[#-]9{4,6}` (445) and `#[a9]{6}` (4,705), and no outliers. The codes' format
  isn't shown, and the first count mixes 150 codes with 295 colors. Applying these masks to new values
  accepts `K-4821`, `-4821` and `KD#4821`. With random colors, 58 columns in 100 had no `AA-9999`.
- **Another input:** hashes 0 to 1,999, and 100 numbers of five digits, give `9{5,8}` (146) and
  `[a9]{8}` (1,954). With random hashes, none of 100 columns had `9{5}`.

### Bug 2: common words get no masks, though there are masks to spare

- **Input:** 150 values of `INV-` and four random digits, 150 of `ORD-` and four, and colors 0 to 99.
- **Right answer:** `'INV'-9999` (150), `'ORD'-9999` (150) and `#[a9]{6}` (100). README.md says that
  such words get a mask each if there are masks to spare, and without the colors they do.
- **What it did:** `AAA-9999` (300) and `#[a9]{6}` (100), which is two masks of five. With 100 to
  2,000 random colors, `'INV'-9999` was missing from all of 500 columns.

### Bug 3: one mistyped word goes unlisted, and widens another format's mask

- **Input:** 1,000 values of `INV-` and four random digits, 30 of `CR-` and four, 30 of `CRED-` and
  four, and one `IMV-1234`, with `max_masks: 2`.
- **Right answer:** `'INV'-9999` (1,000) and `'CR'A{0,2}-9999` (60), as without the typo, and the
  outlier `IMV-1234`. NOTES.md says that the rare values that a word leaves out are outliers, and
  that a value that's set aside doesn't shape the other masks. There's room for 107 outliers.
- **What it did:** `'INV'-9999` (1,000) and `A{2,4}-9999` (61), and no outliers.

### Bug 4: a mask for a chance pattern isn't always dropped

- **Input:** hashes 1 to 44.
- **Right answer:** just `[a9]{8}` (44). NOTES.md says that a mask whose runs vary is dropped if a
  wider one of fixed width fits all its values and has at least as many.
- **What it did:** `9{1,7}a{1,5}9{0,5}` (9), and then `[a9]{8}` (35). Of 100 columns of 50 random
  hashes of eight digits, four broke this rule.

### For the owner to decide

Each of these follows README.md or NOTES.md, but could hurt a user.

1. **A wrong character in an id widens the mask, and isn't listed.** 2,000 MD5 hashes and one with a
   Cyrillic `а` give `[a9u]{32}` (2,001), and one with a capital `O` gives `[Aa9]{32}`. The saved mask
   then accepts more of them. A Cyrillic letter went unlisted in all of 20 columns each of MD5 hashes,
   hashes of eight digits, UUIDs and MAC addresses. Among codes, dates or names it was always listed.
2. **A generous `max_outliers` can list nearly every real value.** README.md says to raise it to make
   room for markers. Take 1,000 street addresses and 9,000 of the marker `N/A`. With 9,100, every
   address gets a mask. With 10,000, the column's size, 928 to 977 of them were outliers, in three
   columns. README.md warns only that it "leaves more room for rare values".
3. **Free text's lengths get masks ahead of real formats.** 5,000 sentences of 3 to 12 words, and 150
   each of codes, dates and phone numbers, gave the sentences four masks, three of them for one number
   of words each. The three formats shared `({0,1}[A9]{2,3}[ )/]{0,2}9{0,3}[/-]9999` (450).
4. **More data can break the rule on random ids.** README.md says that it misses short ids, but how
   short depends on the column's size. 5,000 tokens of 11 characters, like video ids, give
   `[Aa9_-]{11}`. 50,000 give five masks, and list about 2,200 good tokens as outliers.

### What was tried

All through a separate caller, which isn't committed.

- 3,000 columns that mix up to three of 29 kinds of value, some with skewed repeats. Half were checked
  for unused classes, missed shared text and chance patterns, and for what one junk value changes.
  Half were checked for common words that got no mask.
- A small fixed format beside each of 26 kinds of value, and one look-alike letter in 27 kinds.
- Markers with `max_outliers` raised, mostly empty columns of ids, and values padded to one width.
- 5,000 tiny columns with markers and the least and greatest options, recounted by a separate matcher.
- Saved masks applied to damaged samples, with the rows, groups and lines of 23,000 explanations.
- Times for JSON, base64, essays, and Chinese and Cyrillic text, in columns of up to 27 MB. With the
  default options, each took under 6 s. A large `max_masks` is slow, as README.md says: 1,000 took 20 s
  on 1,100 sentences, and a mask for each of 100,000 names was stopped after 100 s.

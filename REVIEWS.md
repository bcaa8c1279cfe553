# Reviews

## 2027-01-09, of d77383a
Two bugs, both in finding suspects. I found none in spellings, declarations, cleaning or restoring.

### Bugs
**1. A phone number of nines is missed if it starts with a country code but no `+`.**
- Input: the columns `name` and `phone`, with 890 records named `Person 0` to `Person 889`. The first
  790 phones are `1-200-555-0000`, `1-201-555-0001` and so on, up to `1-989-555-0789`. The last 100
  are `1-999-999-9999`.
- Right answer: `1-999-999-9999` is a suspect, in 100 records. SPEC.md and README.md both open with
  "phone numbers made of nines", and it isn't the ordinary-looking default that the limits excuse.
  Written as `999-999-9999` or `+1-999-999-9999`, it's found, with a score of 3.
- What it did: no suspects. It also misses `1 (999) 999-9999` there, and `19999999999` when the dashes
  are dropped throughout. In a similar table with a column of towns, it was found by its companions.

**2. `12:00 midnight` is taken for noon, so January 1's counts are wrong.** The form is rare.
- Input: one column, with `1980-01-02` to `1980-01-31` once each, January 1 of 1981 to 2000 once each
  (`1981-01-01` and so on), and three of `1990-01-01 12:00 midnight`.
- Right answer: "January 1 has 23 records over all years", with none left out, and those three are a
  suspect, as they are when written `12:00 AM`. Every count is to be exact, and NOTES.md counts dates
  that are at midnight, and lists "midnight" among the words that may follow a time.
- What it did: "January 1 has 20 records over all years, and the next 10 days in use have at most 1
  each, leaving out the column's 3 records with a time other than midnight". The three aren't flagged.

### Known gaps, for the owner to decide
README.md or NOTES.md names each of these. I tried them, and each could hurt someone.
- **Four typos can hide the plainest codes.** Take the ages 20 to 69 ten times each, and forty each of
  `998` and `999`. Add `1956`, `1972` and `1980`, as birth years in the wrong field, and both codes are
  found. Add `1984` too, and nothing is. NOTES.md calls more than five far values a second population,
  but README.md's limits don't warn of it. Should values in one record each count toward the five?
- **Confirming for a named source blanks values that are legitimate there** (open in NOTES.md). To the
  ticket's table, add four `n/a` to `north`, and two `n/a` and one `N/A` to `south`. Declare `n/a`
  legitimate in `south`. The suspect says `used by … "south" (1 of 43)`, but confirming it for `south`
  blanks three cells. If `north` writes `N/A` instead, the same call blanks one. So what `south` loses
  depends on another source's capitals.
- **A declared value can seem to be flagged in its source** (also open). In that table, the suspect is
  headed `age = "n/a"`, and says that it stands out within `south`, though only `N/A` does.
- **A real value is taken in as a spelling.** Among ten countries with twenty records each, add a hundred
  `na` and six `NA` (Namibia). `NA` has too little evidence alone, but is now in the suspect that you
  confirm. The "written" line shows it, and declaring it is the way out.
- **`restore` can fill the wrong record without a warning.** Clean `unknown` from the `name,age` records
  `,unknown` and `Bo,`. Swap them and restore, and Bo's age is `unknown`. If the first is named Ann, it's
  refused, unless the column `name` was also renamed `Name`, which counts as dropped and added.
- **Two common defaults are missed altogether:** 200 birthdays of `1970-01-01T05:00:00Z` among 1,000
  others at 05:00 UTC, which is midnight in New York, and a front desk's phone in 600 of 1,000 records.

### What I tried
All of it went through a separate program that imports the package.
- Spellings: the ticket's cases 1 and 3 to 6, and 4,000 random tables with random declarations, in both
  searches. I worked out each answer from the build before spellings (fd20587) and a recount of the rows.
  All 24,216 suspects agreed. Shuffling the records changed no text, and every cleaning was undone.
- CSV: about 26,000 odd tables written and read back, 40,000 odd texts with those that it accepts
  compared with Python's reader, other separators, and files cut short.
- Disguises planted among ages, incomes, phones, postcodes, e-mail addresses and thirteen forms of date.
  Ordinary serial numbers, times, sizes and grades. `NaN`, `1e999` and the like.
- Size: cells of 4 MB, 150,000 suspects, 300,000 sources and 10,000 declarations each took under a second.
  A thousand columns of 2,000 records took 5 seconds, or 22 by source. On a million records, the
  searches' times were about what they were before spellings, or up to 15% more.
- README.md's first example prints what it shows. A release of the package proves that it can't panic
  or run forever.

## 2027-01-09, a second review, of d9b75c8
The code is the same as above, so those two bugs are still there. I found four more: three disguises
that are missed, and a slow `restore`. I found no wrong count and no lost data.

### Bugs
**1. A phone number that a hundred strangers share is missed in a plain contact list.**
- Input: the columns `name` and `phone`, with 800 records named `Person 0` to `Person 799`. The first
  700 phones are `200-555-0000`, `201-555-0001` and so on, up to `899-555-0699`. The last 100 are
  `212-407-8163`.
- Right answer: `212-407-8163` is a suspect, in 100 records. It has 100 different names, and every
  other phone is used once. SPEC.md asks for values with "implausibly varied companions", and README.md
  says that "one phone number that strangers share" is always strong evidence. It's no regular's, and
  it's far from the half of the column that the limits excuse.
- What it did: no suspects. It's also missed beside an e-mail column, beside four towns that take turns,
  and where three fifths of the people live in one city. With ten towns that take turns, it's found.

**2. Among numbers, text with a digit anywhere in it is missed, such as a spreadsheet's `#DIV/0!`.**
- Input: one column, with the ages 20 to 69 ten times each, and a hundred of `#DIV/0!`.
- Right answer: a suspect in 100 records, which "isn't a number, unlike 500 records". README.md says that
  this is strong when the value is in five or more records "and isn't nearly a number, as `65+` is".
  `#DIV/0!` is no nearer to a number than `#VALUE!` or `ask later`, and those are found.
- What it did: no suspects. It also misses a hundred of `ask on day 2`, `N/A (0)`, `99 - Unknown`,
  `asdf123` or `1.#QNAN` there.

**3. A curly apostrophe or a no-break space hides a placeholder word, or a phone number of nines.**
- Input: one column, with a hundred each of `Yes`, `No`, `Sometimes` and `Don’t know`. That apostrophe
  is U+2019, which phones and word processors put in by themselves. Or the 700 real phones of bug 1 in
  one column, and a hundred of `999 999 9999` with no-break spaces (U+00A0).
- Right answer: each is a suspect in 100 records, as it is with `'` or plain spaces. The word is English,
  which is all that README.md's limits ask, and SPEC.md opens with "phone numbers made of nines".
- What it did: no suspects. If ten are written `Don't know` and ninety `Don’t know`, it lists only the
  ten, so the column seems clean once they're confirmed. It also misses `Unknown…`, and `999–999–9999`
  with en dashes or no-break hyphens.

**4. `restore` takes minutes on a wide survey that's cleaned in seconds.**
- Input: 20,000 records of the 2,000 columns `q0` to `q1999`, which is 100 MB of CSV. The cell in row r
  and column c is `-99` if r + c is a multiple of 4, and otherwise 1 + (r + c) % 5. Confirm `-99` by
  hand in each column, clean, and restore those changes without saving them.
- Right answer: seconds. The same 10 million changes in a table of 20 columns take 5 seconds to clean and
  5 to restore. README.md warns of width only for searching and for a saved list's size.
- What it did: it cleaned in 10 seconds, and took 190 to restore, correctly. A smaller case is 625 records
  of 4,000 columns, which take 0.2 seconds to clean and 17 to restore.

### Known gaps, for the owner to decide
README.md or NOTES.md allows each of these. I tried them, and each could hurt someone.
- **Repeated records get common surnames flagged.** Take the columns `surname` and `town`, with 200
  surnames used once, twenty more used in two towns each, and `Smith` once in each of five towns. There
  are no suspects. Give it the same rows twice, and `Smith` is one, for its varied towns. A list of 2,000
  made-up customers had no suspects, but their orders, one to four each, had 45, led by Williams, Smith
  and Brown. They're in many towns only because they're common, which comes close to breaking rule 1.
- **Two codes side by side hide each other.** Among the ages 0 to 89, ten times each, a hundred of `-1`
  or of `-9` are found, with a score of 3. With a hundred of each, nothing is. The same goes for `98`
  and `99` among the ages 18 to 95. Surveys often use such pairs, and README.md's limits don't warn of it.
- **Zero is missed wherever the next value is 1,** as are 500 more ages of `0` among those 900.
- **A column of dates in an unknown form isn't searched for January 1, and nothing says so.** Two hundred
  of those among 1,000 other birthdays are found as `1980-01-01`, but not as SAS's `01Jan1980:00:00:00`.
- **A saved change list can dwarf its table.** For 2.5 MB of CSV, with 5,000 records of 200 columns and a
  quarter of the cells blanked, it was 411 MB.

### What I tried
All of it went through a separate program that imports the package.
- Reading: 1,500 random columns built from known numbers and times, in eight forms of number and ten of
  date, with AM, PM and zones. All 5,057 counts of ranges, misfits and January 1 matched those values,
  and shuffling the records changed no text.
- 300 tables with control characters, quotes and line breaks in their cells and column names. Each was
  cleaned, saved as CSV and JSON, read back and restored exactly.
- About 80 disguises planted among ages, names and phones, shared values beside different kinds of
  companion, and tables of 20 to 4,000 columns.
- README.md's example of a source's own suspect prints what it shows. A million records of eight columns
  took 5 seconds to read and search, or 8 by source.

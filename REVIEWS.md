# Reviews

## 2027-01-09, of d77383a
Two bugs, both in finding suspects. I found none in spellings, declarations, cleaning or restoring.

### Bugs
**1. A phone number of nines is missed if it starts with a country code but no `+`.**
- Input: the columns `name` and `phone`, with 890 records named `Person 0` to `Person 889`. The first
  790 phones are `1-200-555-0000`, `1-201-555-0001` and so on, up to `1-989-555-0789`. The last 100
  are `1-999-999-9999`.
- Right answer: `1-999-999-9999` is a suspect, in 100 records. SPEC.md and README.md both open with
  "phone numbers made of nines", and it isn't the ordinary-looking default that the limits excuse.
  Written as `999-999-9999` or `+1-999-999-9999`, it's found, with a score of 3.
- What it did: no suspects. It also misses `1 (999) 999-9999` there, and `19999999999` when the dashes
  are dropped throughout. In a similar table with a column of towns, it was found by its companions.

**2. `12:00 midnight` is taken for noon, so January 1's counts are wrong.** The form is rare.
- Input: one column, with `1980-01-02` to `1980-01-31` once each, January 1 of 1981 to 2000 once each
  (`1981-01-01` and so on), and three of `1990-01-01 12:00 midnight`.
- Right answer: "January 1 has 23 records over all years", with none left out, and those three are a
  suspect, as they are when written `12:00 AM`. Every count is to be exact, and NOTES.md counts dates
  that are at midnight, and lists "midnight" among the words that may follow a time.
- What it did: "January 1 has 20 records over all years, and the next 10 days in use have at most 1
  each, leaving out the column's 3 records with a time other than midnight". The three aren't flagged.

### Known gaps, for the owner to decide
README.md or NOTES.md names each of these. I tried them, and each could hurt someone.
- **Four typos can hide the plainest codes.** Take the ages 20 to 69 ten times each, and forty each of
  `998` and `999`. Add `1956`, `1972` and `1980`, as birth years in the wrong field, and both codes are
  found. Add `1984` too, and nothing is. NOTES.md calls more than five far values a second population,
  but README.md's limits don't warn of it. Should values in one record each count toward the five?
- **Confirming for a named source blanks values that are legitimate there** (open in NOTES.md). To the
  ticket's table, add four `n/a` to `north`, and two `n/a` and one `N/A` to `south`. Declare `n/a`
  legitimate in `south`. The suspect says `used by … "south" (1 of 43)`, but confirming it for `south`
  blanks three cells. If `north` writes `N/A` instead, the same call blanks one. So what `south` loses
  depends on another source's capitals.
- **A declared value can seem to be flagged in its source** (also open). In that table, the suspect is
  headed `age = "n/a"`, and says that it stands out within `south`, though only `N/A` does.
- **A real value is taken in as a spelling.** Among ten countries with twenty records each, add a hundred
  `na` and six `NA` (Namibia). `NA` has too little evidence alone, but is now in the suspect that you
  confirm. The "written" line shows it, and declaring it is the way out.
- **`restore` can fill the wrong record without a warning.** Clean `unknown` from the `name,age` records
  `,unknown` and `Bo,`. Swap them and restore, and Bo's age is `unknown`. If the first is named Ann, it's
  refused, unless the column `name` was also renamed `Name`, which counts as dropped and added.
- **Two common defaults are missed altogether:** 200 birthdays of `1970-01-01T05:00:00Z` among 1,000
  others at 05:00 UTC, which is midnight in New York, and a front desk's phone in 600 of 1,000 records.

### What I tried
All of it went through a separate program that imports the package.
- Spellings: the ticket's cases 1 and 3 to 6, and 4,000 random tables with random declarations, in both
  searches. I worked out each answer from the build before spellings (fd20587) and a recount of the rows.
  All 24,216 suspects agreed. Shuffling the records changed no text, and every cleaning was undone.
- CSV: about 26,000 odd tables written and read back, 40,000 odd texts with those that it accepts
  compared with Python's reader, other separators, and files cut short.
- Disguises planted among ages, incomes, phones, postcodes, e-mail addresses and thirteen forms of date.
  Ordinary serial numbers, times, sizes and grades. `NaN`, `1e999` and the like.
- Size: cells of 4 MB, 150,000 suspects, 300,000 sources and 10,000 declarations each took under a second.
  A thousand columns of 2,000 records took 5 seconds, or 22 by source. On a million records, the
  searches' times were about what they were before spellings, or up to 15% more.
- README.md's first example prints what it shows. A release of the package proves that it can't panic
  or run forever.

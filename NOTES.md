# Notes

## Rules that must always hold
1. A value is never flagged just because it's common.
2. A value that I declared legitimate is never flagged. If I named a source, it's never flagged there.
3. Nothing is blanked unless I confirmed it, and everything that I confirmed is blanked. A confirmation
   that I limited to one source leaves every other source's records alone.
4. Confirming a suspect blanks exactly the records in its count. If I name a source in which it counts
   records, it blanks exactly those.
5. Every confirmation either matches a filled cell or is listed as unmatched, never both.
6. The change list gives me back exactly the data that I started with, each cell in the spelling that it had.
7. A value is never put back into a record that disagrees with the one it was taken from.
8. Every count that I'm shown is exact, and a sentence of evidence says what its count leaves out. The
   counts of a suspect's spellings add up to its count.
9. A source's own suspect has just the count and evidence that its source's records would give alone.
10. No suspect or changed cell is listed twice, and a source is at most once in each of a suspect's lists.
11. No data of mine makes the package panic.

## Other rules
These are the rules that neither SPEC.md nor README.md gives.

### Tables
- Only an empty cell is blank. A cell of spaces is a value, and a suspect.
- The source column is never examined, used as a companion or blanked. An empty cell there is the
  source named "".
- An empty line is a record in a one-column CSV, anywhere below the header, even at the end. With more
  columns, it's skipped.
- `to_csv` keeps every cell's text, but not the original's quoting or line endings, and doesn't escape
  formulas.

### Reading numbers and dates
- A column holds numbers or dates if four fifths of its values read that way, or four fifths of its
  records and at least half (and three) of its values. A number is text if it's too large for a float,
  or its exponent is beyond 64 bits.
- 03/04/80 is read in whichever order fits more of its column's values, and day first in a tie.
  03/25/80 and 25/03/80 are March 25 in any column.
- AM and PM are known in any case, with or without dots, after any kind of space, and as a bare A or P.
  `12:00 midnight`, in any capitals, is `12:00 AM`, at the start of its day. `12:00 noon` is noon.
- Any number or word after a time counts as its zone, except AM, PM, h, hr, hrs, hours, o'clock, noon,
  midnight and Uhr. `1980-01-01-05:00` is five in the morning, with no zone.
- Distances tell apart whole numbers of up to 37 digits, and times down to the nanosecond. Other
  numbers are measured to about 15 digits.

### Evidence
- A value has the pattern that it would have with `'` for U+2018 and U+2019, `-` for U+2010 to U+2015,
  three dots for `…`, and a plain space for any of Unicode's white space. That includes tabs and line breaks,
  but not U+200B. Dates aren't read that way, so `1980–01–01` with en dashes "isn't a date", and isn't
  January 1.
- A country code without a `+` is the first one to three digits of a value that starts with a digit or `(`.
  So `1999999999` and `1.999999999` have the pattern of nines, and `-1999999999` and `$1,999,999,999` don't.
- A price such as 9.99 has no pattern.
- The far values at an end can't outnumber the rest, and in a tie the rest is the side with the commonest
  value. They can only be more than a quarter of the column's values if five records share one of the rest.
- The ends of a range are compared to the last digit, and are both included in its count.
- A spike's neighbors are the five nearest values on each side that aren't outliers or suspects
  already. Where there are several notations, such as `0` and `0.0`, the most common is the neighbor.
- The codes at an end of a column are the numbers with a pattern that have no other number between them.
  A number has the pattern of its most common notation. Though they aren't each other's neighbors, they're
  still the neighbors of every other value, outliers included.
- January 1 and the days that it's compared with only count dates that have no time, or are at
  midnight exactly.
- A phone number or the like that many records share isn't suspected for that if it's a regular's:
  over two thirds of its filled cells in some other column agree, and those are five or more, or most
  of its records. If one value fills most of that column, they also have to be mostly its own.
- The records of a source that's too small to judge alone still count for the whole table, and as
  "other sources".

### Declarations
- A declaration for an unknown source is accepted.
- A legitimate value still counts as a neighbor or a companion.
- A spelling with no record left isn't given, confirmed or counted in "legitimate in", and another may lead
  in its place. A suspect with no record left isn't listed.

### A suspect's text
- "Used by" is left out when its only source is "". The other lines show that source like any other.
- "Other sources have it in" counts legitimate records too, and is said even of 0.
- "Legitimate in" doesn't show a declared source that holds none of the value. Confirming still spares it.
- If a spelling besides the leader is legitimate in some source, "legitimate in" ends by saying which
  spelling the evidence counts.
- A source that declares one spelling and also uses another is in both "used by" and "legitimate in",
  for different records.

### Cleaning and undoing
- A confirmation never blanks a source that it spares, even one that it also names, though another
  confirmation may. One that only meets spared cells is unmatched, and so is one for the empty value.
- `restore` refuses the whole list if a change's cell is gone, belongs to another source or holds a
  different value. A cell that already holds the change's value is accepted. A record whose source was
  blanked or dropped is from the source named "", so another source's change is refused there.
- `restore` takes the changes in turn, and names the first that it refuses. So joining two lists is
  the same as restoring one and then the other.

# Notes

## Rules that must always hold
1. A value is never flagged just because it's common.
2. A value that I declared legitimate is never flagged. If I named a source, it's never flagged there.
3. Nothing is blanked unless I confirmed it, and everything that I confirmed is blanked. A confirmation
   that I limited to one source leaves every other source's records alone.
4. Confirming a suspect blanks exactly the records in its count. If I name a source in which it counts
   records, it blanks exactly those.
5. Every confirmation either matches a filled cell or is listed as unmatched, never both.
6. The change list gives me back exactly the data that I started with, each cell in the spelling that it had.
7. A value is never put back into a record that disagrees with the one it was taken from.
8. Every count that I'm shown is exact, and a sentence of evidence says what its count leaves out. The
   counts of a suspect's spellings add up to its count.
9. A source's own suspect has just the count and evidence that its source's records would give alone.
10. No suspect or changed cell is listed twice, and a source is at most once in each of a suspect's lists.
11. No data of mine makes the package panic.

## Other rules
- A spike alone is frequency alone. It supports other evidence, and never makes a suspect by itself.
- A source is the text in the column that the caller names.
- Values are the same only when their text is identical. `N/A` and `n/a`, or `0` and `0.0`, get their
  evidence, are declared legitimate and are confirmed by hand separately.
- A suspect takes in its other spellings, which differ only in the case of A to Z, whether or not they
  have evidence. Of those that would be suspects alone, the one that would rank highest leads, and gives
  the value, evidence and score. The count, sources and rank are of them all.
- A suspect gives its leader, and then its other spellings by count and value. Confirming it is for just
  those, in any batch, and is unmatched only if it meets none.
- A spelling isn't taken in where it's legitimate. One with no record left isn't given, confirmed or
  counted in "legitimate in".
- If a spelling besides the leader is legitimate in some source, "legitimate in" ends by saying which
  spelling the evidence counts.
- An empty line is a record in a one-column CSV, anywhere below the header, even at the end. With more
  columns, it's skipped.
- How a column is written is guessed. The caller can't say.
- An ordinary-looking value that fills most of a column may be missed.
- Only an empty cell is blank. A cell of spaces is a value, and a suspect.
- The source column is never examined, used as a companion or blanked. An empty cell there is the
  source named "".
- Suspects with equal scores are ranked by their counts, and then by column name, value and source.
  The order of the records makes no difference.
- The search by source lists the ordinary search's suspects and each source's own. A value that's a
  suspect for the whole table isn't listed again in any spelling, but names the sources whose own any
  spelling would have been. A source's own suspect only takes in that source's records.
- A source with fewer than 30 records has no suspects of its own, and nothing stands out there. Its
  records still count for the whole table, and as "other sources".
- "Other sources have it in" counts every spelling, legitimate or not, and is said even of 0.
- A source where a value is legitimate is left out of a whole-table suspect's count, sources and rank,
  but not its evidence or score. A suspect with no record left isn't listed.
- "Legitimate in" doesn't show a declared source that holds none of the value. Confirming still spares it.
- Confirming with no source is for an own suspect's source alone, and otherwise for all but the sources
  where each spelling was declared legitimate, in any batch.
- Confirming for a source in which the suspect counts records spares each spelling that's legitimate
  there, in any batch. Naming any other source overrides the declarations, and an own suspect's source.
- A source that declares one spelling and also uses another is in both "used by" and "legitimate in",
  for different records.
- A confirmation that spares a source, even for one spelling, is refused on a batch with no source column.
- A confirmation never blanks a source that it spares, even one that it also names, though another
  confirmation may. One that only meets spared cells is unmatched.
- "Used by" is left out when its only source is "". The other lines show that source like any other.
- A suspect's text writes Unicode's format characters (Cf) by their codes, as it does control characters.
- A legitimate value still counts as a neighbor or a companion, so declaring one changes no suspect
  but its own, which another spelling may then lead. It can still be blanked if someone writes a
  confirmation for it.
- A declaration that names an unknown column is refused, but one for an unknown source is accepted.
  With no source column, the search by source is refused, and so is a declaration that names a source.
- A confirmation that matches no cell, even for an unknown source, is accepted and changes nothing. One
  for the empty value is always unmatched.
- Two columns can't have the same name, and every row needs one cell for each column.
- A column holds numbers or dates if four fifths of its values read that way, or four fifths of its
  records and at least half (and three) of its values. A number is text if it's too large for a float,
  or its exponent is beyond 64 bits.
- Distances tell apart whole numbers of up to 37 digits, and times down to the nanosecond. Other
  numbers are measured to about 15 digits.
- The ends of a range are compared to the last digit, and are both included in its count.
- 03/04/80 is read in whichever order fits more of its column's values, and day first in a tie.
  03/25/80 and 25/03/80 are March 25 in any column.
- A time is taken as it's written, whatever its zone. AM and PM are known in any case, with or without
  dots, after any kind of space, and as a bare A or P. So a local January 1 that was stored in UTC
  is missed, and `1980-01-01-05:00` is five in the morning, with no zone.
- `12:00 midnight`, in any capitals, is `12:00 AM`, at the start of its day. `12:00 noon` is noon.
- Any number or word after a time counts as its zone, except AM, PM, h, hr, hrs, hours, o'clock, noon,
  midnight and Uhr.
- A value has the pattern that it would have with `'` for U+2018 and U+2019, `-` for U+2010 to U+2015,
  three dots for `…`, and a plain space for any of Unicode's white space. That includes tabs and line breaks,
  but not U+200B. It's still another value, and not a spelling. Nor is it read as a number or a date, so
  `1980–01–01` with en dashes "isn't a date", and isn't January 1.
- A country code without a `+` is the first one to three digits of a value that starts with a digit or `(`.
  So `1999999999` and `1.999999999` have the pattern of nines, and `-1999999999` and `$1,999,999,999` don't.
- Zero has no pattern where the next value up is 1, since it's then an ordinary count. Nor does a price
  such as 9.99.
- A spike's neighbors are the five nearest values on each side that aren't outliers or suspects
  already, each in its most common notation.
- Numbers that have a pattern, and sit together at either end of a column, outliers aside, aren't each
  other's neighbors. They're still the neighbors of every other value, outliers included. They sit together
  if no other number lies between them, and a number has the pattern of its most common notation.
- January 1 and the days that it's compared with only count dates that have no time, or are at
  midnight exactly.
- At most five values at each end of a column can be far from the rest. More are a second population.
  Nor can they outnumber the rest, and in a tie the rest is the side with the commonest value. They
  can only be more than a quarter of the column's values if five records share one of the rest.
- A phone number or the like that many records share isn't suspected for that if it's a regular's:
  over two thirds of its filled cells in some other column agree, and those are five or more, or most
  of its records. If one value fills most of that column, they also have to be mostly its own.
- `restore` refuses the whole list if a change's cell is gone, belongs to another source or holds a
  different value. A cell that already holds the change's value is accepted. A record whose source was
  blanked or dropped is from the source named "", so another source's change is refused there.
- `restore` takes the changes in turn, and names the first that it refuses. So joining two lists is
  the same as restoring one and then the other.
- `to_csv` keeps every cell's text, but not the original's quoting or line endings, and doesn't escape
  formulas.

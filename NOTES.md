# Notes

## Open questions
- **Is a spike "frequency alone"?** The spec lists spikes among the things to look for, and also says
  that frequency alone never condemns a value. We take the safer reading: a spike supports other
  evidence, and never makes a suspect by itself. So a default that looks like any other value, and
  that no other column exposes, is missed.
- **What is a source?** The spec doesn't say. Here it's the text in one column that the caller names,
  such as the clinic or the feed that a record came from.
- **When are two values the same?** Only when their text is identical. `N/A` and `n/a`, or `0` and
  `0.0`, are counted, declared legitimate and confirmed separately, since `NA` may be Namibia where
  `na` is a disguise.
- **Is an empty line in a CSV file a record?** In a file of one column it is, anywhere below the
  header, since that's how a blank cell is often written and dropping it would shift the later rows.
  So an extra empty line at the end is a blank record too. With more columns, it's skipped.
- **Should the caller say how each column is written?** It's guessed, and a wrong guess can flag a real
  value or hide a disguise:
  - Where sources differ, all of them have 03/04/80 read in one order. American firsts of the month
    are taken for days in January.
  - A birthday in `68` is in 2068, and so is far from the rest.
  - `Feb 3rd, 1980`, `1980-02` and `1980-01-01Z` aren't dates. Among dates, five of one make a suspect,
    and a column of them has no January 1.
  - `99,999` is text, so it's a suspect even among similar amounts. So are ratings such as `***`.
- **Can a disguise be the majority?** Not one that looks ordinary: a front desk's number in over half
  of the records is missed, since its companions look like its own. So are three codes beside yes and
  no. Finding them would flag more real values.

## Rules that must always hold
1. A value is never flagged just because it's common.
2. A value that I declared legitimate is never flagged.
3. Nothing is blanked unless I confirmed it, and everything that I confirmed is blanked.
4. A confirmation that I limited to one source leaves every other source's records alone.
5. The change list gives me back exactly the data that I started with.
6. Every count that I'm shown as evidence is exact, and its sentence says what it leaves out.
7. No suspect, source of a suspect or changed cell is listed twice.
8. No data of mine makes the package panic.
9. A value is never put back into a record that disagrees with the one it was taken from.
10. Every confirmation either matches a filled cell or is listed as unmatched, never both.

## Other rules
- Only an empty cell is blank. A cell of spaces is a value, and a suspect.
- The source column is never examined, used as a companion or blanked. An empty cell there is the
  source named "".
- Suspects with equal scores are ranked by their counts, and then by column name and value. The order
  of the records makes no difference.
- A legitimate value still counts as a neighbor or a companion, so declaring one changes no other
  suspect. It can still be blanked if someone writes a confirmation for it.
- A declaration that names an unknown column is refused. A confirmation that matches no cell, even for
  an unknown source, is accepted and changes nothing. One for the empty value is always unmatched.
- Two columns can't have the same name, and every row needs one cell for each column.
- A column holds numbers or dates if four fifths of its values read that way, or four fifths of its
  records and at least half (and three) of its values. Numbers with units or thousands separators are
  text, and so is one that's too large for a float or whose exponent is beyond 64 bits.
- Distances tell apart whole numbers of up to 37 digits, and times down to the nanosecond. Other
  numbers are measured to about 15 digits.
- The ends of a range are compared to the last digit, and are both included in its count.
- 03/04/80 is read in whichever order fits more of its column's values, and day first in a tie.
  03/25/80 and 25/03/80 are March 25 in any column. Two-digit years run from 1969 to 2068.
- A time is taken as it's written, whatever its zone. AM and PM are known in any case, with or without
  dots, after any kind of space, and as a bare A or P. So a local January 1 that was stored in UTC
  is missed, and `1980-01-01-05:00` is five in the morning, with no zone.
- Any number or word after a time counts as its zone, except AM, PM, h, hr, hrs, hours, o'clock, noon,
  midnight and Uhr.
- Zero has no pattern where the next value up is 1, since it's then an ordinary count. Nor does a price
  such as 9.99.
- A spike's neighbors are the five nearest values on each side that aren't outliers or suspects
  already, each in its most common spelling.
- January 1 and the days that it's compared with only count dates that have no time, or are at
  midnight exactly.
- At most five values at each end of a column can be far from the rest. More are a second population.
  Nor can they outnumber the rest, and in a tie the rest is the side with the commonest value. They
  can only be more than a quarter of the column's values if five records share one of the rest.
- A phone number or the like that many records share isn't suspected for that if it's a regular's:
  over two thirds of its filled cells in some other column agree, and those are five or more, or most
  of its records. If one value fills most of that column, they also have to be mostly its own.
- `restore` refuses the whole list if a change's cell is gone, belongs to another source or holds a
  different value. A cell that already holds the change's value is accepted. A source cell that was
  blanked or dropped since makes the record another source's.
- `restore` takes the changes in turn, and names the first that it refuses. So joining two lists is
  the same as restoring one and then the other.
- In a suspect's text, control characters and spaces are Unicode's (Cc and White_Space). Format
  characters, such as a zero-width space or a direction mark, are neither, and print as they are.
- `to_csv` keeps every cell's text, but not the original's quoting or line endings, and doesn't escape
  formulas.

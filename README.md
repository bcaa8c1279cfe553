# disguised

When a form won't let a field stay empty, people and programs fill it with something else, such as a
birthday on January 1 or a phone number made of nines. This Stet package finds those disguised missing
values in a table. It ranks its suspects and shows you its evidence. Once you confirm some of them, it
gives you a copy in which they're blank, and a list of changes that undoes the cleaning.

## A first example
Add the package to your Stet program with `stet add PATH/TO/THIS/FOLDER data/disguised`. This program
searches a small table, blanks one suspect for one office, and checks that it can undo that.

```stet
import data/disguised { Dataset, Legitimate, find_suspects }

const csv = """
  office,surname,phone
  north,Null,999-999-9999
  south,Okafor,999-999-9999
  south,Lindgren,212-555-0187
  """

fn main() {
  contacts = Dataset.from_csv(csv, source_column: "office")

  // Null really is somebody's surname.
  suspects = find_suspects(contacts, [Legitimate { column: "surname", value: "Null" }])
  for suspect in suspects { Console.print("{suspect}") }

  // Someone has reviewed the first suspect, and confirms it for one office. Leave out the source to
  // confirm it for all of them.
  cleaned = contacts.clean([suspects[0].confirm(source: "south")])
  for missed in cleaned.unmatched { Console.print("Nothing matched {missed.value}") }
  Console.print(cleaned.dataset.to_csv())
  Console.print("Reversible: {cleaned.dataset.restore(cleaned.changes) == contacts}")
}
```

It prints:

```text
phone = "999-999-9999" in 2 records (score 2)
  - repeats the same keys
  used by "north" (1 of 1), "south" (1 of 2)
office,surname,phone
north,Null,999-999-9999
south,Okafor,
south,Lindgren,212-555-0187

Reversible: true
```

There are two demos. The first examines a made-up patient register, and the second a file of yours:

    stet build demo/main.stet -o tmp/demo && tmp/demo
    stet build demo/scan.stet -o tmp/scan && tmp/scan FILE.csv [SOURCE_COLUMN]

The next six sections follow the steps of the job. After them come the [limits](#limits),
[what's proved](#whats-proved) and [what's only tested](#whats-only-tested).

## Search
A `Dataset` is a table of text. Make one with `Dataset.new(columns, rows, source_column)`, or read CSV
that has a header with `Dataset.from_csv(text, source_column, separator)`. The source column is optional.
Its text says where each record came from, such as an office or a clinic, and is the record's *source*.

`find_suspects(dataset)` returns the suspects, ranked by score and then by count. It changes nothing.

### What makes a suspect
A suspect is a value in one column that has enough evidence against it. Strong evidence scores 2, and
weak evidence scores 1. A suspect needs a score of 2, and some evidence besides a spike, since a spike
only says that a value is common.

| Evidence | For example | When it's strong |
|-|-|-|
| A pattern | `asdf`, `N/A`, `123-45-6789`, `-1`, January 1, only spaces | It's strong if real values seldom look like that. So `NA`, `99` and January 1 are weak. |
| Far from the rest | an age of 450, or the only negative amount | It's strong if it's very far, and in five or more records. |
| Not a number, or not a date | `ask later` among ages | It's strong in five or more records. But among numbers, text with any digit is only weak, whether it's `65+` or `#DIV/0!`. |
| Varied companions, which are the values beside it in another column | a postcode in every town, or one phone number that people in many towns share | It's strong whenever it's found. But a shared phone number is missed where its only companions are each used once, as names are, or are fewer than five. |
| A spike above its neighbors | 40 pulses of 99, beside 10 each of 98 and 100 | It's always weak. |
| A spike on January 1 | too many over all years together | It's always weak. |

Curly apostrophes, long dashes, `…` and special spaces don't hide a pattern, so `Don’t know` is found just
as `Don't know` is. They're still two values, with a suspect each, and `–1` with an en dash isn't a number.

### Searching by source
Judging the whole table at once can hide one source's habit. A children's clinic may enter 99 for an
unknown age, while a care home has real 99-year-olds. So `find_suspects_by_source` also judges each source
as if its records were the whole table, and ranks all that it finds in one list. It needs a source column.

```stet
search = find_suspects_by_source(register)
for suspect in search.suspects { Console.print("{suspect}") }
for small in search.too_small { Console.print("{small.source} has only {small.records} records") }
```
```text
age = "99" in 6 records of "kids" (score 3)
  - is a number that programs use for "missing"
  - is far from the 60 records that lie between 1 and 15
  judged on that source's 66 records alone; other sources have it in 20 records
```

That's a source's own suspect, whose `owner` names the source. A source needs 30 records to be judged
alone, and the smaller ones are listed in `too_small`. If the value is a suspect for the whole table too,
it's listed once, and `stands_out_in` has the sources whose own it would have been.

## Review
Print a suspect to read the case against it. A program can read the same things in its fields, such as
`column`, `value`, `count`, `score`, `evidence`, `spellings` and `sources`.

```text
age = "N/A" in 6 records (score 3)
  - is a placeholder word
  - isn't a number, unlike 80 records
  written "N/A" (3), "n/a" (2), "N/a" (1); the evidence is for the first
  used by "north" (3 of 43), "south" (3 of 43)
```

Each dash starts a piece of evidence. The last line says how many of each source's records hold the
suspect.

The "written" line gives its *spellings*, which are the values in its column that differ only in the case
of A to Z. Any other difference makes a separate value, so `0` and `0.0` are never one suspect.

Each spelling is judged by itself. Of those with enough evidence, the one that would rank highest leads,
and takes in the rest, which needn't have any. The suspect has its leader's value, evidence and score,
while the count, sources and rank are of them all. `spellings` lists the leader and then the rest,
heaviest first. A source's own suspect only takes in that source's spellings, but "other sources have it"
counts any, and any can make a suspect stand out in a source.

Where a suspect's text shows your data, a line feed, carriage return, tab, backslash and double quote
are written as `\n`, `\r`, `\t`, `\\` and `\"`. Any other control character, any format character and
any space but the plain one is written by its code, as in `\u{A0}` or `\u{200B}`. The suspect's fields
hold the characters themselves.

Times are compared as they're written. If any date in the column has a zone, a range's sentence ends
with ", ignoring time zones".

## Declare
If you know that a value is real, declare it legitimate and search again. Both searches take a list of
declarations after the dataset, as in `find_suspects(dataset, [Legitimate { value: "Null" }])`. A
declaration holds everywhere, unless it names a `column`, a `source` or both.

Here the clinic has thirty 99s, and the search by source is given
`[Legitimate { column: "age", value: "99", source: "home" }]`:

```text
age = "99" in 30 records (score 2)
  - is a number that programs use for "missing"
  - spikes above 10 of its neighbors, which have at most 20 records each
  used by "kids" (30 of 90)
  stands out within "kids"
  legitimate in "home" (20 of 500), which the evidence still counts
```

The suspect's `count`, `sources` and rank leave the care home out, and `legitimate_in` has it. The evidence
and the score still count its records.

A declaration is for one spelling. If `n/a` is legitimate, it isn't taken in with `N/A`. If it's
legitimate in one source, its records there aren't counted, though that source's `N/A`s still are.

## Confirm
Nothing is blanked without a `Confirmation`, and there are three ways to make one. You can use a
confirmation again on a later batch of records.

**`suspect.confirm()` is for the records in the suspect's count.** For a source's own suspect, it's limited
to that source. For the whole table's, it's for every source, but it spares each spelling wherever you
declared it legitimate, in later batches too. Its `spared` has the sources where all the spellings are
legitimate, and `spared_spellings` has the rest. It's for just the spellings that the suspect lists, so it
leaves a later batch's `n/A` alone.

**`suspect.confirm(source)` is for those spellings in the source that you name.** If the suspect counts
records there, it blanks just those, and spares each spelling that's legitimate there, in later batches
too. Naming any other source overrides your declarations and the suspect's owner. So above,
`confirm("home")` blanks the care home's 99s.

**You can write one by hand,** even for a value that wasn't flagged or that you declared legitimate.
`Confirmation { column: "age", value: "0" }` is for that one spelling, unless you list `other_spellings`.
Give it a `source` to limit it to one.

## Clean
`dataset.clean(confirmations)` leaves your table as it is, and returns three things.
- `dataset` is a copy in which the confirmed cells are blank. Its `to_csv(separator)` writes it as CSV.
- `changes` lists each cell that was blanked.
- `unmatched` lists the confirmations that matched no filled cell, in any of their spellings. Look at
  those, since a mistyped source or value isn't an error.

It refuses a confirmation for an unknown column or for the source column. If the table has no source
column, it also refuses one that names or spares a source, even for one spelling.

## Undo
`cleaned.dataset.restore(changes)` returns a copy in which any or all of the changes are undone. If one
of them no longer fits, it refuses the whole list with a `Conflict`.

A change holds its row's position, its column, the value that was blanked, the source, and its
`record`: every filled cell of that row as the cleaning left it. Saved as JSON, it looks like this:

    {"row":0,"column":"age","value":"999","source":"north","record":{"site":"north","name":"Ann"}}

So a saved list holds your records in plain text, once for each change. Guard it as you do the data.
Lists that were saved without records don't load.

`restore` finds a row by position, and doesn't search for one that moved. It refuses if the record
that's there disagrees with the change's, which means that some column is filled in both, with
different text. That catches a sort or a deleted row, and also a correction to that record. Blank cells
don't count, nor do columns that were added or dropped, and records without a change may be edited
freely. The record still has to be from the same source, so keep the source column.

**Records that differ only where one is blank can't be told apart.** If two of those change places, a
value can go back into the wrong one. A column of ids prevents that.

## Limits
These are heuristics. A real value can be flagged, which is why nothing is blanked until you confirm
it, and a default that looks ordinary can be missed. Placeholder words, month names, AM and PM are
English.

**How a column is written is guessed,** and you can't set it. A wrong guess can flag a real value or hide
a disguise.
- Numbers are read as in `42`, `-3.5`, `+.5` and `1.2e-3`. With a unit, a thousands separator or a
  decimal comma they're text, so `99,999` is a suspect even among similar amounts.
- Dates are read as in `1980-04-03`, `1980/4/3`, `19800403`, `3/4/1980`, `3.4.80`, `3 Apr 1980`,
  `03-APR-1980` and `April 3, 1980`. A time may follow, as in `T13:01:00.5Z`, `1:01 PM EST` or
  `12:00 midnight`. `Feb 3rd, 1980`, `1980-02` and `1980-01-01Z` aren't dates, so among dates five of one
  make a suspect.
- A whole column has `03/04/80` read in one order, day or month first, even where its sources differ.
  American firsts of the month can then be taken for days in January.
- Two-digit years stand for 1969 to 2068. So a birthday in `68` is in 2068, and is far from the rest.
- January 1 is missed if a local midnight was stored in UTC, or if the dates are in an unknown form.

**An ordinary-looking value that fills most of a column may be missed,** such as a front desk's phone
number in over half of the records. So may three codes beside yes and no.

**Codes in the midst of other numbers can hide each other,** as 98 and 99 do among ages that run to 110,
since there they may be honest temperatures. At either end of a column, outliers aside, numbers that have
a pattern aren't each other's neighbors. So both are found among ages that stop at 95, and so are -1 and
-9 below 0. But real counts that climb steeply through 97, 98 and 99, and stop there, can be flagged too.

**A code with no pattern can hide the one beside it,** as -8 hides -9.

**More than five far values at one end are taken for a second population,** and then none of them is far
from the rest. Typos count toward the five.

**Zero is missed where the next value is 1,** since it then looks like an ordinary count.

**Repeated records can get common surnames flagged.** That happens in a list of customers' orders, for
example.

**A real value can be taken in as a spelling,** as Namibia's `NA` is with `na`, until you declare it.

**After a country code with no `+`, only nine or more nines are a pattern,** as in `1-999-999-9999`. So a
round amount such as `10000000000` has none, but nor has `1-000-000-0000` or `1-555-555-5555`. With the `+`,
those are found too.

**With thousands of small sources, some get suspects of their own by chance.**

### Time and memory
The whole table is kept in memory. A million records of eight columns take about four seconds to
examine. The time grows with the rows, and with the square of the number of columns. A saved change
list grows with the number of changes times the number of columns, and so does the time for `restore`.

Searching those million records by source takes under twice as long, with ten sources or thirty
thousand. Where the columns only have a few different values, the ordinary search is much quicker, so
thirty thousand sources take about three times as long as it. With just one column of ages they take
four or five times as long, which is about 0.2 seconds.

## What's proved
Stet's prover has checked that these hold for every table:
- A value isn't flagged where you declared it legitimate, or for a spike alone.
- The counts in a suspect's fields are exact, for numbers and dates as the package reads them.
- In the table that was searched, `suspect.confirm()` blanks just the records in the suspect's count.
- Cleaning blanks every cell that you confirmed, and changes no other.
- Restoring all the changes to the cleaned copy gives back the original.
- No call panics or runs forever, so long as the table fits in memory.

Whether it finds the right values is only tested. So are the sentences that it prints, and its reading of
numbers, dates and CSV.

### In full
Of the suspects, in both searches:
- A value that you declared legitimate is never a suspect, or one of a suspect's spellings. If you
  declared it for one source, its records there aren't counted in any suspect. Either way, that's just
  the spelling that you declared.
- A search only fails if a declaration names an unknown column, or if it needs a source column and the
  table has none. The search by source needs one, and so does a declaration that names a source.
- Every suspect has some evidence other than a spike. Its score is the sum of its evidence, and is at
  least 2.
- Some record holds each suspect, and it isn't blank or in the source column. A column's value is listed
  once for the whole table, or else at most once for each source, whatever its capitals.
- Suspects are in order of score, count, column, value and source.
- A suspect's spellings differ only in the case of A to Z, and none is missed, apart from legitimate
  ones. Their counts are exact, and add up to its count. Its value comes first, and the rest are in
  order of count and value.
- A suspect's count of records is exact. So are each source's count and size. `sources` has every source
  with a counted record. For a suspect of the whole table, `legitimate_in` has every source that holds
  one of its spellings legitimately. Both list a source once, heaviest first.
- For a source's own suspect, the count and the counts in its evidence are of that source's records
  alone. The number of records in other sources, in any spelling, is exact too.
- Only a source with 30 records or more has its own suspects. The search by source lists every smaller
  one once, by name, with its exact size.
- A suspect only stands out in a source that has 30 records or more, some of which it counts.
- Every count in a suspect's `evidence` is exact: the records of each neighbor, those between a range's
  ends, those that are numbers or dates, those on January 1 and the days after it, those left out for
  having a time, and a value's companions and peers. The evidence is for the first spelling, and doesn't
  leave out legitimate records. src/exactness.stet says what each count means.
- If a value is said not to be a number or a date, the package can't read it as one.

Of cleaning:
- `Dataset.new` keeps the table as you gave it. It only refuses two columns with one name, a row of
  the wrong length or an unknown source column.
- `confirm` names its suspect's column, just its spellings, and any source that you gave. If you gave
  none, cleaning the table that was searched blanks just the records in the suspect's count. If you gave
  a source in which it counts records, and the table has a source column, it blanks just those records,
  and as many as it shows for that source. In any batch, that confirmation spares each spelling that you
  declared legitimate there.
- `clean` blanks every confirmed cell and changes no other. A confirmation for one source leaves the
  other sources' records as they were, and none blanks a source that it spares. It only fails for a
  confirmation that names an unknown column or the source column, or that names or spares a source when
  there's no source column.
- Every confirmation either matches a filled cell or is listed as unmatched, never both. Those are
  listed once each, in the order given.
- The change list has each cell that changed once, in reading order, and no other. Restoring it gives
  back the original, with each cell in the spelling that it had.
- Each change holds all the filled cells of its record in the cleaned copy, and no others.
- `restore` never overwrites a cell that has a value. It never fills in another source's record, or one
  that disagrees with the change's in a column that's filled in both.

### Where the proofs stop
- Counts of numbers and dates are proved exact for the values as the package reads them, with either the
  day or the month first. That it reads and orders them rightly is only tested. So a real date in a form
  that it doesn't know "isn't a date", and a misread time is counted in the wrong place.
- It isn't proved that any disguise is found, or that a suspect deserves its evidence: that it really
  has the pattern, lies far from the range or spikes. So the rule that a value is never flagged just
  for being common is only partly proved.
- It isn't proved that a value goes back into the right record once rows have moved. See "Undoing a
  cleaning".
- A table that's too large for memory can still end the program.
- The proofs take Stet's own libraries, such as `csv`, at their word.

## What's only tested
- Which values are found, which evidence they get and how strong it is. That includes the choice of a
  spike's neighbors, a range's ends and the days after January 1. The tests use examples of each kind
  of evidence, and made-up registers with and without disguises, of up to a million records. They also
  draw codes at a column's ends, typeset marks inside values, and nines after country codes.
- That a source's own suspects, their evidence and the sources where a suspect stands out are just what
  the ordinary search finds in that source's records, and that declaring a value legitimate in a source
  leaves the evidence as it was. The tests run the ordinary search on each source of random tables.
- Which spelling leads. Choosing the highest ranked of those with enough evidence is proved as one step,
  but not as part of a whole search. The same tests work it out slowly, from each spelling's evidence.
- The sentences that a reviewer reads. The tests recount random tables from their rows, write what
  each suspect should say and compare it. Those tables have 19-digit numbers, several notations of
  one number, dates in four forms, and times of day with and without zones.
- How the data's characters are written in those sentences.
- That the order of the records makes no difference, and that declaring a value legitimate changes no
  suspect but the one that it's a spelling of.
- That long numbers get the same distances and neighbors as short ones, and that a regular customer
  doesn't become a suspect by coming back more often.
- That restoring still works after two cleanings, or after edits to other records and columns.
- Reading numbers and dates, telling whether a date has a zone, reading and writing CSV, and saving
  changes as JSON.

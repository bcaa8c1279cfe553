// Registers of ages from several sites, which the tests in this folder share.

import disguised { Dataset, Legitimate, Suspect }
import ../src/columns { numbers, times }

pub fn rows_of(site: Str, ages: [Text]) -> List<List<Text>> { ages.map(age => [Text(site), age]) }

pub fn register(rows: [List<Text>]) -> Dataset { Dataset.new(["site", "age"], rows, "site") }

pub fn real(value: Str, source: Str?, column: Str? = none) -> Legitimate {
  Legitimate { value, column, source }
}

pub fn written(suspect: Suspect) -> List<Text> {
  suspect.spellings.map(spelling => "{spelling.value} {spelling.count}")
}

pub fn children(site: Str, nines: Size) -> List<List<Text>> {
  rows_of(site, numbers(1, 15, 4) + times(nines, "99"))
}

pub fn adults() -> List<List<Text>> {
  rows_of("town", numbers(16, 79, 20)) + rows_of("home", numbers(80, 104, 20))
}

// Only the children's clinic uses 99 as a disguise.
pub fn sites(nines: Size = 6) -> Dataset { register(children("kids", nines) + adults()) }

// Each entry is a site, a value and a number of records.
pub fn ages_and(entries: [(Str, Str, Size)]) -> Dataset {
  added = entries.flat_map(((site, value, copies)) => rows_of(site, times(copies, value)))
  register(rows_of("north", numbers(20, 59)) + rows_of("south", numbers(30, 69)) + added)
}

pub fn not_applicable() -> Dataset {
  ages_and([("north", "N/A", 3), ("south", "n/a", 2), ("south", "N/a", 1)])
}

pub fn both_in_both() -> Dataset {
  ages_and([("north", "N/A", 4), ("north", "n/a", 1), ("south", "N/A", 3), ("south", "n/a", 2)])
}

// The ages from "west" aren't numbers, so the whole table's column is text.
pub fn with_west(entries: [(Str, Str, Size)]) -> Dataset {
  years = rows_of("west", numbers(20, 59).map(age => "{age} years"))
  register(ages_and(entries).rows + years)
}

pub fn asked_later() -> Dataset {
  with_west([("north", "ask later", 5), ("north", "Ask later", 1), ("west", "ASK LATER", 2)])
}

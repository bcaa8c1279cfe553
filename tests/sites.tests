// The ages in a register from three sites. Only the children's clinic uses 99 as a disguise.

import disguised { Dataset, Legitimate, Suspect }
import ../src/columns { numbers, times }

pub fn rows_of(site: Str, ages: [Text]) -> List<List<Text>> { ages.map(age => [Text(site), age]) }

pub fn children(site: Str, nines: Size) -> List<List<Text>> {
  rows_of(site, numbers(1, 15, 4) + times(nines, "99"))
}

pub fn adults() -> List<List<Text>> {
  rows_of("town", numbers(16, 79, 20)) + rows_of("home", numbers(80, 104, 20))
}

pub fn register(rows: [List<Text>]) -> Dataset { Dataset.new(["site", "age"], rows, "site") }

pub fn sites(nines: Size = 6) -> Dataset { register(children("kids", nines) + adults()) }

pub fn real(value: Str, source: Str?, column: Str? = none) -> Legitimate {
  Legitimate { value, column, source }
}

// Returns the source of each cell that confirming would blank.
pub fn blanked_in(dataset: Dataset, suspect: Suspect, source: Str? = none) -> List<Text> {
  dataset.clean([suspect.confirm(source)]).changes.map(change => change.source)
}

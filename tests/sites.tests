// The ages in a register from three sites. Only the children's clinic uses 99 as a disguise.

import disguised { Dataset, Legitimate, Suspect }

pub fn ages(site: Str, first: Int, last: Int, copies: Size) -> List<List<Text>> {
  var rows = List<List<Text>>()
  for age in first..=last { rows.append(List.filled(copies, [Text(site), "{age}"])) }
  rows
}

pub fn children(site: Str, nines: Size) -> List<List<Text>> {
  ages(site, 1, 15, 4) + ages(site, 99, 99, nines)
}

pub fn adults() -> List<List<Text>> { ages("town", 16, 79, 20) + ages("home", 80, 104, 20) }

pub fn register(rows: [List<Text>]) -> Dataset { Dataset.new(["site", "age"], rows, "site") }

pub fn sites(nines: Size = 6) -> Dataset { register(children("kids", nines) + adults()) }

pub fn real_in(source: Str?) -> Legitimate { Legitimate { column: "age", value: "99", source } }

pub fn texts(suspects: [Suspect]) -> List<Text> { suspects.map(suspect => "{suspect}") }

// Returns the source of each cell that confirming would blank.
pub fn blanked_in(dataset: Dataset, suspect: Suspect, source: Str? = none) -> List<Text> {
  dataset.clean([suspect.confirm(source)]).changes.map(change => change.source)
}

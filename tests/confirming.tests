// What confirming a suspect blanks, with and without naming a source.

import disguised { Confirmation, Dataset, Legitimate, SparedSpelling, Suspect }
import disguised { find_suspects, find_suspects_by_source }
import ./sites { ages_and, asked_later, both_in_both, not_applicable, real, register, rows_of }
import ./sites { sites, written }

// Returns the source of each cell that confirming would blank.
fn blanked_in(dataset: Dataset, suspect: Suspect, source: Str? = none) -> List<Text> {
  dataset.clean([suspect.confirm(source)]).changes.map(change => change.source)
}

test "confirming blanks every spelling, and restoring gives each back" {
  suspect = find_suspects_by_source(not_applicable()).suspects[0]
  cleaned = not_applicable().clean([suspect.confirm()])
  expect cleaned.dataset == ages_and([("north", "", 3), ("south", "", 3)])
  expect cleaned.changes.size == 6 and cleaned.dataset.restore(cleaned.changes) == not_applicable()
  expect blanked_in(not_applicable(), suspect, "south") == ["south", "south", "south"]
}

test "a confirmation that's written by hand is for one spelling" {
  expect not_applicable().clean([Confirmation { column: "age", value: "N/A" }]).dataset
    == ages_and([("north", "", 3), ("south", "n/a", 2), ("south", "N/a", 1)])
}

test "a later batch loses just the spellings that the suspect gave" {
  confirmation = find_suspects(not_applicable())[0].confirm(each(none, "south"))
  cleaned = register(rows_of("south", ["n/a", "n/A"])).clean([confirmation])
  expect cleaned.dataset.rows == [["south", ""], ["south", "n/A"]] and cleaned.unmatched.is_empty()
  expect register(rows_of("south", ["n/A"])).clean([confirmation]).unmatched == [confirmation]
}

test "a source's own suspect is confirmed for that source, unless another is named" {
  suspect = find_suspects_by_source(sites()).suspects[0]
  expect blanked_in(sites(), suspect) == List.filled(6, Text("kids"))
  expect blanked_in(sites(), suspect, "home") == List.filled(20, Text("home"))

  cleaned = sites().clean([suspect.confirm()])
  expect cleaned.dataset.restore(cleaned.changes) == sites()
}

test "a source's own suspect is confirmed in just that source's spellings" {
  suspect = find_suspects_by_source(asked_later()).suspects[0]
  expect blanked_in(asked_later(), suspect) == List.filled(6, Text("north"))
  expect blanked_in(asked_later(), suspect, "west").is_empty()
}

fn outside_care() -> Suspect {
  find_suspects(sites(30), [real("99", "hospice", "age"), real("99", "home", "age")])[0]
}

test "confirming spares the declared sources, in a later batch too" {
  expect blanked_in(sites(30), outside_care()) == List.filled(30, Text("kids"))

  in_care = rows_of("home", ["99"]) + rows_of("hospice", ["99"])
  expect blanked_in(register(in_care + rows_of("town", ["99"])), outside_care()) == ["town"]
  expect register(in_care).clean([outside_care().confirm()]).unmatched == [outside_care().confirm()]
}

test "a source that declares one spelling keeps just that one, in a later batch too" {
  [suspect] = find_suspects(both_in_both(), [real("N/A", "south"), real("n/a", "west")])
    else panic("there's one")
  expect suspect.count == 7 and written(suspect) == ["N/A 4", "n/a 3"]
  expect both_in_both().clean([suspect.confirm()]).dataset
    == ages_and([("north", "", 5), ("south", "N/A", 3), ("south", "", 2)])

  later = register(rows_of("west", ["N/A", "n/a"]))
  expect later.clean([suspect.confirm()]).dataset.rows == [["west", ""], ["west", "n/a"]]
  expect both_in_both().clean([suspect.confirm("south")]).dataset
    == ages_and([("north", "N/A", 4), ("north", "n/a", 1), ("south", "N/A", 3), ("south", "", 2)])
}

test "naming a source doesn't confirm a legitimate spelling that wasn't taken in" {
  suspect = find_suspects(not_applicable(), [real("n/a", each(none, "south"))])[0]
  expect blanked_in(not_applicable(), suspect, "south") == ["south"]
}

// Returns the one suspect of either search.
fn only_suspect(dataset: Dataset, declared: [Legitimate]) -> Suspect {
  found = if each(true, false) {
    find_suspects_by_source(dataset, declared).suspects
  } else {
    find_suspects(dataset, declared)
  }

  [suspect] = found else panic("there's one")
  suspect
}

test "naming a source where it counts records blanks just those, in a later batch too" {
  dataset = ages_and([("north", "n/a", 4), ("south", "n/a", 2), ("south", "N/A", 1)])
  suspect = only_suspect(dataset, [real("n/a", "south")])
  expect "{suspect}".contains(`used by "north" (4 of 44), "south" (1 of 43)`)
  expect blanked_in(dataset, suspect, "north") == List.filled(4, Text("north"))

  in_south = suspect.confirm("south")
  expect dataset.clean([in_south]).dataset
    == ages_and([("north", "n/a", 4), ("south", "n/a", 2), ("south", "", 1)])

  later = register(rows_of("south", ["n/a", "N/A"]))
  expect later.clean([in_south]).dataset.rows == [["south", "n/a"], ["south", ""]]
  expect register(rows_of("south", ["n/a"])).clean([in_south]).unmatched == [in_south]
}

test "naming a source where it counts no record overrides the declaration" {
  dataset = ages_and([("north", "n/a", 4), ("south", "n/a", 2)])
  expect blanked_in(dataset, only_suspect(dataset, [real("n/a", "south")]), "south")
    == ["south", "south"]
}

test "that's so for a declaration that names its column too" {
  expect blanked_in(sites(30), outside_care(), "home") == List.filled(20, Text("home"))
}

fn both_in_north() -> Dataset { ages_and([("north", "N/A", 3), ("north", "n/a", 2)]) }

test "sources with no record aren't shown, but are spared, for one spelling or for all" {
  declared = [real("N/A", "west"), real("n/a", "west"), real("n/a", "east")]
  suspect = only_suspect(both_in_north(), declared)
  expect suspect.count == 5 and not "{suspect}".contains("legitimate in")
  expect suspect.confirm().spared == ["west"]
  expect suspect.confirm().spared_spellings == [SparedSpelling { value: "n/a", source: "east" }]

  later = register(["west", "east", "north"].flat_map(site => rows_of(site, ["N/A", "n/a"])))
  expect later.clean([suspect.confirm()]).dataset.rows
    == rows_of("west", ["N/A", "n/a"]) + rows_of("east", ["", "n/a"]) + rows_of("north", ["", ""])
  expect blanked_in(later, suspect, "east") == ["east", "east"]
}

test "a confirmation that both names a source and spares it is unmatched" {
  confirmation = Confirmation { column: "age", value: "N/A", source: "north", spared: ["north"] }
  cleaned = both_in_north().clean([confirmation])
  expect cleaned.dataset == both_in_north() and cleaned.changes.is_empty()
  expect cleaned.unmatched == [confirmation]
}

// A suspect takes in the values that differ from it only in their capitals.

import disguised { Confirmation, Dataset, Legitimate, Spelling, Suspect }
import disguised { find_suspects, find_suspects_by_source }
import ../src/columns { numbers, texts, times }
import ./sites { blanked_in, real, register, rows_of }

// Each entry is a site, a value and a number of records.
fn ages_and(entries: [(Str, Str, Size)]) -> Dataset {
  added = entries.flat_map(((site, value, copies)) => rows_of(site, times(copies, value)))
  register(rows_of("north", numbers(20, 59)) + rows_of("south", numbers(30, 69)) + added)
}

fn not_applicable() -> Dataset {
  ages_and([("north", "N/A", 3), ("south", "n/a", 2), ("south", "N/a", 1)])
}

fn written(suspect: Suspect) -> List<Text> {
  suspect.spellings.map(spelling => "{spelling.value} {spelling.count}")
}

test "three spellings are one suspect" {
  expected = """
    age = "N/A" in 6 records (score 3)
      - is a placeholder word
      - isn't a number, unlike 80 records
      written "N/A" (3), "n/a" (2), "N/a" (1); the evidence is for the first
      used by "north" (3 of 43), "south" (3 of 43)
    """
  expect texts(find_suspects(not_applicable())) == [expected]
  expect texts(find_suspects_by_source(not_applicable()).suspects)
    == [expected + "\n" + `  stands out within "north", "south"`]
}

test "confirming blanks every spelling, and restoring gives each back" {
  suspect = find_suspects_by_source(not_applicable()).suspects[0]
  cleaned = not_applicable().clean([suspect.confirm()])
  expect cleaned.dataset == ages_and([("north", "", 3), ("south", "", 3)])
  expect cleaned.changes.size == 6 and cleaned.dataset.restore(cleaned.changes) == not_applicable()
  expect blanked_in(not_applicable(), suspect, "south") == ["south", "south", "south"]
}

test "a confirmation that's written by hand is for one spelling" {
  expect not_applicable().clean([Confirmation { column: "age", value: "N/A" }]).dataset
    == ages_and([("north", "", 3), ("south", "n/a", 2), ("south", "N/a", 1)])
}

test "a later batch loses just the spellings that the suspect gave" {
  confirmation = find_suspects(not_applicable())[0].confirm(each(none, "south"))
  cleaned = register(rows_of("south", ["n/a", "n/A"])).clean([confirmation])
  expect cleaned.dataset.rows == [["south", ""], ["south", "n/A"]] and cleaned.unmatched.is_empty()
  expect register(rows_of("south", ["n/A"])).clean([confirmation]).unmatched == [confirmation]
}

test "a spelling that isn't a suspect by itself is taken in" {
  expected = """
    age = "ask later" in 7 records (score 2)
      - isn't a number, unlike 80 records
      written "ask later" (5), "Ask later" (2); the evidence is for the first
      used by "north" (5 of 45), "south" (2 of 42)
      stands out within "north"
    """
  dataset = ages_and([("north", "ask later", 5), ("south", "Ask later", 2)])
  expect texts(find_suspects_by_source(dataset).suspects) == [expected]
}

test "spellings don't pool their evidence" {
  dataset = ages_and([("north", "ask later", 4), (each("south", "north"), "Ask later", 4)])
  expect find_suspects(dataset).is_empty() and find_suspects_by_source(dataset).suspects.is_empty()
}

test "a suspect is ranked by the count of all its spellings" {
  found =
    find_suspects(ages_and([("north", "N/A", 2), ("north", "unknown", 3), ("south", "n/a", 2)]))
  expect found.map(suspect => (suspect.value, suspect.count, suspect.score))
    == [("N/A", 4, 3), ("unknown", 3, 3)]

  expected = """
    age = "unknown" in 3 records (score 3)
      - is a placeholder word
      - isn't a number, unlike 80 records
      used by "north" (3 of 45)
    """
  expect "{found[1]}" == expected
    and found[1].spellings == [Spelling { value: "unknown", count: 3 }]
}

test "only the case of A to Z makes a spelling" {
  others: List<(Str, Str, Size)> = [
    ("north", "REFUSé", 1),
    ("north", "REFUSÉ", 1),
    ("north", "refusé ", 1),
  ]
  [suspect] = find_suspects(ages_and(others + [("north", "refusé", 5)])) else panic("there's one")
  expect suspect.count == 6 and written(suspect) == ["refusé 5", "REFUSé 1"]
}

test "a legitimate spelling isn't taken in, and another may lead" {
  without_second = find_suspects(not_applicable(), [real("n/a", each(none, "south"))])
  expect without_second.map(written) == [["N/A 3", "N/a 1"]]
  expect blanked_in(not_applicable(), without_second[0], "south") == ["south"]
  expect without_second[0].legitimate_in.is_empty()

  expect find_suspects(not_applicable(), [real("N/A", each(none, "north"))]).map(written)
    == [["n/a 2", "N/a 1"]]
}

test "a spelling without evidence goes when its leader is legitimate" {
  dataset = ages_and([("north", "ask later", 5), ("south", "Ask later", 2)])
  expect find_suspects(dataset, [real("ask later", each(none, "north"))]).is_empty()
}

test "the leader has the highest score, though another spelling has more records left" {
  dataset = ages_and([("north", "nil", 5), ("south", "nil", 1), ("south", "NIL", 4)])
  expect find_suspects(dataset, [real("nil", "north")]).map(written) == [["nil 1", "NIL 4"]]
}

fn both_in_both() -> Dataset {
  ages_and([("north", "N/A", 4), ("north", "n/a", 1), ("south", "N/A", 3), ("south", "n/a", 2)])
}

test "a source that declares one spelling keeps just that one, in a later batch too" {
  [suspect] = find_suspects(both_in_both(), [real("N/A", "south"), real("n/a", "west")])
    else panic("there's one")
  expect suspect.count == 7 and written(suspect) == ["N/A 4", "n/a 3"]
  expect both_in_both().clean([suspect.confirm()]).dataset
    == ages_and([("north", "", 5), ("south", "N/A", 3), ("south", "", 2)])

  later = register(rows_of("west", ["N/A", "n/a"]))
  expect later.clean([suspect.confirm()]).dataset.rows == [["west", ""], ["west", "n/a"]]
  expect both_in_both().clean([suspect.confirm("south")]).dataset
    == ages_and([("north", "N/A", 4), ("north", "n/a", 1), ("south", "N/A", 3), ("south", "", 2)])
}

// Returns the one suspect of either search, given that "n/a" is real in the south.
fn despite_south(dataset: Dataset) -> Suspect {
  declared = [real("n/a", "south")]
  found = if each(true, false) {
    find_suspects_by_source(dataset, declared).suspects
  } else {
    find_suspects(dataset, declared)
  }

  [suspect] = found else panic("there's one")
  suspect
}

test "naming a source where it counts records blanks just those, in a later batch too" {
  dataset = ages_and([("north", "n/a", 4), ("south", "n/a", 2), ("south", "N/A", 1)])
  suspect = despite_south(dataset)
  expect "{suspect}".contains(`used by "north" (4 of 44), "south" (1 of 43)`)
  expect blanked_in(dataset, suspect, "north") == List.filled(4, Text("north"))

  in_south = suspect.confirm("south")
  expect dataset.clean([in_south]).dataset
    == ages_and([("north", "n/a", 4), ("south", "n/a", 2), ("south", "", 1)])

  later = register(rows_of("south", ["n/a", "N/A"]))
  expect later.clean([in_south]).dataset.rows == [["south", "n/a"], ["south", ""]]
  expect register(rows_of("south", ["n/a"])).clean([in_south]).unmatched == [in_south]
}

test "naming a source where it counts no record overrides the declaration" {
  dataset = ages_and([("north", "n/a", 4), ("south", "n/a", 2)])
  expect blanked_in(dataset, despite_south(dataset), "south") == ["south", "south"]
}

fn last_lines(declared: [Legitimate]) -> List<Text> {
  "{find_suspects(both_in_both(), declared)[0]}".lines()
    .last_items(2)
    .map(line => Text(line.trim()))
}

test "the text doesn't say that the evidence counts another spelling's legitimate records" {
  expect last_lines([real("N/A", "south")]) == [
    `used by "north" (5 of 45), "south" (2 of 45)`,
    `legitimate in "south" (3 of 45), which the evidence still counts`,
  ]

  expect last_lines([real("N/A", "south"), real("n/a", "south")]) == [
    `used by "north" (5 of 45)`,
    `legitimate in "south" (5 of 45), which the evidence still counts where it's written "N/A"`,
  ]
}

// The ages from "west" aren't numbers, so the whole table's column is text.
fn with_west(entries: [(Str, Str, Size)]) -> Dataset {
  years = rows_of("west", numbers(20, 59).map(age => "{age} years"))
  register(ages_and(entries).rows + years)
}

fn asked_later() -> Dataset {
  with_west([("north", "ask later", 5), ("north", "Ask later", 1), ("west", "ASK LATER", 2)])
}

test "a source's own suspect takes in only its spellings, but other sources have it in any" {
  expected = """
    age = "ask later" in 6 records of "north" (score 2)
      - isn't a number, unlike 40 records
      written "ask later" (5), "Ask later" (1); the evidence is for the first
      judged on that source's 46 records alone; other sources have it in 2 records
    """
  found = find_suspects_by_source(asked_later()).suspects
  expect find_suspects(asked_later()).is_empty() and texts(found) == [expected]
  expect blanked_in(asked_later(), found[0]) == List.filled(6, Text("north"))
  expect blanked_in(asked_later(), found[0], "west").is_empty()
}

test "a spelling that's legitimate in the owner isn't its suspect's, nor another source's" {
  declared = [real("Ask later", each(none, "north")), real("ASK LATER", each(none, "west"))]
  [suspect] = find_suspects_by_source(asked_later(), declared).suspects else panic("there's one")
  expect written(suspect) == ["ask later 5"] and suspect.owner?.elsewhere == 2
  expect blanked_in(asked_later(), suspect).size == 5
}

test "two sources' own suspects may each be led by another spelling" {
  dataset = with_west([("north", "ask later", 5), ("south", "Ask later", 6)])
  expect find_suspects_by_source(dataset).suspects.map(one => (one.value, one.owner?.elsewhere))
    == [("Ask later", 5), ("ask later", 6)]
}

test "a suspect stands out where another spelling would have been the source's own" {
  dataset = ages_and([("north", "later", 3), ("south", "LATER", 5), ("west", "later", 3)])
  [suspect] = find_suspects_by_source(dataset).suspects else panic("there's one")
  expect written(suspect) == ["later 6", "LATER 5"] and suspect.stands_out_in == ["south"]
}

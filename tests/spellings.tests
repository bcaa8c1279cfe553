// A suspect takes in the values that differ from it only in their capitals.

import disguised { Legitimate, Spelling, find_suspects, find_suspects_by_source }
import ../src/columns { column, texts, times }
import ./sites { ages_and, asked_later, both_in_both, not_applicable, real, with_west, written }

test "three spellings are one suspect" {
  expected = """
    age = "N/A" in 6 records (score 3)
      - is a placeholder word
      - isn't a number, unlike 80 records
      written "N/A" (3), "n/a" (2), "N/a" (1); the evidence is for the first
      used by "north" (3 of 43), "south" (3 of 43)
    """
  expect texts(find_suspects(not_applicable())) == [expected]
  expect texts(find_suspects_by_source(not_applicable()).suspects)
    == [expected + "\n" + `  stands out within "north", "south"`]
}

test "a spelling that isn't a suspect by itself is taken in" {
  expected = """
    age = "ask later" in 7 records (score 2)
      - isn't a number, unlike 80 records
      written "ask later" (5), "Ask later" (2); the evidence is for the first
      used by "north" (5 of 45), "south" (2 of 42)
      stands out within "north"
    """
  dataset = ages_and([("north", "ask later", 5), ("south", "Ask later", 2)])
  expect texts(find_suspects_by_source(dataset).suspects) == [expected]
}

test "spellings don't pool their evidence" {
  dataset = ages_and([("north", "ask later", 4), (each("south", "north"), "Ask later", 4)])
  expect find_suspects(dataset).is_empty() and find_suspects_by_source(dataset).suspects.is_empty()
}

test "a suspect is ranked by the count of all its spellings" {
  found =
    find_suspects(ages_and([("north", "N/A", 2), ("north", "unknown", 3), ("south", "n/a", 2)]))
  expect found.map(suspect => (suspect.value, suspect.count, suspect.score))
    == [("N/A", 4, 3), ("unknown", 3, 3)]

  expected = """
    age = "unknown" in 3 records (score 3)
      - is a placeholder word
      - isn't a number, unlike 80 records
      used by "north" (3 of 45)
    """
  expect "{found[1]}" == expected
    and found[1].spellings == [Spelling { value: "unknown", count: 3 }]
}

test "only the case of A to Z makes a spelling" {
  others: List<(Str, Str, Size)> = [
    ("north", "REFUSé", 1),
    ("north", "REFUSÉ", 1),
    ("north", "refusé ", 1),
  ]
  [suspect] = find_suspects(ages_and(others + [("north", "refusé", 5)])) else panic("there's one")
  expect suspect.count == 6 and written(suspect) == ["refusé 5", "REFUSé 1"]
}

test "a legitimate spelling isn't taken in, and another may lead" {
  without_second = find_suspects(not_applicable(), [real("n/a", each(none, "south"))])
  expect without_second.map(written) == [["N/A 3", "N/a 1"]]
  expect without_second[0].legitimate_in.is_empty()

  expect find_suspects(not_applicable(), [real("N/A", each(none, "north"))]).map(written)
    == [["n/a 2", "N/a 1"]]
}

test "a real value is taken in as a spelling until it's declared" {
  others = ["US", "GB", "FR", "DE", "IT", "ES", "JP", "CN", "BR", "ZA"]
  countries = column(others.flat_map(code => times(20, code)) + times(100, "na") + times(6, "NA"))
  [both] = find_suspects(countries) else panic("there's one")
  expect (both.value, both.count, both.score) == ("na", 106, 2)
  expect "{both}".contains(`written "na" (100), "NA" (6)`)

  [alone] = find_suspects(countries, [Legitimate { value: "NA" }]) else panic("there's one")
  expect alone.value == "na" and alone.count == 100 and alone.evidence == both.evidence
  expect not "{alone}".contains("written")
}

test "a spelling without evidence goes when its leader is legitimate" {
  dataset = ages_and([("north", "ask later", 5), ("south", "Ask later", 2)])
  expect find_suspects(dataset, [real("ask later", each(none, "north"))]).is_empty()
}

test "the leader has the highest score, though another spelling has more records left" {
  dataset = ages_and([("north", "nil", 5), ("south", "nil", 1), ("south", "NIL", 4)])
  expect find_suspects(dataset, [real("nil", "north")]).map(written) == [["nil 1", "NIL 4"]]
}

fn last_lines(declared: [Legitimate]) -> List<Text> {
  "{find_suspects(both_in_both(), declared)[0]}".lines()
    .last_items(2)
    .map(line => Text(line.trim()))
}

test "the text doesn't say that the evidence counts another spelling's legitimate records" {
  expect last_lines([real("N/A", "south")]) == [
    `used by "north" (5 of 45), "south" (2 of 45)`,
    `legitimate in "south" (3 of 45), which the evidence still counts`,
  ]

  expect last_lines([real("N/A", "south"), real("n/a", "south")]) == [
    `used by "north" (5 of 45)`,
    `legitimate in "south" (5 of 45), which the evidence still counts where it's written "N/A"`,
  ]
}

test "a source's own suspect takes in only its spellings, but other sources have it in any" {
  expected = """
    age = "ask later" in 6 records of "north" (score 2)
      - isn't a number, unlike 40 records
      written "ask later" (5), "Ask later" (1); the evidence is for the first
      judged on that source's 46 records alone; other sources have it in 2 records
    """
  found = find_suspects_by_source(asked_later()).suspects
  expect find_suspects(asked_later()).is_empty() and texts(found) == [expected]
}

test "a spelling that's legitimate in the owner isn't its suspect's, nor another source's" {
  declared = [real("Ask later", each(none, "north")), real("ASK LATER", each(none, "west"))]
  [suspect] = find_suspects_by_source(asked_later(), declared).suspects else panic("there's one")
  expect written(suspect) == ["ask later 5"] and suspect.owner?.elsewhere == 2
  expect asked_later().clean([suspect.confirm()]).changes.size == 5
}

test "two sources' own suspects may each be led by another spelling" {
  dataset = with_west([("north", "ask later", 5), ("south", "Ask later", 6)])
  expect find_suspects_by_source(dataset).suspects.map(one => (one.value, one.owner?.elsewhere))
    == [("Ask later", 5), ("ask later", 6)]
}

test "a suspect stands out where another spelling would have been the source's own" {
  dataset = ages_and([("north", "later", 3), ("south", "LATER", 5), ("west", "later", 3)])
  [suspect] = find_suspects_by_source(dataset).suspects else panic("there's one")
  expect written(suspect) == ["later 6", "LATER 5"] and suspect.stands_out_in == ["south"]
}

// The search by source, on a register where pooling hides one site's habit.

import disguised { Dataset, SourceSize, Suspect, find_suspects, find_suspects_by_source }
import ../src/columns { numbers, texts, times }
import ./sites { adults, children, real, register, rows_of, sites }

const childrens_own = """
  age = "99" in 6 records of "kids" (score 3)
    - is a number that programs use for "missing"
    - is far from the 60 records that lie between 1 and 15
    judged on that source's 66 records alone; other sources have it in 20 records
  """

const evidence_of_thirty = """
  (score 2)
    - is a number that programs use for "missing"
    - spikes above 10 of its neighbors, which have at most 20 records each
  """

fn found_in(rows: [List<Text>]) -> List<Suspect> {
  find_suspects_by_source(register(rows)).suspects
}

test "a habit that pooling hides is found in its own source" {
  expect find_suspects(sites()).is_empty()

  search = find_suspects_by_source(sites())
  expect texts(search.suspects) == [childrens_own] and search.too_small.is_empty()
}

test "only a declaration that covers its source removes an own suspect" {
  expect find_suspects_by_source(sites(), [real("99", "home", "age")])
    == find_suspects_by_source(sites())
  expect find_suspects_by_source(sites(), [real("99", each("kids", none), "age")]).suspects
    .is_empty()
}

test "a suspect of the whole table is listed once, with the sources where it stands out" {
  pooled = `age = "99" in 50 records `
    + evidence_of_thirty
    + "\n"
    + `  used by "kids" (30 of 90), "home" (20 of 500)`
  expect texts(find_suspects(sites(30))) == [pooled]
  expect texts(find_suspects_by_source(sites(30)).suspects)
    == [pooled + "\n" + `  stands out within "kids"`]
}

test "where it stands out comes before where it's legitimate" {
  declared = [real("99", "home", "age"), real("99", "hospice", "age")]
  ending = """
    used by "kids" (30 of 90)
      stands out within "kids"
      legitimate in "home" (20 of 500), which the evidence still counts
    """
  found = find_suspects_by_source(sites(30), declared).suspects
  expect texts(found) == [`age = "99" in 30 records ` + evidence_of_thirty + "\n  " + ending]
  expect found[0].confirm() == find_suspects(sites(30), declared)[0].confirm()
  expect find_suspects_by_source(sites(30), declared + [real("99", "kids", "age")]).suspects
    .is_empty()
}

test "the sources where it stands out are in the order of those that use it" {
  found = found_in(children("c", 30) + children("b", 31) + children("a", 30) + adults())
  expect "{found[0]}".lines().last() == `  stands out within "b", "a", "c"`
}

test "the source's name breaks the last tie" {
  kids = childrens_own.replace("in 20 records", "in 26 records")
  expect texts(found_in(sites().rows + children("camp", 6))) == [kids.replace("kids", "camp"), kids]
}

test "a source needs 30 records to be judged alone" {
  found = found_in(rows_of("kids", numbers(1, 12, 2) + times(6, "99")) + adults())
  expect found.map(suspect => (suspect.value, suspect.score)) == [("99", 3)]

  fewer = rows_of("kids", numbers(1, 12, 2) + times(5, "99")) + adults()
  search = find_suspects_by_source(register(fewer))
  expect search.suspects.is_empty()
  expect search.too_small == [SourceSize { source: "kids", records: 29 }]
}

test "the sources that are too small are listed by name" {
  rows =
    rows_of("b", numbers(20, 22)) + adults() + rows_of("c", ["20"]) + rows_of("", numbers(20, 21))
  expect find_suspects_by_source(register(rows)).too_small
      .map(small => (small.source, small.records))
    == [("", 2), ("b", 3), ("c", 1)]
}

test "a suspect that no other source has says so" {
  dataset = register(
    rows_of("north", numbers(20, 59) + times(5, "ask later"))
      + rows_of("", numbers(20, 59).map(age => "{age} years"))
      + rows_of("west", ["41"])
  )
  expected = """
    age = "ask later" in 5 records of "north" (score 2)
      - isn't a number, unlike 40 records
      judged on that source's 45 records alone; other sources have it in 0 records
    """
  search = find_suspects_by_source(dataset)
  expect find_suspects(dataset).is_empty() and texts(search.suspects) == [expected]
  expect search.too_small == [SourceSize { source: "west", records: 1 }]
}

test "a value that's only common in one source isn't a suspect" {
  expect texts(found_in(sites().rows + rows_of("town", times(500, "50")))) == [childrens_own]
}

test "the search is refused without a source column, or for an unknown column" {
  expect find_suspects_by_source(Dataset.new(["site", "age"], sites().rows)) fails :no_source_column
  expect find_suspects_by_source(Dataset.from_csv("site\n", "site"), [
    real("99", none, "age"),
  ]) fails :unknown_column("age")
}

test "both kinds of suspect are ranked together" {
  invisible = """
    age = "\\u\{200B\}" in 6 records (score 2)
      - isn't a number, unlike 1,846 records
      used by "town" (6 of 1286)
      stands out within "town"
    """
  rows = sites().rows + rows_of("town", times(6, "\u{200b}"))
  expect texts(found_in(rows)) == [childrens_own, invisible]
}

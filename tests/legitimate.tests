// A value can be legitimate in one source, and a disguise in the others.

import disguised { Dataset, DatasetError, Legitimate, find_suspects }
import ../src/columns { texts }
import ./sites { real, sites }

test "a source where the value is legitimate is left out of the count, but not the evidence" {
  expected = """
    age = "99" in 30 records (score 2)
      - is a number that programs use for "missing"
      - spikes above 10 of its neighbors, which have at most 20 records each
      used by "kids" (30 of 90)
      legitimate in "home" (20 of 500), which the evidence still counts
    """
  home = real("99", "home", each(none, "age"))
  declared = [home, real("99", "hospice", "age"), real("99", "town", "age")]
  expect texts(find_suspects(sites(30), declared)) == [expected]
}

test "a suspect with no record left isn't listed" {
  declared = ["home", "hospice", "kids"].map(site => real("99", site, "age"))
  expect find_suspects(sites(30), declared).is_empty()
}

test "a declaration for another column or value leaves the source in" {
  other = real("98", "home", "age")
  elsewhere = real("99", "home", "site")
  expect find_suspects(sites(30), [other, elsewhere]) == find_suspects(sites(30))
}

test "a suspect is ranked by the count that's left" {
  dataset = Dataset.from_csv("site,x\na,asdf\na,asdf\nb,asdf\nb,null\nb,null\n", "site")
  expect find_suspects(dataset).map(suspect => suspect.value) == ["asdf", "null"]
  expect find_suspects(dataset, [Legitimate { value: "asdf", source: "a" }])
      .map(suspect => suspect.value)
    == ["null", "asdf"]
}

test "the sources that were left out are shown heaviest first, and then by name" {
  dataset = Dataset.from_csv("site,x\nc,asdf\nb,asdf\nd,asdf\nd,asdf\n,asdf\na,asdf\nb,\n", "site")
  declared = ["b", "c", "d", ""].map(source => Legitimate { value: "asdf", source })
  expect "{find_suspects(dataset, declared)[0]}".lines().last()
    == `  legitimate in "d" (2 of 2), "" (1 of 1), "b" (1 of 2), "c" (1 of 1), `
      + "which the evidence still counts"
}

test "naming a source is refused when there's no source column" {
  unsourced = Dataset.new(["site", "age"], sites().rows)
  expect find_suspects(unsourced, [real("99", "home", "age")]) fails :no_source_column
  expect "{DatasetError.no_source_column}" == "the dataset has no source column"
}

fn contacts() -> Dataset {
  text = """
    office,surname,phone
    north,Null,999-999-9999
    south,Okafor,999-999-9999
    south,asdf,999-999-9999
    south,Null,212-555-0187
    unknown,,null
    """
  Dataset.from_csv(text, "office")
}

fn labels(found: [Suspect]) -> List<Text> {
  found.map(suspect => "{suspect.column}={suspect.value}")
}

test "suspects are ranked, and blanks and the source column are left out" {
  expect labels(find_suspects(contacts()))
    == ["phone=999-999-9999", "surname=Null", "phone=null", "surname=asdf"]
}

test "a suspect shows its evidence and the sources that use it" {
  expected = """
    phone = "999-999-9999" in 3 records (score 2)
      - repeats the same keys
      used by "south" (2 of 3), "north" (1 of 1)
    """
  expect "{find_suspects(contacts())[0]}" == expected
}

test "a value can be legitimate in one column or in all" {
  legitimate = [
    Legitimate { value: "Null", column: "surname" },
    Legitimate { value: "asdf", column: "phone" },
    Legitimate { value: "999-999-9999" },
  ]

  expect labels(find_suspects(contacts(), legitimate)) == ["phone=null", "surname=asdf"]
}

test "a declaration for a column that doesn't exist is refused" {
  expect find_suspects(contacts(), [
    Legitimate { value: "Null", column: "name" },
  ]) fails :unknown_column("name")
}

test "a suspect can be confirmed for one source or for all" {
  phone = find_suspects(contacts())[0]
  expect contacts().clean([phone.confirm("south")]).changes.map(change => change.row) == [1, 2]
  expect contacts().clean([phone.confirm()]).changes.size == phone.count
}

test "an empty dataset has no suspects" {
  expect find_suspects(Dataset.from_csv(each("", "a,b\n", "a,b\n,\n"))).is_empty()
}

test "a cell of spaces is a suspect in any kind of column, and an empty one never is" {
  rows = ["Ann,31,1980-04-03", "Bo,32,1980-04-04", "Cy,33,1980-04-05", "Di,34,1980-04-06", " , , "]
  dataset = Dataset.from_csv("name,age,born\n{rows.join("\n")}\n{",,\n".repeat(50)}")
  expect labels(find_suspects(dataset)) == ["age= ", "born= ", "name= "]
}

test "a source with no name can be confirmed by itself" {
  dataset = Dataset.from_csv("office,name\n,asdf\nnorth,asdf\n", "office")
  suspect = find_suspects(dataset)[0]
  expect suspect.sources.map(use => use.source) == ["", "north"]
  expect dataset.clean([suspect.confirm("")]).dataset.rows == [["", ""], ["north", "asdf"]]
}

test "each refusal says what's wrong" {
  expect "{DatasetError.duplicate_column("a")}" == `two columns are named "a"`
  expect "{DatasetError.unknown_column("a")}" == `no column is named "a"`
  expect "{DatasetError.wrong_cell_count(2)}" == "row 2 doesn't have one cell for each column"
  expect "{CleanError.unknown_column("a")}" == `no column is named "a"`
  expect "{CleanError.is_source_column("a")}" == `"a" is the source column, which can't be blanked`
  expect "{CleanError.no_source_column}"
    == "a confirmation names a source, but the dataset has no source column"

  change = Change { row: 2, column: "a", value: "0", source: "", record: Frozen.of(Map()) }
  expect "{Conflict { change }}" == `row 2, column "a" is no longer the cell that was blanked`
}

test "CSV is read with its header, and its cells are left as they are" {
  dataset = Dataset.from_csv("clinic;name\nnorth; Ann \nsouth;\n", "clinic", ';')
  expect dataset.columns == ["clinic", "name"]
  expect dataset.rows == [["north", " Ann "], ["south", ""]]
  expect dataset.source_of(dataset.rows[1]) == "south"
}

test "without a source column, every record has the same unnamed source" {
  dataset = Dataset.from_csv("name\nAnn\n")
  expect dataset.source_of(dataset.rows[0]) == ""
}

test "a table that would be ambiguous is refused" {
  expect Dataset.new(["a", "a"], []) fails :duplicate_column("a")
  expect Dataset.new(["a"], [], source_column: "b") fails :unknown_column("b")
  expect Dataset.new(["a"], [["1"], ["2", "3"]]) fails :wrong_cell_count(1)
  expect Dataset.from_csv("a\n1,2\n") fails csv.ParseError { line: 2, kind: :wrong_cell_count }
}

test "any cells come back from CSV" (pairs: List<(Text, Text)>) {
  dataset = Dataset.new(["a", "b"], pairs.map(((a, b)) => [a, b]))
  expect Dataset.from_csv(dataset.to_csv()) == dataset
}

test "a record whose only cell is blank isn't lost as an empty line" {
  dataset = Dataset.new(["a"], [[""], ["1"], [""]])
  expect Dataset.from_csv(dataset.to_csv()) == dataset
}

test "an empty file is an empty dataset" {
  dataset = Dataset.from_csv("")
  expect dataset.columns.is_empty() and dataset.rows.is_empty()
  expect Dataset.from_csv(dataset.to_csv()) == dataset
}

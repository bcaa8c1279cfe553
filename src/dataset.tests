test "CSV is read with its header, and its cells are left as they are" {
  dataset = Dataset.from_csv("clinic;name\nnorth; Ann \nsouth;\n", "clinic", ';')
  expect dataset.columns == ["clinic", "name"]
  expect dataset.rows == [["north", " Ann "], ["south", ""]]
  expect dataset.source_of(dataset.rows[1]) == "south"
}

test "without a source column, every record has the same unnamed source" {
  dataset = Dataset.from_csv("name\nAnn\n")
  expect dataset.source_of(dataset.rows[0]) == ""
}

test "a table that would be ambiguous is refused" {
  expect Dataset.new(["a", "a"], []) fails :duplicate_column("a")
  expect Dataset.new(["a"], [], source_column: "b") fails :unknown_column("b")
  expect Dataset.new(["a"], [["1"], ["2", "3"]]) fails :wrong_cell_count(1)
  expect Dataset.from_csv("a\n1,2\n") fails csv.ParseError { line: 2, kind: :wrong_cell_count }
}

test "any cells come back from CSV" (pairs: List<(Text, Text)>) {
  dataset = Dataset.new(["a", "b"], pairs.map(((a, b)) => [a, b]))
  expect Dataset.from_csv(dataset.to_csv()) == dataset
}

test "a record whose only cell is blank isn't lost as an empty line" {
  dataset = Dataset.new(["a"], [[""], ["1"], [""]])
  expect Dataset.from_csv(dataset.to_csv()) == dataset
}

test "an empty line in a single column is a blank record, which a cleaned copy keeps" {
  dataset = Dataset.from_csv("phone\n614-207-4410\n\n999-999-9999\n")
  cleaned = dataset.clean([Confirmation { column: "phone", value: "999-999-9999" }])
  expect cleaned.changes.map(change => change.row) == [2]
  expect Dataset.from_csv(cleaned.dataset.to_csv()).rows == [["614-207-4410"], [""], [""]]
}

test "every line below a single column's header is a record, and none above it is" {
  end = each("\n", "\r\n")
  (header, name) = each(("a", "a"), (`"a"`, "a"), (`""`, ""))
  dataset = Dataset.from_csv("{each("", "\u{feff}")}{each("", end)}{header}{end}{end}1{end}{end}")
  expect dataset.columns == [name] and dataset.rows == [[""], ["1"], [""]]
}

test "an empty line among several columns isn't a record" {
  expect Dataset.from_csv("a,b\n1,2\n\n,\n\n").rows == [["1", "2"], ["", ""]]
}

test "any header comes back from CSV, with any separator" (name: Text, cells: List<Text>) {
  columns: List<Text> = [name, "{name}2"]
  width = each(1, 2)
  dataset = Dataset.new(copy columns[..width], cells.map(cell => List.filled(width, cell)))
  separator: csv.Separator = each(',', ';', '\t')
  expect Dataset.from_csv(dataset.to_csv(separator), separator: separator) == dataset
}

test "a byte-order mark that's part of a name or a cell comes back from CSV" {
  dataset = Dataset.new(["\u{feff}a"], [["\u{feff}"], ["\u{feff}1"]])
  expect Dataset.from_csv(dataset.to_csv()) == dataset
}

test "a formula is written as it is" {
  expect Dataset.from_csv("a,b\r\n\"=1+1\",-1\r\n").to_csv() == "a,b\n=1+1,-1\n"
}

test "an empty file is an empty dataset" {
  dataset = Dataset.from_csv("")
  expect dataset.columns.is_empty() and dataset.rows.is_empty()
  expect Dataset.from_csv(dataset.to_csv()) == dataset
}

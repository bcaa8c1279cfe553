// The records to examine, as a table of text.

part cleaning, cleaning_rules

import csv

// A table of records. A cell is blank if it's empty. One column may say which source each record
// came from, and that column is never examined or blanked.
pub type Dataset {
  pub readonly columns: List<Text>,
  pub readonly rows: List<List<Text>>,
  pub readonly source_column: Size?,
}
  claim every row in @rows { row.size == @columns.size }
  claim every i, a in @columns {
    every j, b in @columns { a != b or i == j }
  }
  claim if @source_column is some(column) { column < @columns.size }

pub Dataset is Equal

// Rows are counted from 0, and the header isn't one of them.
pub type DatasetError =
  | duplicate_column(Text)
  | unknown_column(Text)
  | wrong_cell_count(row: Size)
  | no_source_column

pub DatasetError is Shown {
  fn text(self) -> Text {
    match self {
      :duplicate_column(name) => "two columns are named \"{name}\""
      :unknown_column(name) => "no column is named \"{name}\""
      :wrong_cell_count(row) => "row {row} doesn't have one cell for each column"
      :no_source_column => "the dataset has no source column"
    }
  }
}

pub fn Dataset.new(
  take columns: List<Text>,
  take rows: List<List<Text>>,
  source_column: Str? = none,
) -> Dataset fails DatasetError {
  // Every table that's unambiguous is accepted, and is kept as it was given.
  claim succeeds
    == ((old columns).all_distinct(name => name)
      and (every row in old rows { row.size == (old columns).size })
      and (if source_column is some(name) {
        any column in old columns { column == name }
      } else {
        true
      }))

  claim if succeeds { result.columns == old columns and result.rows == old rows }
  claim if succeeds { (result.source_column is none) == (source_column is none) }
  claim if succeeds and result.source_column is some(at) { source_column == result.columns[at] }

  var seen = Set<Text>()
  for at, name in columns {
    invariant every earlier in columns[..at] { seen.has(earlier) }
    invariant every earlier in seen { columns[..at].has(earlier) }
    invariant every i in 0..at {
      every j in 0..i { columns[i] != columns[j] }
    }

    if seen.has(name) { fail :duplicate_column(name) }
    seen.add(name)
  }

  if rows.find_where(row => row.size != columns.size) is some(row) { fail :wrong_cell_count(row) }
  source: Size? = if source_column is some(name) {
    column_named(name, columns) else fail :unknown_column(name)
  } else {
    none
  }

  Dataset { columns, rows, source_column: source }
}

// Reads CSV whose first row names the columns. Cells are kept as they are, spaces included. If
// there's only one column, an empty line below the header is a record whose cell is blank.
pub fn Dataset.from_csv(
  text: Str,
  source_column: Str? = none,
  separator: csv.Separator = ',',
) -> Dataset fails DatasetError | csv.ParseError {
  var reader = csv.named_reader(text, separator)
  var rows = reader.read_all()

  // That reader has checked every line, but has skipped the empty ones.
  if reader.names.size == 1 { rows = rows_with_empty_lines(text, separator) }
  Dataset.new(reader.names, rows, source_column)
}

const line_breaks = ascii_set("\r\n")

// Returns a row for every line below the header.
fn rows_with_empty_lines(text: Str, separator: csv.Separator) -> List<List<Text>> {
  body = text.trim_prefix("\u{feff}")
  var reader = csv.reader_with_blank_lines(body[body.skip(0, line_breaks)..], separator)
  _ = reader.next()
  reader.read_all()
}

// Writes CSV that `from_csv` reads back with the same cells. A cell that looks like a formula isn't
// escaped, since that would change a value that nobody confirmed.
pub fn Dataset.to_csv(self, separator: csv.Separator = ',') -> Text {
  var writer = csv.Writer.for_programs(separator, line_ending: :lf)
  writer.write_row(@columns)
  for row in @rows { writer.write_row(row) }
  writer.take_text()
}

// Returns the source of one of this dataset's rows, which is "" if there's no source column.
internal fn Dataset.source_of(self, row: [Text]) -> Str {
  require row.size == @columns.size

  if @source_column is some(column) { row[column] } else { "" }
}

// The same for claims, which don't share the code's definition.
internal spec fn Dataset.source_in(self, row: [Text]) -> Text {
  if @source_column is some(column) and column < row.size { row[column] } else { "" }
}

// The table as it would be with just one source's records.
internal spec fn Dataset.only(self, source: Text) -> Dataset {
  rows = @rows.filter(row => @source_in(row) == source)
  Dataset { columns: @columns, rows, source_column: @source_column }
}

// The cells of the column with this name, from the first record to the last.
internal spec fn Dataset.cells_in(self, name: Text) -> [Text] {
  column = @columns.find_where(other => other == name) else return []
  @rows.map(row => row.get(column) else "")
}

internal fn column_named(name: Str, columns: [Text]) -> Size? {
  columns.find_where(column => column == name)
}

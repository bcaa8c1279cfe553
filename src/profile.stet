// Counts the values in one column.

import ./dataset { Dataset }

// A value's id is its position in `counts`. Blank cells have no id, and `filled` counts the rest.
internal type Profile {
  pub readonly name: Text,
  pub readonly counts: Map<Text, Size>,
  pub readonly row_ids: List<Size?>,
  pub readonly filled: Size,
  pub readonly cells: ProofOnly<List<Text>>,
}
  claim are_ids_of(@cells, @row_ids, @counts)
  claim are_counts_of(@cells, @counts)
  claim @counts.keys() == values_in(@cells)
  claim @filled == @row_ids.count(id => id is not none)

internal fn profile_of(dataset: Dataset, column: Size) -> Profile {
  require column < dataset.columns.size

  claim result.name == dataset.columns[column] and result.is_from(dataset)

  spec cells = dataset.cells_in(dataset.columns[column])
  profile_from(dataset.columns[column], dataset.rows, row => row[column], proof_only(cells))
}

// Returns the profile that these rows would have by themselves.
internal fn Profile.within(self, rows: [Size]) -> Profile {
  proved require every row in rows { row < @cells.size }

  claim result.name == @name and result.cells == rows.map(row => @cells[row])

  spec cells = rows.map(row => @cells[row])

  // Fetching them all first lets the waits for memory overlap.
  outer_ids = rows.map(row => @row_ids[row])
  profile_from(
    @name,
    outer_ids,
    outer => if outer is some(id) { @value(id) } else { "" },
    proof_only(cells),
    reserved_values: min(rows.size, @counts.size),
  )
}

// Counts the cells that `cell_of` gives for these rows.
fn profile_from<Row>(
  name: Str,
  rows: [Row],
  cell_of: pure fn(Row) -> Str,
  cells: ProofOnly<List<Text>>,
  reserved_values: Size = 0,
) -> Profile {
  proved require cells.size == rows.size and every at, row in rows { cell_of(row) == cells[at] }

  claim result.name == name and result.cells == cells

  var counts = Map<Text, Size>(), row_ids = List<Size?>()
  counts.reserve(reserved_values)
  row_ids.reserve(rows.size)
  for done, row in rows {
    invariant are_ids_of(cells[..done], row_ids, counts)
    invariant are_counts_of(cells[..done], counts)
    invariant counts.keys() == values_in(cells[..done])

    cell = cell_of(row)
    if cell.is_empty() {
      row_ids.push(none)
      continue
    }

    id = counts.position_or_insert(cell, 0)
    counts.value_at(id) += 1
    row_ids.push(id)
  }

  filled = row_ids.count(id => id is not none)
  Profile { name, counts, row_ids, filled, cells }
}

internal fn Profile.value(self, id: Size) -> Str {
  require id < @counts.size

  @counts.key_at(id)
}

internal fn Profile.count(self, id: Size) -> Size {
  require id < @counts.size

  claim result == @cells.count_of(@counts.keys()[id]) and result > 0

  @counts.value_at(id)
}

// Returns how many records hold a value that passes the test, which is tried once for each value.
internal fn Profile.records_where(self, test: pure fn(Str) -> Bool) -> Size {
  claim result == @cells.count(cell => is_value(cell) and test(cell))

  passes = @counts.map((value, _) => test(value))
  var records: Size = 0
  for row, cell in @row_ids {
    invariant records == @cells[..row].count(cell => is_value(cell) and test(cell))

    if cell is some(id) and passes[id] { records += 1 }
  }

  records
}

internal fn Profile.any_value(self, test: pure fn(Str) -> Bool) -> Bool {
  claim result == @cells.any(cell => is_value(cell) and test(cell))

  @counts.any((value, _) => test(value))
}

internal spec fn Profile.is_from(self, dataset: Dataset) -> Bool {
  @cells == dataset.cells_in(@name) and @cells.size == dataset.rows.size
}

// The different values in these cells, in the order that they first appear.
internal spec fn values_in(cells: [Text]) -> [Text] {
  claim every value in result { value != "" and cells.has(value) }
  claim every cell in cells { cell == "" or result.has(cell) }
  claim result.all_distinct(value => value)

  last = cells.last() else return []
  earlier = values_in(cells[..cells.size - 1])
  if last == "" or earlier.has(last) { earlier } else { earlier + [last] }
}

spec fn are_ids_of(cells: [Text], ids: [Size?], counts: Map<Text, Size>) -> Bool {
  ids.size == cells.size and every row, cell in ids {
    if cell is some(id) {
      id < counts.size and counts.keys()[id] == cells[row]
    } else {
      cells[row] == ""
    }
  }
}

spec fn are_counts_of(cells: [Text], counts: Map<Text, Size>) -> Bool {
  every value, count in counts { value != "" and count > 0 and count == cells.count_of(value) }
}

// A cell that isn't blank. Real text always fits, but a proof's may not, and code can't be given
// that.
internal spec fn is_value(cell: Text) -> Bool { 0 < cell.size <= Size.max_items() }

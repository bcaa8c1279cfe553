// Blanks the values that the user confirmed, and lists each cell that changed, and puts them back.

part of dataset

import json { Json }

// The user's word that a value in a column stands for "missing". With a source, it only applies to
// the records from that source. It never applies to those from the sources that it spares.
pub data Confirmation {
  column: Text,
  value: Text,
  source: Text? = none,
  spared: List<Text> = [],

  // It's for these as well as `value`, and for no spelling that isn't listed.
  other_spellings: List<Text> = [],
  spared_spellings: List<SparedSpelling> = [],
}

// One spelling that's left alone in one source, where the others may be blanked.
pub data SparedSpelling { value: Text, source: Text }

fn Confirmation.values(self) -> List<Text> { [@value] + @other_spellings }

// Returns the sources in which this spelling is left alone.
fn Confirmation.spared_for(self, value: Str) -> Set<Text> {
  claim every source: Text { result.has(source) == @spares(value, source) }

  sources = @spared_spellings.filter(spared => spared.value == value).map(spared => spared.source)
  Set.of(@spared + sources)
}

// A record's filled cells, by the names of their columns. The changes in one row share it.
pub type Record = Frozen<Map<Text, Text>>

// A cell that was blanked, the value that it held, and its record as the cleaning left it. Rows are
// counted from 0.
pub data Change { row: Size, column: Text, value: Text, source: Text, record: Record }

pub Change is Json

// The unmatched confirmations matched no filled cell, perhaps because they're misspelled. Each is
// listed once, in the order given.
pub data Cleaned { dataset: Dataset, changes: List<Change>, unmatched: List<Confirmation> }

pub type CleanError = unknown_column(Text) | is_source_column(Text) | no_source_column

pub CleanError is Shown {
  fn text(self) -> Text {
    match self {
      :unknown_column(name) => "no column is named \"{name}\""
      :is_source_column(name) => "\"{name}\" is the source column, which can't be blanked"
      :no_source_column => "a confirmation names a source, but the dataset has no source column"
    }
  }
}

// A change that can't be undone, because its cell is gone, has been given another value, or is in
// a record that's from another source or disagrees with the change's. So is one with no value,
// which `clean` never lists.
pub data Conflict { change: Change }

pub Conflict is Shown {
  fn text(self) -> Text {
    "row {@change.row}, column \"{@change.column}\" is no longer the cell that was blanked"
  }
}

// Returns a copy in which the confirmed values are blank, with the changes in reading order. A
// confirmation may match no cell, so that one list can be used on each new batch of records.
pub fn Dataset.clean(self, confirmations: [Confirmation]) -> Cleaned fails CleanError {
  claim succeeds == every confirmation in confirmations { @can_apply(confirmation) }
  claim if succeeds { result.dataset.has_layout_of(self) }

  // A cell is blanked if it's confirmed, and is otherwise left as it was.
  claim if succeeds {
    every row, cells in @rows {
      every at, value in cells {
        result.dataset.rows[row][at]
          == if @is_confirmed(confirmations, row, at) { "" } else { value }
      }
    }
  }

  // The list has every cell that changed, and nothing else.
  claim if succeeds { @lists_confirmed(result.changes, confirmations) }

  // Each change has its record as it is in the copy.
  claim if succeeds {
    every change in result.changes { result.dataset.has_record(change.row, change.record) }
  }

  // It's in reading order, and has no cell twice.
  claim if succeeds { @is_in_reading_order(result.changes) }
  claim if succeeds {
    result.changes.all_distinct(change => (change.row, change.column))
  }

  // Every confirmation either matches a filled cell or is listed as unmatched, and never both.
  claim if succeeds {
    every confirmation in confirmations {
      result.unmatched.has(confirmation) != @has_match(confirmation)
    }
  }

  claim if succeeds { is_in_given_order(result.unmatched, confirmations) }

  for confirmation in confirmations {
    if @refusal(confirmation) is some(reason) { fail reason }
  }

  dataset = @blanked(confirmations)
  changes = @changes_to(dataset)
  Cleaned { dataset, unmatched: unmatched_by(changes, confirmations), changes }
}

// Returns a copy with these changes undone. They may be any of those that `clean` listed, in any
// order. A change finds its record by position, and is refused if the record that's there now
// disagrees with the one that the cleaning left.
pub fn Dataset.restore(self, changes: [Change]) -> Dataset fails Conflict {
  claim if succeeds { result.has_layout_of(self) }
  claim if succeeds {
    every change in changes { result.holds(change) }
  }

  // No change is put into another source's record.
  claim if succeeds {
    every change in changes {
      change.row < @rows.size and change.source == @source_in(@rows[change.row])
    }
  }

  claim if succeeds {
    every row, cells in @rows { result.source_in(result.rows[row]) == @source_in(cells) }
  }

  // No change is put into a record that disagrees with its own.
  claim if succeeds {
    every change in changes { @agrees_with(change.row, change.record) }
  }

  // Only a blank cell that's in the list is filled in.
  claim if succeeds {
    every row, cells in @rows {
      every at, value in cells {
        result.rows[row][at] == value or (value == "" and @is_listed(changes, row, at))
      }
    }
  }

  claim if (every change in changes { @has_room_for(change) }) and agree(changes) { succeeds }

  var rows = @rows
  for done, change in changes {
    invariant every earlier in changes[..done] {
      earlier.value != "" and earlier.row < rows.size and any at, name in @columns {
        name == earlier.column and rows[earlier.row][at] == earlier.value
      }
    }

    invariant every row, cells in @rows {
      every at, value in cells {
        rows[row][at] == value or (value == "" and @is_listed(changes[..done], row, at))
      }
    }

    column = column_named(change.column, @columns) else fail Conflict { change }
    if change.value.is_empty() or change.row >= rows.size or @source_column == column {
      fail Conflict { change }
    }

    if @source_of(@rows[change.row]) != change.source { fail Conflict { change } }
    if @disagrees(rows[change.row], change.record) { fail Conflict { change } }

    cell = rows[change.row][column]
    if not cell.is_empty() and cell != change.value { fail Conflict { change } }
    rows[change.row][column] = change.value
  }

  Dataset { columns: @columns, rows, source_column: @source_column }
}

fn Dataset.refusal(self, confirmation: Confirmation) -> CleanError? {
  column =
    column_named(confirmation.column, @columns) else return :unknown_column(confirmation.column)
  if @source_column == column { return :is_source_column(confirmation.column) }
  names_a_source = confirmation.source is not none
    or not confirmation.spared.is_empty()
    or not confirmation.spared_spellings.is_empty()
  if names_a_source and @source_column is none { return :no_source_column }
  none
}

// Confirmations, arranged so that a cell takes two lookups however many sources they name. Each key
// starts with a column and a value.
data Confirmed {
  in_one: Set<(Text, Text, Text)> = Set(),
  in_all_but: Map<(Text, Text), Set<Text>> = Map(),
}

fn Confirmed.of(confirmations: [Confirmation]) -> Confirmed {
  claim result.is_of(confirmations)

  var confirmed = Confirmed {}
  for confirmation in confirmations { confirmed.add(confirmation) }

  confirmed
}

fn Confirmed.add(edit self, confirmation: Confirmation) {
  claim every column: Text, value: Text, source: Text {
    @covers(column, value, source)
      == ((old self).covers(column, value, source) or confirmation.covers(column, value, source))
  }

  spellings = confirmation.values()
  for done, spelling in spellings {
    invariant every column: Text, value: Text, source: Text {
      @covers(column, value, source)
        == ((old self).covers(column, value, source)
          or (spellings[..done].has(value) and confirmation.covers(column, value, source)))
    }

    @add_spelling(confirmation, spelling)
  }
}

fn Confirmed.add_spelling(edit self, confirmation: Confirmation, spelling: Str) {
  claim every column: Text, value: Text, source: Text {
    @covers(column, value, source)
      == ((old self).covers(column, value, source)
        or (column == confirmation.column
          and value == spelling
          and confirmation.applies_to(value, source)))
  }

  key = (confirmation.column, Text(spelling))
  spared = confirmation.spared_for(spelling)
  if confirmation.source is some(source) {
    if not spared.has(source) { @in_one.add((key.0, key.1, source)) }
  } else if edit @in_all_but.get(key) is some(spared_by_all) {
    spared_by_all.retain(source => spared.has(source))
  } else {
    @in_all_but[key] = spared
  }
}

fn Confirmed.has(self, column: Str, value: Str, source: Str) -> Bool {
  claim result == @covers(column, value, source)

  (@in_all_but.get((column, value)) is some(spared) and not spared.has(source))
    or @in_one.has((column, value, source))
}

fn Dataset.blanked(self, confirmations: [Confirmation]) -> Dataset {
  claim result.has_layout_of(self)
  claim every row, cells in @rows {
    every at, value in cells {
      result.rows[row][at] == if @is_confirmed(confirmations, row, at) { "" } else { value }
    }
  }

  confirmed = Confirmed.of(confirmations)

  // Most cells are ruled out by their value alone, which saves building a key for them.
  values = Set.of(confirmations.flat_map(confirmation => confirmation.values()))
  var rows = @rows
  for row, cells in @rows {
    source = @source_of(cells)
    for at, value in cells {
      invariant every r, original in @rows {
        every c, cell in original {
          rows[r][c]
            == if (r < row or (r == row and c < at)) and @is_confirmed(confirmations, r, c) {
              ""
            } else {
              cell
            }
        }
      }

      if values.has(value) and confirmed.has(@columns[at], value, source) { rows[row][at] = "" }
    }
  }

  Dataset { columns: @columns, rows, source_column: @source_column }
}

// Lists the cells that differ in the cleaned copy.
fn Dataset.changes_to(self, cleaned: Dataset) -> List<Change> {
  proved require cleaned.has_layout_of(self)

  claim every change in result { @is_change_to(cleaned, change) }
  claim every row, cells in @rows {
    every at, value in cells {
      cleaned.rows[row][at] == value or @is_listed(result, row, at)
    }
  }

  claim @is_in_reading_order(result)

  var changes = List<Change>()
  for row, cells in @rows {
    if cleaned.rows[row] == cells { continue }
    record = cleaned.record_at(row)
    source = @source_of(cells)
    for at, value in cells {
      // Every changed cell is listed: in the earlier rows, and in this one so far.
      invariant every r in 0..row {
        every c, cell in @rows[r] { cleaned.rows[r][c] == cell or @is_listed(changes, r, c) }
      }

      invariant every c in 0..at {
        cleaned.rows[row][c] == cells[c] or @is_listed(changes, row, c)
      }

      invariant every change in changes {
        change.row < row or (change.row == row and @column_position(change.column) < at)
      }

      if cleaned.rows[row][at] == value { continue }
      changes.push(Change { row, column: @columns[at], value, source, record })
    }
  }

  changes
}

fn unmatched_by(changes: [Change], confirmations: [Confirmation]) -> List<Confirmation> {
  claim every confirmation in confirmations {
    result.has(confirmation) != any change in changes { asks_for(confirmation, change) }
  }

  claim is_in_given_order(result, confirmations)

  var changed = Map<(Text, Text), Set<Text>>()
  for done, change in changes {
    invariant are_sources_of(changed, changes[..done])

    changed.get_or_insert((change.column, change.value), Set()).add(change.source)
  }

  var unmatched = Set<Confirmation>()
  for done, confirmation in confirmations {
    invariant every earlier in confirmations[..done] {
      unmatched.has(earlier) != any change in changes { asks_for(earlier, change) }
    }

    invariant every listed in unmatched { confirmations[..done].has(listed) }
    invariant is_in_given_order(unmatched.keys(), confirmations)

    if not is_matched(confirmation, changed, proof_only(changes)) { unmatched.add(confirmation) }
  }

  unmatched.keys()
}

// `changed` has the sources in which each column's values were blanked.
fn is_matched(
  confirmation: Confirmation,
  changed: Map<(Text, Text), Set<Text>>,
  changes: ProofOnly<List<Change>>,
) -> Bool {
  proved require are_sources_of(changed, changes)

  claim result == any change in changes { asks_for(confirmation, change) }

  prove every change in changes {
    changed.get((change.column, change.value)) is some(sources) and sources.has(change.source)
  }

  confirmation.values().any(value => {
    sources = changed.get((confirmation.column, value)) else return false
    spared = confirmation.spared_for(value)
    if confirmation.source is some(source) { return sources.has(source) and not spared.has(source) }
    not spared.has_all(sources)
  })
}

fn Dataset.record_at(self, row: Size) -> Record {
  require row < @rows.size

  claim @has_record(row, result)

  var filled = Map<Text, Text>()
  for at, cell in @rows[row] {
    if not cell.is_empty() { filled[@columns[at]] = cell }
  }

  Frozen.of(filled)
}

// Whether some column is filled in both, with different text.
fn Dataset.disagrees(self, cells: [Text], record: Record) -> Bool {
  require cells.size == @columns.size

  for at, cell in cells {
    kept = record.get(@columns[at]) else continue
    if not cell.is_empty() and not kept.is_empty() and kept != cell { return true }
  }

  false
}

// Blanks the values that the user confirmed, and lists each cell that changed, and puts them back.

part of dataset

import json { Json }

// The user's word that a value in a column stands for "missing". With a source, it only applies to
// the records from that source.
pub data Confirmation { column: Text, value: Text, source: Text? = none }

// A cell that was blanked, and the value that it held. Rows are counted from 0.
pub data Change { row: Size, column: Text, value: Text, source: Text }

pub Change is Json

pub data Cleaned { dataset: Dataset, changes: List<Change> }

pub type CleanError = unknown_column(Text) | is_source_column(Text) | no_source_column

pub CleanError is Shown {
  fn text(self) -> Text {
    match self {
      :unknown_column(name) => "no column is named \"{name}\""
      :is_source_column(name) => "\"{name}\" is the source column, which can't be blanked"
      :no_source_column => "a confirmation names a source, but the dataset has no source column"
    }
  }
}

// A change that can't be undone, because its cell is gone, is in a record from another source, or
// has been given another value. So is one with no value, which `clean` never lists.
pub data Conflict { change: Change }

pub Conflict is Shown {
  fn text(self) -> Text {
    "row {@change.row}, column \"{@change.column}\" is no longer the cell that was blanked"
  }
}

// Returns a copy in which the confirmed values are blank, with the changes in reading order. A
// confirmation may match no cell, so that one list can be used on each new batch of records.
pub fn Dataset.clean(self, confirmations: [Confirmation]) -> Cleaned fails CleanError {
  claim succeeds == every confirmation in confirmations { @can_apply(confirmation) }
  claim if succeeds { result.dataset.has_layout_of(self) }

  // A cell is blanked if it's confirmed, and is otherwise left as it was.
  claim if succeeds {
    every row, cells in @rows {
      every at, value in cells {
        result.dataset.rows[row][at]
          == if @is_confirmed(confirmations, row, at) { "" } else { value }
      }
    }
  }

  // The list has every cell that changed, and nothing else.
  claim if succeeds { @lists_confirmed(result.changes, confirmations) }

  // It's in reading order, and has no cell twice.
  claim if succeeds { @is_in_reading_order(result.changes) }
  claim if succeeds {
    result.changes.all_distinct(change => (change.row, change.column))
  }

  for confirmation in confirmations {
    if @refusal(confirmation) is some(reason) { fail reason }
  }

  changes = @changes_for(confirmations)
  var rows = @rows
  for done, change in changes {
    invariant every row, cells in @rows {
      every at, value in cells {
        rows[row][at] == if @is_listed(changes[..done], row, at) { "" } else { value }
      }
    }

    column = @column_named(change.column) else panic("a change is in one of the columns")
    rows[change.row][column] = ""
  }

  Cleaned { dataset: Dataset { columns: @columns, rows, source_column: @source_column }, changes }
}

// Returns a copy with these changes undone. They may be any of those that `clean` listed, in any
// order. A change finds its record by position, so the rows have to be in their original order.
pub fn Dataset.restore(self, changes: [Change]) -> Dataset fails Conflict {
  claim if succeeds { result.has_layout_of(self) }
  claim if succeeds {
    every change in changes { result.holds(change) }
  }

  // No change is put into another source's record.
  claim if succeeds {
    every change in changes {
      change.row < @rows.size and change.source == @source_in(@rows[change.row])
    }
  }

  claim if succeeds {
    every row, cells in @rows { result.source_in(result.rows[row]) == @source_in(cells) }
  }

  // Only a blank cell that's in the list is filled in.
  claim if succeeds {
    every row, cells in @rows {
      every at, value in cells {
        result.rows[row][at] == value or (value == "" and @is_listed(changes, row, at))
      }
    }
  }

  claim if (every change in changes { @has_room_for(change) }) and agree(changes) { succeeds }

  var rows = @rows
  for done, change in changes {
    invariant every earlier in changes[..done] {
      earlier.value != "" and earlier.row < rows.size and any at, name in @columns {
        name == earlier.column and rows[earlier.row][at] == earlier.value
      }
    }

    invariant every row, cells in @rows {
      every at, value in cells {
        rows[row][at] == value or (value == "" and @is_listed(changes[..done], row, at))
      }
    }

    column = @column_named(change.column) else fail Conflict { change }
    if change.value.is_empty() or change.row >= rows.size or @source_column == column {
      fail Conflict { change }
    }

    if @source_of(@rows[change.row]) != change.source { fail Conflict { change } }

    cell = rows[change.row][column]
    if not cell.is_empty() and cell != change.value { fail Conflict { change } }
    rows[change.row][column] = change.value
  }

  Dataset { columns: @columns, rows, source_column: @source_column }
}

fn Dataset.refusal(self, confirmation: Confirmation) -> CleanError? {
  column = @column_named(confirmation.column) else return :unknown_column(confirmation.column)
  if @source_column == column { return :is_source_column(confirmation.column) }
  if confirmation.source is not none and @source_column is none { return :no_source_column }
  none
}

fn Dataset.changes_for(self, confirmations: [Confirmation]) -> List<Change> {
  claim @lists_confirmed(result, confirmations)
  claim @is_in_reading_order(result)

  confirmed = Set.of(confirmations)

  // Most cells are ruled out by their value alone, which saves building a key for them.
  values = Set.of(confirmations.map(confirmation => confirmation.value))
  var changes = List<Change>()
  for row, cells in @rows {
    source = @source_of(cells)
    for at, value in cells {
      invariant every change in changes { @is_confirmed_change(change, confirmations) }
      invariant every r in 0..row {
        every c in 0..@columns.size {
          @needs_no_change(confirmations, r, c) or @is_listed(changes, r, c)
        }
      }

      invariant every c in 0..at {
        @needs_no_change(confirmations, row, c) or @is_listed(changes, row, c)
      }

      invariant @is_in_reading_order(changes)
      invariant every change in changes {
        change.row < row or (change.row == row and @column_position(change.column) < at)
      }

      if value.is_empty() or not values.has(value) { continue }
      column = @columns[at]
      if confirmed.has(Confirmation { column, value })
          or confirmed.has(Confirmation { column, value, source }) {
        changes.push(Change { row, column, value, source })
      }
    }
  }

  changes
}

fn Dataset.column_named(self, name: Str) -> Size? { @columns.find_where(column => column == name) }

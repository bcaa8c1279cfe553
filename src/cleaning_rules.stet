// The terms that the claims about cleaning are written in, and the laws that follow from them.

part of dataset

internal spec fn Dataset.can_apply(self, confirmation: Confirmation) -> Bool {
  (any at, name in @columns { name == confirmation.column and @source_column != at })
    and ((confirmation.source is none
        and confirmation.spared.size == 0
        and confirmation.spared_spellings.size == 0)
      or @source_column is not none)
}

spec fn Dataset.has_layout_of(self, other: Dataset) -> Bool {
  @columns == other.columns
    and @source_column == other.source_column
    and @rows.size == other.rows.size
}

spec fn Dataset.has_cell(self, row: Int, at: Int) -> Bool {
  0 <= row < @rows.size and 0 <= at < @columns.size and at < @rows[row].size
}

spec fn Dataset.is_confirmed(self, confirmations: [Confirmation], row: Int, at: Int) -> Bool {
  any confirmation in confirmations { @matches(confirmation, row, at) }
}

spec fn Dataset.matches(self, confirmation: Confirmation, row: Int, at: Int) -> Bool {
  @has_cell(row, at) and confirmation.covers(@columns[at], @rows[row][at], @source_in(@rows[row]))
}

internal spec fn Confirmation.covers(self, column: Text, value: Text, source: Text) -> Bool {
  @column == column
    and (@value == value or @other_spellings.has(value))
    and @applies_to(value, source)
}

spec fn Confirmation.applies_to(self, value: Text, source: Text) -> Bool {
  (@source is none or @source == source) and not @spares(value, source)
}

internal spec fn Confirmation.spares(self, value: Text, source: Text) -> Bool {
  @spared.has(source)
    or any spared in @spared_spellings { spared.value == value and spared.source == source }
}

spec fn Dataset.has_match(self, confirmation: Confirmation) -> Bool {
  any row, cells in @rows {
    any at, value in cells { value != "" and @matches(confirmation, row, at) }
  }
}

spec fn asks_for(confirmation: Confirmation, change: Change) -> Bool {
  confirmation.covers(change.column, change.value, change.source)
}

spec fn Confirmed.covers(self, column: Text, value: Text, source: Text) -> Bool {
  (@in_all_but.get((column, value)) is some(spared) and not spared.has(source))
    or @in_one.has((column, value, source))
}

spec fn Confirmed.is_of(self, confirmations: [Confirmation]) -> Bool {
  every column: Text, value: Text, source: Text {
    @covers(column, value, source)
      == any confirmation in confirmations { confirmation.covers(column, value, source) }
  }
}

spec fn are_sources_of(changed: Map<(Text, Text), Set<Text>>, changes: [Change]) -> Bool {
  every column: Text, value: Text, source: Text {
    (changed.get((column, value)) is some(sources) and sources.has(source))
      == any change in changes {
        change.column == column and change.value == value and change.source == source
      }
  }
}

// Whether they're among those given, each once, in the order that they first come there.
spec fn is_in_given_order(listed: [Confirmation], given: [Confirmation]) -> Bool {
  every j, later in listed {
    given.has(later) and every i in 0..j {
      first_position(listed[i], given) < first_position(later, given)
    }
  }
}

spec fn first_position(confirmation: Confirmation, given: [Confirmation]) -> Int {
  given.find(confirmation) else -1
}

spec fn Dataset.needs_no_change(self, confirmations: [Confirmation], row: Int, at: Int) -> Bool {
  not @is_confirmed(confirmations, row, at) or @rows[row][at] == ""
}

spec fn Dataset.is_listed(self, changes: [Change], row: Int, at: Int) -> Bool {
  0 <= at < @columns.size
    and any change in changes { change.row == row and change.column == @columns[at] }
}

// Whether the change's value is in its cell.
spec fn Dataset.holds(self, change: Change) -> Bool {
  any at, name in @columns {
    name == change.column and @has_cell(change.row, at) and @rows[change.row][at] == change.value
  }
}

spec fn Dataset.is_confirmed_change(self, change: Change, confirmations: [Confirmation]) -> Bool {
  any at, name in @columns {
    name == change.column
      and @is_confirmed(confirmations, change.row, at)
      and change.value == @rows[change.row][at]
      and change.value != ""
      and change.source == @source_in(@rows[change.row])
  }
}

spec fn Dataset.is_change_to(self, cleaned: Dataset, change: Change) -> Bool {
  @holds(change)
    and not cleaned.holds(change)
    and change.source == @source_in(@rows[change.row])
    and cleaned.has_record(change.row, change.record)
}

spec fn Dataset.lists_confirmed(self, changes: [Change], confirmations: [Confirmation]) -> Bool {
  (every change in changes { @is_confirmed_change(change, confirmations) })
    and every row in 0..@rows.size {
      every at in 0..@columns.size {
        @needs_no_change(confirmations, row, at) or @is_listed(changes, row, at)
      }
    }
}

spec fn Dataset.column_position(self, name: Text) -> Int {
  @columns.find_where(column => column == name) else -1
}

spec fn Dataset.is_in_reading_order(self, changes: [Change]) -> Bool {
  every j, later in changes {
    every i in 0..j {
      changes[i].row < later.row
        or (changes[i].row == later.row
          and @column_position(changes[i].column) < @column_position(later.column))
    }
  }
}

// Whether the record has every filled cell of this row, and nothing else.
spec fn Dataset.has_record(self, row: Int, record: Record) -> Bool {
  (every name, _ in record.value { @columns.has(name) }) and every at, name in @columns {
    @has_cell(row, at)
      and if @rows[row][at] == "" {
        not record.has(name)
      } else {
        record.get(name) == @rows[row][at]
      }
  }
}

spec fn Dataset.agrees_with(self, row: Int, record: Record) -> Bool {
  every at, name in @columns { @has_cell(row, at) and allows(record, name, @rows[row][at]) }
}

spec fn allows(record: Record, column: Text, cell: Text) -> Bool {
  cell == "" or not record.has(column) or record[column] == "" or record[column] == cell
}

spec fn Dataset.has_room_for(self, change: Change) -> Bool {
  change.value != "" and @agrees_with(change.row, change.record) and any at, name in @columns {
    name == change.column
      and @source_column != at
      and @has_cell(change.row, at)
      and @rows[change.row][at] == ""
      and change.source == @source_in(@rows[change.row])
  }
}

spec fn agree(changes: [Change]) -> Bool {
  every a in changes {
    every b in changes {
      a.row != b.row
        or ((a.column != b.column or a.value == b.value) and allows(a.record, b.column, b.value))
    }
  }
}

// Whether some column is filled in this row of both tables, with different text.
spec fn Dataset.disagrees_with(self, other: Dataset, row: Int) -> Bool {
  any at, name in @columns {
    any other_at, other_name in other.columns {
      name == other_name
        and @has_cell(row, at)
        and other.has_cell(row, other_at)
        and @rows[row][at] != ""
        and other.rows[row][other_at] != ""
        and @rows[row][at] != other.rows[row][other_at]
    }
  }
}

// Cleaning and then undoing every change gives back the original, and the undoing never fails.
pub fn clean_and_restore(original: Dataset, confirmations: [Confirmation]) -> Dataset? {
  claim succeeds
  claim if every confirmation in confirmations { original.can_apply(confirmation) } {
    succeeds and result == original
  }

  cleaned = original.clean(confirmations) catch _ { return none }
  cleaned.dataset.restore(cleaned.changes)
}

// Whatever has become of the cleaned copy, a value is never put back into a record that disagrees
// with the one that it was taken from.
pub fn clean_and_restore_into(
  original: Dataset,
  confirmations: [Confirmation],
  later: Dataset,
) -> Dataset {
  claim if succeeds {
    every row, cells in later.rows {
      result.rows[row] == cells or not later.disagrees_with(original, row)
    }
  }

  later.restore(original.clean(confirmations).changes)
}

// A record is untouched if every confirmation was limited to some other source, or spares its own.
pub fn clean_other_sources(original: Dataset, confirmations: [Confirmation]) -> Dataset {
  claim if succeeds {
    every row, cells in original.rows {
      if every confirmation in confirmations {
        (confirmation.source is some(source) and source != original.source_in(cells))
          or confirmation.spared.has(original.source_in(cells))
      } {
        result.rows[row] == cells
      }
    }
  }

  original.clean(confirmations).dataset
}

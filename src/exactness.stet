// What it means for the counts in a piece of evidence to be exact, in terms of the records alone.
// None of this is compiled.

import ./dataset { Dataset }
import ./dates { DateOrder, read_date }
import ./evidence { Companions, Evidence, Expected, Misfit, NewYearSpike, Norm, Range, Sign, Spike }
import ./places { Kind, has_zone, place_of, position_of }
import ./profile { is_value, values_in }

internal spec fn are_exact(
  evidence: [Evidence],
  value: Text,
  column: Text,
  dataset: Dataset,
) -> Bool {
  every piece in evidence { is_exact(piece.sign, value, column, dataset) }
}

// Whether this evidence against a value in a column is true of the dataset.
internal spec fn is_exact(sign: Sign, value: Text, column: Text, dataset: Dataset) -> Bool {
  cells = dataset.cells_in(column)
  match sign {
    :pattern(_) => true
    :misfit(misfit) => is_exact_misfit(misfit, value, cells)
    :spike(spike) => is_exact_spike(spike, cells)
    :far_from(range) => any kind: Kind { is_exact_range(range, cells, kind) }
    :new_year_spike(spike) => any order: DateOrder { is_exact_new_year(spike, cells, order) }
    :varied_companions(found) =>
      are_exact_companions(found, value, cells, dataset.cells_in(found.column))
  }
}

// The value isn't what's expected, and every record that is has been counted.
internal spec fn is_exact_misfit(misfit: Misfit, value: Text, cells: [Text]) -> Bool {
  not reads_as(misfit.expected, value)
    and misfit.records == cells.count(cell => reads_as(misfit.expected, cell))
}

// A date is a date whether its day or its month comes first.
spec fn reads_as(expected: Expected, cell: Text) -> Bool {
  is_value(cell) and match expected {
    :number => position_of(cell, :numbers) is not none
    :date => read_date(cell, :day_first) is not none or read_date(cell, :month_first) is not none
  }
}

internal spec fn is_exact_spike(spike: Spike, cells: [Text]) -> Bool {
  every neighbor in spike.neighbors {
    neighbor.count > 0 and neighbor.count == cells.count_of(neighbor.value)
  }
}

// Both ends are values in the column that can be read as this kind, and are included.
internal spec fn is_exact_range(range: Range, cells: [Text], kind: Kind) -> Bool {
  opaque

  cells.has(range.low)
    and cells.has(range.high)
    and is_value(range.low)
    and is_value(range.high)
    and place_of(range.low, kind) is not none
    and place_of(range.high, kind) is not none
    and range.records == cells.count(cell => lies_in(range, cell, kind))
    and range.ignores_zones == cells.any(cell => is_value(cell) and has_zone(cell, kind))
}

spec fn lies_in(range: Range, cell: Text, kind: Kind) -> Bool {
  is_value(cell)
    and is_value(range.low)
    and is_value(range.high)
    and place_of(range.low, kind) is some(low)
    and place_of(range.high, kind) is some(high)
    and place_of(cell, kind) is some(place)
    and low <= place <= high
}

internal spec fn is_exact_new_year(spike: NewYearSpike, cells: [Text], order: DateOrder) -> Bool {
  spike.records == records_on(1, 1, cells, order)
    and (every next in spike.next_days {
      next.count > 0 and next.count == records_on(next.month, next.day, cells, order)
    })
    and spike.left_out == cells.count(cell => {
      is_value(cell)
        and read_date(cell, order) is some(moment)
        and (moment.seconds != 0 or moment.fraction.size > 0)
    })
}

// The records that are at midnight on this day, in any year.
internal spec fn records_on(month: Int, day: Int, cells: [Text], order: DateOrder) -> Int {
  cells.count(cell => {
    is_value(cell)
      and read_date(cell, order) is some(moment)
      and moment.date.month == month
      and moment.date.day == day
      and moment.seconds == 0
      and moment.fraction.size == 0
  })
}

// `others` has the cells of the column that the evidence names.
internal spec fn are_exact_companions(
  found: Companions,
  value: Text,
  cells: [Text],
  others: [Text],
) -> Bool {
  found.records > 0
    and found.records == beside(value, cells, others).size
    and found.distinct == values_in(beside(value, cells, others)).size
    and is_exact_norm(found.norm, value, cells, others)
}

internal spec fn is_exact_norm(norm: Norm, value: Text, cells: [Text], others: [Text]) -> Bool {
  match norm {
    :one_companion(values, peers) => {
      peers
          == values_in(cells).count(peer => peer != value and beside(peer, cells, others).size >= 2)
        and values == values_in(cells)
          .count(peer => peer != value and keeps_to_one(beside(peer, cells, others)))
    }
    :used_once(values, peers) => {
      peers == values_in(cells).count(peer => peer != value)
        and values == values_in(cells).count(peer => peer != value and cells.count_of(peer) == 1)
    }
  }
}

internal spec fn keeps_to_one(companions: [Text]) -> Bool {
  companions.size >= 2
    and any one in companions { 3 * companions.count_of(one) > 2 * companions.size }
}

// What the other column has in the records that hold this value, leaving out blanks.
internal spec fn beside(value: Text, cells: [Text], others: [Text]) -> [Text] {
  filled_cells(others, rows_with(value, cells))
}

internal spec fn rows_with(value: Text, cells: [Text]) -> [Int] {
  claim result.size == cells.count_of(value)
  claim every row in result { 0 <= row < cells.size }

  last = cells.last() else return []
  earlier = rows_with(value, cells[..cells.size - 1])
  if last == value { earlier + [cells.size - 1] } else { earlier }
}

internal spec fn filled_cells(cells: [Text], rows: [Int]) -> [Text] {
  claim result.size <= rows.size

  row = rows.last() else return []
  earlier = filled_cells(cells, rows[..rows.size - 1])
  if cells.get(row) is some(cell) and cell != "" { earlier + [cell] } else { earlier }
}

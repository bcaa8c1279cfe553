// Counts the values in one column.

import ./dataset { Dataset }

// A value's id is its position in `counts`. Blank cells have no id, and `filled` counts the rest.
internal data Profile { name: Text, counts: Map<Text, Int>, row_ids: List<Size?>, filled: Int }

internal fn profile_of(dataset: Dataset, column: Size) -> Profile {
  var counts = Map<Text, Int>(), row_ids = List<Size?>()
  for row in dataset.rows {
    if row[column].is_empty() {
      row_ids.push(none)
      continue
    }

    id = counts.position_or_insert(row[column], 0)
    counts.value_at(id) += 1
    row_ids.push(id)
  }

  filled = row_ids.count(id => id is not none)
  Profile { name: dataset.columns[column], counts, row_ids, filled }
}

internal fn Profile.value(self, id: Size) -> Str { @counts.key_at(id) }
internal fn Profile.count(self, id: Size) -> Int { @counts.value_at(id) }

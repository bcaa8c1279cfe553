// The terms that the claims about the search by source are written in.

part of suspects

pub spec fn is_sound_by_source(
  suspect: Suspect,
  dataset: Dataset,
  legitimate: [Legitimate],
) -> Bool {
  if suspect.owner is some(owner) { return is_sound_alone(suspect, owner, dataset, legitimate) }
  is_sound(suspect, dataset, legitimate)
    and suspect.stands_out_in.all_distinct(source => source)
    and every source in suspect.stands_out_in {
      from_source(dataset, dataset.rows, source) >= 30
        and any use in suspect.sources { use.source == source }
    }
}

spec fn is_own(suspect: Suspect, source: Text, dataset: Dataset, legitimate: [Legitimate]) -> Bool {
  suspect.owner is some(owner)
    and owner.source == source
    and is_sound_alone(suspect, owner, dataset, legitimate)
}

// What holds of a source's own suspect. Its counts are those of that source's records alone.
spec fn is_sound_alone(
  suspect: Suspect,
  owner: Owner,
  dataset: Dataset,
  legitimate: [Legitimate],
) -> Bool {
  suspect.value != ""
    and not is_declared(legitimate, suspect.column, suspect.value, none)
    and not is_declared(legitimate, suspect.column, suspect.value, owner.source)
    and is_well_founded(suspect)
    and are_exact(suspect.evidence, suspect.value, suspect.column, dataset.only(owner.source))
    and owner.records == from_source(dataset, dataset.rows, owner.source)
    and owner.records >= 30
    and suspect.count > 0
    and suspect.sources
      == [SourceUse { source: owner.source, count: suspect.count, records: owner.records }]
    and suspect.stands_out_in.size == 0
    and suspect.legitimate_in.size == 0
    and suspect.spared.size == 0
    and any column, name in dataset.columns {
      name == suspect.column
        and dataset.source_column != column
        and suspect.count
          == holding_from(dataset, dataset.rows, column, suspect.value, owner.source)
        and owner.elsewhere == holding_elsewhere(dataset, column, suspect.value, owner.source)
    }
}

spec fn holding_elsewhere(dataset: Dataset, column: Int, value: Text, source: Text) -> Int {
  dataset.rows.count(row => row.get(column) == value and dataset.source_in(row) != source)
}

// A column's value is listed once for the whole table, or else at most once for each source.
pub spec fn has_no_overlaps(suspects: [Suspect]) -> Bool {
  every i, a in suspects {
    every j, b in suspects {
      i == j
        or a.column != b.column
        or a.value != b.value
        or (a.owner is some(first) and b.owner is some(second) and first.source != second.source)
    }
  }
}

// Every source with fewer than 30 records is listed with its size, once and in order of name.
pub spec fn lists_too_small(listed: [SourceSize], dataset: Dataset) -> Bool {
  (every small in listed {
    0 < small.records < 30 and small.records == from_source(dataset, dataset.rows, small.source)
  })
    and (every source: Text {
      not (0 < from_source(dataset, dataset.rows, source) < 30)
        or any small in listed { small.source == source }
    })
    and every j, later in listed {
      every i in 0..j { listed[i].source < later.source }
    }
}

// Whether these are the positions of the source's records among `rows`.
spec fn are_rows_of(positions: [Size], source: Text, dataset: Dataset, rows: [List<Text>]) -> Bool {
  (every at in positions { at < dataset.rows.size })
    and positions.map(at => dataset.rows[at])
      == rows.filter(row => dataset.source_in(row) == source)
}

spec fn are_groups_of(groups: Map<Text, List<Size>>, dataset: Dataset, rows: [List<Text>]) -> Bool {
  (every source, positions in groups {
    positions.size > 0 and are_rows_of(positions, source, dataset, rows)
  })
    and every source: Text {
      groups.has(source) or from_source(dataset, rows, source) == 0
    }
}

proof fn cells_within(dataset: Dataset, source: Text, rows: [Size], name: Text) {
  require are_rows_of(rows, source, dataset, dataset.rows), dataset.columns.has(name)

  claim dataset.only(source).cells_in(name) == rows.map(row => dataset.cells_in(name)[row])
}

// A value's records are either this source's or some other's.
proof fn counts_within(dataset: Dataset, source: Text, column: Int, value: Text) {
  require 0 <= column < dataset.columns.size

  spec name = dataset.columns[column]
  spec inside = holding_from(dataset, dataset.rows, column, value, source)
  claim dataset.only(source).cells_in(name).count_of(value) == inside
  claim dataset.cells_in(name).count_of(value)
    == inside + holding_elsewhere(dataset, column, value, source)
}

// Whether the record holds the suspect's value, in one of the sources that the suspect lists.
spec fn is_counted(cells: [Text], suspect: Suspect, dataset: Dataset, column: Int) -> Bool {
  cells.get(column) == suspect.value
    and any use in suspect.sources { use.source == dataset.source_in(cells) }
}

spec fn blanks_just_counted(cleaned: Dataset, suspect: Suspect, dataset: Dataset) -> Bool {
  suspect.value != "" and any column, name in dataset.columns {
    name == suspect.column
      and suspect.count == dataset.rows.count(cells => is_counted(cells, suspect, dataset, column))
      and every row, cells in dataset.rows {
        every at, value in cells {
          cleaned.rows.get(row)?.get(at)
            == if at == column and is_counted(cells, suspect, dataset, column) { "" } else { value }
        }
      }
  }
}

// Confirming any suspect of either search, without naming a source, blanks just the records in its
// count.
pub fn find_and_clean(
  dataset: Dataset,
  legitimate: [Legitimate],
  is_by_source: Bool,
  rank: Size,
) -> (Suspect, Dataset)? {
  claim succeeds
  claim if succeeds and result is some((suspect, cleaned)) {
    blanks_just_counted(cleaned, suspect, dataset)
  }

  found = (if is_by_source {
    find_by_source(dataset, legitimate).suspects
  } else {
    find(dataset, legitimate)
  }) catch _ {
    return none
  }

  suspect = try found.get(rank)
  (suspect, clean_one(dataset, suspect, proof_only(legitimate)))
}

fn clean_one(
  dataset: Dataset,
  suspect: Suspect,
  legitimate: ProofOnly<List<Legitimate>>,
) -> Dataset {
  proved require is_sound_by_source(suspect, dataset, legitimate) and can_apply(legitimate, dataset)
  proved require suspect.owner is none or dataset.source_column is not none

  claim succeeds and blanks_just_counted(result, suspect, dataset)

  spec column = dataset.columns.find_where(name => name == suspect.column) else 0
  proof counts_sources(suspect, dataset, legitimate, column)
  cleaned = dataset.clean([suspect.confirm()]).dataset
  prove every row, cells in dataset.rows {
    every at, value in cells {
      cleaned.rows[row][at]
        == if at == column and is_counted(cells, suspect, dataset, column) { "" } else { value }
    }
  }

  cleaned
}

// A suspect's count is of the records in the sources that it lists, which are those that its
// confirmation is for.
proof fn counts_sources(suspect: Suspect, dataset: Dataset, legitimate: [Legitimate], column: Int) {
  require is_sound_by_source(suspect, dataset, legitimate),
    dataset.columns.get(column) == suspect.column

  claim suspect.count == dataset.rows.count(cells => is_counted(cells, suspect, dataset, column))
  claim every cells in dataset.rows {
    is_counted(cells, suspect, dataset, column)
      == (cells[column] == suspect.value
        and if suspect.owner is some(owner) {
          dataset.source_in(cells) == owner.source
        } else {
          not suspect.spared.has(dataset.source_in(cells))
        })
  }

  if suspect.owner is none {
    prove has_exact_counts(suspect, dataset, column, legitimate)
    prove every cells in dataset.rows {
      cells[column] != suspect.value
        or holding_from(dataset, dataset.rows, column, suspect.value, dataset.source_in(cells)) > 0
    }
  }
}

// The terms that the claims about the search by source are written in.

part of suspects

// What holds of any suspect that this search lists, whether it's a source's own or the whole
// table's.
pub spec fn is_sound_by_source(
  suspect: Suspect,
  dataset: Dataset,
  legitimate: [Legitimate],
) -> Bool {
  if suspect.owner is some(owner) {
    return is_sound_for_owner(suspect, owner, dataset, legitimate)
  }

  is_sound(suspect, dataset, legitimate)
    and suspect.stands_out_in.all_distinct(source => source)
    and every source in suspect.stands_out_in {
      from_source(dataset, dataset.rows, source) >= 30
        and any use in suspect.sources { use.source == source }
    }
}

// What holds of a source's own suspect. Apart from `elsewhere`, its counts are those of that
// source's records alone.
spec fn is_sound_for_owner(
  suspect: Suspect,
  owner: Owner,
  dataset: Dataset,
  legitimate: [Legitimate],
) -> Bool {
  cells = dataset.only(owner.source).cells_in(suspect.column)
  is_well_spelled(suspect, legitimate)
    and are_own_spellings(
      suspect.spellings,
      lowered(suspect.value),
      cells,
      suspect.column,
      owner.source,
      legitimate,
    )
    and is_well_founded(suspect)
    and are_exact(suspect.evidence, suspect.value, suspect.column, dataset.only(owner.source))
    and owner.records == from_source(dataset, dataset.rows, owner.source)
    and owner.records >= 30
    and suspect.count > 0
    and suspect.count == cells.count(cell => gives(suspect.spellings, cell))
    and suspect.sources
      == [SourceUse { source: owner.source, count: suspect.count, records: owner.records }]
    and suspect.stands_out_in.size == 0
    and suspect.legitimate_in.size == 0
    and suspect.spared.size == 0
    and any column, name in dataset.columns {
      name == suspect.column
        and dataset.source_column != column
        and owner.elsewhere
          == holding_elsewhere(dataset, column, lowered(suspect.value), owner.source)
    }
}

// Whether its spellings, evidence and counts are those of its source's records alone. That's all
// that its suspect needs to be sound, apart from the count of other sources' records.
spec fn Own.is_true_of(self, dataset: Dataset, legitimate: [Legitimate]) -> Bool {
  Candidate { column, value, evidence, spellings } = @candidate
  cells = dataset.only(@use.source).cells_in(column)
  @candidate.is_in_order()
    and are_own_spellings(spellings, lowered(value), cells, column, @use.source, legitimate)
    and is_enough(evidence)
    and are_exact(evidence, value, column, dataset.only(@use.source))
    and @use.records == from_source(dataset, dataset.rows, @use.source)
    and @use.records >= 30
    and @use.count > 0
    and @use.count == cells.count(cell => gives(spellings, cell))
    and @use.count == spellings.sum(spelling => spelling.count)
    and @held == in_any_spelling(lowered(value), cells)
    and any at, name in dataset.columns { name == column and dataset.source_column != at }
}

// Whether `at` is the position of its column's profile.
spec fn Own.indexes(self, profiles: [Profile]) -> Bool {
  @at < profiles.size and profiles[@at].name == @candidate.column
}

spec fn Own.is_listed_as(self, suspect: Suspect) -> Bool {
  suspect.column == @candidate.column
    and suspect.value == @candidate.value
    and suspect.owner?.source == @use.source
}

// Whether they're just the spellings of `key` in the source's cells that aren't legitimate there,
// with their exact counts.
spec fn are_own_spellings(
  spellings: [Spelling],
  key: Text,
  cells: [Text],
  column: Text,
  source: Text,
  legitimate: [Legitimate],
) -> Bool {
  are_counted(spellings, cells)
    and fold_to(key, spellings)
    and (every spelling in spellings { not is_real_in(source, column, spelling.value, legitimate) })
    and every cell in cells {
      cell == ""
        or lowered(cell) != key
        or gives(spellings, cell)
        or is_real_in(source, column, cell, legitimate)
    }
}

spec fn is_real_in(source: Text, column: Text, value: Text, legitimate: [Legitimate]) -> Bool {
  is_declared(legitimate, column, value, none) or is_declared(legitimate, column, value, source)
}

spec fn holding_elsewhere(dataset: Dataset, column: Int, key: Text, source: Text) -> Int {
  dataset.rows.count(row => {
    row.get(column) is some(cell) and lowered(cell) == key and dataset.source_in(row) != source
  })
}

// Whether the profile is of a column that's examined, in a source that's large enough, and `found`
// has evidence from it.
spec fn can_judge(
  profile: Profile,
  found: Map<Text, List<Evidence>>,
  source: Text,
  dataset: Dataset,
) -> Bool {
  profile.is_from(dataset.only(source))
    and profile.row_ids.size >= min_source_records
    and (any column, name in dataset.columns {
      name == profile.name and dataset.source_column != column
    })
    and every value, evidence in found {
      is_enough(evidence) and are_exact(evidence, value, profile.name, dataset.only(source))
    }
}

// No source has two candidates of one value, in any spellings.
spec fn are_apart(own: [Own]) -> Bool {
  own.all_distinct(one => (one.candidate.column, lowered(one.candidate.value), one.use.source))
}

// A column's value is listed once for the whole table, or else at most once for each source,
// whatever its spelling.
pub spec fn has_no_overlaps(suspects: [Suspect]) -> Bool {
  every i, a in suspects {
    every j, b in suspects {
      i == j
        or a.column != b.column
        or lowered(a.value) != lowered(b.value)
        or (a.owner is some(first) and b.owner is some(second) and first.source != second.source)
    }
  }
}

// Every source with fewer than 30 records is listed with its size, once and in order of name.
pub spec fn lists_too_small(listed: [SourceSize], dataset: Dataset) -> Bool {
  (every small in listed {
    0 < small.records < 30 and small.records == from_source(dataset, dataset.rows, small.source)
  })
    and (every source: Text {
      not (0 < from_source(dataset, dataset.rows, source) < 30)
        or any small in listed { small.source == source }
    })
    and every j, later in listed {
      every i in 0..j { listed[i].source < later.source }
    }
}

// Whether these are the positions of the source's records among `rows`.
spec fn are_rows_of(positions: [Size], source: Text, dataset: Dataset, rows: [List<Text>]) -> Bool {
  (every at in positions { at < dataset.rows.size })
    and positions.map(at => dataset.rows[at])
      == rows.filter(row => dataset.source_in(row) == source)
}

spec fn are_rows_by_source(
  groups: Map<Text, List<Size>>,
  dataset: Dataset,
  rows: [List<Text>],
) -> Bool {
  (every source, positions in groups {
    positions.size > 0 and are_rows_of(positions, source, dataset, rows)
  })
    and every source: Text {
      groups.has(source) or from_source(dataset, rows, source) == 0
    }
}

proof fn cells_within(dataset: Dataset, source: Text, rows: [Size], name: Text) {
  require are_rows_of(rows, source, dataset, dataset.rows), dataset.columns.has(name)

  claim dataset.only(source).cells_in(name) == rows.map(row => dataset.cells_in(name)[row])
}

// A value's records are either this source's or some other's.
proof fn counts_within(dataset: Dataset, source: Text, column: Int, key: Text) {
  require 0 <= column < dataset.columns.size

  spec name = dataset.columns[column]
  claim in_any_spelling(key, dataset.cells_in(name))
    == in_any_spelling(key, dataset.only(source).cells_in(name))
      + holding_elsewhere(dataset, column, key, source)
}

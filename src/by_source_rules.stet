// The terms that the claims about the search by source are written in.

part of suspects

pub spec fn is_sound_by_source(
  suspect: Suspect,
  dataset: Dataset,
  legitimate: [Legitimate],
) -> Bool {
  if suspect.owner is some(owner) { return is_sound_alone(suspect, owner, dataset, legitimate) }
  is_sound(suspect, dataset, legitimate)
    and suspect.stands_out_in.all_distinct(source => source)
    and every source in suspect.stands_out_in {
      from_source(dataset, dataset.rows, source) >= 30
        and any use in suspect.sources { use.source == source }
    }
}

spec fn is_own(own: Own, source: Text, dataset: Dataset, legitimate: [Legitimate]) -> Bool {
  own.suspect.owner is some(owner)
    and owner.source == source
    and is_sound_within(own.suspect, owner, dataset, legitimate)
    and own.held == in_any_spelling(
      lowered(own.suspect.value),
      dataset.only(source).cells_in(own.suspect.column),
    )
}

spec fn is_own_among(
  own: Own,
  profiles: [Profile],
  dataset: Dataset,
  legitimate: [Legitimate],
) -> Bool {
  own.suspect.owner is some(owner)
    and is_own(own, owner.source, dataset, legitimate)
    and own.at < profiles.size
    and profiles[own.at].name == own.suspect.column
}

// What holds of a source's own suspect.
spec fn is_sound_alone(
  suspect: Suspect,
  owner: Owner,
  dataset: Dataset,
  legitimate: [Legitimate],
) -> Bool {
  is_sound_within(suspect, owner, dataset, legitimate) and any column, name in dataset.columns {
    name == suspect.column
      and owner.elsewhere
        == holding_elsewhere(dataset, column, lowered(suspect.value), owner.source)
  }
}

// Its counts are those of that source's records alone.
spec fn is_sound_within(
  suspect: Suspect,
  owner: Owner,
  dataset: Dataset,
  legitimate: [Legitimate],
) -> Bool {
  cells = dataset.only(owner.source).cells_in(suspect.column)
  is_well_spelled(suspect, legitimate)
    and are_own_spellings(
      suspect.spellings,
      lowered(suspect.value),
      cells,
      suspect.column,
      owner.source,
      legitimate,
    )
    and is_well_founded(suspect)
    and are_exact(suspect.evidence, suspect.value, suspect.column, dataset.only(owner.source))
    and owner.records == from_source(dataset, dataset.rows, owner.source)
    and owner.records >= 30
    and suspect.count > 0
    and suspect.count == cells.count(cell => gives(suspect.spellings, cell))
    and suspect.sources
      == [SourceUse { source: owner.source, count: suspect.count, records: owner.records }]
    and suspect.stands_out_in.size == 0
    and suspect.legitimate_in.size == 0
    and suspect.spared.size == 0
    and any column, name in dataset.columns {
      name == suspect.column and dataset.source_column != column
    }
}

// Whether they're just the spellings of `key` in the source's cells that aren't legitimate there,
// with their exact counts.
spec fn are_own_spellings(
  spellings: [Spelling],
  key: Text,
  cells: [Text],
  column: Text,
  source: Text,
  legitimate: [Legitimate],
) -> Bool {
  are_counted(spellings, cells)
    and fold_to(key, spellings)
    and (every spelling in spellings { not is_real_in(source, column, spelling.value, legitimate) })
    and every cell in cells {
      cell == ""
        or lowered(cell) != key
        or gives(spellings, cell)
        or is_real_in(source, column, cell, legitimate)
    }
}

spec fn is_real_in(source: Text, column: Text, value: Text, legitimate: [Legitimate]) -> Bool {
  is_declared(legitimate, column, value, none) or is_declared(legitimate, column, value, source)
}

spec fn holding_elsewhere(dataset: Dataset, column: Int, key: Text, source: Text) -> Int {
  dataset.rows.count(row => {
    row.get(column) is some(cell) and lowered(cell) == key and dataset.source_in(row) != source
  })
}

// Whether the profile is of a column that's examined, in a source that's large enough, and `found`
// has evidence from it.
spec fn can_judge(
  profile: Profile,
  found: Map<Text, List<Evidence>>,
  source: Text,
  dataset: Dataset,
) -> Bool {
  profile.is_from(dataset.only(source))
    and profile.row_ids.size >= min_source_records
    and (any column, name in dataset.columns {
      name == profile.name and dataset.source_column != column
    })
    and every value, evidence in found {
      is_enough(evidence) and are_exact(evidence, value, profile.name, dataset.only(source))
    }
}

spec fn is_same_own(a: Suspect, b: Suspect) -> Bool {
  a.column == b.column and a.value == b.value and a.owner?.source == b.owner?.source
}

// No source has two suspects of one value, in any spellings.
spec fn are_apart(own: [Own]) -> Bool {
  own.all_distinct(
    one => (one.suspect.column, lowered(one.suspect.value), one.suspect.owner?.source)
  )
}

// A column's value is listed once for the whole table, or else at most once for each source,
// whatever its spelling.
pub spec fn has_no_overlaps(suspects: [Suspect]) -> Bool {
  every i, a in suspects {
    every j, b in suspects {
      i == j
        or a.column != b.column
        or lowered(a.value) != lowered(b.value)
        or (a.owner is some(first) and b.owner is some(second) and first.source != second.source)
    }
  }
}

// Every source with fewer than 30 records is listed with its size, once and in order of name.
pub spec fn lists_too_small(listed: [SourceSize], dataset: Dataset) -> Bool {
  (every small in listed {
    0 < small.records < 30 and small.records == from_source(dataset, dataset.rows, small.source)
  })
    and (every source: Text {
      not (0 < from_source(dataset, dataset.rows, source) < 30)
        or any small in listed { small.source == source }
    })
    and every j, later in listed {
      every i in 0..j { listed[i].source < later.source }
    }
}

// Whether these are the positions of the source's records among `rows`.
spec fn are_rows_of(positions: [Size], source: Text, dataset: Dataset, rows: [List<Text>]) -> Bool {
  (every at in positions { at < dataset.rows.size })
    and positions.map(at => dataset.rows[at])
      == rows.filter(row => dataset.source_in(row) == source)
}

spec fn are_groups_of(groups: Map<Text, List<Size>>, dataset: Dataset, rows: [List<Text>]) -> Bool {
  (every source, positions in groups {
    positions.size > 0 and are_rows_of(positions, source, dataset, rows)
  })
    and every source: Text {
      groups.has(source) or from_source(dataset, rows, source) == 0
    }
}

proof fn cells_within(dataset: Dataset, source: Text, rows: [Size], name: Text) {
  require are_rows_of(rows, source, dataset, dataset.rows), dataset.columns.has(name)

  claim dataset.only(source).cells_in(name) == rows.map(row => dataset.cells_in(name)[row])
}

// A value's records are either this source's or some other's.
proof fn counts_within(dataset: Dataset, source: Text, column: Int, key: Text) {
  require 0 <= column < dataset.columns.size

  spec name = dataset.columns[column]
  claim in_any_spelling(key, dataset.cells_in(name))
    == in_any_spelling(key, dataset.only(source).cells_in(name))
      + holding_elsewhere(dataset, column, key, source)
}

// Whether the record holds one of the suspect's spellings, in one of the sources that the suspect
// lists, and that spelling isn't legitimate there. If a source is named, it has to be that one.
spec fn is_counted(
  cells: [Text],
  suspect: Suspect,
  named: Text?,
  dataset: Dataset,
  column: Int,
  legitimate: [Legitimate],
) -> Bool {
  holds_one(cells, dataset, column, suspect.spellings, legitimate, false)
    and lists_source(suspect, dataset.source_in(cells))
    and (named is none or named == dataset.source_in(cells))
}

spec fn lists_source(suspect: Suspect, source: Text) -> Bool {
  any use in suspect.sources { use.source == source }
}

// Whether that's the count that the suspect shows for the named source, or else in all.
spec fn shows_count(suspect: Suspect, named: Text?, count: Int) -> Bool {
  if named is none { return suspect.count == count }
  every use in suspect.sources { named != use.source or use.count == count }
}

// Whether no source is named, or the table has sources and the suspect counts records in that one.
spec fn can_name(named: Text?, suspect: Suspect, dataset: Dataset) -> Bool {
  if named is some(source) {
    dataset.source_column is not none and lists_source(suspect, source)
  }
}

spec fn blanks_just_counted(
  cleaned: Dataset,
  suspect: Suspect,
  named: Text?,
  dataset: Dataset,
  legitimate: [Legitimate],
) -> Bool {
  not gives(suspect.spellings, "") and any column, name in dataset.columns {
    name == suspect.column
      and shows_count(
        suspect,
        named,
        dataset.rows.count(cells => is_counted(cells, suspect, named, dataset, column, legitimate)),
      )
      and every row, cells in dataset.rows {
        every at, value in cells {
          cleaned.rows.get(row)?.get(at)
            == if at == column and is_counted(cells, suspect, named, dataset, column, legitimate) {
              ""
            } else {
              value
            }
        }
      }
  }
}

// Confirming any suspect of either search blanks just the records in its count. For a source in
// which it counts records, it blanks just those.
pub fn find_and_clean(
  dataset: Dataset,
  legitimate: [Legitimate],
  is_by_source: Bool,
  rank: Size,
  named: Text?,
) -> (Suspect, Dataset)? {
  claim succeeds
  claim if succeeds and result is some((suspect, cleaned)) {
    blanks_just_counted(cleaned, suspect, named, dataset, legitimate)
  }

  found = (if is_by_source {
    find_by_source(dataset, legitimate).suspects
  } else {
    find(dataset, legitimate)
  }) catch _ {
    return none
  }

  suspect = try found.get(rank)
  if named is some(source) {
    if dataset.source_column is none or not suspect.sources.any(use => use.source == source) {
      return none
    }
  }

  (suspect, clean_one(dataset, suspect, named, proof_only(legitimate)))
}

fn clean_one(
  dataset: Dataset,
  suspect: Suspect,
  named: Text?,
  legitimate: ProofOnly<List<Legitimate>>,
) -> Dataset {
  proved require is_sound_by_source(suspect, dataset, legitimate) and can_apply(legitimate, dataset)
  proved require suspect.owner is none or dataset.source_column is not none
  proved require can_name(named, suspect, dataset)

  claim succeeds and blanks_just_counted(result, suspect, named, dataset, legitimate)

  spec column = dataset.columns.find_where(name => name == suspect.column) else 0
  proof counts_sources(suspect, named, dataset, legitimate, column)
  confirmation = confirmation_of(suspect, named, proof_only(dataset), legitimate)
  cleaned = dataset.clean([confirmation]).dataset
  prove every row, cells in dataset.rows {
    every at, value in cells {
      cleaned.rows[row][at]
        == if at == column and is_counted(cells, suspect, named, dataset, column, legitimate) {
          ""
        } else {
          value
        }
    }
  }

  cleaned
}

// What it covers doesn't depend on the table, so this holds in later batches too.
fn confirmation_of(
  suspect: Suspect,
  named: Text?,
  dataset: ProofOnly<Dataset>,
  legitimate: ProofOnly<List<Legitimate>>,
) -> Confirmation {
  proved require is_sound_by_source(suspect, dataset, legitimate) and can_apply(legitimate, dataset)
  proved require suspect.owner is none or dataset.source_column is not none
  proved require can_name(named, suspect, dataset)

  claim dataset.can_apply(result)
  claim every column: Text, value: Text, source: Text {
    result.covers(column, value, source)
      == (column == suspect.column and is_for(suspect, named, value, source, legitimate))
  }

  confirmation = suspect.confirm(named)
  prove every value: Text {
    (confirmation.value == value or confirmation.other_spellings.has(value))
      == gives(suspect.spellings, value)
  }

  prove every one in confirmation.spared_spellings {
    suspect.owner is none and is_declared(legitimate, suspect.column, one.value, one.source)
  }

  prove every source in confirmation.spared {
    suspect.owner is none and is_declared(legitimate, suspect.column, suspect.value, source)
  }

  prove every spelling in suspect.spellings {
    every source in spelling.spared {
      (named is not none and named != source)
        or confirmation.spared.has(source)
        or confirmation.spared_spellings.has(SparedSpelling { value: spelling.value, source })
    }
  }

  prove every value: Text, source: Text {
    not gives(suspect.spellings, value)
      or (named is not none and named != source)
      or confirmation.spares(value, source)
        == (suspect.owner is none and is_declared(legitimate, suspect.column, value, source))
  }

  confirmation
}

spec fn is_for(
  suspect: Suspect,
  named: Text?,
  value: Text,
  source: Text,
  legitimate: [Legitimate],
) -> Bool {
  gives(suspect.spellings, value)
    and (named is none or named == source)
    and if suspect.owner is some(owner) {
      source == owner.source
    } else {
      not is_declared(legitimate, suspect.column, value, source)
    }
}

// A suspect's count is of the records in the sources that it lists, which are those that its
// confirmation is for.
proof fn counts_sources(
  suspect: Suspect,
  named: Text?,
  dataset: Dataset,
  legitimate: [Legitimate],
  column: Int,
) {
  require is_sound_by_source(suspect, dataset, legitimate),
    dataset.columns.get(column) == suspect.column

  claim shows_count(
    suspect,
    named,
    dataset.rows.count(cells => is_counted(cells, suspect, named, dataset, column, legitimate)),
  )
  claim every cells in dataset.rows {
    is_counted(cells, suspect, named, dataset, column, legitimate)
      == is_for(suspect, named, cells[column], dataset.source_in(cells), legitimate)
  }

  if suspect.owner is some(owner) {
    prove suspect.count == dataset.rows.count(cells => {
      dataset.source_in(cells) == owner.source and gives(suspect.spellings, cells[column])
    })
  } else {
    prove every cells in dataset.rows {
      not holds_one(cells, dataset, column, suspect.spellings, legitimate, false)
        or counted_from(
          dataset,
          column,
          suspect.spellings,
          legitimate,
          dataset.source_in(cells),
          false,
        ) > 0
    }
  }
}

// The proof that confirming a suspect blanks just what it counts, in either search, and the terms
// that the claims about confirming are written in.

part of suspects

// Confirming any suspect of either search blanks just the records in its count. For a source in
// which it counts records, it blanks just those.
//
// Nothing calls this. It's here for its claim, which is about searching, confirming and cleaning
// together, and so needs a function that makes all three calls.
pub fn find_and_clean(
  dataset: Dataset,
  legitimate: [Legitimate],
  is_by_source: Bool,
  rank: Size,
  named: Text?,
) -> (Suspect, Dataset)? {
  claim succeeds
  claim if succeeds and result is some((suspect, cleaned)) {
    blanks_just_counted(cleaned, suspect, named, dataset, legitimate)
  }

  found = (if is_by_source {
    find_by_source(dataset, legitimate).suspects
  } else {
    find(dataset, legitimate)
  }) catch _ {
    return none
  }

  suspect = try found.get(rank)
  if named is some(source) {
    if dataset.source_column is none or not suspect.sources.any(use => use.source == source) {
      return none
    }
  }

  (suspect, clean_one(dataset, suspect, named, proof_only(legitimate)))
}

spec fn blanks_just_counted(
  cleaned: Dataset,
  suspect: Suspect,
  named: Text?,
  dataset: Dataset,
  legitimate: [Legitimate],
) -> Bool {
  not gives(suspect.spellings, "") and any column, name in dataset.columns {
    name == suspect.column
      and shows_count(
        suspect,
        named,
        dataset.rows.count(cells => is_counted(cells, suspect, named, dataset, column, legitimate)),
      )
      and every row, cells in dataset.rows {
        every at, value in cells {
          cleaned.rows.get(row)?.get(at)
            == if at == column and is_counted(cells, suspect, named, dataset, column, legitimate) {
              ""
            } else {
              value
            }
        }
      }
  }
}

// Whether the record holds one of the suspect's spellings, in one of the sources that the suspect
// lists, and that spelling isn't legitimate there. If a source is named, it has to be that one.
spec fn is_counted(
  cells: [Text],
  suspect: Suspect,
  named: Text?,
  dataset: Dataset,
  column: Int,
  legitimate: [Legitimate],
) -> Bool {
  holds_one(cells, dataset, column, suspect.spellings, legitimate, :counted)
    and lists_source(suspect, dataset.source_in(cells))
    and (named is none or named == dataset.source_in(cells))
}

spec fn lists_source(suspect: Suspect, source: Text) -> Bool {
  any use in suspect.sources { use.source == source }
}

// Whether that's the count that the suspect shows for the named source, or else in all.
spec fn shows_count(suspect: Suspect, named: Text?, count: Int) -> Bool {
  if named is none { return suspect.count == count }
  every use in suspect.sources { named != use.source or use.count == count }
}

// Whether no source is named, or the table has sources and the suspect counts records in that one.
spec fn can_name(named: Text?, suspect: Suspect, dataset: Dataset) -> Bool {
  if named is some(source) {
    dataset.source_column is not none and lists_source(suspect, source)
  }
}

fn clean_one(
  dataset: Dataset,
  suspect: Suspect,
  named: Text?,
  legitimate: ProofOnly<List<Legitimate>>,
) -> Dataset {
  proved require is_sound_by_source(suspect, dataset, legitimate) and can_apply(legitimate, dataset)
  proved require suspect.owner is none or dataset.source_column is not none
  proved require can_name(named, suspect, dataset)

  claim succeeds and blanks_just_counted(result, suspect, named, dataset, legitimate)

  spec column = dataset.columns.find_where(name => name == suspect.column) else 0
  proof counts_sources(suspect, named, dataset, legitimate, column)
  confirmation = confirmation_of(suspect, named, proof_only(dataset), legitimate)
  cleaned = dataset.clean([confirmation]).dataset
  prove every row, cells in dataset.rows {
    every at, value in cells {
      cleaned.rows[row][at]
        == if at == column and is_counted(cells, suspect, named, dataset, column, legitimate) {
          ""
        } else {
          value
        }
    }
  }

  cleaned
}

// What it covers doesn't depend on the table, so this holds in later batches too.
fn confirmation_of(
  suspect: Suspect,
  named: Text?,
  dataset: ProofOnly<Dataset>,
  legitimate: ProofOnly<List<Legitimate>>,
) -> Confirmation {
  proved require is_sound_by_source(suspect, dataset, legitimate) and can_apply(legitimate, dataset)
  proved require suspect.owner is none or dataset.source_column is not none
  proved require can_name(named, suspect, dataset)

  claim dataset.can_apply(result)
  claim every column: Text, value: Text, source: Text {
    result.covers(column, value, source)
      == (column == suspect.column and is_for(suspect, named, value, source, legitimate))
  }

  confirmation = suspect.confirm(named)

  prove every one in confirmation.spared_spellings {
    suspect.owner is none and is_declared(legitimate, suspect.column, one.value, one.source)
  }

  prove every source in confirmation.spared {
    suspect.owner is none and is_declared(legitimate, suspect.column, suspect.value, source)
  }

  prove every spelling in suspect.spellings {
    every source in spelling.spared {
      (named is not none and named != source)
        or confirmation.spared.has(source)
        or confirmation.spared_spellings.has(SparedSpelling { value: spelling.value, source })
    }
  }

  prove every value: Text, source: Text {
    not gives(suspect.spellings, value)
      or (named is not none and named != source)
      or confirmation.spares(value, source)
        == (suspect.owner is none and is_declared(legitimate, suspect.column, value, source))
  }

  confirmation
}

spec fn is_for(
  suspect: Suspect,
  named: Text?,
  value: Text,
  source: Text,
  legitimate: [Legitimate],
) -> Bool {
  gives(suspect.spellings, value)
    and (named is none or named == source)
    and if suspect.owner is some(owner) {
      source == owner.source
    } else {
      not is_declared(legitimate, suspect.column, value, source)
    }
}

// A suspect's count is of the records in the sources that it lists, which are those that its
// confirmation is for.
proof fn counts_sources(
  suspect: Suspect,
  named: Text?,
  dataset: Dataset,
  legitimate: [Legitimate],
  column: Int,
) {
  require is_sound_by_source(suspect, dataset, legitimate),
    dataset.columns.get(column) == suspect.column

  claim shows_count(
    suspect,
    named,
    dataset.rows.count(cells => is_counted(cells, suspect, named, dataset, column, legitimate)),
  )
  claim every cells in dataset.rows {
    is_counted(cells, suspect, named, dataset, column, legitimate)
      == is_for(suspect, named, cells[column], dataset.source_in(cells), legitimate)
  }

  if suspect.owner is some(owner) {
    prove suspect.count == dataset.rows.count(cells => {
      dataset.source_in(cells) == owner.source and gives(suspect.spellings, cells[column])
    })
  } else {
    prove every cells in dataset.rows {
      not holds_one(cells, dataset, column, suspect.spellings, legitimate, :counted)
        or records_from(
          dataset,
          column,
          suspect.spellings,
          legitimate,
          dataset.source_in(cells),
          :counted,
        ) > 0
    }
  }
}

// Whether they're just what a confirmation for this source spares.
spec fn are_spared_in_named(source: Text, listed: [SparedSpelling], suspect: Suspect) -> Bool {
  every one: SparedSpelling {
    listed.has(one)
      == (one.source == source
        and lists_source(suspect, source)
        and is_spared_by(suspect.spellings, one))
  }
}

// Whether they're just the spellings and sources that the suspect spares apart from `spared`.
spec fn are_spared_in_mixed(listed: [SparedSpelling], suspect: Suspect) -> Bool {
  every one: SparedSpelling {
    listed.has(one) == (not suspect.spared.has(one.source) and is_spared_by(suspect.spellings, one))
  }
}

spec fn is_spared_by(spellings: [Spelling], one: SparedSpelling) -> Bool {
  any spelling in spellings {
    spelling.value == one.value and spelling.spared.has(one.source)
  }
}

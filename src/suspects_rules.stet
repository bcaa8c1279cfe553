// The terms that the claims about suspects are written in.

part of suspects

// What holds of a suspect of the whole table.
pub spec fn is_sound(suspect: Suspect, dataset: Dataset, legitimate: [Legitimate]) -> Bool {
  suspect.owner is none
    and suspect.value != ""
    and not is_declared(legitimate, suspect.column, suspect.value, none)
    and spares_declared(suspect, legitimate)
    and is_well_founded(suspect)
    and are_exact(suspect.evidence, suspect.value, suspect.column, dataset)
    and any column, name in dataset.columns {
      name == suspect.column
        and dataset.source_column != column
        and has_exact_counts(suspect, dataset, column, legitimate)
    }
}

// By score, then by count, and then by column, value and source.
pub spec fn is_ranked(suspects: [Suspect]) -> Bool {
  every j, later in suspects {
    every i in 0..j { ranks_with(suspects[i], later) }
  }
}

pub spec fn has_no_repeats(suspects: [Suspect]) -> Bool {
  suspects.all_distinct(suspect => (suspect.column, suspect.value))
}

spec fn ranks_with(a: Suspect, b: Suspect) -> Bool {
  if a.score != b.score { return a.score > b.score }
  if a.count != b.count { return a.count > b.count }
  if a.column != b.column { return a.column < b.column }
  if a.value != b.value { return a.value < b.value }
  a.owner is none
    or b.owner is none
    or (a.owner is some(first) and b.owner is some(second) and first.source <= second.source)
}

spec fn spares_declared(suspect: Suspect, legitimate: [Legitimate]) -> Bool {
  every source: Text {
    suspect.spared.has(source) == is_declared(legitimate, suspect.column, suspect.value, source)
  }
}

// Its score is that of its evidence, which is enough, and isn't only that it's common.
spec fn is_well_founded(suspect: Suspect) -> Bool {
  suspect.score == points_of(suspect.evidence)
    and suspect.score >= 2
    and any piece in suspect.evidence {
      piece.sign is not :spike(_) and piece.sign is not :new_year_spike(_)
    }
}

// The count and the sources are of the records that aren't spared, and `legitimate_in` has the
// rest.
spec fn has_exact_counts(
  suspect: Suspect,
  dataset: Dataset,
  column: Int,
  legitimate: [Legitimate],
) -> Bool {
  suspect.count > 0
    and suspect.count
      == holding_undeclared(dataset, dataset.rows, column, suspect.value, legitimate)
    and are_exact_uses(suspect.sources, dataset, column, suspect.value)
    and are_exact_uses(suspect.legitimate_in, dataset, column, suspect.value)
    and (every use in suspect.sources { not suspect.spared.has(use.source) })
    and (every use in suspect.legitimate_in { suspect.spared.has(use.source) })
    and every source: Text {
      holding_from(dataset, dataset.rows, column, suspect.value, source) == 0
        or (any use in suspect.sources { use.source == source })
        or (any use in suspect.legitimate_in { use.source == source })
    }
}

spec fn are_exact_uses(uses: [SourceUse], dataset: Dataset, column: Int, value: Text) -> Bool {
  is_heaviest_first(uses) and uses.all_distinct(use => use.source) and every use in uses {
    use.count > 0
      and use.count == holding_from(dataset, dataset.rows, column, value, use.source)
      and use.records == from_source(dataset, dataset.rows, use.source)
  }
}

spec fn is_heaviest_first(sources: [SourceUse]) -> Bool {
  every j, later in sources {
    every i in 0..j {
      sources[i].count > later.count
        or (sources[i].count == later.count and sources[i].source <= later.source)
    }
  }
}

spec fn is_made_of(
  suspect: Suspect,
  evidence: [Evidence],
  dataset: Dataset,
  column: Int,
  legitimate: [Legitimate],
) -> Bool {
  suspect.column == name_of(column, dataset)
    and identical(suspect.evidence[..], evidence)
    and suspect.score == points_of(evidence)
    and has_exact_counts(suspect, dataset, column, legitimate)
    and spares_declared(suspect, legitimate)
    and suspect.owner is none
    and suspect.stands_out_in.size == 0
}

spec fn examined_in(dataset: Dataset) -> [Int] {
  range_list(0, dataset.columns.size).filter(column => dataset.source_column != column)
}

spec fn are_profiles_of(profiles: [Profile], dataset: Dataset) -> Bool {
  profiles.size == examined_in(dataset).size and every at, profile in profiles {
    dataset.columns.get(examined_in(dataset)[at]) == profile.name and profile.is_from(dataset)
  }
}

spec fn are_source_sizes(sizes: Map<Text, Int>, dataset: Dataset) -> Bool {
  every source: Text {
    (sizes.get(source) else 0) == from_source(dataset, dataset.rows, source)
  }
}

spec fn is_usage(
  usage: Usage,
  dataset: Dataset,
  rows: [List<Text>],
  column: Int,
  value: Text,
  legitimate: [Legitimate],
) -> Bool {
  usage.count == holding_undeclared(dataset, rows, column, value, legitimate)
    and (every source: Text {
      usage.spared.has(source) == is_declared(legitimate, name_of(column, dataset), value, source)
    })
    and (every _, count in usage.by_source { count > 0 })
    and every source: Text {
      (usage.by_source.get(source) else 0) == holding_from(dataset, rows, column, value, source)
    }
}

spec fn name_of(column: Int, dataset: Dataset) -> Text { dataset.columns.get(column) else "" }

spec fn holding_undeclared(
  dataset: Dataset,
  rows: [List<Text>],
  column: Int,
  value: Text,
  legitimate: [Legitimate],
) -> Int {
  rows.count(row => {
    row.get(column) == value
      and not is_declared(legitimate, name_of(column, dataset), value, dataset.source_in(row))
  })
}

spec fn holding_from(
  dataset: Dataset,
  rows: [List<Text>],
  column: Int,
  value: Text,
  source: Text,
) -> Int {
  rows.count(row => row.get(column) == value and dataset.source_in(row) == source)
}

spec fn from_source(dataset: Dataset, rows: [List<Text>], source: Text) -> Int {
  rows.count(row => dataset.source_in(row) == source)
}

// The terms that the claims about suspects are written in.

part of suspects

pub spec fn is_sound(suspect: Suspect, dataset: Dataset, legitimate: [Legitimate]) -> Bool {
  is_undeclared(suspect, legitimate)
    and is_well_founded(suspect)
    and are_exact(suspect.evidence, suspect.value, suspect.column, dataset)
    and any column, name in dataset.columns {
      name == suspect.column
        and dataset.source_column != column
        and has_exact_counts(suspect, dataset, column)
    }
}

// By score, then by count, and then by column and value.
pub spec fn is_ranked(suspects: [Suspect]) -> Bool {
  every j, later in suspects {
    every i in 0..j { ranks_with(suspects[i], later) }
  }
}

pub spec fn has_no_repeats(suspects: [Suspect]) -> Bool {
  suspects.all_distinct(suspect => (suspect.column, suspect.value))
}

pub spec fn names_known_columns(legitimate: [Legitimate], dataset: Dataset) -> Bool {
  every declared in legitimate {
    if declared.column is some(name) { dataset.columns.has(name) }
  }
}

spec fn ranks_with(a: Suspect, b: Suspect) -> Bool {
  if a.score != b.score { return a.score > b.score }
  if a.count != b.count { return a.count > b.count }
  if a.column != b.column { return a.column < b.column }
  a.value <= b.value
}

spec fn is_undeclared(suspect: Suspect, legitimate: [Legitimate]) -> Bool {
  every declared in legitimate {
    declared.value != suspect.value or (declared.column is some(name) and name != suspect.column)
  }
}

// Its score is that of its evidence, which is enough, and isn't only that it's common.
spec fn is_well_founded(suspect: Suspect) -> Bool {
  suspect.score == points_of(suspect.evidence)
    and suspect.score >= 2
    and any piece in suspect.evidence {
      piece.sign is not :spike(_) and piece.sign is not :new_year_spike(_)
    }
}

spec fn has_exact_counts(suspect: Suspect, dataset: Dataset, column: Int) -> Bool {
  suspect.count > 0
    and suspect.count == holding(dataset.rows, column, suspect.value)
    and is_heaviest_first(suspect.sources)
    and suspect.sources.all_distinct(use => use.source)
    and (every use in suspect.sources {
      use.count > 0
        and use.count == holding_from(dataset, dataset.rows, column, suspect.value, use.source)
        and use.records == from_source(dataset, dataset.rows, use.source)
    })
    and every source: Text {
      holding_from(dataset, dataset.rows, column, suspect.value, source) == 0
        or any use in suspect.sources { use.source == source }
    }
}

spec fn is_heaviest_first(sources: [SourceUse]) -> Bool {
  every j, later in sources {
    every i in 0..j {
      sources[i].count > later.count
        or (sources[i].count == later.count and sources[i].source <= later.source)
    }
  }
}

spec fn are_source_sizes(sizes: Map<Text, Int>, dataset: Dataset) -> Bool {
  every source: Text {
    (sizes.get(source) else 0) == from_source(dataset, dataset.rows, source)
  }
}

spec fn is_usage(
  usage: Usage,
  dataset: Dataset,
  rows: [List<Text>],
  column: Int,
  value: Text,
) -> Bool {
  usage.count > 0
    and usage.count == holding(rows, column, value)
    and (every _, count in usage.by_source { count > 0 })
    and every source: Text {
      (usage.by_source.get(source) else 0) == holding_from(dataset, rows, column, value, source)
    }
}

spec fn holding(rows: [List<Text>], column: Int, value: Text) -> Int {
  rows.count(row => row.get(column) == value)
}

spec fn holding_from(
  dataset: Dataset,
  rows: [List<Text>],
  column: Int,
  value: Text,
  source: Text,
) -> Int {
  rows.count(row => row.get(column) == value and dataset.source_in(row) == source)
}

spec fn from_source(dataset: Dataset, rows: [List<Text>], source: Text) -> Int {
  rows.count(row => dataset.source_in(row) == source)
}

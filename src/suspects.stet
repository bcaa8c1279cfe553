// Turns the evidence into a ranked list of suspects, with the sources that use each one.

import ./dataset { Confirmation, Dataset, DatasetError, position_of }
import ./evidence { Evidence, is_enough, records, score }
import ./examine
import ./profile { profile_of }

// A value that's known to be real. Without a column, it's legitimate in all of them.
pub data Legitimate { value: Text, column: Text? = none }

// Of this source's `records`, `count` hold the suspect.
pub data SourceUse { source: Text, count: Int, records: Int }

// A value that probably stands for "missing" in one column, where `count` records hold it. The
// sources are those that use it, heaviest first. The score adds up the strength of the evidence.
pub data Suspect {
  column: Text,
  value: Text,
  count: Int,
  score: Int,
  evidence: List<Evidence>,
  sources: List<SourceUse>,
}

// Returns a confirmation to pass to `clean`, for every source or for just one.
pub fn Suspect.confirm(self, source: Str? = none) -> Confirmation {
  claim result.column == @column and result.value == @value and result.source == source

  Confirmation { column: @column, value: @value, source }
}

pub Suspect is Shown {
  fn text(self) -> Text {
    var text = "{@column} = \"{@value}\" in {records(@count)} (score {@score})"
    for piece in @evidence { text.add("\n  - {piece}") }

    // There's nothing to add if the dataset doesn't name its sources.
    if @sources.any(use => not use.source.is_empty()) {
      uses = @sources.map(use => "\"{use.source}\" ({use.count} of {use.records})")
      text.add("\n  used by {uses.join(", ")}")
    }

    text
  }
}

pub fn find(dataset: Dataset, legitimate: [Legitimate]) -> List<Suspect> fails DatasetError {
  claim if succeeds {
    every suspect in result { is_sound(suspect, dataset, legitimate) }
  }

  // With a misspelled column, the value that it was meant to protect would be flagged.
  for declared in legitimate {
    if declared.column is some(name) { _ = position_of(name, dataset.columns) }
  }

  declared = Set.of(legitimate)
  source_sizes = records_by_source(dataset)

  // The source isn't a companion either, since a disguise often belongs to just one source.
  examined = List
    .filled_by(dataset.columns.size, column => column)
    .filter(column => dataset.source_column != column)
  profiles = examined.map(column => profile_of(dataset, column))

  var suspects = List<Suspect>()
  for at, column in examined {
    invariant every suspect in suspects { is_sound(suspect, dataset, legitimate) }

    name = dataset.columns[column]
    var found = examine.evidence_in(profiles, at)
    found.retain(
      (value, evidence) => is_enough(evidence) and not is_declared(declared, name, value)
    )
    for value, usage in usage_of(dataset, column, found) {
      invariant every suspect in suspects { is_sound(suspect, dataset, legitimate) }

      evidence = found[value]
      sources = sources_of(usage, source_sizes)
      suspects.push(Suspect {
        column: name,
        value,
        count: usage.count,
        score: score(evidence),
        evidence,
        sources,
      })
    }
  }

  suspects.sort_by(
    suspect => (-suspect.score, -suspect.count, suspect.column[..], suspect.value[..])
  )
  suspects
}

fn is_declared(declared: Set<Legitimate>, column: Str, value: Str) -> Bool {
  declared.has(Legitimate { value }) or declared.has(Legitimate { value, column })
}

fn records_by_source(dataset: Dataset) -> Map<Text, Int> {
  claim every source: Text {
    (result.get(source) else 0) == from_source(dataset, dataset.rows, source)
  }

  var sizes = Map<Text, Int>()
  for row in dataset.rows { sizes.increment(dataset.source_of(row)) }

  sizes
}

// How many records hold a value, in all and in each source.
data Usage { count: Int = 0, by_source: Map<Text, Int> = Map() }

// Counts the wanted values afresh from the rows, so that no detector's mistake can reach a count.
fn usage_of(dataset: Dataset, column: Size, wanted: Map<Text, List<Evidence>>) -> Map<Text, Usage> {
  require column < dataset.columns.size

  claim every value, usage in result {
    wanted.has(value) and is_usage(usage, dataset, dataset.rows, column, value)
  }

  var usages = Map<Text, Usage>()
  for done, row in dataset.rows {
    invariant every value, usage in usages {
      wanted.has(value) and is_usage(usage, dataset, dataset.rows[..done], column, value)
    }

    invariant every earlier in dataset.rows[..done] {
      usages.has(earlier[column]) or not wanted.has(earlier[column])
    }

    if not wanted.has(row[column]) { continue }
    edit usage = usages.get_or_insert(row[column], Usage {})
    usage.count += 1
    usage.by_source.increment(dataset.source_of(row))
  }

  usages
}

fn sources_of(usage: Usage, source_sizes: Map<Text, Int>) -> List<SourceUse> {
  claim every use in result {
    usage.by_source.get(use.source) == use.count and source_sizes.get(use.source) == use.records
  }

  claim every source, _ in usage.by_source {
    any use in result { use.source == source }
  }

  claim result.size == usage.by_source.size

  var sources = usage.by_source.map((source, count) => {
    SourceUse { source, count, records: source_sizes[source] }
  })

  sources.sort_by(use => (-use.count, use.source[..]))
  sources
}

// The claims are written in these terms, which are never compiled.

pub spec fn is_sound(suspect: Suspect, dataset: Dataset, legitimate: [Legitimate]) -> Bool {
  (every declared in legitimate {
    declared.value != suspect.value or (declared.column is some(name) and name != suspect.column)
  })
    and (any piece in suspect.evidence {
      piece.sign is not :spike(_) and piece.sign is not :new_year_spike(_)
    })
    and any column, name in dataset.columns {
      name == suspect.column and has_exact_counts(suspect, dataset, column)
    }
}

spec fn has_exact_counts(suspect: Suspect, dataset: Dataset, column: Int) -> Bool {
  suspect.count == holding(dataset.rows, column, suspect.value)
    and (every use in suspect.sources {
      use.count > 0
        and use.count == holding_from(dataset, dataset.rows, column, suspect.value, use.source)
        and use.records == from_source(dataset, dataset.rows, use.source)
    })
    and every source: Text {
      holding_from(dataset, dataset.rows, column, suspect.value, source) == 0
        or any use in suspect.sources { use.source == source }
    }
}

spec fn is_usage(
  usage: Usage,
  dataset: Dataset,
  rows: [List<Text>],
  column: Int,
  value: Text,
) -> Bool {
  usage.count == holding(rows, column, value)
    and (every _, count in usage.by_source { count > 0 })
    and every source: Text {
      (usage.by_source.get(source) else 0) == holding_from(dataset, rows, column, value, source)
    }
}

spec fn holding(rows: [List<Text>], column: Int, value: Text) -> Int {
  rows.count(row => row.get(column) == value)
}

spec fn holding_from(
  dataset: Dataset,
  rows: [List<Text>],
  column: Int,
  value: Text,
  source: Text,
) -> Int {
  rows.count(row => row.get(column) == value and dataset.source_in(row) == source)
}

spec fn from_source(dataset: Dataset, rows: [List<Text>], source: Text) -> Int {
  rows.count(row => dataset.source_in(row) == source)
}

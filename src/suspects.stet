// Turns the evidence into a ranked list of suspects, with the sources that use each one.

import ./dataset { Confirmation, Dataset, DatasetError, position_of }
import ./evidence { Evidence, is_enough, records, score }
import ./examine
import ./profile { profile_of }

// A value that's known to be real. Without a column, it's legitimate in all of them.
pub data Legitimate { value: Text, column: Text? = none }

// Of this source's `records`, `count` hold the suspect.
pub data SourceUse { source: Text, count: Int, records: Int }

// A value that probably stands for "missing" in one column, where `count` records hold it. The
// sources are those that use it, heaviest first. The score adds up the strength of the evidence.
pub data Suspect {
  column: Text,
  value: Text,
  count: Int,
  score: Int,
  evidence: List<Evidence>,
  sources: List<SourceUse>,
}

// Returns a confirmation to pass to `clean`, for every source or for just one.
pub fn Suspect.confirm(self, source: Str? = none) -> Confirmation {
  Confirmation { column: @column, value: @value, source }
}

pub Suspect is Shown {
  fn text(self) -> Text {
    var text = "{@column} = \"{@value}\" in {records(@count)} (score {@score})"
    for piece in @evidence { text.add("\n  - {piece}") }

    // There's nothing to add if the dataset doesn't name its sources.
    if @sources.any(use => not use.source.is_empty()) {
      uses = @sources.map(use => "\"{use.source}\" ({use.count} of {use.records})")
      text.add("\n  used by {uses.join(", ")}")
    }

    text
  }
}

pub fn find(dataset: Dataset, legitimate: [Legitimate]) -> List<Suspect> fails DatasetError {
  // With a misspelled column, the value that it was meant to protect would be flagged.
  for declared in legitimate {
    if declared.column is some(name) { _ = position_of(name, dataset.columns) }
  }

  declared = Set.of(legitimate)
  source_sizes = records_by_source(dataset)

  // The source isn't a companion either, since a disguise often belongs to just one source.
  examined = List
    .filled_by(dataset.columns.size, column => column)
    .filter(column => dataset.source_column != column)
  profiles = examined.map(column => profile_of(dataset, column))

  var suspects = List<Suspect>()
  for at, column in examined {
    name = dataset.columns[column]
    var found = examine.evidence_in(profiles, at)
    found.retain(
      (value, evidence) => is_enough(evidence) and not is_declared(declared, name, value)
    )
    suspects.append(suspects_in(dataset, column, found, source_sizes))
  }

  suspects.sort_by(
    suspect => (-suspect.score, -suspect.count, suspect.column[..], suspect.value[..])
  )
  suspects
}

fn is_declared(declared: Set<Legitimate>, column: Str, value: Str) -> Bool {
  declared.has(Legitimate { value }) or declared.has(Legitimate { value, column })
}

fn records_by_source(dataset: Dataset) -> Map<Text, Int> {
  var sizes = Map<Text, Int>()
  for row in dataset.rows { sizes.increment(dataset.source_of(row)) }
  sizes
}

fn suspects_in(
  dataset: Dataset,
  column: Size,
  found: Map<Text, List<Evidence>>,
  source_sizes: Map<Text, Int>,
) -> List<Suspect> {
  var uses = Map<Text, Map<Text, Int>>()
  for row in dataset.rows {
    if found.has(row[column]) {
      uses.get_or_insert(row[column], Map()).increment(dataset.source_of(row))
    }
  }

  uses.map((value, by_source) => {
    var sources = by_source.map((source, count) => {
      SourceUse { source, count, records: source_sizes[source] }
    })

    sources.sort_by(use => (-use.count, use.source[..]))
    Suspect {
      column: dataset.columns[column],
      value,
      count: by_source.values().sum(),
      score: score(found[value]),
      evidence: found[value],
      sources,
    }
  })
}

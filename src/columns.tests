// Helpers that build columns for tests, and write out what's found in them.

import ./dataset { Dataset }
import ./profile { Profile, profile_of }
import ./suspects { Suspect }

pub fn times(count: Size, value: Str) -> List<Text> { List.filled(count, Text(value)) }

// Returns each number from first to last, `count` times.
pub fn numbers(first: Int, last: Int, count: Size = 1) -> List<Text> {
  var values = List<Text>()
  for number in first..=last { values.append(times(count, "{number}")) }
  values
}

pub fn column(values: [Text]) -> Dataset { Dataset.new(["value"], values.map(value => [value])) }

internal fn profile(values: [Text]) -> Profile { profile_of(column(values), 0) }

// Returns each suspect and its evidence on one line, as in "999: repeats the same keys; ...".
pub fn verdicts(dataset: Dataset) -> List<Text> {
  suspects.find(dataset, []).map(suspect => {
    "{suspect.value}: {suspect.evidence.map(piece => "{piece}").join("; ")}"
  })
}

pub fn suspects_among(values: [Text]) -> List<Suspect> { suspects.find(column(values), []) }

pub fn flagged(values: [Text]) -> List<Text> {
  suspects_among(values).map(suspect => suspect.value)
}

// Returns all that a reviewer reads of each suspect.
pub fn texts(found: [Suspect]) -> List<Text> { found.map(suspect => "{suspect}") }

// Returns what a reviewer should read of a suspect in a `column`, given its sentences of evidence.
pub fn expected_text(shown: Str, evidence: [Text], records: Int, score: Int) -> Text {
  "value = \"{shown}\" in {records} records (score {score})\n  - {evidence.join("\n  - ")}"
}

// Helpers that build columns for tests.

import ./dataset { Dataset }
import ./profile { Profile, profile_of }
import ./suspects

pub fn times(count: Size, value: Str) -> List<Text> { List.filled(count, Text(value)) }

// Returns each number from first to last, `count` times.
pub fn numbers(first: Int, last: Int, count: Size = 1) -> List<Text> {
  var values = List<Text>()
  for number in first..=last { values.append(times(count, "{number}")) }
  values
}

pub fn column(values: [Text]) -> Dataset { Dataset.new(["value"], values.map(value => [value])) }

internal fn profile(values: [Text]) -> Profile { profile_of(column(values), 0) }

// Returns each suspect and its evidence on one line, as in "999: repeats the same keys; ...".
pub fn verdicts(dataset: Dataset) -> List<Text> {
  suspects.find(dataset, []).map(suspect => {
    "{suspect.value}: {suspect.evidence.map(piece => "{piece}").join("; ")}"
  })
}

pub fn flagged(values: [Text]) -> List<Text> {
  suspects.find(column(values), []).map(suspect => suspect.value)
}

// Returns all that a reviewer reads of each suspect.
pub fn reports(values: [Text]) -> List<Text> {
  suspects.find(column(values), []).map(suspect => "{suspect}")
}

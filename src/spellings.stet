// Gathers the values that differ only in the case of the letters A to Z, and picks their leader.

import ./evidence { Evidence, score }
import ./profile { Profile }

// One way that a suspect is written, and how many of its records are written so. It was declared
// legitimate in the `spared` sources, which are in order of name, and aren't counted.
pub data Spelling { value: Text, count: Int, spared: List<Text> = [] }

// Returns what all the spellings of a value have in common.
internal fn folded(value: Str) -> Text { value.lower_ascii() }

// Returns every spelling that the column has of these values, by what they fold to.
internal fn spellings_in(profile: Profile, values: [Text]) -> Map<Text, List<Spelling>> {
  var groups = Map<Text, List<Spelling>>()
  for value in values { groups[folded(value)] = [] }
  if groups.is_empty() { return groups }

  // Most values are ruled out by their size alone, which saves folding them.
  sizes = Set.of(values.map(value => value.size))
  for value, count in profile.counts {
    if not sizes.has(value.size) { continue }
    if edit groups.get(folded(value)) is some(group) { group.push(Spelling { value, count }) }
  }

  groups
}

// Puts first the spelling that would rank highest of those in `found`, and the rest heaviest first.
// Returns none if `found` has none of them.
internal fn leader_first(
  take spellings: List<Spelling>,
  found: Map<Text, List<Evidence>>,
) -> List<Spelling>? {
  spellings.sort_by(spelling => (-spelling.count, spelling.value[..]))

  // Of equal scores, this takes the first.
  at = try spellings.find_max_by(spelling => {
    if found.get(spelling.value) is some(evidence) { score(evidence) } else { 0 }
  })

  if not found.has(spellings[at].value) { return none }
  leader = spellings.remove(at)
  spellings.insert(0, leader)
  spellings
}

// Returns how many records hold each of these values in any spelling, by what it folds to.
internal fn records_in(profile: Profile, values: [Text]) -> Map<Text, Int> {
  var totals = Map<Text, Int>()
  for key, group in spellings_in(profile, values) { totals[key] = records_of(group) }

  totals
}

internal fn records_of(spellings: [Spelling]) -> Int { spellings.sum(spelling => spelling.count) }

// Gathers the evidence against each value in a column.

import ./evidence { Evidence }
import ./patterns
import ./profile { Profile }

// Returns the values that there's any evidence against.
internal fn evidence_in(profile: Profile) -> Map<Text, List<Evidence>> {
  var found = Map<Text, List<Evidence>>()
  for value, _ in profile.counts {
    shape = patterns.shape_of(value) else continue
    found[value] = [Evidence { sign: :pattern(shape.pattern), strength: shape.strength }]
  }

  found
}

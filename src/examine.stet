// Gathers the evidence against each value in a column.

import ./evidence { Evidence }
import ./outliers { ordinary_points, outliers_in }
import ./profile { Profile }
import ./scale { scale_of }
import ./shapes { misfits_in, patterns_in }

// Returns the values that there's any evidence against.
internal fn evidence_in(profile: Profile) -> Map<Text, List<Evidence>> {
  scale = scale_of(profile)
  ordinary = ordinary_points(scale)
  findings =
    patterns_in(profile, scale) + misfits_in(profile, scale) + outliers_in(profile, scale, ordinary)

  var found = Map<Text, List<Evidence>>()
  for finding in findings {
    found.get_or_insert(profile.value(finding.id), []).push(finding.evidence)
  }

  found
}

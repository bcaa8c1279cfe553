// Gathers the evidence against each value in a column.

import ./companions { varied_companions_in }
import ./evidence { Evidence, Finding, is_enough }
import ./new_year { new_year_spikes_in }
import ./outliers { ordinary_points, outliers_in }
import ./profile { Profile }
import ./scale { scale_of }
import ./shapes { misfits_in, patterns_in }
import ./spikes { spikes_in }

// Returns the values in `profiles[own]` that there's any evidence against.
internal fn evidence_in(profiles: [Profile], own: Size) -> Map<Text, List<Evidence>> {
  profile = profiles[own]
  scale = scale_of(profile)
  ordinary = ordinary_points(scale)

  var found = Map<Size, List<Evidence>>()
  add(edit found, patterns_in(profile, scale))
  add(edit found, misfits_in(profile, scale))
  add(edit found, outliers_in(profile, scale, ordinary))
  add(edit found, varied_companions_in(profiles, own, scale.kind))

  add(edit found, spikes_in(profile, scale, ordinary, suspects_so_far(found)))
  add(edit found, new_year_spikes_in(profile, scale, suspects_so_far(found)))
  Map.of_pairs(found.map((id, evidence) => (Text(profile.value(id)), evidence)))
}

fn add(edit found: Map<Size, List<Evidence>>, take findings: List<Finding>) {
  for finding in take findings { found.get_or_insert(finding.id, []).push(finding.evidence) }
}

fn suspects_so_far(found: Map<Size, List<Evidence>>) -> Set<Size> {
  Set.of(found.filter((_, evidence) => is_enough(evidence)).keys())
}

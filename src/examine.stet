// Gathers the evidence against each value in a column.

import ./companions { varied_companions_in }
import ./dataset { Dataset }
import ./evidence { Evidence, Finding, is_enough }
import ./exactness { are_exact, is_exact }
import ./new_year { new_year_spikes_in }
import ./outliers { ordinary_points, outliers_in }
import ./profile { Profile }
import ./scale { scale_of }
import ./shapes { misfits_in, patterns_in }
import ./spikes { spikes_in }

// Returns the values in `profiles[own]` that there's any evidence against.
internal fn evidence_in(
  profiles: [Profile],
  own: Size,
  dataset: ProofOnly<Dataset>,
) -> Map<Text, List<Evidence>> {
  require own < profiles.size
  proved require every profile in profiles { profile.is_from(dataset) }

  claim is_all_exact(result, profiles[own], dataset)

  profile = profiles[own]
  scale = scale_of(profile)
  ordinary = ordinary_points(profile, scale)

  var found = Map<Text, List<Evidence>>()
  add(edit found, profile, dataset, patterns_in(profile, scale))
  add(edit found, profile, dataset, misfits_in(profile, scale))
  add(edit found, profile, dataset, outliers_in(profile, scale, ordinary))
  add(edit found, profile, dataset, varied_companions_in(profiles, own, scale.kind))

  spikes = spikes_in(profile, scale, ordinary, suspects_so_far(found, profile))
  add(edit found, profile, dataset, spikes)
  new_years = new_year_spikes_in(profile, scale, suspects_so_far(found, profile))
  add(edit found, profile, dataset, new_years)
  found
}

// All evidence comes in here, so each detector has to prove that its counts are exact.
fn add(
  edit found: Map<Text, List<Evidence>>,
  profile: Profile,
  dataset: ProofOnly<Dataset>,
  findings: [Finding],
) {
  proved require every finding in findings {
    finding.id < profile.counts.size
      and is_exact(finding.evidence.sign, profile.counts.keys()[finding.id], profile.name, dataset)
  }

  proved require is_all_exact(found, profile, dataset)

  claim is_all_exact(found, profile, dataset)

  for finding in findings {
    invariant is_all_exact(found, profile, dataset)

    found.get_or_insert(profile.value(finding.id), []).push(finding.evidence)
  }
}

// Returns their ids.
fn suspects_so_far(found: Map<Text, List<Evidence>>, profile: Profile) -> Set<Size> {
  var ids = Set<Size>()
  for value, evidence in found {
    if is_enough(evidence) and profile.counts.position(value) is some(id) { ids.add(id) }
  }

  ids
}

spec fn is_all_exact(found: Map<Text, List<Evidence>>, profile: Profile, dataset: Dataset) -> Bool {
  every value, evidence in found {
    profile.counts.has(value) and are_exact(evidence, value, profile.name, dataset)
  }
}

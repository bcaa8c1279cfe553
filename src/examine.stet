// Gathers the evidence against each value in a column.

import ./companions { varied_companions_in }
import ./evidence { Evidence, Finding, is_enough }
import ./exactness { are_exact, is_exact }
import ./new_year { new_year_spikes_in }
import ./outliers { ordinary_points, outliers_in }
import ./profile { Profile }
import ./scale { scale_of }
import ./shapes { misfits_in, patterns_in }
import ./spikes { spikes_in }

// Returns the values in `profiles[own]` that there's any evidence against.
internal fn evidence_in(profiles: [Profile], own: Size) -> Map<Text, List<Evidence>> {
  require own < profiles.size

  claim every _, evidence in result { are_exact(evidence, profiles[own].cells) }

  profile = profiles[own]
  scale = scale_of(profile)
  ordinary = ordinary_points(scale)

  var found = Map<Text, List<Evidence>>()
  add(edit found, profile, patterns_in(profile, scale))
  add(edit found, profile, misfits_in(profile, scale))
  add(edit found, profile, outliers_in(profile, scale, ordinary))
  add(edit found, profile, varied_companions_in(profiles, own, scale.kind))

  add(edit found, profile, spikes_in(profile, scale, ordinary, suspects_so_far(found, profile)))
  add(edit found, profile, new_year_spikes_in(profile, scale, suspects_so_far(found, profile)))
  found
}

// All evidence comes in here, so each detector has to prove that its counts are exact.
fn add(edit found: Map<Text, List<Evidence>>, profile: Profile, findings: [Finding]) {
  proved require every finding in findings { is_exact(finding.evidence.sign, profile.cells) }
  proved require every _, evidence in found { are_exact(evidence, profile.cells) }

  claim every _, evidence in found { are_exact(evidence, profile.cells) }

  for finding in findings {
    invariant every _, evidence in found { are_exact(evidence, profile.cells) }

    found.get_or_insert(profile.value(finding.id), []).push(finding.evidence)
  }
}

// Returns their ids.
fn suspects_so_far(found: Map<Text, List<Evidence>>, profile: Profile) -> Set<Size> {
  var ids = Set<Size>()
  for value, evidence in found {
    if is_enough(evidence) and profile.counts.position(value) is some(id) { ids.add(id) }
  }

  ids
}

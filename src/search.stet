// The ordinary search, which turns the whole table's evidence into a ranked list of suspects.

part of suspects

pub fn find(dataset: Dataset, legitimate: [Legitimate]) -> List<Suspect> fails DatasetError {
  claim succeeds == can_apply(legitimate, dataset)
  claim if succeeds {
    every suspect in result { is_sound(suspect, dataset, legitimate) }
  }

  claim if succeeds {
    every suspect in result { suspect.stands_out_in.is_empty() }
  }

  claim if succeeds { is_ranked(result) and has_no_repeats(result) }

  declared = Declared.new(legitimate, dataset)
  ranked(pooled(dataset, profiles_of(dataset), declared, records_by_source(dataset)))
}

// The source isn't examined, and isn't a companion either, since a disguise often belongs to just
// one source.
fn profiles_of(dataset: Dataset) -> List<Profile> {
  claim are_profiles_of(result, dataset)

  examined_columns(dataset).map(column => profile_of(dataset, column))
}

// Returns the whole table's suspects.
fn pooled(
  dataset: Dataset,
  profiles: [Profile],
  declared: Declared,
  source_sizes: Map<Text, Int>,
) -> List<Suspect> {
  proved require are_profiles_of(profiles, dataset) and are_source_sizes(source_sizes, dataset)

  claim every suspect in result {
    is_sound(suspect, dataset, declared.given) and suspect.stands_out_in.is_empty()
  }

  claim has_no_repeats(result)

  examined = examined_columns(dataset)
  prove examined.size == profiles.size
  var suspects = List<Suspect>()
  for at, column in examined {
    invariant every suspect in suspects {
      is_sound(suspect, dataset, declared.given) and suspect.stands_out_in.is_empty()
    }

    invariant has_no_repeats(suspects)
    invariant every suspect in suspects {
      every later in at..examined.size { suspect.column != dataset.columns[examined[later]] }
    }

    found = doubted_in(profiles, at, declared, proof_only(dataset))
    suspects.append(suspects_in(dataset, column, profiles[at], found, declared, source_sizes))
  }

  suspects
}

// Returns the values in `profiles[at]` that have enough evidence, and aren't legitimate everywhere.
fn doubted_in(
  profiles: [Profile],
  at: Size,
  declared: Declared,
  dataset: ProofOnly<Dataset>,
) -> Map<Text, List<Evidence>> {
  require at < profiles.size
  proved require every profile in profiles { profile.is_from(dataset) }

  claim every value, evidence in result {
    is_enough(evidence)
      and profiles[at].counts.has(value)
      and are_exact(evidence, value, profiles[at].name, dataset)
      and not is_declared(declared.given, profiles[at].name, value, none)
  }

  var found = examine.evidence_in(profiles, at, dataset)
  found.retain(
    (value, evidence) => is_enough(evidence) and not declared.has(profiles[at].name, value, none)
  )
  found
}

fn examined_columns(dataset: Dataset) -> List<Size> {
  claim every column in result {
    column < dataset.columns.size and dataset.source_column != column
  }

  claim result.all_distinct(column => column)
  claim result == examined_in(dataset)

  var columns = List<Size>()
  for column in 0..dataset.columns.size {
    if dataset.source_column != column { columns.push(column) }
  }

  columns
}

// Makes one suspect of the spellings of each value in `found`. A spelling has no part in it if it's
// legitimate in every source that holds it.
fn suspects_in(
  dataset: Dataset,
  column: Size,
  profile: Profile,
  found: Map<Text, List<Evidence>>,
  declared: Declared,
  source_sizes: Map<Text, Int>,
) -> List<Suspect> {
  require column < dataset.columns.size
  proved require are_source_sizes(source_sizes, dataset)
  proved require profile.name == dataset.columns[column] and profile.is_from(dataset)
  proved require every _, evidence in found { points_of(evidence) > 0 }

  claim has_no_repeats(result)
  claim every suspect in result {
    found.has(suspect.value)
      and is_made_of(suspect, found[suspect.value], dataset, column, declared.given)
  }

  groups = spellings_in(profile, found.keys())
  usages = usage_of(dataset, column, undeclared_in(groups, profile.name, declared), declared)
  var suspects = List<Suspect>()
  for key, group in groups {
    invariant has_no_repeats(suspects)
    invariant every suspect in suspects { not _rest.has(lowered(suspect.value)) }
    invariant every suspect in suspects {
      found.has(suspect.value)
        and is_made_of(suspect, found[suspect.value], dataset, column, declared.given)
    }

    unordered = counted(group, usages)
    proof counted_are_taken_in(unordered, group, key, usages, dataset, column, declared.given)
    spec before = unordered
    candidate = candidate_of(profile.name, unordered, found) else continue
    proof reordered_are_taken_in(candidate.spellings, before, key, dataset, column, declared.given)
    suspects.push(
      with_sources(candidate, usages, source_sizes, proof_only(dataset), column, declared.given)
    )
  }

  suspects
}

// Makes the whole table's suspect, by adding up its spellings' records in each source.
fn with_sources(
  take candidate: Candidate,
  usages: Map<Text, Usage>,
  source_sizes: Map<Text, Int>,
  dataset: ProofOnly<Dataset>,
  column: Size,
  legitimate: ProofOnly<List<Legitimate>>,
) -> Suspect {
  proved require dataset.columns.get(column) == candidate.column
  proved require are_source_sizes(source_sizes, dataset)
    and are_usages(usages, dataset, column, legitimate)
  proved require candidate.is_in_order()
    and are_taken_in(candidate.spellings, lowered(candidate.value), dataset, column, legitimate)
  proved require every spelling in candidate.spellings { usages.has(spelling.value) }

  claim result.value == old candidate.value
    and is_made_of(result, old candidate.evidence, dataset, column, legitimate)

  usage = joint_usage(candidate.spellings, usages, dataset, column, legitimate)
  suspect_of(
    candidate,
    usage.count,
    sources_of(usage.by_source, source_sizes),
    legitimate_in: sources_of(usage.left_out, source_sizes),
    spared: usage.spared.keys().sorted(),
  )
}

fn ranked(take suspects: List<Suspect>) -> List<Suspect> {
  proved require every suspect in suspects { suspect.score > 0 and suspect.count > 0 }

  claim is_permutation(result, old suspects) and is_ranked(result)

  suspects.sort_by(
    suspect => (
      -suspect.score,
      -suspect.count,
      suspect.column[..],
      suspect.value[..],
      suspect.owner_name(),
    )
  )
  suspects
}

fn Suspect.owner_name(self) -> Str {
  if @owner is some(owner) { owner.source } else { "" }
}

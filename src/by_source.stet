// Judges each source's records by themselves, since pooling can hide one source's habit.

part of suspects

// A source needs this many records to be judged alone.
const min_source_records = 30

// A source's own suspect, before other sources' records of it are counted. It's in the column of
// `profiles[at]`, and the source has `held` records of any spelling, legitimate or not.
data Own { suspect: Suspect, at: Size, held: Int }

pub fn find_by_source(dataset: Dataset, legitimate: [Legitimate]) -> SourceSearch
    fails DatasetError {
  claim succeeds == (dataset.source_column is not none and can_apply(legitimate, dataset))
  claim if succeeds {
    every suspect in result.suspects { is_sound_by_source(suspect, dataset, legitimate) }
  }

  claim if succeeds {
    is_ranked(result.suspects) and has_no_overlaps(result.suspects)
  }

  claim if succeeds { lists_too_small(result.too_small, dataset) }

  if dataset.source_column is none { fail :no_source_column }
  declared = Declared.new(legitimate, dataset)
  profiles = profiles_of(dataset)
  groups = rows_by_source(dataset)
  source_sizes = sizes_of(groups, proof_only(dataset))

  var own = List<Own>()
  for source, rows in groups {
    invariant every one in own {
      one.suspect.owner is some(owner)
        and not _rest.has(owner.source)
        and is_own_among(one, profiles, dataset, legitimate)
    }

    if rows.size < min_source_records { continue }
    own.append(own_suspects(proof_only(dataset), profiles, source, rows, declared))
  }

  whole = pooled(dataset, profiles, declared, source_sizes)
  suspects = ranked(merged(whole, own, profiles, proof_only(dataset), declared.given))
  SourceSearch { suspects, too_small: too_small_among(source_sizes, proof_only(dataset)) }
}

fn rows_by_source(dataset: Dataset) -> Map<Text, List<Size>> {
  claim are_groups_of(result, dataset, dataset.rows)

  var groups = Map<Text, List<Size>>()
  for at, row in dataset.rows {
    invariant are_groups_of(groups, dataset, dataset.rows[..at])

    groups.get_or_insert(dataset.source_of(row), []).push(at)
  }

  groups
}

// This saves looking up every record's source again.
fn sizes_of(groups: Map<Text, List<Size>>, dataset: ProofOnly<Dataset>) -> Map<Text, Int> {
  proved require are_groups_of(groups, dataset, dataset.rows)

  claim are_source_sizes(result, dataset) and every _, size in result { size > 0 }

  var sizes = Map<Text, Int>()
  for source, rows in groups {
    invariant every name, size in sizes { groups.has(name) and size == groups[name].size }
    invariant every name, _ in groups { _rest.has(name) or sizes.has(name) }

    sizes[source] = rows.size
  }

  sizes
}

fn too_small_among(source_sizes: Map<Text, Int>, dataset: ProofOnly<Dataset>) -> List<SourceSize> {
  proved require are_source_sizes(source_sizes, dataset)
    and every _, size in source_sizes { size > 0 }

  claim lists_too_small(result, dataset)

  source_sizes
    .map((source, records) => SourceSize { source, records })
    .filter(size => size.records < min_source_records)
    .sorted_by(size => size.source[..])
}

// Returns what the ordinary search would find in this source's rows. The profiles are the whole
// table's.
fn own_suspects(
  dataset: ProofOnly<Dataset>,
  profiles: [Profile],
  source: Str,
  rows: [Size],
  declared: Declared,
) -> List<Own> {
  proved require are_profiles_of(profiles, dataset) and rows.size >= min_source_records
  proved require are_rows_of(rows, source, dataset, dataset.rows)

  claim are_apart(result)
  claim every one in result {
    one.suspect.owner?.source == source and is_own_among(one, profiles, dataset, declared.given)
  }

  own_profiles = profiles.map(profile => profile.within(rows))
  prove every at, profile in profiles { own_profiles[at].is_from(dataset.only(source)) } by {
    cells_within(dataset, source, rows, profile.name)
  }

  prove profiles.all_distinct(profile => profile.name)
  var suspects = List<Own>()
  for at, profile in own_profiles {
    invariant every one in suspects {
      one.at < at
        and one.suspect.owner?.source == source
        and is_own_among(one, profiles, dataset, declared.given)
    }

    invariant are_apart(suspects)

    found = doubted_in(own_profiles, at, declared, proof_only(dataset.only(source)))
    suspects.append(own_suspects_in(dataset, at, profile, source, found, declared))
  }

  suspects
}

// Makes one suspect of the source's spellings of each value in `found`. The profile is of that
// source alone.
fn own_suspects_in(
  dataset: ProofOnly<Dataset>,
  at: Size,
  profile: Profile,
  source: Str,
  found: Map<Text, List<Evidence>>,
  declared: Declared,
) -> List<Own> {
  proved require can_judge(profile, found, source, dataset)

  claim are_apart(result)
  claim every one in result {
    one.at == at
      and one.suspect.column == profile.name
      and is_own(one, source, dataset, declared.given)
  }

  groups = spellings_in(profile, found.keys())
  var own = List<Own>()
  for key, group in groups {
    invariant are_apart(own)
    invariant every one in own { not _rest.has(lowered(one.suspect.value)) }
    invariant every one in own {
      one.at == at
        and one.suspect.column == profile.name
        and is_own(one, source, dataset, declared.given)
    }

    spellings =
      own_spellings(group, proof_only(key), profile, source, found, declared) else continue
    suspect = own_suspect_of(dataset, profile, source, spellings, found, declared.given)
    proof group_is_whole(group, key, profile.cells)
    own.push(Own { suspect, at, held: records_of(group, profile.cells) })
  }

  own
}

// Returns those that aren't legitimate in the source, unless none of them can lead.
fn own_spellings(
  group: [Spelling],
  key: ProofOnly<Text>,
  profile: Profile,
  source: Str,
  found: Map<Text, List<Evidence>>,
  declared: Declared,
) -> List<Spelling>? {
  proved require is_group(group, key, profile.cells)
  proved require every _, evidence in found { points_of(evidence) > 0 }

  claim if result is some(led) {
    led.size > 0
      and found.has(led[0].value)
      and is_rest_in_order(led)
      and are_own_spellings(led, key, profile.cells, profile.name, source, declared.given)
  }

  undeclared = group.filter(spelling => {
    not declared.has(profile.name, spelling.value, none)
      and not declared.has(profile.name, spelling.value, source)
  })

  prove are_own_spellings(undeclared, key, profile.cells, profile.name, source, declared.given)
  leader_first(undeclared, found)
}

fn own_suspect_of(
  dataset: ProofOnly<Dataset>,
  profile: Profile,
  source: Str,
  spellings: [Spelling],
  found: Map<Text, List<Evidence>>,
  legitimate: ProofOnly<List<Legitimate>>,
) -> Suspect {
  require spellings.size > 0
  proved require can_judge(profile, found, source, dataset)
  proved require found.has(spellings[0].value)
    and is_rest_in_order(spellings)
    and are_own_spellings(
      spellings,
      lowered(spellings[0].value),
      profile.cells,
      profile.name,
      source,
      legitimate,
    )

  claim result.column == profile.name and result.value == spellings[0].value
  claim result.owner is some(owner)
    and owner.source == source
    and is_sound_within(result, owner, dataset, legitimate)

  value = spellings[0].value
  count = records_of(spellings, profile.cells)
  records = profile.row_ids.size
  Suspect {
    column: profile.name,
    value,
    count,
    score: score(found[value]),
    evidence: found[value],
    sources: [SourceUse { source, count, records }],
    owner: Owner { source, records, elsewhere: 0 },
    spellings,
  }
}

// A source's own suspect isn't listed if it's the whole table's too, in any spelling. That one
// names the source.
fn merged(
  take whole: List<Suspect>,
  take own: List<Own>,
  profiles: [Profile],
  dataset: ProofOnly<Dataset>,
  legitimate: ProofOnly<List<Legitimate>>,
) -> List<Suspect> {
  proved require has_no_repeats(whole) and are_apart(own) and are_profiles_of(profiles, dataset)
  proved require every suspect in whole { is_sound(suspect, dataset, legitimate) }
  proved require every one in own { is_own_among(one, profiles, dataset, legitimate) }

  claim every suspect in result { is_sound_by_source(suspect, dataset, legitimate) }
  claim has_no_overlaps(result)

  standing_out = Set.of(own.map(one => one.suspect.key()))
  prove every key in standing_out {
    key.2 is some(source) and from_source(dataset, dataset.rows, source) >= 30
  }

  marked = whole.map(suspect => with_standing_out(suspect, standing_out, dataset, legitimate))

  listed = Set.of(marked.map(suspect => (suspect.column, folded(suspect.value))))
  own.retain(one => not listed.has((one.suspect.column, folded(one.suspect.value))))
  marked + with_elsewhere(own, profiles, dataset, legitimate)
}

// This comes last, so that a column's values are read once, and not once for each source.
fn with_elsewhere(
  own: [Own],
  profiles: [Profile],
  dataset: ProofOnly<Dataset>,
  legitimate: ProofOnly<List<Legitimate>>,
) -> List<Suspect> {
  proved require are_profiles_of(profiles, dataset)
  proved require every one in own { is_own_among(one, profiles, dataset, legitimate) }

  claim result.size == own.size and every at, suspect in result {
    is_same_own(suspect, own[at].suspect) and is_sound_by_source(suspect, dataset, legitimate)
  }

  prove every one in own { one.suspect.value != "" }
  totals = List.filled_by(profiles.size, at => totals_for(own, at, profiles[at]))
  prove every one in own {
    totals[one.at].get(lowered(one.suspect.value))
      == in_any_spelling(lowered(one.suspect.value), profiles[one.at].cells)
  }

  own.map(one => one.among(totals[one.at][folded(one.suspect.value)], dataset, legitimate))
}

// Counts the whole table's records of the suspects in one column.
fn totals_for(own: [Own], at: Size, profile: Profile) -> Map<Text, Int> {
  proved require every one in own { one.suspect.value != "" }

  claim every one in own {
    one.at != at
      or result.get(lowered(one.suspect.value))
        == in_any_spelling(lowered(one.suspect.value), profile.cells)
  }

  records_in(profile, own.filter(one => one.at == at).map(one => one.suspect.value))
}

// Returns the suspect, given the whole table's number of records in any spelling.
fn Own.among(
  self,
  total: Int,
  dataset: ProofOnly<Dataset>,
  legitimate: ProofOnly<List<Legitimate>>,
) -> Suspect {
  proved require @suspect.owner is some(owner) and is_own(self, owner.source, dataset, legitimate)
  proved require total
    == in_any_spelling(lowered(@suspect.value), dataset.cells_in(@suspect.column))

  claim is_same_own(result, @suspect) and is_sound_by_source(result, dataset, legitimate)

  owner = @suspect.owner else panic("a source's own suspect has an owner")
  spec column = dataset.columns.find_where(name => name == @suspect.column) else 0
  proof counts_within(dataset, owner.source, column, lowered(@suspect.value))
  Suspect { ..@suspect, owner: Owner { ..owner, elsewhere: total - @held } }
}

fn with_standing_out(
  take suspect: Suspect,
  standing_out: Set<(Text, Text, Text?)>,
  dataset: ProofOnly<Dataset>,
  legitimate: ProofOnly<List<Legitimate>>,
) -> Suspect {
  proved require is_sound(suspect, dataset, legitimate)
  proved require every key in standing_out {
    key.2 is some(source) and from_source(dataset, dataset.rows, source) >= 30
  }

  claim result.column == old suspect.column
    and result.value == old suspect.value
    and result.owner is none
  claim is_sound_by_source(result, dataset, legitimate)

  value = folded(suspect.value)
  suspect.stands_out_in = suspect.sources
    .filter(use => standing_out.has((suspect.column, value, use.source)))
    .map(use => use.source)
  suspect
}

fn Suspect.key(self) -> (Text, Text, Text?) { (@column, folded(@value), @owner?.source) }

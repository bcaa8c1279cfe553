// Judges each source's records by themselves, since pooling can hide one source's habit.

part of suspects

// A source needs this many records to be judged alone.
const min_source_records = 30

// A candidate that one source has by itself, and that source's use of it. It's in the column of
// `profiles[at]`, and the source has `held` records of any spelling, legitimate or not. It can't be
// a suspect until other sources' records of it are counted.
data Own { candidate: Candidate, use: SourceUse, at: Size, held: Int }

// A value in a column, whatever its spelling.
data ValueKey { column: Text, folded: Text }

fn key_of(column: Str, value: Str) -> ValueKey { ValueKey { column, folded: folded(value) } }

pub fn find_by_source(dataset: Dataset, legitimate: [Legitimate]) -> SourceSearch
    fails DatasetError {
  claim succeeds == (dataset.source_column is not none and can_apply(legitimate, dataset))
  claim if succeeds {
    every suspect in result.suspects { is_sound_by_source(suspect, dataset, legitimate) }
  }

  claim if succeeds {
    is_ranked(result.suspects) and has_no_overlaps(result.suspects)
  }

  claim if succeeds { lists_too_small(result.too_small, dataset) }

  if dataset.source_column is none { fail :no_source_column }
  declared = Declared.new(legitimate, dataset)
  profiles = profiles_of(dataset)
  groups = rows_by_source(dataset)
  source_sizes = sizes_of(groups, proof_only(dataset))

  var own = List<Own>()
  for source, rows in groups {
    invariant every one in own {
      not _rest.has(one.use.source)
        and one.indexes(profiles)
        and one.is_true_of(dataset, legitimate)
    }

    if rows.size < min_source_records { continue }
    own.append(own_candidates(proof_only(dataset), profiles, source, rows, declared))
  }

  whole = pooled(dataset, profiles, declared, source_sizes)
  suspects = ranked(merged(whole, own, profiles, proof_only(dataset), declared.given))
  SourceSearch { suspects, too_small: too_small_among(source_sizes, proof_only(dataset)) }
}

fn rows_by_source(dataset: Dataset) -> Map<Text, List<Size>> {
  claim are_rows_by_source(result, dataset, dataset.rows)

  var groups = Map<Text, List<Size>>()
  for at, row in dataset.rows {
    invariant are_rows_by_source(groups, dataset, dataset.rows[..at])

    groups.get_or_insert(dataset.source_of(row), []).push(at)
  }

  groups
}

// This saves looking up every record's source again.
fn sizes_of(groups: Map<Text, List<Size>>, dataset: ProofOnly<Dataset>) -> Map<Text, Int> {
  proved require are_rows_by_source(groups, dataset, dataset.rows)

  claim are_source_sizes(result, dataset) and every _, size in result { size > 0 }

  var sizes = Map<Text, Int>()
  for source, rows in groups {
    invariant every name, size in sizes { groups.has(name) and size == groups[name].size }
    invariant every name, _ in groups { _rest.has(name) or sizes.has(name) }

    sizes[source] = rows.size
  }

  sizes
}

fn too_small_among(source_sizes: Map<Text, Int>, dataset: ProofOnly<Dataset>) -> List<SourceSize> {
  proved require are_source_sizes(source_sizes, dataset)
    and every _, size in source_sizes { size > 0 }

  claim lists_too_small(result, dataset)

  source_sizes
    .map((source, records) => SourceSize { source, records })
    .filter(size => size.records < min_source_records)
    .sorted_by(size => size.source[..])
}

// Returns what the ordinary search would find in this source's rows. The profiles are the whole
// table's.
fn own_candidates(
  dataset: ProofOnly<Dataset>,
  profiles: [Profile],
  source: Str,
  rows: [Size],
  declared: Declared,
) -> List<Own> {
  proved require are_profiles_of(profiles, dataset) and rows.size >= min_source_records
  proved require are_rows_of(rows, source, dataset, dataset.rows)

  claim are_apart(result)
  claim every one in result {
    one.use.source == source and one.indexes(profiles) and one.is_true_of(dataset, declared.given)
  }

  spec alone = dataset.only(source)
  own_profiles = profiles.map(profile => profile.within(rows))
  prove every at, profile in profiles { own_profiles[at].is_from(alone) } by {
    cells_within(dataset, source, rows, profile.name)
  }

  prove profiles.all_distinct(profile => profile.name)
  var own = List<Own>()
  for at, profile in own_profiles {
    invariant every one in own {
      one.at < at
        and one.use.source == source
        and one.indexes(profiles)
        and one.is_true_of(dataset, declared.given)
    }

    invariant are_apart(own)

    found = doubted_in(own_profiles, at, declared, proof_only(alone))
    own.append(own_candidates_in(dataset, at, profile, source, found, declared))
  }

  own
}

// Makes one candidate of the source's spellings of each value in `found`. The profile is of that
// source alone.
fn own_candidates_in(
  dataset: ProofOnly<Dataset>,
  at: Size,
  profile: Profile,
  source: Str,
  found: Map<Text, List<Evidence>>,
  declared: Declared,
) -> List<Own> {
  proved require can_judge(profile, found, source, dataset)

  claim are_apart(result)
  claim every one in result {
    one.at == at
      and one.candidate.column == profile.name
      and one.use.source == source
      and one.is_true_of(dataset, declared.given)
  }

  groups = spellings_in(profile, found.keys())
  var own = List<Own>()
  for key, group in groups {
    invariant are_apart(own)
    invariant every one in own { not _rest.has(lowered(one.candidate.value)) }
    invariant every one in own {
      one.at == at
        and one.candidate.column == profile.name
        and one.use.source == source
        and one.is_true_of(dataset, declared.given)
    }

    undeclared = group.filter(spelling => {
      not declared.has(profile.name, spelling.value, none)
        and not declared.has(profile.name, spelling.value, source)
    })

    prove are_own_spellings(undeclared, key, profile.cells, profile.name, source, declared.given)
    candidate = candidate_of(profile.name, undeclared, found) else continue
    prove are_own_spellings(
      candidate.spellings, key, profile.cells, profile.name, source, declared.given,
    )
    proof group_is_whole(group, key, profile.cells)
    count = records_of(candidate.spellings, profile.cells)
    use = SourceUse { source, count, records: profile.row_ids.size }
    own.push(Own { candidate, use, at, held: records_of(group, profile.cells) })
  }

  own
}

// A source's own suspect isn't listed if it's the whole table's too, in any spelling. That one
// names the source.
fn merged(
  take whole: List<Suspect>,
  take own: List<Own>,
  profiles: [Profile],
  dataset: ProofOnly<Dataset>,
  legitimate: ProofOnly<List<Legitimate>>,
) -> List<Suspect> {
  proved require has_no_repeats(whole) and are_apart(own) and are_profiles_of(profiles, dataset)
  proved require every suspect in whole { is_sound(suspect, dataset, legitimate) }
  proved require every one in own {
    one.indexes(profiles) and one.is_true_of(dataset, legitimate)
  }

  claim every suspect in result { is_sound_by_source(suspect, dataset, legitimate) }
  claim has_no_overlaps(result)

  standing_out = sources_standing_out(whole, own)
  var marked = List<Suspect>()
  for done, suspect in whole {
    invariant marked.size == done
    invariant every at, one in marked {
      one.column == whole[at].column and one.value == whole[at].value and one.owner is none
    }

    sources = standing_out[key_of(suspect.column, suspect.value)]
    marked.push(with_standing_out(suspect, sources, dataset, legitimate))
  }

  own.retain(one => not standing_out.has(key_of(one.candidate.column, one.candidate.value)))
  prove are_apart(own)
  prove every one in own {
    every suspect in marked {
      suspect.column != one.candidate.column
        or lowered(suspect.value) != lowered(one.candidate.value)
    }
  }

  marked + with_elsewhere(own, profiles, dataset, legitimate)
}

// Returns, for each suspect of the whole table, the sources whose own it would have been.
fn sources_standing_out(whole: [Suspect], own: [Own]) -> Map<ValueKey, Set<Text>> {
  claim every suspect in whole {
    result.has(ValueKey { column: suspect.column, folded: lowered(suspect.value) })
  }

  claim every _, sources in result {
    every source in sources {
      any one in own { one.use.source == source }
    }
  }

  var standing_out = Map.of(whole, suspect => (key_of(suspect.column, suspect.value), Set<Text>()))
  for one in own {
    key = key_of(one.candidate.column, one.candidate.value)
    if edit standing_out.get(key) is some(sources) { sources.add(one.use.source) }
  }

  standing_out
}

fn with_standing_out(
  take suspect: Suspect,
  standing_out: Set<Text>,
  dataset: ProofOnly<Dataset>,
  legitimate: ProofOnly<List<Legitimate>>,
) -> Suspect {
  proved require is_sound(suspect, dataset, legitimate)
  proved require every source in standing_out { from_source(dataset, dataset.rows, source) >= 30 }

  claim result.column == old suspect.column
    and result.value == old suspect.value
    and result.owner is none
  claim is_sound_by_source(result, dataset, legitimate)

  suspect.stands_out_in =
    suspect.sources.filter(use => standing_out.has(use.source)).map(use => use.source)
  suspect
}

// This comes last, so that a column's values are read once, and not once for each source.
fn with_elsewhere(
  own: [Own],
  profiles: [Profile],
  dataset: ProofOnly<Dataset>,
  legitimate: ProofOnly<List<Legitimate>>,
) -> List<Suspect> {
  proved require are_profiles_of(profiles, dataset)
  proved require every one in own {
    one.indexes(profiles) and one.is_true_of(dataset, legitimate)
  }

  claim result.size == own.size and every at, suspect in result {
    own[at].is_listed_as(suspect) and is_sound_by_source(suspect, dataset, legitimate)
  }

  prove every one in own { one.candidate.value != "" }
  totals = List.filled_by(profiles.size, at => totals_for(own, at, profiles[at]))
  prove every one in own {
    totals[one.at].get(lowered(one.candidate.value))
      == in_any_spelling(lowered(one.candidate.value), profiles[one.at].cells)
  }

  own.map(one => one.to_suspect(totals[one.at][folded(one.candidate.value)], dataset, legitimate))
}

// Counts the whole table's records of the suspects in one column.
fn totals_for(own: [Own], at: Size, profile: Profile) -> Map<Text, Int> {
  proved require every one in own { one.candidate.value != "" }

  claim every one in own {
    one.at != at
      or result.get(lowered(one.candidate.value))
        == in_any_spelling(lowered(one.candidate.value), profile.cells)
  }

  records_in(profile, own.filter(one => one.at == at).map(one => one.candidate.value))
}

// Makes the source's own suspect, given the whole table's number of records in any spelling.
fn Own.to_suspect(
  self,
  total: Int,
  dataset: ProofOnly<Dataset>,
  legitimate: ProofOnly<List<Legitimate>>,
) -> Suspect {
  proved require @is_true_of(dataset, legitimate)
  proved require total
    == in_any_spelling(lowered(@candidate.value), dataset.cells_in(@candidate.column))

  claim @is_listed_as(result) and is_sound_by_source(result, dataset, legitimate)

  spec column = dataset.columns.find_where(name => name == @candidate.column) else 0
  proof counts_within(dataset, @use.source, column, lowered(@candidate.value))
  owner = Owner { source: @use.source, records: @use.records, elsewhere: total - @held }
  suspect_of(@candidate, @use.count, [@use], owner)
}

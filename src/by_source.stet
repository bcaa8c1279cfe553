// Judges each source's records by themselves, since pooling can hide one source's habit.

part of suspects

// A source needs this many records to be judged alone.
const min_source_records = 30

pub data SourceSize { source: Text, records: Int }

// The suspects are ranked. The sources that were too small to judge alone are in order of name.
pub data SourceSearch { suspects: List<Suspect>, too_small: List<SourceSize> }

// A source's own suspect, before other sources' records of it are counted. It's in the column of
// `profiles[at]`, and the source has `held` records of any spelling, legitimate or not.
data Own { suspect: Suspect, at: Size, held: Int }

pub fn find_by_source(dataset: Dataset, legitimate: [Legitimate]) -> SourceSearch
    fails DatasetError {
  claim succeeds == (dataset.source_column is not none and can_apply(legitimate, dataset))
  claim if succeeds {
    every suspect in result.suspects { is_sound_by_source(suspect, dataset, legitimate) }
  }

  claim if succeeds {
    is_ranked(result.suspects) and has_no_overlaps(result.suspects)
  }

  claim if succeeds { lists_too_small(result.too_small, dataset) }

  if dataset.source_column is none { fail :no_source_column }
  declared = Declared.new(legitimate, dataset)
  profiles = profiles_of(dataset)
  groups = rows_by_source(dataset)
  source_sizes = sizes_of(groups, proof_only(dataset))

  var own = List<Own>()
  for source, rows in groups {
    if rows.size < min_source_records { continue }
    own.append(own_suspects(proof_only(dataset), profiles, source, rows, declared))
  }

  whole = pooled(dataset, profiles, declared, source_sizes)
  suspects = ranked(merged(whole, own, profiles, proof_only(dataset), declared.given))
  SourceSearch { suspects, too_small: too_small_among(source_sizes, proof_only(dataset)) }
}

fn rows_by_source(dataset: Dataset) -> Map<Text, List<Size>> {
  claim are_groups_of(result, dataset, dataset.rows)

  var groups = Map<Text, List<Size>>()
  for at, row in dataset.rows {
    invariant are_groups_of(groups, dataset, dataset.rows[..at])

    groups.get_or_insert(dataset.source_of(row), []).push(at)
  }

  groups
}

// This saves looking up every record's source again.
fn sizes_of(groups: Map<Text, List<Size>>, dataset: ProofOnly<Dataset>) -> Map<Text, Int> {
  proved require are_groups_of(groups, dataset, dataset.rows)

  claim are_source_sizes(result, dataset) and every _, size in result { size > 0 }

  var sizes = Map<Text, Int>()
  for source, rows in groups {
    invariant every name, size in sizes { groups.has(name) and size == groups[name].size }
    invariant every name, _ in groups { _rest.has(name) or sizes.has(name) }

    sizes[source] = rows.size
  }

  sizes
}

fn too_small_among(source_sizes: Map<Text, Int>, dataset: ProofOnly<Dataset>) -> List<SourceSize> {
  proved require are_source_sizes(source_sizes, dataset)
    and every _, size in source_sizes { size > 0 }

  claim lists_too_small(result, dataset)

  source_sizes
    .map((source, records) => SourceSize { source, records })
    .filter(size => size.records < min_source_records)
    .sorted_by(size => size.source[..])
}

// Returns what the ordinary search would find in this source's rows. The profiles are the whole
// table's.
fn own_suspects(
  dataset: ProofOnly<Dataset>,
  profiles: [Profile],
  source: Str,
  rows: [Size],
  declared: Declared,
) -> List<Own> {
  proved require are_profiles_of(profiles, dataset) and rows.size >= min_source_records
  proved require are_rows_of(rows, source, dataset, dataset.rows)

  own_profiles = profiles.map(profile => profile.within(rows))
  prove every at, profile in profiles { own_profiles[at].is_from(dataset.only(source)) } by {
    cells_within(dataset, source, rows, profile.name)
  }

  var suspects = List<Own>()
  for at, profile in own_profiles {
    found = doubted_in(own_profiles, at, declared, proof_only(dataset.only(source)))
    suspects.append(own_suspects_in(at, profile, source, found, declared))
  }

  suspects
}

// Makes one suspect of the source's spellings of each value in `found`. The profile is of that
// source alone.
fn own_suspects_in(
  at: Size,
  profile: Profile,
  source: Str,
  found: Map<Text, List<Evidence>>,
  declared: Declared,
) -> List<Own> {
  records = profile.row_ids.size
  spellings_in(profile, found.keys()).filter_map((_, group) => {
    undeclared = group.filter(spelling => {
      not declared.has(profile.name, spelling.value, none)
        and not declared.has(profile.name, spelling.value, source)
    })

    spellings = try leader_first(undeclared, found)
    evidence = found[spellings[0].value]
    count = records_of(spellings)
    suspect = Suspect {
      column: profile.name,
      value: spellings[0].value,
      count,
      score: score(evidence),
      evidence,
      sources: [SourceUse { source, count, records }],
      owner: Owner { source, records, elsewhere: 0 },
      spellings,
    }

    Own { suspect, at, held: records_of(group) }
  })
}

// A source's own suspect isn't listed if it's the whole table's too, in any spelling. That one
// names the source.
fn merged(
  take whole: List<Suspect>,
  take own: List<Own>,
  profiles: [Profile],
  dataset: ProofOnly<Dataset>,
  legitimate: ProofOnly<List<Legitimate>>,
) -> List<Suspect> {
  claim every suspect in result { is_sound_by_source(suspect, dataset, legitimate) }
  claim has_no_overlaps(result)

  standing_out = Set.of(own.map(one => one.suspect.key()))
  marked = whole.map(suspect => with_standing_out(suspect, standing_out, dataset, legitimate))

  listed = Set.of(marked.map(suspect => (suspect.column, folded(suspect.value))))
  own.retain(one => not listed.has((one.suspect.column, folded(one.suspect.value))))
  marked + with_elsewhere(own, profiles)
}

// This comes last, so that a column's values are read once, and not once for each source.
fn with_elsewhere(take own: List<Own>, profiles: [Profile]) -> List<Suspect> {
  totals = List.filled_by(profiles.size, at => {
    records_in(profiles[at], own.filter(one => one.at == at).map(one => one.suspect.value))
  })

  var suspects = List<Suspect>()
  for one in take own {
    elsewhere = totals[one.at][folded(one.suspect.value)] - one.held
    var suspect = take one.suspect
    if edit suspect.owner is some(owner) { owner.elsewhere = elsewhere }
    suspects.push(suspect)
  }

  suspects
}

fn with_standing_out(
  take suspect: Suspect,
  standing_out: Set<(Text, Text, Text?)>,
  dataset: ProofOnly<Dataset>,
  legitimate: ProofOnly<List<Legitimate>>,
) -> Suspect {
  proved require is_sound(suspect, dataset, legitimate)
  proved require every key in standing_out {
    key.2 is some(source) and from_source(dataset, dataset.rows, source) >= 30
  }

  claim result.column == old suspect.column
    and result.value == old suspect.value
    and result.owner is none
  claim is_sound_by_source(result, dataset, legitimate)

  value = folded(suspect.value)
  suspect.stands_out_in = suspect.sources
    .filter(use => standing_out.has((suspect.column, value, use.source)))
    .map(use => use.source)
  suspect
}

fn Suspect.key(self) -> (Text, Text, Text?) { (@column, folded(@value), @owner?.source) }

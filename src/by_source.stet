// Judges each source's records by themselves, since pooling can hide one source's habit.

part of suspects

// A source needs this many records to be judged alone.
const min_source_records = 30

pub data SourceSize { source: Text, records: Int }

// The suspects are ranked. The sources that were too small to judge alone are in order of name.
pub data SourceSearch { suspects: List<Suspect>, too_small: List<SourceSize> }

pub fn find_by_source(dataset: Dataset, legitimate: [Legitimate]) -> SourceSearch
    fails DatasetError {
  claim succeeds == (dataset.source_column is not none and can_apply(legitimate, dataset))
  claim if succeeds {
    every suspect in result.suspects { is_sound_by_source(suspect, dataset, legitimate) }
  }

  claim if succeeds {
    is_ranked(result.suspects) and has_no_overlaps(result.suspects)
  }

  claim if succeeds { lists_too_small(result.too_small, dataset) }

  if dataset.source_column is none { fail :no_source_column }
  declared = Declared.new(legitimate, dataset)
  profiles = profiles_of(dataset)
  groups = rows_by_source(dataset)
  source_sizes = sizes_of(groups, proof_only(dataset))

  var own = List<Suspect>()
  for source, rows in groups {
    invariant every suspect in own {
      suspect.owner is some(owner)
        and not _rest.has(owner.source)
        and is_sound_alone(suspect, owner, dataset, legitimate)
    }

    if rows.size < min_source_records { continue }
    own.append(own_suspects(proof_only(dataset), profiles, source, rows, declared))
  }

  whole = pooled(dataset, profiles, declared, source_sizes)
  suspects = ranked(merged(whole, own, proof_only(dataset), declared.given))
  SourceSearch { suspects, too_small: too_small_among(source_sizes, proof_only(dataset)) }
}

fn rows_by_source(dataset: Dataset) -> Map<Text, List<Size>> {
  claim are_groups_of(result, dataset, dataset.rows)

  var groups = Map<Text, List<Size>>()
  for at, row in dataset.rows {
    invariant are_groups_of(groups, dataset, dataset.rows[..at])

    groups.get_or_insert(dataset.source_of(row), []).push(at)
  }

  groups
}

// This saves looking up every record's source again.
fn sizes_of(groups: Map<Text, List<Size>>, dataset: ProofOnly<Dataset>) -> Map<Text, Int> {
  proved require are_groups_of(groups, dataset, dataset.rows)

  claim are_source_sizes(result, dataset) and every _, size in result { size > 0 }

  var sizes = Map<Text, Int>()
  for source, rows in groups {
    invariant every name, size in sizes { groups.has(name) and size == groups[name].size }
    invariant every name, _ in groups { _rest.has(name) or sizes.has(name) }

    sizes[source] = rows.size
  }

  sizes
}

fn too_small_among(source_sizes: Map<Text, Int>, dataset: ProofOnly<Dataset>) -> List<SourceSize> {
  proved require are_source_sizes(source_sizes, dataset)
    and every _, size in source_sizes { size > 0 }

  claim lists_too_small(result, dataset)

  source_sizes
    .map((source, records) => SourceSize { source, records })
    .filter(size => size.records < min_source_records)
    .sorted_by(size => size.source[..])
}

// Returns what the ordinary search would find in this source's rows. The profiles are the whole
// table's.
fn own_suspects(
  dataset: ProofOnly<Dataset>,
  profiles: [Profile],
  source: Str,
  rows: [Size],
  declared: Declared,
) -> List<Suspect> {
  proved require are_profiles_of(profiles, dataset) and rows.size >= min_source_records
  proved require are_rows_of(rows, source, dataset, dataset.rows)

  claim has_no_repeats(result)
  claim every suspect in result { is_own(suspect, source, dataset, declared.given) }

  own_profiles = profiles.map(profile => profile.within(rows))
  prove every at, profile in profiles { own_profiles[at].is_from(dataset.only(source)) } by {
    cells_within(dataset, source, rows, profile.name)
  }

  var suspects = List<Suspect>()
  for at, profile in own_profiles {
    invariant every suspect in suspects { is_own(suspect, source, dataset, declared.given) }
    invariant has_no_repeats(suspects)
    invariant every suspect in suspects {
      every later in at..profiles.size { suspect.column != profiles[later].name }
    }

    var found = doubted_in(own_profiles, at, declared, proof_only(dataset.only(source)))
    found.retain((value, _) => not declared.has(profile.name, value, source))
    suspects.append(own_suspects_in(dataset, profiles[at], profile, source, found, declared.given))
  }

  suspects
}

// Makes a suspect of each value in `found`. The profiles are of one column, in the whole table and
// in the source.
fn own_suspects_in(
  dataset: ProofOnly<Dataset>,
  whole: Profile,
  own: Profile,
  source: Str,
  found: Map<Text, List<Evidence>>,
  legitimate: ProofOnly<List<Legitimate>>,
) -> List<Suspect> {
  proved require whole.is_from(dataset) and own.is_from(dataset.only(source))
  proved require own.name == whole.name and own.row_ids.size >= min_source_records
  proved require any column, name in dataset.columns {
    name == own.name and dataset.source_column != column
  }

  proved require every value, evidence in found {
    is_enough(evidence)
      and own.counts.has(value)
      and are_exact(evidence, value, own.name, dataset.only(source))
      and not is_declared(legitimate, own.name, value, none)
      and not is_declared(legitimate, own.name, value, source)
  }

  claim has_no_repeats(result)
  claim every suspect in result {
    suspect.column == own.name and is_own(suspect, source, dataset, legitimate)
  }

  spec column = dataset.columns.find_where(name => name == own.name) else 0
  prove every value, _ in found {
    own.counts[value] == holding_from(dataset, dataset.rows, column, value, source)
      and whole.counts.has(value)
      and whole.counts[value]
        == own.counts[value] + holding_elsewhere(dataset, column, value, source)
  } by {
    counts_within(dataset, source, column, value)
  }

  records = own.row_ids.size
  prove records == from_source(dataset, dataset.rows, source)
  found.map((value, evidence) => {
    count = own.counts[value]
    Suspect {
      column: own.name,
      value,
      count,
      score: score(evidence),
      evidence,
      sources: [SourceUse { source, count, records }],
      spellings: [Spelling { value, count }],
      owner: Owner { source, records, elsewhere: whole.counts[value] - count },
    }
  })
}

// A source's own suspect isn't listed if it's the whole table's too, in any spelling. That one
// names the source.
fn merged(
  take whole: List<Suspect>,
  take own: List<Suspect>,
  dataset: ProofOnly<Dataset>,
  legitimate: ProofOnly<List<Legitimate>>,
) -> List<Suspect> {
  proved require has_no_repeats(whole) and has_no_overlaps(own)
  proved require every suspect in whole { is_sound(suspect, dataset, legitimate) }
  proved require every suspect in own {
    suspect.owner is some(owner) and is_sound_alone(suspect, owner, dataset, legitimate)
  }

  claim every suspect in result { is_sound_by_source(suspect, dataset, legitimate) }
  claim has_no_overlaps(result)

  standing_out = Set.of(own.map(suspect => suspect.key()))
  prove every key in standing_out {
    key.2 is some(source) and from_source(dataset, dataset.rows, source) >= 30
  }

  marked = whole.map(suspect => with_standing_out(suspect, standing_out, dataset, legitimate))

  listed = Set.of(marked.map(suspect => (suspect.column, folded(suspect.value))))
  own.retain(suspect => not listed.has((suspect.column, folded(suspect.value))))
  marked + own
}

fn with_standing_out(
  take suspect: Suspect,
  standing_out: Set<(Text, Text, Text?)>,
  dataset: ProofOnly<Dataset>,
  legitimate: ProofOnly<List<Legitimate>>,
) -> Suspect {
  proved require is_sound(suspect, dataset, legitimate)
  proved require every key in standing_out {
    key.2 is some(source) and from_source(dataset, dataset.rows, source) >= 30
  }

  claim result.column == old suspect.column
    and result.value == old suspect.value
    and result.owner is none
  claim is_sound_by_source(result, dataset, legitimate)

  value = folded(suspect.value)
  suspect.stands_out_in = suspect.sources
    .filter(use => standing_out.has((suspect.column, value, use.source)))
    .map(use => use.source)
  suspect
}

fn Suspect.key(self) -> (Text, Text, Text?) { (@column, folded(@value), @owner?.source) }

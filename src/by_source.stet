// Judges each source's records by themselves, since pooling can hide one source's habit.

part of suspects

// A source needs this many records to be judged alone.
const min_source_records = 30

pub data SourceSize { source: Text, records: Int }

// The suspects are ranked. The sources that were too small to judge alone are in order of name.
pub data SourceSearch { suspects: List<Suspect>, too_small: List<SourceSize> }

pub fn find_by_source(dataset: Dataset, legitimate: [Legitimate]) -> SourceSearch
    fails DatasetError {
  if dataset.source_column is none { fail :no_source_column }
  declared = Declared.new(legitimate, dataset)
  profiles = profiles_of(dataset)

  var own = List<Suspect>(), too_small = List<SourceSize>()
  var source_sizes = Map<Text, Int>()
  for source, rows in rows_by_source(dataset) {
    source_sizes[source] = rows.size
    if rows.size < min_source_records {
      too_small.push(SourceSize { source, records: rows.size })
    } else {
      own.append(own_suspects(dataset, profiles, source, rows, declared))
    }
  }

  too_small.sort_by(small => small.source[..])
  whole = pooled(dataset, profiles, declared, source_sizes)
  SourceSearch { suspects: ranked(merged(whole, own)), too_small }
}

fn rows_by_source(dataset: Dataset) -> Map<Text, List<Size>> {
  var rows = Map<Text, List<Size>>()
  for at, row in dataset.rows { rows.get_or_insert(dataset.source_of(row), []).push(at) }

  rows
}

// Returns what the ordinary search would find in this source's rows. The profiles are the whole
// table's.
fn own_suspects(
  dataset: Dataset,
  profiles: [Profile],
  source: Str,
  rows: [Size],
  declared: Declared,
) -> List<Suspect> {
  spec alone = dataset.with_rows(rows)
  own_profiles = profiles.map(profile => profile.within(rows))
  var suspects = List<Suspect>()
  for at, profile in own_profiles {
    for value, evidence in doubted_in(own_profiles, at, declared, proof_only(alone)) {
      if declared.has(profile.name, value, source) { continue }
      count = profile.counts[value]
      suspects.push(Suspect {
        column: profile.name,
        value,
        count,
        score: score(evidence),
        evidence,
        sources: [SourceUse { source, count, records: rows.size }],
        owner: Owner { source, records: rows.size, elsewhere: profiles[at].counts[value] - count },
      })
    }
  }

  suspects
}

// A source's own suspect isn't listed if it's the whole table's too. That one names the source.
fn merged(take suspects: List<Suspect>, take own: List<Suspect>) -> List<Suspect> {
  standing_out = Set.of(own.map(suspect => suspect.key()))
  for edit suspect in suspects {
    suspect.stands_out_in = suspect.sources
      .filter(use => standing_out.has((suspect.column, suspect.value, use.source)))
      .map(use => use.source)
  }

  listed = Set.of(suspects.map(suspect => (suspect.column, suspect.value)))
  own.retain(suspect => not listed.has((suspect.column, suspect.value)))
  suspects + own
}

fn Suspect.key(self) -> (Text, Text, Text?) { (@column, @value, @owner?.source) }

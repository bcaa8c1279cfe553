// Works out both searches slowly, on messy random tables with random declarations. All that it
// takes from the package is the ordinary search with no declarations, which recount.tests checks.

import disguised { Dataset, Legitimate, Owner, SourceSize, Spelling, Suspect }
import disguised { find_suspects, find_suspects_by_source }
import random
import ./messy

const columns: List<Text> = messy.columns + ["age"]
const source_at = 2

// A messy table's sources are all alike. So this adds ages, of which one source has all, and the
// others have only children's and a few disguises.
fn table_with_habits(seed: Size) -> Dataset {
  var rng = random.new(seed), rows = copy messy.messy_table(seed).dataset.rows
  for edit row in rows {
    var age = rng.between(1, if row[source_at] == "south" { 104 } else { 15 })
    if rng.chance(0.06) { age = [88, 99][rng.below(2)] }
    row.push("{age}")
  }

  Dataset.new(columns, rows, "source")
}

fn alone(dataset: Dataset, source: Str) -> Dataset {
  Dataset.new(columns, dataset.rows.filter(row => row[source_at] == source), "source")
}

fn sources_in(dataset: Dataset) -> List<Text> {
  Set.of(dataset.rows.map(row => row[source_at])).keys().sorted()
}

fn holders(dataset: Dataset, suspect: Suspect) -> Int {
  at = columns.find(suspect.column) else panic("a suspect names a column")
  dataset.rows.count(row => row[at] == suspect.value)
}

fn is_same_value(a: Suspect, b: Suspect) -> Bool { a.column == b.column and a.value == b.value }

fn declared_for(suspect: Suspect, legitimate: [Legitimate]) -> List<Legitimate> {
  legitimate.filter(declared => {
    declared.value == suspect.value
      and (declared.column is none or declared.column == suspect.column)
  })
}

fn is_real_in(source: Str, suspect: Suspect, legitimate: [Legitimate]) -> Bool {
  declared_for(suspect, legitimate)
    .any(declared => declared.source is none or declared.source == source)
}

fn in_rank_order(suspects: [Suspect]) -> List<Suspect> {
  suspects.sorted_by(suspect => {
    (
      -suspect.score,
      -suspect.count,
      suspect.column[..],
      suspect.value[..],
      suspect.sources[0].source[..],
    )
  })
}

fn ordinary_slowly(dataset: Dataset, legitimate: [Legitimate]) -> List<Suspect> {
  suspects = find_suspects(dataset).map(suspect => {
    sources = suspect.sources.filter(use => not is_real_in(use.source, suspect, legitimate))
    named = declared_for(suspect, legitimate).filter_map(declared => declared.source)
    (count, spared) = (sources.sum(use => use.count), Set.of(named).keys().sorted())
    Suspect {
      ..suspect,
      count,
      sources,
      legitimate_in: suspect.sources.filter(use => not sources.has(use)),
      spared,
      spellings: [Spelling { value: suspect.value, count, spared }],
    }
  })

  in_rank_order(suspects.filter(suspect => suspect.count > 0))
}

fn by_source_slowly(dataset: Dataset, legitimate: [Legitimate]) -> List<Suspect> {
  var pooled = ordinary_slowly(dataset, legitimate), own = List<Suspect>()
  for source in sources_in(dataset) {
    records = alone(dataset, source).rows.size
    if records < 30 { continue }
    for suspect in find_suspects(alone(dataset, source)) {
      if is_real_in(source, suspect, legitimate) { continue }
      if edit pooled.first_where(other => is_same_value(other, suspect)) is some(whole) {
        whole.stands_out_in.push(source)
      } else {
        elsewhere = holders(dataset, suspect) - suspect.count
        own.push(Suspect { ..suspect, owner: Owner { source, records, elsewhere } })
      }
    }
  }

  for edit whole in pooled {
    whole.stands_out_in =
      whole.sources.map(use => use.source).filter(source => whole.stands_out_in.has(source))
  }

  in_rank_order(pooled + own)
}

// Declares some of the values that would be suspects, so that most declarations matter.
fn declarations(dataset: Dataset, seed: Size) -> List<Legitimate> {
  var rng = random.new(seed), legitimate = List<Legitimate>()
  for suspect in by_source_slowly(dataset, []) {
    for source in ["south", "north", "", "west"] {
      if not rng.chance(0.2) { continue }
      var declared = Legitimate { value: suspect.value, column: suspect.column, source }
      if rng.chance(0.3) { declared.column = none }
      if rng.chance(0.1) { declared.column = "town" }
      if rng.chance(0.1) { declared.source = none }
      legitimate.push(declared)
    }
  }

  legitimate
}

// Returns the suspects that it checked.
fn check(seed: Size) -> List<Suspect> {
  dataset = table_with_habits(seed)
  legitimate = declarations(dataset, seed)
  expect find_suspects(dataset, legitimate) == ordinary_slowly(dataset, legitimate)

  search = find_suspects_by_source(dataset, legitimate)
  expect search.suspects == by_source_slowly(dataset, legitimate)
  expect search.too_small
    == sources_in(dataset)
      .map(source => SourceSize { source, records: alone(dataset, source).rows.size })
      .filter(size => size.records < 30)

  for suspect in search.suspects {
    changes = dataset.clean([suspect.confirm()]).changes
    expect changes.size == suspect.count
    expect changes.all(change => not is_real_in(change.source, suspect, legitimate))
    for use in suspect.sources {
      expect changes.count(change => change.source == use.source) == use.count
    }
  }

  search.suspects
}

test "both searches agree with the slow ones, and confirming blanks just what was counted" {
  var found = List<Suspect>()
  for seed in 0..40 { found.append(check(seed)) }

  expect found.count(suspect => suspect.owner is not none) >= 20
  expect found.count(suspect => suspect.stands_out_in.size >= 2) >= 20
  expect found.count(suspect => suspect.legitimate_in.size >= 1) >= 20
}

test "that's so for any seed" (seed: u32) { _ = check(seed) }

test "the order of the records and of the declarations makes no difference" {
  seed = each(0..10)
  dataset = table_with_habits(seed)
  legitimate = declarations(dataset, seed)
  reversed = Dataset.new(columns, dataset.rows.reversed(), "source")
  expect find_suspects_by_source(reversed, legitimate.reversed())
    == find_suspects_by_source(dataset, legitimate)
}

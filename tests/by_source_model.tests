// Works out both searches slowly, on messy random tables with random declarations. All that it
// takes from the package is the evidence that the ordinary search gives a value by itself, which
// recount.tests checks.

import disguised { Dataset, Legitimate, Owner, SourceSize, SourceUse, Spelling, Suspect }
import disguised { Cleaned, find_suspects, find_suspects_by_source }
import random
import ./messy

const columns: List<Text> = messy.columns + ["age", "nights"]
const source_at = 2

// Each word is spelled in three ways. They have strong, weak and no evidence of their own.
const words: List<List<Text>> = [
  ["n/a", "N/A", "N/a"],
  ["nil", "NIL", "Nil"],
  ["ask", "ASK", "Ask"],
]

// A messy table's sources are all alike. So this adds ages, of which one source has all, and the
// others have only children's and a few disguises. It also adds nights, with words among them.
// In half of the tables one source gives a unit, so the whole table's nights aren't numbers.
fn table_with_habits(seed: Size) -> Dataset {
  var rng = random.new(seed), rows = copy messy.messy_table(seed).dataset.rows
  for edit row in rows {
    var age = rng.between(1, if row[source_at] == "south" { 104 } else { 15 })
    if rng.chance(0.06) { age = [88, 99][rng.below(2)] }
    row.push("{age}")
  }

  (word_share, has_units) = (rng.float() * 0.3, rng.chance(0.5))
  for edit row in rows {
    var nights = "{rng.between(1, 20)}"
    if has_units and row[source_at] == "" { nights += " nights" }
    if rng.chance(word_share) {
      nights = words[max(rng.below(3), rng.below(3))][rng.below(3)]
    }

    row.push(nights)
  }

  Dataset.new(columns, rows, "source")
}

fn alone(dataset: Dataset, source: Str) -> Dataset {
  Dataset.new(columns, dataset.rows.filter(row => row[source_at] == source), "source")
}

fn sources_in(dataset: Dataset) -> List<Text> {
  Set.of(dataset.rows.map(row => row[source_at])).keys().sorted()
}

// Returns the value and the source of each record that has some spelling of the suspect.
fn holders(dataset: Dataset, suspect: Suspect) -> List<(Text, Text)> {
  at = columns.find(suspect.column) else panic("a suspect names a column")
  dataset.rows
    .filter(row => row[at].equals_no_case_ascii(suspect.value))
    .map(row => (row[at], row[source_at]))
}

fn is_same_habit(a: Suspect, b: Suspect) -> Bool {
  a.column == b.column and a.value.equals_no_case_ascii(b.value)
}

fn declared_for(column: Str, value: Str, legitimate: [Legitimate]) -> List<Legitimate> {
  legitimate.filter(declared => {
    declared.value == value and (declared.column is none or declared.column == column)
  })
}

fn is_real_in(source: Str, column: Str, value: Str, legitimate: [Legitimate]) -> Bool {
  declared_for(column, value, legitimate)
    .any(declared => declared.source is none or declared.source == source)
}

fn in_rank_order(suspects: [Suspect]) -> List<Suspect> {
  suspects.sorted_by(suspect => {
    (
      -suspect.score,
      -suspect.count,
      suspect.column[..],
      suspect.value[..],
      suspect.sources[0].source[..],
    )
  })
}

// Returns a suspect for each spelling that has enough evidence, by hiding the others in turn.
fn unmerged(dataset: Dataset) -> List<Suspect> {
  var suspects = List<Suspect>()
  for shown in 0..3 {
    hidden = words.flat_map(word => word.filter(value => value != word[shown]))
    for suspect in find_suspects(dataset, hidden.map(value => Legitimate {
      value,
      column: "nights",
    })) {
      expect suspect.spellings.size == 1
      suspects.push_unique(suspect)
    }
  }

  suspects
}

fn uses_of(records: [(Text, Text)], dataset: Dataset) -> List<SourceUse> {
  sources_in(dataset)
    .map(source => {
      count = records.count(record => record.1 == source)
      SourceUse { source, count, records: dataset.rows.count(row => row[source_at] == source) }
    })
    .filter(use => use.count > 0)
    .sorted_by(use => -use.count)
}

// Counts the suspect afresh, from these records of it.
fn recounted(
  suspect: Suspect,
  records: [(Text, Text)],
  dataset: Dataset,
  legitimate: [Legitimate],
) -> Suspect {
  counted =
    records.filter(((value, source)) => not is_real_in(source, suspect.column, value, legitimate))
  values = Set.of(counted.map(record => record.0))
  spellings = values
    .map(value => {
      named =
        declared_for(suspect.column, value, legitimate).filter_map(declared => declared.source)
      count = counted.count(record => record.0 == value)
      Spelling { value, count, spared: Set.of(named).keys().sorted() }
    })
    .sorted_by(spelling => (spelling.value != suspect.value, -spelling.count, spelling.value[..]))

  left_out = records.filter(record => values.has(record.0) and not counted.has(record))
  Suspect {
    ..suspect,
    count: counted.size,
    sources: uses_of(counted, dataset),
    legitimate_in: uses_of(left_out, dataset),
    spared: Set.of(spellings.flat_map(spelling => spelling.spared))
      .filter(source => spellings.all(spelling => spelling.spared.has(source)))
      .keys()
      .sorted(),
    spellings,
  }
}

fn ordinary_slowly(dataset: Dataset, legitimate: [Legitimate]) -> List<Suspect> {
  singles = unmerged(dataset).map(suspect => {
    records = holders(dataset, suspect).filter(record => record.0 == suspect.value)
    recounted(suspect, records, dataset, legitimate)
  })

  var suspects = List<Suspect>()
  for single in in_rank_order(singles.filter(suspect => suspect.count > 0)) {
    if suspects.any(leader => is_same_habit(leader, single)) { continue }
    suspects.push(recounted(single, holders(dataset, single), dataset, legitimate))
  }

  in_rank_order(suspects)
}

fn by_source_slowly(dataset: Dataset, legitimate: [Legitimate]) -> List<Suspect> {
  var pooled = ordinary_slowly(dataset, legitimate), own = List<Suspect>()
  for source in sources_in(dataset) {
    records = alone(dataset, source).rows.size
    if records < 30 { continue }
    real_here = legitimate
      .filter(declared => declared.source is none or declared.source == source)
      .map(declared => Legitimate { ..declared, source: none })

    for suspect in ordinary_slowly(alone(dataset, source), real_here) {
      if edit pooled.first_where(other => is_same_habit(other, suspect)) is some(whole) {
        whole.stands_out_in.push(source)
      } else {
        elsewhere = holders(dataset, suspect).count(record => record.1 != source)
        own.push(Suspect { ..suspect, owner: Owner { source, records, elsewhere } })
      }
    }
  }

  for edit whole in pooled {
    whole.stands_out_in =
      whole.sources.map(use => use.source).filter(source => whole.stands_out_in.has(source))
  }

  in_rank_order(pooled + own)
}

// Declares some of the values that would be suspects, so that most declarations matter.
fn declarations(dataset: Dataset, seed: Size) -> List<Legitimate> {
  var rng = random.new(seed), legitimate = List<Legitimate>()
  values = by_source_slowly(dataset, [])
    .flat_map(suspect => suspect.spellings.map(spelling => (suspect.column, spelling.value)))
  for (column, value) in values {
    for source in ["south", "north", "", "west"] {
      if not rng.chance(0.2) { continue }
      var declared = Legitimate { value, column, source }
      if rng.chance(0.3) { declared.column = none }
      if rng.chance(0.1) { declared.column = "town" }
      if rng.chance(0.1) { declared.source = none }
      legitimate.push(declared)
    }
  }

  legitimate
}

// Returns the suspects that it checked.
fn check(seed: Size) -> List<Suspect> {
  dataset = table_with_habits(seed)
  legitimate = declarations(dataset, seed)
  expect find_suspects(dataset, legitimate) == ordinary_slowly(dataset, legitimate)

  search = find_suspects_by_source(dataset, legitimate)
  expect search.suspects == by_source_slowly(dataset, legitimate)
  expect search.too_small
    == sources_in(dataset)
      .map(source => SourceSize { source, records: alone(dataset, source).rows.size })
      .filter(size => size.records < 30)

  for suspect in search.suspects {
    Cleaned { dataset: cleaned, changes, .. } = dataset.clean([suspect.confirm()])
    expect cleaned.restore(changes) == dataset
    expect changes.size == suspect.count
    expect changes.all(
      change => not is_real_in(change.source, change.column, change.value, legitimate)
    )
    for spelling in suspect.spellings {
      expect changes.count(change => change.value == spelling.value) == spelling.count
    }

    for use in suspect.sources {
      counted = changes.filter(change => change.source == use.source)
      expect counted.size == use.count
      expect dataset.clean([suspect.confirm(use.source)]).changes == counted
    }
  }

  search.suspects
}

test "both searches agree with the slow ones, and confirming blanks just what was counted" {
  var found = List<Suspect>()
  for seed in 0..40 { found.append(check(seed)) }

  expect found.count(suspect => suspect.owner is not none) >= 20
  expect found.count(suspect => suspect.stands_out_in.size >= 2) >= 20
  expect found.count(suspect => suspect.legitimate_in.size >= 1) >= 20

  merged = found.filter(suspect => suspect.spellings.size >= 2)
  expect merged.count(suspect => suspect.owner is not none) >= 3
  expect merged.count(suspect => not suspect.confirm().spared_spellings.is_empty()) >= 20
  expect merged.count(suspect => not suspect.spared.is_empty()) >= 1
}

test "that's so for any seed" (seed: u32) { _ = check(seed) }

test "the order of the records and of the declarations makes no difference" {
  seed = each(0..10)
  dataset = table_with_habits(seed)
  legitimate = declarations(dataset, seed)
  reversed = Dataset.new(columns, dataset.rows.reversed(), "source")
  expect find_suspects_by_source(reversed, legitimate.reversed())
    == find_suspects_by_source(dataset, legitimate)
}

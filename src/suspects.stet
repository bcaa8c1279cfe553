// Turns the evidence into a ranked list of suspects, with the sources that use each one.

part by_source, by_source_rules, suspects_rules

import ./dataset { Confirmation, Dataset, DatasetError, SparedSpelling }
import ./declared { Declared, Legitimate, can_apply, is_declared }
import ./escaping { escaped }
import ./evidence { Evidence, is_enough, points_of, records, score }
import ./exactness { are_exact }
import ./examine
import ./profile { Profile, profile_of }
import ./spellings { Spelling, folded, leader_first, records_in, records_of, spellings_in }

// Of this source's `records`, `count` hold the suspect.
pub data SourceUse { source: Text, count: Int, records: Int }

// The source whose `records` were judged alone. Other sources hold the value in `elsewhere`
// records, in any spelling.
pub data Owner { source: Text, records: Int, elsewhere: Int }

// A value that probably stands for "missing" in one column, where `count` records hold it in some
// spelling. The sources are those that use it, heaviest first. The evidence is for `value` as it's
// written, and the score adds up its strength.
pub data Suspect {
  column: Text,
  value: Text,
  count: Int,
  score: Int,
  evidence: List<Evidence>,
  sources: List<SourceUse>,

  // A source's own suspect has an owner, and the lists below are empty. The whole table's has none.
  owner: Owner? = none,

  // The sources whose own suspect it would have been, heaviest first. Only the search by source
  // looks for them.
  stands_out_in: List<Text> = [],

  // The sources that hold a spelling that was declared legitimate there, heaviest first. Those
  // records aren't in `count` or `sources`, though the evidence doesn't leave them out.
  legitimate_in: List<SourceUse> = [],

  // Every source where all its spellings were declared legitimate, by name, including those that
  // don't hold it.
  spared: List<Text> = [],

  // The first is `value`, and the rest are heaviest first. Their counts add up to `count`.
  spellings: List<Spelling> = [],
}

// Returns a confirmation of its spellings, to pass to `clean`. Unless you name a source, it's for
// the suspect's owner, or if it has none, for every source but those where a spelling is
// legitimate.
pub fn Suspect.confirm(self, source: Str? = none) -> Confirmation {
  claim result.column == @column and result.value == @value
  claim if source is none {
    result.source == @owner?.source and result.spared == @spared
  } else {
    result.source == source and result.spared.is_empty()
  }

  other_spellings = @spellings.map(spelling => spelling.value).filter(value => value != @value)
  confirmation = Confirmation { column: @column, value: @value, source, other_spellings }
  if source is not none { return confirmation }

  Confirmation {
    ..confirmation,
    source: @owner?.source,
    spared: @spared,
    spared_spellings: @spared_spellings(),
  }
}

// Returns the sources where only some of its spellings are legitimate, with each of those.
fn Suspect.spared_spellings(self) -> List<SparedSpelling> {
  spared_for_all = Set.of(@spared)
  var listed = List<SparedSpelling>()
  for spelling in @spellings {
    for source in spelling.spared {
      if not spared_for_all.has(source) {
        listed.push(SparedSpelling { value: spelling.value, source })
      }
    }
  }

  listed
}

pub Suspect is Shown {
  fn text(self) -> Text {
    var text = "{escaped(@column)} = {quoted(@value)} in {records(@count)}"
    if @owner is some(owner) { text.add(" of {quoted(owner.source)}") }
    text.add(" (score {@score})")
    for piece in @evidence { text.add("\n  - {piece}") }
    if @spellings.size > 1 {
      written = @spellings.map(spelling => "{quoted(spelling.value)} ({spelling.count})")
      text.add("\n  written {written.join(", ")}; the evidence is for the first")
    }

    if @owner is some(owner) {
      text.add("\n  judged on that source's {records(owner.records)} alone; ")
      text.add("other sources have it in {records(owner.elsewhere)}")
      return text
    }

    // There's nothing to add if the dataset doesn't name its sources.
    if @sources.any(use => not use.source.is_empty()) { text.add("\n  used by {shares(@sources)}") }
    if not @stands_out_in.is_empty() {
      text.add("\n  stands out within {@stands_out_in.map(source => quoted(source)).join(", ")}")
    }

    if not @legitimate_in.is_empty() {
      text.add("\n  legitimate in {shares(@legitimate_in)}, which the evidence still counts")
      if @spellings.any(spelling => spelling.value != @value and not spelling.spared.is_empty()) {
        text.add(" where it's written {quoted(@value)}")
      }
    }

    text
  }
}

fn quoted(text: Str) -> Text { "\"{escaped(text)}\"" }

fn shares(sources: [SourceUse]) -> Text {
  sources.map(use => "{quoted(use.source)} ({use.count} of {use.records})").join(", ")
}

pub fn find(dataset: Dataset, legitimate: [Legitimate]) -> List<Suspect> fails DatasetError {
  claim succeeds == can_apply(legitimate, dataset)
  claim if succeeds {
    every suspect in result { is_sound(suspect, dataset, legitimate) }
  }

  claim if succeeds {
    every suspect in result { suspect.stands_out_in.is_empty() }
  }

  claim if succeeds { is_ranked(result) and has_no_repeats(result) }

  declared = Declared.new(legitimate, dataset)
  ranked(pooled(dataset, profiles_of(dataset), declared, records_by_source(dataset)))
}

// The source isn't examined, and isn't a companion either, since a disguise often belongs to just
// one source.
fn profiles_of(dataset: Dataset) -> List<Profile> {
  claim are_profiles_of(result, dataset)

  examined_columns(dataset).map(column => profile_of(dataset, column))
}

// Returns the whole table's suspects.
fn pooled(
  dataset: Dataset,
  profiles: [Profile],
  declared: Declared,
  source_sizes: Map<Text, Int>,
) -> List<Suspect> {
  proved require are_profiles_of(profiles, dataset) and are_source_sizes(source_sizes, dataset)

  claim every suspect in result {
    is_sound(suspect, dataset, declared.given) and suspect.stands_out_in.is_empty()
  }

  claim has_no_repeats(result)

  examined = examined_columns(dataset)
  prove examined.size == profiles.size
  var suspects = List<Suspect>()
  for at, column in examined {
    invariant every suspect in suspects {
      is_sound(suspect, dataset, declared.given) and suspect.stands_out_in.is_empty()
    }

    invariant has_no_repeats(suspects)
    invariant every suspect in suspects {
      every later in at..examined.size { suspect.column != dataset.columns[examined[later]] }
    }

    found = doubted_in(profiles, at, declared, proof_only(dataset))
    suspects.append(suspects_in(dataset, column, profiles[at], found, declared, source_sizes))
  }

  suspects
}

// Returns the values in `profiles[at]` that have enough evidence, and aren't legitimate everywhere.
fn doubted_in(
  profiles: [Profile],
  at: Size,
  declared: Declared,
  dataset: ProofOnly<Dataset>,
) -> Map<Text, List<Evidence>> {
  require at < profiles.size
  proved require every profile in profiles { profile.is_from(dataset) }

  claim every value, evidence in result {
    is_enough(evidence)
      and profiles[at].counts.has(value)
      and are_exact(evidence, value, profiles[at].name, dataset)
      and not is_declared(declared.given, profiles[at].name, value, none)
  }

  var found = examine.evidence_in(profiles, at, dataset)
  found.retain(
    (value, evidence) => is_enough(evidence) and not declared.has(profiles[at].name, value, none)
  )
  found
}

fn examined_columns(dataset: Dataset) -> List<Size> {
  claim every column in result {
    column < dataset.columns.size and dataset.source_column != column
  }

  claim result.all_distinct(column => column)
  claim result == examined_in(dataset)

  var columns = List<Size>()
  for column in 0..dataset.columns.size {
    if dataset.source_column != column { columns.push(column) }
  }

  columns
}

// Makes one suspect of the spellings of each value in `found`. A spelling has no part in it if it's
// legitimate in every source that holds it.
fn suspects_in(
  dataset: Dataset,
  column: Size,
  profile: Profile,
  found: Map<Text, List<Evidence>>,
  declared: Declared,
  source_sizes: Map<Text, Int>,
) -> List<Suspect> {
  require column < dataset.columns.size
  proved require are_source_sizes(source_sizes, dataset)

  claim has_no_repeats(result)
  claim every suspect in result {
    found.has(suspect.value)
      and is_made_of(suspect, found[suspect.value], dataset, column, declared.given)
  }

  groups = spellings_in(profile, found.keys())
  var wanted = Set<Text>()
  for _, group in groups { wanted.extend(group.map(spelling => spelling.value)) }
  wanted.retain(value => not declared.has(profile.name, value, none))

  usages = usage_of(dataset, column, wanted, declared)
  groups.filter_map((_, group) => {
    spellings = try leader_first(counted(group, usages), found)
    suspect_of(dataset, column, spellings, found[spellings[0].value], usages, source_sizes)
  })
}

// Leaves out the records where each spelling is legitimate, and the spellings with none left.
fn counted(spellings: [Spelling], usages: Map<Text, Usage>) -> List<Spelling> {
  spellings.filter_map(spelling => {
    usage = try usages.get(spelling.value)
    if usage.count == 0 { return none }
    Spelling { value: spelling.value, count: usage.count, spared: usage.spared.keys().sorted() }
  })
}

fn suspect_of(
  dataset: Dataset,
  column: Size,
  spellings: [Spelling],
  evidence: [Evidence],
  usages: Map<Text, Usage>,
  source_sizes: Map<Text, Int>,
) -> Suspect {
  require column < dataset.columns.size
  proved require are_source_sizes(source_sizes, dataset)

  var usage = usages[spellings[0].value]
  for spelling in spellings[1..] { usage.add(usages[spelling.value]) }

  Suspect {
    column: dataset.columns[column],
    value: spellings[0].value,
    count: usage.count,
    score: score(evidence),
    evidence,
    sources: sources_of(usage.by_source, source_sizes),
    legitimate_in: sources_of(usage.left_out, source_sizes),
    spared: usage.spared.keys().sorted(),
    spellings,
  }
}

fn ranked(take suspects: List<Suspect>) -> List<Suspect> {
  proved require every suspect in suspects { suspect.score > 0 and suspect.count > 0 }

  claim is_permutation(result, old suspects) and is_ranked(result)

  suspects.sort_by(
    suspect => (
      -suspect.score,
      -suspect.count,
      suspect.column[..],
      suspect.value[..],
      suspect.owner_name(),
    )
  )
  suspects
}

fn Suspect.owner_name(self) -> Str {
  if @owner is some(owner) { owner.source } else { "" }
}

fn records_by_source(dataset: Dataset) -> Map<Text, Int> {
  claim are_source_sizes(result, dataset)

  var sizes = Map<Text, Int>()
  for row in dataset.rows { sizes.increment(dataset.source_of(row)) }

  sizes
}

// How many records hold a value, in all and by source. Those in the spared sources are left out,
// and are counted apart.
data Usage {
  spared: Set<Text>,
  count: Int = 0,
  by_source: Map<Text, Int> = Map(),
  left_out: Map<Text, Int> = Map(),
}

// Takes in another spelling's records.
fn Usage.add(edit self, other: Usage) {
  @spared.retain(source => other.spared.has(source))
  @count += other.count
  add_counts(edit @by_source, other.by_source)
  add_counts(edit @left_out, other.left_out)
}

fn add_counts(edit counts: Map<Text, Int>, more: Map<Text, Int>) {
  for source, count in more { counts.get_or_insert(source, 0) += count }
}

// Counts the wanted values afresh from the rows, so that no detector's mistake can reach a count.
fn usage_of(
  dataset: Dataset,
  column: Size,
  wanted: Set<Text>,
  declared: Declared,
) -> Map<Text, Usage> {
  require column < dataset.columns.size

  claim every value, usage in result {
    wanted.has(value) and is_usage(usage, dataset, dataset.rows, column, value, declared.given)
  }

  var usages = Map<Text, Usage>()
  for done, row in dataset.rows {
    invariant every value, usage in usages {
      wanted.has(value)
        and is_usage(usage, dataset, dataset.rows[..done], column, value, declared.given)
    }

    invariant every earlier in dataset.rows[..done] {
      usages.has(earlier[column]) or not wanted.has(earlier[column])
    }

    if not wanted.has(row[column]) { continue }
    edit usage = usages.get_or_insert_by(row[column], () => {
      Usage { spared: declared.sources_for(dataset.columns[column], row[column]) }
    })

    prove is_usage(usage, dataset, dataset.rows[..done], column, row[column], declared.given)
    source = dataset.source_of(row)
    if usage.spared.has(source) {
      usage.left_out.increment(source)
    } else {
      usage.count += 1
      usage.by_source.increment(source)
    }

    prove is_usage(usage, dataset, dataset.rows[..done + 1], column, row[column], declared.given)
  }

  usages
}

fn sources_of(counts: Map<Text, Int>, source_sizes: Map<Text, Int>) -> List<SourceUse> {
  proved require every source, count in counts { count > 0 and source_sizes.has(source) }

  claim every use in result {
    counts.get(use.source) == use.count and source_sizes.get(use.source) == use.records
  }

  claim every source, _ in counts {
    any use in result { use.source == source }
  }

  claim result.all_distinct(use => use.source) and is_heaviest_first(result)

  var sources =
    counts.map((source, count) => { SourceUse { source, count, records: source_sizes[source] } })

  sources.sort_by(use => (-use.count, use.source[..]))
  sources
}

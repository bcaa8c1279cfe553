// Turns the evidence into a ranked list of suspects, with the sources that use each one.

part by_source, by_source_rules, suspects_rules

import ./dataset { Confirmation, Dataset, DatasetError, SparedSpelling }
import ./declared { Declared, Legitimate, can_apply, is_declared }
import ./escaping { escaped }
import ./evidence { Evidence, is_enough, points_of, records, score }
import ./exactness { are_exact }
import ./examine
import ./profile { Profile, profile_of }
import ./spellings { Spelling, folded, leader_first, records_in, records_of, spellings_in }
import ./spellings {
  are_counted, fold_to, gives, group_is_whole, in_any_spelling, is_group, is_rest_in_order, lowered,
}

// Of this source's `records`, `count` hold the suspect.
pub data SourceUse { source: Text, count: Int, records: Int }

// The source whose `records` were judged alone. Other sources hold the value in `elsewhere`
// records, in any spelling.
pub data Owner { source: Text, records: Int, elsewhere: Int }

// A value that probably stands for "missing" in one column, where `count` records hold it in some
// spelling. The sources are those that use it, heaviest first. The evidence is for `value` as it's
// written, and the score adds up its strength.
pub data Suspect {
  column: Text,
  value: Text,
  count: Int,
  score: Int,
  evidence: List<Evidence>,
  sources: List<SourceUse>,

  // A source's own suspect has an owner, and the next three lists are empty. The whole table's
  // has none.
  owner: Owner? = none,

  // The sources whose own suspect it would have been, heaviest first. Only the search by source
  // looks for them.
  stands_out_in: List<Text> = [],

  // The sources that hold a spelling that was declared legitimate there, heaviest first. Those
  // records aren't in `count` or `sources`, though the evidence doesn't leave them out.
  legitimate_in: List<SourceUse> = [],

  // Every source where all its spellings were declared legitimate, by name, including those that
  // don't hold it.
  spared: List<Text> = [],

  // The first is `value`, and the rest are heaviest first. Their counts add up to `count`.
  spellings: List<Spelling> = [],
}

// Returns a confirmation of its spellings, to pass to `clean`. Unless you name a source, it's for
// the suspect's owner, or if it has none, for every source but those where a spelling is
// legitimate. If you name one of its `sources`, it spares the spellings that are legitimate there.
// Naming any other overrides the declarations.
pub fn Suspect.confirm(self, source: Str? = none) -> Confirmation {
  claim result.column == @column and result.value == @value
  claim every value: Text {
    result.other_spellings.has(value) == (value != @value and gives(@spellings, value))
  }

  claim if source is some(named) {
    result.source == source
      and result.spared.is_empty()
      and are_spared_in(named, result.spared_spellings, self)
  } else {
    result.source == @owner?.source
      and result.spared == @spared
      and are_spared_spellings(result.spared_spellings, self)
  }

  other_spellings = @spellings.map(spelling => spelling.value).filter(value => value != @value)
  confirmation = Confirmation { column: @column, value: @value, source, other_spellings }
  if source is some(named) {
    return Confirmation { ..confirmation, spared_spellings: @spared_in(named) }
  }

  Confirmation {
    ..confirmation,
    source: @owner?.source,
    spared: @spared,
    spared_spellings: @spared_spellings(),
  }
}

// Returns the spellings that are legitimate in this source, unless it counts no record there.
fn Suspect.spared_in(self, source: Text) -> List<SparedSpelling> {
  claim are_spared_in(source, result, self)

  real = @spellings.filter(spelling => spelling.spared.has(source))
  if real.is_empty() or not @sources.any(use => use.source == source) { return [] }
  real.map(spelling => SparedSpelling { value: spelling.value, source })
}

// Returns the sources where only some of its spellings are legitimate, with each of those.
fn Suspect.spared_spellings(self) -> List<SparedSpelling> {
  claim are_spared_spellings(result, self)

  spared_for_all = Set.of(@spared)
  var listed = List<SparedSpelling>()
  for done, spelling in @spellings {
    for at, source in spelling.spared {
      invariant every one: SparedSpelling {
        listed.has(one)
          == (not @spared.has(one.source)
            and (is_spared_by(@spellings[..done], one)
              or (one.value == spelling.value and spelling.spared[..at].has(one.source))))
      }

      if not spared_for_all.has(source) {
        listed.push(SparedSpelling { value: spelling.value, source })
      }
    }
  }

  listed
}

pub Suspect is Shown {
  fn text(self) -> Text {
    var text = "{escaped(@column)} = {quoted(@value)} in {records(@count)}"
    if @owner is some(owner) { text.add(" of {quoted(owner.source)}") }
    text.add(" (score {@score})")
    for piece in @evidence { text.add("\n  - {piece}") }
    if @spellings.size > 1 {
      written = @spellings.map(spelling => "{quoted(spelling.value)} ({spelling.count})")
      text.add("\n  written {written.join(", ")}; the evidence is for the first")
    }

    if @owner is some(owner) {
      text.add("\n  judged on that source's {records(owner.records)} alone; ")
      text.add("other sources have it in {records(owner.elsewhere)}")
      return text
    }

    // There's nothing to add if the dataset doesn't name its sources.
    if @sources.any(use => not use.source.is_empty()) { text.add("\n  used by {shares(@sources)}") }
    if not @stands_out_in.is_empty() {
      text.add("\n  stands out within {@stands_out_in.map(source => quoted(source)).join(", ")}")
    }

    if not @legitimate_in.is_empty() {
      text.add("\n  legitimate in {shares(@legitimate_in)}, which the evidence still counts")
      if @spellings.any(spelling => spelling.value != @value and not spelling.spared.is_empty()) {
        text.add(" where it's written {quoted(@value)}")
      }
    }

    text
  }
}

fn quoted(text: Str) -> Text { "\"{escaped(text)}\"" }

fn shares(sources: [SourceUse]) -> Text {
  sources.map(use => "{quoted(use.source)} ({use.count} of {use.records})").join(", ")
}

pub fn find(dataset: Dataset, legitimate: [Legitimate]) -> List<Suspect> fails DatasetError {
  claim succeeds == can_apply(legitimate, dataset)
  claim if succeeds {
    every suspect in result { is_sound(suspect, dataset, legitimate) }
  }

  claim if succeeds {
    every suspect in result { suspect.stands_out_in.is_empty() }
  }

  claim if succeeds { is_ranked(result) and has_no_repeats(result) }

  declared = Declared.new(legitimate, dataset)
  ranked(pooled(dataset, profiles_of(dataset), declared, records_by_source(dataset)))
}

// The source isn't examined, and isn't a companion either, since a disguise often belongs to just
// one source.
fn profiles_of(dataset: Dataset) -> List<Profile> {
  claim are_profiles_of(result, dataset)

  examined_columns(dataset).map(column => profile_of(dataset, column))
}

// Returns the whole table's suspects.
fn pooled(
  dataset: Dataset,
  profiles: [Profile],
  declared: Declared,
  source_sizes: Map<Text, Int>,
) -> List<Suspect> {
  proved require are_profiles_of(profiles, dataset) and are_source_sizes(source_sizes, dataset)

  claim every suspect in result {
    is_sound(suspect, dataset, declared.given) and suspect.stands_out_in.is_empty()
  }

  claim has_no_repeats(result)

  examined = examined_columns(dataset)
  prove examined.size == profiles.size
  var suspects = List<Suspect>()
  for at, column in examined {
    invariant every suspect in suspects {
      is_sound(suspect, dataset, declared.given) and suspect.stands_out_in.is_empty()
    }

    invariant has_no_repeats(suspects)
    invariant every suspect in suspects {
      every later in at..examined.size { suspect.column != dataset.columns[examined[later]] }
    }

    found = doubted_in(profiles, at, declared, proof_only(dataset))
    suspects.append(suspects_in(dataset, column, profiles[at], found, declared, source_sizes))
  }

  suspects
}

// Returns the values in `profiles[at]` that have enough evidence, and aren't legitimate everywhere.
fn doubted_in(
  profiles: [Profile],
  at: Size,
  declared: Declared,
  dataset: ProofOnly<Dataset>,
) -> Map<Text, List<Evidence>> {
  require at < profiles.size
  proved require every profile in profiles { profile.is_from(dataset) }

  claim every value, evidence in result {
    is_enough(evidence)
      and profiles[at].counts.has(value)
      and are_exact(evidence, value, profiles[at].name, dataset)
      and not is_declared(declared.given, profiles[at].name, value, none)
  }

  var found = examine.evidence_in(profiles, at, dataset)
  found.retain(
    (value, evidence) => is_enough(evidence) and not declared.has(profiles[at].name, value, none)
  )
  found
}

fn examined_columns(dataset: Dataset) -> List<Size> {
  claim every column in result {
    column < dataset.columns.size and dataset.source_column != column
  }

  claim result.all_distinct(column => column)
  claim result == examined_in(dataset)

  var columns = List<Size>()
  for column in 0..dataset.columns.size {
    if dataset.source_column != column { columns.push(column) }
  }

  columns
}

// Makes one suspect of the spellings of each value in `found`. A spelling has no part in it if it's
// legitimate in every source that holds it.
fn suspects_in(
  dataset: Dataset,
  column: Size,
  profile: Profile,
  found: Map<Text, List<Evidence>>,
  declared: Declared,
  source_sizes: Map<Text, Int>,
) -> List<Suspect> {
  require column < dataset.columns.size
  proved require are_source_sizes(source_sizes, dataset)
  proved require profile.name == dataset.columns[column] and profile.is_from(dataset)
  proved require every _, evidence in found { points_of(evidence) > 0 }

  claim has_no_repeats(result)
  claim every suspect in result {
    found.has(suspect.value)
      and is_made_of(suspect, found[suspect.value], dataset, column, declared.given)
  }

  groups = spellings_in(profile, found.keys())
  usages = usage_of(dataset, column, undeclared_in(groups, profile.name, declared), declared)
  var suspects = List<Suspect>()
  for key, group in groups {
    invariant has_no_repeats(suspects)
    invariant every suspect in suspects { not _rest.has(lowered(suspect.value)) }
    invariant every suspect in suspects {
      found.has(suspect.value)
        and is_made_of(suspect, found[suspect.value], dataset, column, declared.given)
    }

    unordered = counted(group, usages)
    proof counted_are_taken_in(unordered, group, key, usages, dataset, column, declared.given)
    spec before = unordered
    spellings = leader_first(unordered, found) else continue
    proof reordered_are_taken_in(spellings, before, key, dataset, column, declared.given)
    prove found.has(spellings[0].value)
    evidence = found[spellings[0].value]
    suspects.push(
      suspect_of(dataset, column, spellings, evidence, usages, source_sizes, declared.given)
    )
  }

  suspects
}

// Returns the spellings that aren't legitimate everywhere.
fn undeclared_in(groups: Map<Text, List<Spelling>>, column: Str, declared: Declared) -> Set<Text> {
  claim every value in result { not is_declared(declared.given, column, value, none) }
  claim every _, group in groups {
    every spelling in group {
      result.has(spelling.value) or is_declared(declared.given, column, spelling.value, none)
    }
  }

  var values = Set<Text>()
  for _, group in groups {
    invariant every key, done in groups {
      _rest.has(key) or every spelling in done { values.has(spelling.value) }
    }

    values.extend(group.map(spelling => spelling.value))
  }

  values.retain(value => not declared.has(column, value, none))
  values
}

// Leaves out the records where each spelling is legitimate, and the spellings with none left.
fn counted(spellings: [Spelling], usages: Map<Text, Usage>) -> List<Spelling> {
  proved require spellings.all_distinct(spelling => spelling.value)

  claim are_recounted(result, spellings, usages)

  spellings
    .filter(spelling => usages.get(spelling.value) is some(usage) and usage.count > 0)
    .map(spelling => {
      usage = usages[spelling.value]
      Spelling { value: spelling.value, count: usage.count, spared: usage.spared.keys().sorted() }
    })
}

fn suspect_of(
  dataset: Dataset,
  column: Size,
  spellings: [Spelling],
  evidence: [Evidence],
  usages: Map<Text, Usage>,
  source_sizes: Map<Text, Int>,
  legitimate: ProofOnly<List<Legitimate>>,
) -> Suspect {
  require column < dataset.columns.size, spellings.size > 0
  proved require are_source_sizes(source_sizes, dataset)
    and are_usages(usages, dataset, column, legitimate)
  proved require is_rest_in_order(spellings)
    and are_taken_in(spellings, lowered(spellings[0].value), dataset, column, legitimate)
  proved require every spelling in spellings { usages.has(spelling.value) }

  claim result.value == spellings[0].value
    and is_made_of(result, evidence, dataset, column, legitimate)

  usage = joint_usage(spellings, usages, proof_only(dataset), column, legitimate)
  Suspect {
    column: dataset.columns[column],
    value: spellings[0].value,
    count: usage.count,
    score: score(evidence),
    evidence,
    sources: sources_of(usage.by_source, source_sizes),
    legitimate_in: sources_of(usage.left_out, source_sizes),
    spared: usage.spared.keys().sorted(),
    spellings,
  }
}

fn ranked(take suspects: List<Suspect>) -> List<Suspect> {
  proved require every suspect in suspects { suspect.score > 0 and suspect.count > 0 }

  claim is_permutation(result, old suspects) and is_ranked(result)

  suspects.sort_by(
    suspect => (
      -suspect.score,
      -suspect.count,
      suspect.column[..],
      suspect.value[..],
      suspect.owner_name(),
    )
  )
  suspects
}

fn Suspect.owner_name(self) -> Str {
  if @owner is some(owner) { owner.source } else { "" }
}

fn records_by_source(dataset: Dataset) -> Map<Text, Int> {
  claim are_source_sizes(result, dataset)

  var sizes = Map<Text, Int>()
  for row in dataset.rows { sizes.increment(dataset.source_of(row)) }

  sizes
}

// How many records hold a value, in all and by source. Those in the spared sources are left out,
// and are counted apart.
data Usage {
  spared: Set<Text>,
  count: Int = 0,
  by_source: Map<Text, Int> = Map(),
  left_out: Map<Text, Int> = Map(),
}

// Adds up the spellings' usages. A source is spared if it's spared for them all.
fn joint_usage(
  spellings: [Spelling],
  usages: Map<Text, Usage>,
  dataset: ProofOnly<Dataset>,
  column: Size,
  legitimate: ProofOnly<List<Legitimate>>,
) -> Usage {
  require spellings.size > 0
  proved require are_usages(usages, dataset, column, legitimate)
    and spellings.all_distinct(spelling => spelling.value)
  proved require every spelling in spellings {
    usages.has(spelling.value) and usages[spelling.value].count == spelling.count
  }

  claim is_joint_usage(result, dataset, column, spellings, legitimate)
  claim result.count == spellings.sum(spelling => spelling.count)

  var joint = usages[spellings[0].value]
  proof first_usage(joint, dataset, column, spellings, legitimate)
  for done in 1..spellings.size {
    invariant is_joint_usage(joint, dataset, column, spellings[..done], legitimate)
    invariant joint.count == spellings[..done].sum(spelling => spelling.count)

    proof one_more_spelling(dataset, column, spellings, done, legitimate)
    usage = usages[spellings[done].value]
    prove every source: Text {
      (usage.by_source.get(source) else 0) + (joint.by_source.get(source) else 0)
        == counted_from(dataset, column, spellings[..done + 1], legitimate, source, false)
    }

    prove every source: Text {
      (usage.left_out.get(source) else 0) + (joint.left_out.get(source) else 0)
        == counted_from(dataset, column, spellings[..done + 1], legitimate, source, true)
    }

    joint.spared.retain(source => usage.spared.has(source))
    joint.count += usage.count
    add_counts(edit joint.by_source, usage.by_source)
    add_counts(edit joint.left_out, usage.left_out)
  }

  joint
}

fn add_counts(edit counts: Map<Text, Int>, more: Map<Text, Int>) {
  proved require every _, count in counts { 0 < count <= Size.max_items() }
  proved require every _, count in more { 0 < count <= Size.max_items() }

  claim every _, count in counts { count > 0 }
  claim every source: Text {
    (counts.get(source) else 0) == ((old counts).get(source) else 0) + (more.get(source) else 0)
  }

  for source, count in more {
    invariant every _, total in counts { total > 0 }
    invariant every name: Text {
      (counts.get(name) else 0)
        == ((old counts).get(name) else 0) + if _rest.has(name) { 0 } else { more.get(name) else 0 }
    }

    counts.get_or_insert(source, 0) += count
  }
}

// Counts the wanted values afresh from the rows, so that no detector's mistake can reach a count.
fn usage_of(
  dataset: Dataset,
  column: Size,
  wanted: Set<Text>,
  declared: Declared,
) -> Map<Text, Usage> {
  require column < dataset.columns.size

  claim are_usages(result, dataset, column, declared.given)
  claim every value, _ in result { wanted.has(value) }
  claim every row in dataset.rows { result.has(row[column]) or not wanted.has(row[column]) }

  var usages = Map<Text, Usage>()
  for done, row in dataset.rows {
    invariant every value, usage in usages {
      wanted.has(value)
        and is_usage(usage, dataset, dataset.rows[..done], column, value, declared.given)
    }

    invariant every earlier in dataset.rows[..done] {
      usages.has(earlier[column]) or not wanted.has(earlier[column])
    }

    if not wanted.has(row[column]) { continue }
    edit usage = usages.get_or_insert_by(row[column], () => {
      Usage { spared: declared.sources_for(dataset.columns[column], row[column]) }
    })

    prove is_usage(usage, dataset, dataset.rows[..done], column, row[column], declared.given)
    source = dataset.source_of(row)
    if usage.spared.has(source) {
      usage.left_out.increment(source)
    } else {
      usage.count += 1
      usage.by_source.increment(source)
    }

    prove is_usage(usage, dataset, dataset.rows[..done + 1], column, row[column], declared.given)
  }

  usages
}

fn sources_of(counts: Map<Text, Int>, source_sizes: Map<Text, Int>) -> List<SourceUse> {
  proved require every source, count in counts { count > 0 and source_sizes.has(source) }

  claim every use in result {
    counts.get(use.source) == use.count and source_sizes.get(use.source) == use.records
  }

  claim every source, _ in counts {
    any use in result { use.source == source }
  }

  claim result.all_distinct(use => use.source) and is_heaviest_first(result)

  var sources =
    counts.map((source, count) => { SourceUse { source, count, records: source_sizes[source] } })

  sources.sort_by(use => (-use.count, use.source[..]))
  sources
}

// Counts the whole table's records of a suspect's spellings, source by source.

part of suspects

// How many records hold a value, in all and by source. Those in the spared sources are left out,
// and are counted apart.
data Usage {
  spared: Set<Text>,
  count: Int = 0,
  by_source: Map<Text, Int> = Map(),
  left_out: Map<Text, Int> = Map(),
}

fn records_by_source(dataset: Dataset) -> Map<Text, Int> {
  claim are_source_sizes(result, dataset)

  var sizes = Map<Text, Int>()
  for row in dataset.rows { sizes.increment(dataset.source_of(row)) }

  sizes
}

// Returns the spellings that aren't legitimate everywhere.
fn undeclared_in(groups: Map<Text, List<Spelling>>, column: Str, declared: Declared) -> Set<Text> {
  claim every value in result { not is_declared(declared.given, column, value, none) }
  claim every _, group in groups {
    every spelling in group {
      result.has(spelling.value) or is_declared(declared.given, column, spelling.value, none)
    }
  }

  var values = Set<Text>()
  for _, group in groups {
    invariant every key, done in groups {
      _rest.has(key) or every spelling in done { values.has(spelling.value) }
    }

    values.extend(group.map(spelling => spelling.value))
  }

  values.retain(value => not declared.has(column, value, none))
  values
}

// Counts the wanted values afresh from the rows, so that no detector's mistake can reach a count.
fn usage_of(
  dataset: Dataset,
  column: Size,
  wanted: Set<Text>,
  declared: Declared,
) -> Map<Text, Usage> {
  require column < dataset.columns.size

  claim are_usages(result, dataset, column, declared.given)
  claim every value, _ in result { wanted.has(value) }
  claim every row in dataset.rows { result.has(row[column]) or not wanted.has(row[column]) }

  var usages = Map<Text, Usage>()
  for done, row in dataset.rows {
    invariant every value, usage in usages {
      wanted.has(value)
        and is_usage(usage, dataset, dataset.rows[..done], column, value, declared.given)
    }

    invariant every earlier in dataset.rows[..done] {
      usages.has(earlier[column]) or not wanted.has(earlier[column])
    }

    if not wanted.has(row[column]) { continue }
    edit usage = usages.get_or_insert_by(row[column], () => {
      Usage { spared: declared.sources_for(dataset.columns[column], row[column]) }
    })

    prove is_usage(usage, dataset, dataset.rows[..done], column, row[column], declared.given)
    source = dataset.source_of(row)
    if usage.spared.has(source) {
      usage.left_out.increment(source)
    } else {
      usage.count += 1
      usage.by_source.increment(source)
    }

    prove is_usage(usage, dataset, dataset.rows[..done + 1], column, row[column], declared.given)
  }

  usages
}

// Leaves out the records where each spelling is legitimate, and the spellings with none left.
fn counted(spellings: [Spelling], usages: Map<Text, Usage>) -> List<Spelling> {
  proved require spellings.all_distinct(spelling => spelling.value)

  claim are_recounted(result, spellings, usages)

  spellings
    .filter(spelling => usages.get(spelling.value) is some(usage) and usage.count > 0)
    .map(spelling => {
      usage = usages[spelling.value]
      Spelling { value: spelling.value, count: usage.count, spared: usage.spared.keys().sorted() }
    })
}

// Adds up the spellings' usages. A source is spared if it's spared for them all.
fn joint_usage(
  spellings: [Spelling],
  usages: Map<Text, Usage>,
  dataset: ProofOnly<Dataset>,
  column: Size,
  legitimate: ProofOnly<List<Legitimate>>,
) -> Usage {
  require spellings.size > 0
  proved require are_usages(usages, dataset, column, legitimate)
    and spellings.all_distinct(spelling => spelling.value)
  proved require every spelling in spellings {
    usages.has(spelling.value) and usages[spelling.value].count == spelling.count
  }

  claim is_joint_usage(result, dataset, column, spellings, legitimate)
  claim result.count == spellings.sum(spelling => spelling.count)

  var joint = usages[spellings[0].value]
  proof first_usage(joint, dataset, column, spellings, legitimate)
  for done in 1..spellings.size {
    invariant is_joint_usage(joint, dataset, column, spellings[..done], legitimate)
    invariant joint.count == spellings[..done].sum(spelling => spelling.count)

    proof one_more_spelling(dataset, column, spellings, done, legitimate)
    usage = usages[spellings[done].value]
    prove every source: Text {
      (usage.by_source.get(source) else 0) + (joint.by_source.get(source) else 0)
        == records_from(dataset, column, spellings[..done + 1], legitimate, source, :counted)
    }

    prove every source: Text {
      (usage.left_out.get(source) else 0) + (joint.left_out.get(source) else 0)
        == records_from(dataset, column, spellings[..done + 1], legitimate, source, :left_out)
    }

    joint.spared.retain(source => usage.spared.has(source))
    joint.count += usage.count
    add_counts(edit joint.by_source, usage.by_source)
    add_counts(edit joint.left_out, usage.left_out)
  }

  joint
}

fn add_counts(edit counts: Map<Text, Int>, more: Map<Text, Int>) {
  proved require every _, count in counts { 0 < count <= Size.max_items() }
  proved require every _, count in more { 0 < count <= Size.max_items() }

  claim every _, count in counts { count > 0 }
  claim every source: Text {
    (counts.get(source) else 0) == ((old counts).get(source) else 0) + (more.get(source) else 0)
  }

  for source, count in more {
    invariant every _, total in counts { total > 0 }
    invariant every name: Text {
      (counts.get(name) else 0)
        == ((old counts).get(name) else 0) + if _rest.has(name) { 0 } else { more.get(name) else 0 }
    }

    counts.get_or_insert(source, 0) += count
  }
}

fn sources_of(counts: Map<Text, Int>, source_sizes: Map<Text, Int>) -> List<SourceUse> {
  proved require every source, count in counts { count > 0 and source_sizes.has(source) }

  claim every use in result {
    counts.get(use.source) == use.count and source_sizes.get(use.source) == use.records
  }

  claim every source, _ in counts {
    any use in result { use.source == source }
  }

  claim result.all_distinct(use => use.source) and is_heaviest_first(result)

  var sources =
    counts.map((source, count) => { SourceUse { source, count, records: source_sizes[source] } })

  sources.sort_by(use => (-use.count, use.source[..]))
  sources
}

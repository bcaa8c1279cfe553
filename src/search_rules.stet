// The terms that the claims about the ordinary search and its counting are written in, and the
// lemmas that prove them. The search by source builds on these.

part of suspects

// What holds of a suspect of the whole table.
pub spec fn is_sound(suspect: Suspect, dataset: Dataset, legitimate: [Legitimate]) -> Bool {
  suspect.owner is none
    and is_well_spelled(suspect, legitimate)
    and spares_declared(suspect, legitimate)
    and is_well_founded(suspect)
    and are_exact(suspect.evidence, suspect.value, suspect.column, dataset)
    and any column, name in dataset.columns {
      name == suspect.column
        and dataset.source_column != column
        and has_exact_counts(suspect, dataset, column, legitimate)
    }
}

// By score, then by count, and then by column, value and source.
pub spec fn is_ranked(suspects: [Suspect]) -> Bool {
  every j, later in suspects {
    every i in 0..j { ranks_with(suspects[i], later) }
  }
}

pub spec fn has_no_repeats(suspects: [Suspect]) -> Bool {
  suspects.all_distinct(suspect => (suspect.column, lowered(suspect.value)))
}

spec fn ranks_with(a: Suspect, b: Suspect) -> Bool {
  if a.score != b.score { return a.score > b.score }
  if a.count != b.count { return a.count > b.count }
  if a.column != b.column { return a.column < b.column }
  if a.value != b.value { return a.value < b.value }
  a.owner is none
    or b.owner is none
    or (a.owner is some(first) and b.owner is some(second) and first.source <= second.source)
}

// Its spellings are its value, and then others that differ only in case, heaviest first. None is
// blank or legitimate everywhere, and their counts add up to the suspect's.
spec fn is_well_spelled(suspect: Suspect, legitimate: [Legitimate]) -> Bool {
  suspect.spellings.size > 0
    and suspect.spellings[0].value == suspect.value
    and suspect.spellings.all_distinct(spelling => spelling.value)
    and is_rest_in_order(suspect.spellings)
    and suspect.spellings.sum(spelling => spelling.count) == suspect.count
    and every spelling in suspect.spellings {
      spelling.value != ""
        and spelling.count > 0
        and lowered(spelling.value) == lowered(suspect.value)
        and not is_declared(legitimate, suspect.column, spelling.value, none)
    }
}

spec fn spares_declared(suspect: Suspect, legitimate: [Legitimate]) -> Bool {
  (every spelling in suspect.spellings { lists_declared(spelling, suspect.column, legitimate) })
    and every source: Text {
      suspect.spared.has(source)
        == are_declared(suspect.spellings, suspect.column, source, legitimate)
    }
}

spec fn lists_declared(spelling: Spelling, column: Text, legitimate: [Legitimate]) -> Bool {
  every source: Text {
    spelling.spared.has(source) == is_declared(legitimate, column, spelling.value, source)
  }
}

spec fn are_declared(
  spellings: [Spelling],
  column: Text,
  source: Text,
  legitimate: [Legitimate],
) -> Bool {
  every spelling in spellings { is_declared(legitimate, column, spelling.value, source) }
}

// Its score is that of its evidence, which is enough, and isn't only that it's common.
spec fn is_well_founded(suspect: Suspect) -> Bool {
  suspect.score == points_of(suspect.evidence)
    and suspect.score >= 2
    and any piece in suspect.evidence {
      piece.sign is not :spike(_) and piece.sign is not :new_year_spike(_)
    }
}

// The count, the spellings and the sources are of the records that aren't legitimate, and
// `legitimate_in` has the rest.
spec fn has_exact_counts(
  suspect: Suspect,
  dataset: Dataset,
  column: Int,
  legitimate: [Legitimate],
) -> Bool {
  suspect.count > 0
    and suspect.count == counted_in_all(dataset, column, suspect.spellings, legitimate)
    and are_all_spellings(suspect.spellings, lowered(suspect.value), dataset, column, legitimate)
    and are_exact_uses(suspect.sources, dataset, source => {
      records_from(dataset, column, suspect.spellings, legitimate, source, :counted)
    })
    and are_exact_uses(suspect.legitimate_in, dataset, source => {
      records_from(dataset, column, suspect.spellings, legitimate, source, :left_out)
    })
}

// Each has its exact count, and only a spelling of `key` with no record to count is left out.
spec fn are_all_spellings(
  spellings: [Spelling],
  key: Text,
  dataset: Dataset,
  column: Int,
  legitimate: [Legitimate],
) -> Bool {
  (every spelling in spellings {
    spelling.count == holding_undeclared(dataset, dataset.rows, column, spelling.value, legitimate)
  })
    and every value: Text {
      lowered(value) != key
        or gives(spellings, value)
        or is_declared(legitimate, name_of(column, dataset), value, none)
        or holding_undeclared(dataset, dataset.rows, column, value, legitimate) == 0
    }
}

// Every source that has a count is listed with it, once and heaviest first.
spec fn are_exact_uses(uses: [SourceUse], dataset: Dataset, count_in: fn(Text) -> Int) -> Bool {
  is_heaviest_first(uses)
    and uses.all_distinct(use => use.source)
    and (every use in uses {
      use.count > 0
        and use.count == count_in(use.source)
        and use.records == from_source(dataset, dataset.rows, use.source)
    })
    and every source: Text {
      count_in(source) == 0 or any use in uses { use.source == source }
    }
}

spec fn is_heaviest_first(sources: [SourceUse]) -> Bool {
  every j, later in sources {
    every i in 0..j {
      sources[i].count > later.count
        or (sources[i].count == later.count and sources[i].source <= later.source)
    }
  }
}

spec fn is_made_of(
  suspect: Suspect,
  evidence: [Evidence],
  dataset: Dataset,
  column: Int,
  legitimate: [Legitimate],
) -> Bool {
  suspect.column == name_of(column, dataset)
    and identical(suspect.evidence[..], evidence)
    and suspect.score == points_of(evidence)
    and has_exact_counts(suspect, dataset, column, legitimate)
    and is_well_spelled(suspect, legitimate)
    and spares_declared(suspect, legitimate)
    and suspect.owner is none
    and suspect.stands_out_in.size == 0
}

spec fn examined_in(dataset: Dataset) -> [Int] {
  range_list(0, dataset.columns.size).filter(column => dataset.source_column != column)
}

spec fn are_profiles_of(profiles: [Profile], dataset: Dataset) -> Bool {
  profiles.size == examined_in(dataset).size and every at, profile in profiles {
    dataset.columns.get(examined_in(dataset)[at]) == profile.name and profile.is_from(dataset)
  }
}

spec fn are_source_sizes(sizes: Map<Text, Int>, dataset: Dataset) -> Bool {
  every source: Text {
    (sizes.get(source) else 0) == from_source(dataset, dataset.rows, source)
  }
}

spec fn is_usage(
  usage: Usage,
  dataset: Dataset,
  rows: [List<Text>],
  column: Int,
  value: Text,
  legitimate: [Legitimate],
) -> Bool {
  usage.count == holding_undeclared(dataset, rows, column, value, legitimate)
    and (every source: Text {
      usage.spared.has(source) == is_declared(legitimate, name_of(column, dataset), value, source)
    })
    and (every source, count in usage.by_source { count > 0 and not usage.spared.has(source) })
    and (every source, count in usage.left_out { count > 0 and usage.spared.has(source) })
    and every source: Text {
      (usage.by_source.get(source) else 0) + (usage.left_out.get(source) else 0)
        == holding_from(dataset, rows, column, value, source)
    }
}

// The same, for several spellings together.
spec fn is_joint_usage(
  usage: Usage,
  dataset: Dataset,
  column: Int,
  spellings: [Spelling],
  legitimate: [Legitimate],
) -> Bool {
  usage.count == counted_in_all(dataset, column, spellings, legitimate)
    and (every source: Text {
      usage.spared.has(source)
        == are_declared(spellings, name_of(column, dataset), source, legitimate)
    })
    and (every _, count in usage.by_source { count > 0 })
    and (every _, count in usage.left_out { count > 0 })
    and (every source: Text {
      (usage.by_source.get(source) else 0)
        == records_from(dataset, column, spellings, legitimate, source, :counted)
    })
    and every source: Text {
      (usage.left_out.get(source) else 0)
        == records_from(dataset, column, spellings, legitimate, source, :left_out)
    }
}

spec fn are_usages(
  usages: Map<Text, Usage>,
  dataset: Dataset,
  column: Int,
  legitimate: [Legitimate],
) -> Bool {
  every value, usage in usages {
    is_usage(usage, dataset, dataset.rows, column, value, legitimate)
  }
}

// Whether they're the spellings of `key` that a suspect of the whole table gives, in any order.
spec fn are_taken_in(
  spellings: [Spelling],
  key: Text,
  dataset: Dataset,
  column: Int,
  legitimate: [Legitimate],
) -> Bool {
  spellings.all_distinct(spelling => spelling.value)
    and are_all_spellings(spellings, key, dataset, column, legitimate)
    and every spelling in spellings {
      spelling.value != ""
        and spelling.count > 0
        and lowered(spelling.value) == key
        and not is_declared(legitimate, name_of(column, dataset), spelling.value, none)
        and lists_declared(spelling, name_of(column, dataset), legitimate)
    }
}

// A record is left out of a suspect's count if its spelling is legitimate in its source.
spec type Standing = counted | left_out

spec fn standing_of(legitimate: [Legitimate], column: Text, value: Text, source: Text) -> Standing {
  if is_declared(legitimate, column, value, source) { :left_out } else { :counted }
}

// Whether the record holds one of the spellings, and has this standing.
spec fn holds_one(
  row: [Text],
  dataset: Dataset,
  column: Int,
  spellings: [Spelling],
  legitimate: [Legitimate],
  standing: Standing,
) -> Bool {
  row.get(column) is some(cell)
    and gives(spellings, cell)
    and standing == standing_of(legitimate, name_of(column, dataset), cell, dataset.source_in(row))
}

spec fn counted_in_all(
  dataset: Dataset,
  column: Int,
  spellings: [Spelling],
  legitimate: [Legitimate],
) -> Int {
  dataset.rows.count(row => holds_one(row, dataset, column, spellings, legitimate, :counted))
}

spec fn records_from(
  dataset: Dataset,
  column: Int,
  spellings: [Spelling],
  legitimate: [Legitimate],
  source: Text,
  standing: Standing,
) -> Int {
  dataset.rows.count(row => {
    dataset.source_in(row) == source
      and holds_one(row, dataset, column, spellings, legitimate, standing)
  })
}

proof fn first_usage(
  usage: Usage,
  dataset: Dataset,
  column: Int,
  spellings: [Spelling],
  legitimate: [Legitimate],
) {
  require spellings.size > 0, spellings.all_distinct(spelling => spelling.value)
  require is_usage(usage, dataset, dataset.rows, column, spellings[0].value, legitimate)

  claim is_joint_usage(usage, dataset, column, spellings[..1], legitimate)

  one_more_spelling(dataset, column, spellings, 0, legitimate)
  prove counted_in_all(dataset, column, spellings[..0], legitimate) == 0
  prove every source: Text, standing: Standing {
    records_from(dataset, column, spellings[..0], legitimate, source, standing) == 0
  }
}

// Another spelling adds its own records to each count.
proof fn one_more_spelling(
  dataset: Dataset,
  column: Int,
  spellings: [Spelling],
  done: Int,
  legitimate: [Legitimate],
) {
  require 0 <= done < spellings.size, spellings.all_distinct(spelling => spelling.value)

  spec before = spellings[..done]
  spec after = spellings[..done + 1]
  spec value = spellings[done].value
  claim counted_in_all(dataset, column, after, legitimate)
    == counted_in_all(dataset, column, before, legitimate)
      + holding_undeclared(dataset, dataset.rows, column, value, legitimate)
  claim every source: Text, standing: Standing {
    records_from(dataset, column, after, legitimate, source, standing)
      == records_from(dataset, column, before, legitimate, source, standing)
        + if standing == standing_of(legitimate, name_of(column, dataset), value, source) {
          holding_from(dataset, dataset.rows, column, value, source)
        } else {
          0
        }
  }

  prove not gives(before, value)
  prove every cell: Text { gives(after, cell) == (gives(before, cell) or cell == value) }
}

spec fn name_of(column: Int, dataset: Dataset) -> Text { dataset.columns.get(column) else "" }

spec fn holding_undeclared(
  dataset: Dataset,
  rows: [List<Text>],
  column: Int,
  value: Text,
  legitimate: [Legitimate],
) -> Int {
  rows.count(row => {
    row.get(column) == value
      and not is_declared(legitimate, name_of(column, dataset), value, dataset.source_in(row))
  })
}

spec fn holding_from(
  dataset: Dataset,
  rows: [List<Text>],
  column: Int,
  value: Text,
  source: Text,
) -> Int {
  rows.count(row => row.get(column) == value and dataset.source_in(row) == source)
}

spec fn from_source(dataset: Dataset, rows: [List<Text>], source: Text) -> Int {
  rows.count(row => dataset.source_in(row) == source)
}

// Whether they're those of the group whose usage has a count, with that count.
spec fn are_recounted(spellings: [Spelling], group: [Spelling], usages: Map<Text, Usage>) -> Bool {
  spellings.all_distinct(spelling => spelling.value)
    and (every spelling in spellings {
      gives(group, spelling.value)
        and usages.get(spelling.value) is some(usage)
        and spelling.count == usage.count
        and spelling.count > 0
        and every source: Text { spelling.spared.has(source) == usage.spared.has(source) }
    })
    and every spelling in group {
      if usages.get(spelling.value) is some(usage) and usage.count > 0 {
        gives(spellings, spelling.value)
      }
    }
}

proof fn counted_are_taken_in(
  spellings: [Spelling],
  group: [Spelling],
  key: Text,
  usages: Map<Text, Usage>,
  dataset: Dataset,
  column: Int,
  legitimate: [Legitimate],
) {
  require 0 <= column < dataset.columns.size
  require is_group(group, key, dataset.cells_in(dataset.columns[column]))
  require are_recounted(spellings, group, usages), are_usages(usages, dataset, column, legitimate)
  require every value, _ in usages {
    not is_declared(legitimate, dataset.columns[column], value, none)
  }

  require every row in dataset.rows {
    usages.has(row[column])
      or not gives(group, row[column])
      or is_declared(legitimate, dataset.columns[column], row[column], none)
  }

  claim spellings.size == 0 or are_taken_in(spellings, key, dataset, column, legitimate)

  prove every at, row in dataset.rows {
    dataset.cells_in(dataset.columns[column])[at] == row[column]
  }
}

proof fn reordered_are_taken_in(
  spellings: [Spelling],
  before: [Spelling],
  key: Text,
  dataset: Dataset,
  column: Int,
  legitimate: [Legitimate],
) {
  require is_permutation(spellings, before), are_taken_in(before, key, dataset, column, legitimate)

  claim are_taken_in(spellings, key, dataset, column, legitimate)
}

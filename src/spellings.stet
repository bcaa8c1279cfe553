// Gathers the values that differ only in the case of the letters A to Z, and picks their leader.

import ./evidence { Evidence, points_of, score }
import ./profile { Profile }

// One way that a suspect is written, and how many of its records are written so. It was declared
// legitimate in the `spared` sources, which are in order of name, and aren't counted. They're kept
// here, as well as in `Suspect.spared`, since a source may declare one spelling and not the rest.
pub data Spelling { value: Text, count: Int, spared: List<Text> = [] }

// Returns what all the spellings of a value have in common.
internal fn folded(value: Str) -> Text {
  claim result == lowered(value)

  value.lower_ascii()
}

// Returns every spelling that the column has of these values, by what they fold to.
internal fn spellings_in(profile: Profile, values: [Text]) -> Map<Text, List<Spelling>> {
  claim every value in values { result.has(lowered(value)) }
  claim every key, group in result { is_group(group, key, profile.cells) }

  var groups = Map<Text, List<Spelling>>()
  for done, value in values {
    invariant every earlier in values[..done] { groups.has(lowered(earlier)) }
    invariant every key, group in groups {
      group.size == 0 and any earlier in values { lowered(earlier) == key }
    }

    groups[folded(value)] = []
  }

  if groups.is_empty() { return groups }

  // Most values are ruled out by their size alone, which saves folding them.
  sizes = Set.of(values.map(value => value.size))
  for value, count in profile.counts {
    invariant every wanted in values { groups.has(lowered(wanted)) }
    invariant every key, _ in groups { sizes.has(key.size) }
    invariant every key, group in groups {
      are_counted(group, profile.cells) and fold_to(key, group)
    }

    invariant every _, group in groups {
      every spelling in group { not _rest.has(spelling.value) }
    }

    invariant every cell, _ in profile.counts {
      _rest.has(cell) or not groups.has(lowered(cell)) or gives(groups[lowered(cell)], cell)
    }

    if not sizes.has(value.size) { continue }
    if edit groups.get(folded(value)) is some(group) { group.push(Spelling { value, count }) }
  }

  groups
}

// Puts first the spelling that would rank highest of those in `found`, and the rest heaviest first.
// Returns none if `found` has none of them.
internal fn leader_first(
  take spellings: List<Spelling>,
  found: Map<Text, List<Evidence>>,
) -> List<Spelling>? {
  proved require every spelling in spellings { spelling.count > 0 }
  proved require every _, evidence in found { points_of(evidence) > 0 }

  claim (result is none) == every spelling in old spellings { not found.has(spelling.value) }
  claim if result is some(led) {
    is_permutation(led, old spellings) and has_best_leader(led, found) and is_rest_in_order(led)
  }

  spellings.sort_by(spelling => (-spelling.count, spelling.value[..]))

  // Of equal scores, this takes the first.
  at = try spellings.find_max_by(spelling => {
    if found.get(spelling.value) is some(evidence) { score(evidence) } else { 0 }
  })

  if not found.has(spellings[at].value) { return none }
  leader = spellings.remove(at)
  spellings.insert(0, leader)
  spellings
}

// Returns how many records hold each of these values in any spelling, by what it folds to.
internal fn records_in(profile: Profile, values: [Text]) -> Map<Text, Int> {
  proved require every value in values { value != "" }

  claim every value in values {
    result.get(lowered(value)) == in_any_spelling(lowered(value), profile.cells)
  }

  groups = spellings_in(profile, values)
  var totals = Map<Text, Int>()
  for key, group in groups {
    invariant every done, _ in groups {
      _rest.has(done) or done == "" or totals.get(done) == in_any_spelling(done, profile.cells)
    }

    totals[key] = records_of(group, profile.cells)
  }

  totals
}

internal fn records_of(spellings: [Spelling], cells: ProofOnly<List<Text>>) -> Int {
  proved require are_counted(spellings, cells) and cells.size <= Size.max_items()

  claim result == cells.count(cell => gives(spellings, cell))
  claim result == spellings.sum(spelling => spelling.count)

  prove every n in 0..=spellings.size {
    0 <= spellings[..n].sum(spelling => spelling.count) <= cells.size
  } by {
    counts_add_up(spellings[..n], cells)
  }

  proof counts_add_up(spellings, cells)
  spellings.sum(spelling => spelling.count)
}

// The value with A to Z in lower case.
internal spec fn lowered(value: Text) -> Text {
  opaque

  claim result.size == value.size

  value.lower_ascii()
}

internal spec fn gives(spellings: [Spelling], value: Text) -> Bool {
  any spelling in spellings { spelling.value == value }
}

internal spec fn in_any_spelling(key: Text, cells: [Text]) -> Int {
  cells.count(cell => lowered(cell) == key)
}

internal spec fn fold_to(key: Text, spellings: [Spelling]) -> Bool {
  every spelling in spellings { lowered(spelling.value) == key }
}

// Whether they're all different, each with the number of these cells that hold it.
internal spec fn are_counted(spellings: [Spelling], cells: [Text]) -> Bool {
  spellings.all_distinct(spelling => spelling.value) and every spelling in spellings {
    spelling.value != ""
      and spelling.count > 0
      and spelling.count == cells.count_of(spelling.value)
      and spelling.spared.size == 0
  }
}

// Whether they're all the spellings of `key` in these cells, with their counts.
internal spec fn is_group(spellings: [Spelling], key: Text, cells: [Text]) -> Bool {
  are_counted(spellings, cells)
    and fold_to(key, spellings)
    and every cell in cells { cell == "" or lowered(cell) != key or gives(spellings, cell) }
}

// The first is in `found`, and no other that's there ranks higher by score, count and value.
internal spec fn has_best_leader(spellings: [Spelling], found: Map<Text, List<Evidence>>) -> Bool {
  spellings.size > 0 and found.get(spellings[0].value) is some(best) and every other in spellings {
    if found.get(other.value) is some(evidence) {
      points_of(evidence) < points_of(best)
        or (points_of(evidence) == points_of(best) and weighs_with(spellings[0], other))
    }
  }
}

internal spec fn is_rest_in_order(spellings: [Spelling]) -> Bool {
  every j, later in spellings {
    every i in 1..j { weighs_with(spellings[i], later) }
  }
}

spec fn weighs_with(a: Spelling, b: Spelling) -> Bool {
  a.count > b.count or (a.count == b.count and a.value <= b.value)
}

proof fn counts_add_up(spellings: [Spelling], cells: [Text]) {
  require are_counted(spellings, cells)

  claim spellings.sum(spelling => spelling.count) == cells.count(cell => gives(spellings, cell))

  if spellings.last() is some(last) {
    spec earlier = spellings[..spellings.size - 1]
    counts_add_up(earlier, cells)
  }
}

internal proof fn group_is_whole(spellings: [Spelling], key: Text, cells: [Text]) {
  require is_group(spellings, key, cells)

  claim key == "" or cells.count(cell => gives(spellings, cell)) == in_any_spelling(key, cells)
}

// Recounts every number in the evidence, slowly and from the rows, on messy random tables.

import disguised { Companions, Dataset, Legitimate, Sign, Suspect, find_suspects }
import random { Rng }

const columns: List<Text> = ["amount", "day", "source", "postcode", "town", "phone"]
const sources: List<Text> = ["north", "south", ""]
const amounts: List<Text> = ["", "0", "0.0", "-1", "99", "450", "9999", "n/a", "later", " "]
const days: List<Text> = ["", "1900-01-01", "1953-01-01", "0000-00-00", "1951-01-01 10:30"]

fn one_of(choices: [Text], edit rng: Rng) -> Text { choices[rng.below(choices.size)] }

fn messy_table(seed: Int) -> Dataset {
  var rng = random.new(seed), rows = List<List<Text>>()
  for n in 0..rng.between(1, 300) {
    town = rng.below(9)
    var row: List<Text> = [
      "{rng.between(60, 110)}",
      "{rng.between(1950, 1990)}-01-{rng.between(1, 20).zero_pad(2)}",
      one_of(sources, edit rng),
      "P{town}-{rng.below(2)}",
      "Town {town}",
      "212-407-{3100 + n}",
    ]

    if rng.chance(0.2) { row[0] = one_of(amounts, edit rng) }
    if rng.chance(0.1) { row[1] = one_of(days, edit rng) }
    if rng.chance(0.15) { row[1] = "{rng.between(1950, 1990)}-01-01" }
    if rng.chance(0.1) { row[3] = "P0-0" }
    if rng.chance(0.1) { row[4] = "" }
    if rng.chance(0.1) { row[5] = one_of(["", "212-407-8163"], edit rng) }
    rows.push(row)
  }

  Dataset.new(columns, rows, "source")
}

fn cells(dataset: Dataset, name: Str) -> List<Text> {
  at = columns.find(Text(name)) else panic("the evidence names a column")
  dataset.rows.map(row => row[at])
}

// Returns what's in column `other` beside this value, leaving out blanks.
fn beside(dataset: Dataset, name: Str, value: Str, other: Str) -> List<Text> {
  (own, others) = (cells(dataset, name), cells(dataset, other))
  var found = List<Text>()
  for row in 0..own.size {
    if own[row] == value and others[row] != "" { found.push(others[row]) }
  }

  found
}

fn times_in(values: [Text], value: Str) -> Int { values.count(each => each == value) }

// These tables write dates year first, so their text sorts as they do.
fn is_date(value: Str) -> Bool { value.starts_with("19") }

fn recount_sign(dataset: Dataset, suspect: Suspect, sign: Sign) {
  own = cells(dataset, suspect.column)
  match sign {
    :pattern(_) => {}
    :misfit(misfit) => {
      expect misfit.records == own.count(value => {
        if misfit.expected is :date { is_date(value) } else { value.to_float() is not none }
      })
    }
    :far_from(range) => {
      expect range.records == own.count(value => {
        if suspect.column == "day" { return range.low <= value <= range.high }
        (range.low.to_float(), value.to_float(), range.high.to_float())
            is (some(low), some(x), some(high))
          and low <= x <= high
      })
    }
    :spike(spike) => {
      for neighbor in spike.neighbors { expect neighbor.count == times_in(own, neighbor.value) }
    }
    :new_year_spike(spike) => {
      expect spike.records == own.count(value => value.ends_with("-01-01"))
      for day in spike.next_days {
        ending = "-{day.month.zero_pad(2)}-{day.day.zero_pad(2)}"
        expect day.count == own.count(value => value.ends_with(ending))
      }
    }
    :varied_companions(found) => recount_companions(dataset, suspect, found)
  }
}

fn recount_companions(dataset: Dataset, suspect: Suspect, found: Companions) {
  companions = beside(dataset, suspect.column, suspect.value, found.column)
  expect found.records == companions.size and found.distinct == Set.of(companions).size

  own = cells(dataset, suspect.column)
  others = Set.of(own).keys().filter(value => value != "" and value != suspect.value)
  match found.norm {
    :used_once(values, peers) => {
      expect peers == others.size and values == others.count(value => times_in(own, value) == 1)
    }
    :one_companion(values, peers) => {
      repeated = others
        .map(value => beside(dataset, suspect.column, value, found.column))
        .filter(list => list.size >= 2)
      expect peers == repeated.size
      expect values
        == repeated.count(list => list.any(one => 3 * times_in(list, one) > 2 * list.size))
    }
  }
}

fn recount(dataset: Dataset, suspect: Suspect) {
  (own, all_sources) = (cells(dataset, suspect.column), cells(dataset, "source"))
  expect suspect.count == times_in(own, suspect.value)

  var users = List<Text>()
  for row, value in own {
    if value == suspect.value { users.push(all_sources[row]) }
  }

  expect suspect.sources.map(use => use.source).sorted() == Set.of(users).keys().sorted()
  for use in suspect.sources {
    expect use.count == times_in(users, use.source)
    expect use.records == times_in(all_sources, use.source)
  }

  for piece in suspect.evidence { recount_sign(dataset, suspect, piece.sign) }
}

fn label(sign: Sign) -> Text {
  match sign {
    :pattern(_) => "pattern"
    :misfit(misfit) => "not a {misfit.expected.name}"
    :far_from(_) => "far"
    :spike(_) => "spike"
    :new_year_spike(_) => "new year"
    :varied_companions(found) => if found.norm is :used_once(_, _) { "unique" } else { "dependent" }
  }
}

test "every count in every kind of evidence is exact" {
  var seen = Set<Text>()
  for seed in 0..30 {
    dataset = messy_table(seed)
    for suspect in find_suspects(dataset) {
      recount(dataset, suspect)
      seen.extend(suspect.evidence.map(piece => label(piece.sign)))
    }
  }

  expect seen.keys().sorted()
    == ["dependent", "far", "new year", "not a date", "not a number", "pattern", "spike", "unique"]
}

test "the order of the records makes no difference" {
  dataset = messy_table(each(0..10))
  expect find_suspects(Dataset.new(columns, dataset.rows.reversed(), "source"))
    == find_suspects(dataset)
}

test "declaring a value legitimate removes that suspect and no other" {
  dataset = messy_table(each(0..10))
  all = find_suspects(dataset)
  for suspect in all.first_items(3) {
    declared = Legitimate { value: suspect.value, column: suspect.column }
    expect find_suspects(dataset, [declared]) == all.filter(other => other != suspect)
  }
}

test "any table can be examined" (cells: List<(Text, Int, F64)>, copies: u8) {
  var rows: List<List<Text>> = cells.map(((text, whole, float)) => [text, "{whole}", "{float}"])
  if rows.first() is some(first) { rows.append(List.filled(copies, first)) }
  dataset = Dataset.new(["text", "whole", "float"], rows)
  found = find_suspects(dataset)
  expect dataset.clean(found.map(suspect => suspect.confirm())).changes.size
    == found.sum(suspect => suspect.count)
}

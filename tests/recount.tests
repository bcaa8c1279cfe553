// Recounts every number in the evidence, slowly and from the rows, on messy random tables. From
// those counts it writes the sentences that a reviewer should read, and compares them too.

import disguised { Companions, Dataset, Legitimate, NewYearSpike, Sign, Suspect, find_suspects }
import ./messy { Messy, columns, messy_table }

fn cells(dataset: Dataset, name: Str) -> List<Text> {
  at = columns.find(Text(name)) else panic("the evidence names a column")
  dataset.rows.map(row => row[at])
}

// Returns what's in column `other` beside this value, leaving out blanks.
fn beside(dataset: Dataset, name: Str, value: Str, other: Str) -> List<Text> {
  (own, others) = (cells(dataset, name), cells(dataset, other))
  var found = List<Text>()
  for row in 0..own.size {
    if own[row] == value and others[row] != "" { found.push(others[row]) }
  }

  found
}

fn times_in(values: [Text], value: Str) -> Int { values.count(each => each == value) }

fn records(count: Int) -> Text {
  if count == 1 { "1 record" } else { "{count.with_commas()} records" }
}

// Checks the sign's fields, and returns its sentence.
fn recount_sign(messy: Messy, suspect: Suspect, sign: Sign) -> Text {
  own = cells(messy.dataset, suspect.column)
  is_dates = suspect.column == "day"
  match sign {
    :pattern(pattern) => pattern.description
    :misfit(misfit) => {
      fitting = own.filter(value => if is_dates {
        messy.stamps.has(value)
      } else {
        messy.numbers.has(value)
      })

      expect misfit.records == fitting.size and not fitting.has(suspect.value)
      "isn't a {if is_dates { "date" } else { "number" }}, unlike {records(fitting.size)}"
    }
    :far_from(range) => {
      inside = if is_dates {
        between(own, messy.stamps, range.low, range.high)
      } else {
        between(own, messy.numbers, range.low, range.high)
      }

      expect range.records == inside.size
      expect inside.has(range.low) and inside.has(range.high) and not inside.has(suspect.value)
      "is far from the {records(inside.size)} that lie between {range.low} and {range.high}"
        + if own.any(value => messy.zoned.has(value)) { ", ignoring time zones" } else { "" }
    }
    :spike(spike) => {
      neighbors = Set.of(spike.neighbors.map(neighbor => neighbor.value))
      expect not neighbors.has(suspect.value)
      for neighbor in spike.neighbors { expect neighbor.count == times_in(own, neighbor.value) }
      most = neighbors.map(value => times_in(own, value)).max() else panic("a spike has neighbors")
      expect most < suspect.count
      "spikes above {neighbors.size} of its neighbors, which have at most {records(most)} each"
    }
    :new_year_spike(spike) => recount_new_year(messy, own, spike)
    :varied_companions(found) => recount_companions(messy.dataset, suspect, found)
  }
}

fn between<T: Ordered>(values: [Text], meanings: Map<Text, T>, low: Str, high: Str) -> List<Text> {
  values.filter(value => meanings.get(value) is some(x) and meanings[low] <= x <= meanings[high])
}

fn recount_new_year(messy: Messy, own: [Text], spike: NewYearSpike) -> Text {
  stamps = own.filter_map(value => messy.stamps.get(value))
  days =
    stamps.filter(stamp => stamp.ms == 0).map(stamp => (Int(stamp.date.month), Int(stamp.date.day)))
  on_new_year = days.count(day => day == (1, 1))
  next_days = Set.of(days)
    .keys()
    .sorted()[1..]
    .first_items(10)
    .map(day => (day, days.count(other => other == day)))
  timed = stamps.size - days.size
  expect spike.records == on_new_year and spike.left_out == timed
  expect spike.next_days.map(day => ((day.month, day.day), day.count)) == next_days

  most = next_days.map(((_, count)) => count).max() else panic("a spike has neighbors")
  "January 1 has {records(on_new_year)} over all years, "
    + "and the next {next_days.size} days in use have at most {most} each"
    + if timed == 0 {
      ""
    } else {
      ", leaving out the column's {records(timed)} with a time other than midnight"
    }
}

fn recount_companions(dataset: Dataset, suspect: Suspect, found: Companions) -> Text {
  companions = beside(dataset, suspect.column, suspect.value, found.column)
  distinct = Set.of(companions).size
  expect found.records == companions.size and found.distinct == distinct
  expect found.column != suspect.column and found.column != "source"

  own = cells(dataset, suspect.column)
  others = Set.of(own).keys().filter(value => value != "" and value != suspect.value)
  norm = match found.norm {
    :used_once(values, peers) => {
      once = others.count(value => times_in(own, value) == 1)
      expect peers == others.size and values == once
      "{once} of {others.size} other values are used only once"
    }
    :one_companion(values, peers) => {
      repeated = others
        .map(value => beside(dataset, suspect.column, value, found.column))
        .filter(list => list.size >= 2)
      steady = repeated.count(list => list.any(one => 3 * times_in(list, one) > 2 * list.size))
      expect peers == repeated.size and values == steady
      "{steady} of the {repeated.size} other values with two or more such records "
        + "keep to one in over two thirds of them"
    }
  }

  "has {distinct} different values of {found.column} in the {records(companions.size)} "
    + "where that isn't blank, while {norm}"
}

// Checks the suspect's fields, and returns all that a reviewer should read about it.
fn recount(messy: Messy, suspect: Suspect) -> Text {
  (own, all_sources) = (cells(messy.dataset, suspect.column), cells(messy.dataset, "source"))
  var users = List<Text>()
  for row, value in own {
    if value == suspect.value { users.push(all_sources[row]) }
  }

  uses = Set.of(users)
    .map(source => (source, times_in(users, source), times_in(all_sources, source)))
    .sorted_by(((source, count, _)) => (-count, source[..]))
  expect suspect.count == users.size
  expect suspect.sources.map(use => (use.source, use.count, use.records)) == uses

  score = suspect.evidence.sum(piece => if piece.strength is :strong { 2 } else { 1 })
  var text = "{suspect.column} = \"{suspect.value}\" in {records(users.size)} (score {score})"
  for piece in suspect.evidence { text += "\n  - {recount_sign(messy, suspect, piece.sign)}" }
  if users.all(source => source == "") { return text }

  shares = uses.map(((source, count, size)) => "\"{source}\" ({count} of {size})")
  "{text}\n  used by {shares.join(", ")}"
}

fn label(sign: Sign) -> Text {
  match sign {
    :pattern(_) => "pattern"
    :misfit(misfit) => "not a {misfit.expected.name}"
    :far_from(_) => "far"
    :spike(_) => "spike"
    :new_year_spike(_) => "new year"
    :varied_companions(found) => if found.norm is :used_once(_, _) { "unique" } else { "dependent" }
  }
}

test "every count in every kind of evidence is exact, and so is its sentence" {
  var seen = Set<Text>()
  for seed in 0..60 {
    messy = messy_table(seed)
    for suspect in find_suspects(messy.dataset) {
      expect "{suspect}" == recount(messy, suspect)
      seen.extend(suspect.evidence.map(piece => label(piece.sign)))
    }
  }

  expect seen.keys().sorted()
    == ["dependent", "far", "new year", "not a date", "not a number", "pattern", "spike", "unique"]
}

test "that's so for any seed" (seed: u32) {
  messy = messy_table(seed)
  for suspect in find_suspects(messy.dataset) { expect "{suspect}" == recount(messy, suspect) }
}

test "the order of the records makes no difference" {
  dataset = messy_table(each(0..10)).dataset
  expect find_suspects(Dataset.new(columns, dataset.rows.reversed(), "source"))
    == find_suspects(dataset)
}

test "declaring a value legitimate removes that suspect and no other" {
  dataset = messy_table(each(0..10)).dataset
  all = find_suspects(dataset)
  for suspect in all.first_items(3) {
    declared = Legitimate { value: suspect.value, column: suspect.column }
    expect find_suspects(dataset, [declared]) == all.filter(other => other != suspect)
  }
}

test "any table can be examined" (cells: List<(Text, Int, F64)>, copies: u8) {
  var rows: List<List<Text>> = cells.map(((text, whole, float)) => [text, "{whole}", "{float}"])
  if rows.first() is some(first) { rows.append(List.filled(copies, first)) }
  dataset = Dataset.new(["text", "whole", "float"], rows)
  found = find_suspects(dataset)
  expect dataset.clean(found.map(suspect => suspect.confirm())).changes.size
    == found.sum(suspect => suspect.count)
}

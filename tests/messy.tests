// Makes up messy tables. Each number and date is kept beside its text, so that a test can recount
// them without the package's readers.

import disguised { Dataset }
import random { Rng }
import time { Date }

pub const columns: List<Text> = ["amount", "day", "source", "postcode", "town", "phone"]

const sources: List<Text> = ["north", "south", ""]
const not_numbers: List<Text> = ["", "n/a", "later", " "]
const not_dates: List<Text> = ["", "0000-00-00"]
const months: List<Text> = ["Jan", "Feb"]

// An amount is `base + step * n` hundredths, for some n from 60 to 110.
table Amounts | base: Int                  | step: Int {
  small       | 0                          | 100
  cents       | 0                          | 25
  debts       | -20_000                    | 100
  long_ids    | 8_901_260_000_000_000_000  | 37_700
  long_debts  | -8_901_260_000_000_000_000 | 37_700
}

type Days = year_first | day_first | month_first | named_month

pub data Stamp { date: Date, ms: Int }

pub Stamp is Ordered

// The numbers are in hundredths. The zoned are the dates that were written with a zone.
pub data Messy {
  dataset: Dataset,
  numbers: Map<Text, i128>,
  stamps: Map<Text, Stamp>,
  zoned: Set<Text>,
}

type Writer {
  rng: Rng,
  amounts: Amounts,
  days: Days,
  writes_zones: Bool,
  numbers: Map<Text, i128> = Map(),
  stamps: Map<Text, Stamp> = Map(),
  zoned: Set<Text> = Set(),
}

// Any twenty seeds in a row have every kind of amount with every kind of date. Every third
// twenty have no zones.
pub fn messy_table(seed: Size) -> Messy {
  var writer = Writer {
    rng: random.new(seed),
    amounts: Amounts.all[seed % Amounts.all.size],
    days: Days.all[seed % Days.all.size],
    writes_zones: seed % 60 < 40,
  }

  var rows = List<List<Text>>()
  for n in 0..writer.rng.between(1, 300) { rows.push(writer.row(n)) }

  // One date has to show whether the day or the month comes first.
  rows[0][1] = writer.stamp(1970, 1, 20, 0)
  Messy {
    dataset: Dataset.new(columns, rows, "source"),
    numbers: writer.numbers,
    stamps: writer.stamps,
    zoned: writer.zoned,
  }
}

fn Writer.row(edit self, n: Int) -> List<Text> {
  town = @rng.below(9)
  var row: List<Text> = [
    @amount(),
    @day(),
    @one_of(sources),
    "P{town}-{@rng.below(2)}",
    "Town {town}",
    "212-407-{3100 + n}",
  ]

  if @rng.chance(0.1) { row[3] = "P0-0" }
  if @rng.chance(0.05) { row[3] = "Q{@rng.below(2)}-{town}" }
  if @rng.chance(0.1) { row[4] = "" }
  if @rng.chance(0.03) { row[4] = "Town {@rng.below(9)}" }
  if @rng.chance(0.1) { row[5] = @one_of(["", "212-407-8163"]) }
  row
}

fn Writer.one_of(edit self, choices: [Text]) -> Text { choices[@rng.below(choices.size)] }

fn Writer.amount(edit self) -> Text {
  if @rng.chance(0.08) { return @one_of(not_numbers) }
  if @rng.chance(0.12) {
    return @number(100 * [0, 0, -1, 99, 450, 9999][@rng.below(6)])
  }

  // The long ones come in twins that share a float.
  is_long = @amounts is :long_ids | :long_debts
  base = if is_long { (i128(@amounts.base) + @rng.below(2)) * 100 } else { i128(@amounts.base) }
  @number(base + @amounts.step * @rng.between(60, 110))
}

fn Writer.number(edit self, hundredths: i128) -> Text {
  (sign, size) = if hundredths < 0 { ("-", -hundredths) } else { ("", hundredths) }
  text = match @rng.below(8) {
    0 => "{sign}{size}e-2"
    1..=6 if size % 100 == 0 => "{sign}{size / 100}"
    else => "{sign}{size / 100}.{Int(size % 100).zero_pad(2)}"
  }

  @numbers[text] = hundredths
  text
}

fn Writer.day(edit self) -> Text {
  year = @rng.between(1950, 1990)
  match @rng.below(40) {
    0 | 1 => @one_of(not_dates)
    2 => @stamp(1900, 1, 1, 0)
    3 => @stamp(1953, 1, 1, 0)
    4..=9 => @stamp(year, 1, 1, 0)
    10 | 11 => @stamp(year, 1, @rng.between(1, 3), [500, 37_800_000, 43_200_000][@rng.below(3)])
    12 => @stamp(1990, 2, 20, 46_860_000 + @rng.below(1000))
    else => @stamp(year, @rng.between(1, 2), @rng.between(1, 20), 0)
  }
}

fn Writer.stamp(edit self, year: Int, month: Int, day: Int, ms: Int) -> Text {
  date = Date.of(year, month, day) else panic("every month has 20 days")
  var text = match @days {
    :year_first => "{date}"
    :day_first => "{day}.{month}.{year}"
    :month_first => "{month.zero_pad(2)}/{day.zero_pad(2)}/{year}"
    :named_month => "{months[month - 1]} {day}, {year}"
  }

  if ms != 0 or @rng.chance(0.1) {
    hour = ms / 3_600_000
    rest = "{(ms / 60_000 % 60).zero_pad(2)}:00.{(ms % 1000).zero_pad(3)}"
    (time, zone) = match @rng.below(3) {
      0 => ("{hour.zero_pad(2)}:{rest}", "Z")
      1 => ("{hour}:{rest}", " Europe/Amsterdam")
      else => ("{(hour + 11) % 12 + 1}:{rest} {mark_at(ms, year)}", " +01:00")
    }

    text += " {time}"
    if @writes_zones {
      text += zone
      @zoned.add(text)
    }
  }

  @stamps[text] = Stamp { date, ms }
  text
}

// In even years, twelve o'clock is written with a word.
fn mark_at(ms: Int, year: Int) -> Str {
  if year % 2 == 0 and ms == 0 { return "midnight" }
  if year % 2 == 0 and ms == 43_200_000 { return "noon" }
  if ms < 43_200_000 { "AM" } else { "PM" }
}

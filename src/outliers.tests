import ./columns { column, expected_text, flagged, numbers, suspects_among, texts, times, verdicts }

fn ages() -> List<Text> { numbers(18, 90, 10) }

test "a repeated value far from the rest is a suspect, whatever its shape" {
  expect verdicts(column(ages() + times(5, "450")))
    == ["450: is far from the 730 records that lie between 18 and 90"]
}

test "one extreme value isn't a suspect unless it also has a pattern" {
  expect flagged(ages() + ["450"]).is_empty()
  expect flagged(ages() + ["999"]) == ["999"]
}

test "a straggler isn't a suspect for landing on a sentinel number, unless it comes up again" {
  expect flagged(numbers(51, 84) + ["97"]).is_empty()
  expect flagged(numbers(51, 84) + ["97", "97"]) == ["97"]
}

test "several disguises don't hide each other" {
  expect flagged(ages() + ["0", "-99", "998", "999", "9999"]) == ["-99", "0", "998", "999", "9999"]
}

test "the only negative number is far from the rest, but one of several isn't" {
  expect flagged(numbers(0, 90, 10) + ["-1"]) == ["-1"]
  expect flagged(numbers(-10, 90, 10)).is_empty()
}

test "a survey code is found beyond a short scale" {
  expect flagged(numbers(1, 5, 20) + times(3, "9")) == ["9"]
}

test "two survey codes don't hide each other beyond a short scale" {
  expect flagged(numbers(1, 5, 100) + numbers(98, 99, 20)) == ["98", "99"]
}

test "a code is found beyond yes and no" {
  expect flagged(numbers(0, 1, 100) + times(20, "9999")) == ["9999"]
}

type Choices = Int where 2 <= it <= 20
type CodeCount = Int where 0 <= it <= 5

test "every code beyond a scale is found, if neither end has more codes than the scale has choices" (
  choices: Choices,
  below: CodeCount,
  above: CodeCount,
) {
  low: List<Text> = ["-77", "-88", "-98", "-99", "-999"]
  high: List<Text> = ["97", "98", "99", "997", "998"]
  codes = low.first_items(min(below, choices)) + high.first_items(min(above, choices))
  values = numbers(1, choices, 30) + codes.flat_map(code => times(10, code))
  expect flagged(values).sorted() == codes.sorted()
}

test "the ends of a short scale aren't far from its middle" {
  values: List<Text> = each(["-1", "0", "1"], ["0", "1", "2", "3", "6", "9"], ["0", "50", "99"])
  expect flagged(values.flat_map(value => times(20, value))).is_empty()
}

test "a handful of records isn't a scale" { expect flagged(["31", "33", "77"]).is_empty() }

test "two common values don't make the many others far from them" {
  expect flagged(numbers(30, 31, 5000) + ["45", "52", "60", "77", "88"]).is_empty()
}

test "a second population isn't a set of outliers" {
  expect flagged(ages() + numbers(990, 999, 10)).is_empty()
}

test "five values at one end can be far from the rest, and six can't" {
  expect flagged(ages() + numbers(451, 455, 10)) == numbers(451, 455)
  expect flagged(ages() + numbers(451, 456, 10)).is_empty()
  expect flagged(ages() + numbers(-455, -451, 10)).size == 5
  expect flagged(ages() + numbers(-456, -451, 10)).is_empty()
}

test "typos count toward those five" {
  values = numbers(20, 69, 10) + times(40, "450") + numbers(1950, 1953)
  evidence: List<Text> = [
    "is far from the 500 records that lie between 20 and 69",
    "spikes above 5 of its neighbors, which have at most 10 records each",
  ]
  expect texts(suspects_among(values)) == [expected_text("450", evidence, records: 40, score: 3)]
  expect flagged(values + ["1954"]).is_empty()
}

test "the top of a price list isn't a suspect" {
  prices: List<Text> = ["5", "10", "20", "50", "100", "200", "500", "1000"]
  expect flagged(prices.flat_map(price => times(30, price))).is_empty()
}

test "default dates are far from real ones" {
  days: List<Text> = List.filled_by(50, n => "{1950 + n}-06-{1 + n % 28}")
  expect flagged(days + ["1900-01-01", "9999-12-31"]) == ["1900-01-01", "9999-12-31"]
}

test "numbers at the limits of a float are handled" {
  values = ages() + times(5, "1.7e308") + times(5, "-1.7e308")
  expect flagged(values) == ["-1.7e308", "1.7e308"]
}

test "two-digit years run on across the turn of the century" {
  january: List<Text> = List.filled_by(140, n => "1/{2 + n % 28}/00")
  expect flagged(january + times(5, "12/30/99")).is_empty()
}

test "the range has its true ends, among numbers that are too long for a float" {
  cards: List<Text> = List.filled_by(1000, n => "{8_901_260_000_000_000_000 + 37 * n}")
  expect verdicts(column(cards + times(6, "0")))[0].contains(
    "is far from the 1,000 records that lie between 8901260000000000000 and 8901260000000036963"
  )

  debts = cards.map(card => "-{card}")
  expect verdicts(column(debts + times(6, "0")))[0].contains(
    "is far from the 1,000 records that lie between -8901260000000036963 and -8901260000000000000"
  )
}

test "the range has its true ends, among times within a second of each other" {
  moments: List<Text> = List.filled_by(300, n => "2020-05-06 10:00:{10 + n / 10}.{n % 10}")
  values = moments + ["2020-05-06 10:00:10.5"] + times(5, "1970-01-01")
  expect verdicts(column(values))[0]
    .contains("the 301 records that lie between 2020-05-06 10:00:10.0 and 2020-05-06 10:00:39.9")
}

test "the range has its true ends, among fractions that share a position" {
  (low, high) = ("17.{"9".repeat(20)}", "90.{"0".repeat(20)}1")
  expect verdicts(column(ages() + [low, high] + times(5, "450")))
    == ["450: is far from the 732 records that lie between {low} and {high}"]
}

test "the range's ends are written in their most common notation" {
  values = ages() + times(11, "18.0") + ["90.0"] + times(5, "450")
  expect verdicts(column(values))
    == ["450: is far from the 742 records that lie between 18.0 and 90"]
}

test "disguises are far from a batch of SIM cards, whose numbers all share a float" {
  cards: List<Text> = List.filled_by(1000, n => "89012600000000000{n.zero_pad(3)}")
  expect flagged(cards + times(6, "0") + times(6, "-1")) == ["-1", "0"]
}

// Ten past each working hour, for eighteen days.
fn working_hours(zone: Str) -> List<Text> {
  List.filled_by(
    18 * 8,
    n => "2024-03-{(2 + n / 8).zero_pad(2)}T{(8 + n % 8).zero_pad(2)}:10:00{zone}",
  )
}

// Returns the sentence about the range, for the first suspect.
fn range_sentence(values: [Text]) -> Text {
  verdicts(column(values))[0].split_text("; ").first_where(part => part.contains("is far from"))
    else panic("it's far from the rest")
}

test "a range says that it ignores time zones, if there are any" {
  zoned = working_hours("Z")
    + ["2024-03-20T16:00:00Z", "2024-03-20T16:30:00+09:00"]
    + times(6, "1970-01-01T00:00:00Z")
  expect range_sentence(zoned)
    == "is far from the 146 records that lie between "
      + "2024-03-02T08:10:00Z and 2024-03-20T16:30:00+09:00, ignoring time zones"
  expect range_sentence(zoned.map(value => value.replace("Z", "").replace("+09:00", "")))
    == "is far from the 146 records that lie between 2024-03-02T08:10:00 and 2024-03-20T16:30:00"
}

const clocks: List<Text> = [
  "9:30",
  "09:30:00",
  "09:30:00.250",
  "9:30 AM",
  "9:30pm",
  "9:30:00\u{202f}PM",
  "9:30 a.\u{a0}m.",
  "9:30 P",
  "09:30 hrs",
  "09:30 Uhr",
]

const zones: List<Text> = [
  "+09:00",
  "-0500",
  " +01",
  " \u{2212}03:00",
  " Z",
  " z",
  " UTC",
  " GMT+2",
  " est",
  " AMT",
  " МСК",
  " Europe/Amsterdam",
  "[America/Lima]",
  " (Pacific Standard Time)",
]

test "one date with a zone is enough, however it's written and wherever it lies" {
  values = working_hours("") + times(6, "1970-01-01")
  day = each("2024-03-10", "1999-03-10")
  for clock in clocks {
    plain = range_sentence(values + ["{day} {clock}"])
    expect not plain.contains("zones")
    for zone in zones {
      expect range_sentence(values + ["{day} {clock}{zone}"]) == "{plain}, ignoring time zones"
    }
  }
}

test "only a date in a column of dates has a zone" {
  dates = working_hours("") + times(6, "1970-01-01")
  expect not range_sentence(
    dates + [each("2024-02-30T10:00Z", "UTC", "10-03-2024", "2024-03-10-05:00")]
  ).contains("zones")
  expect range_sentence(ages() + times(5, "450") + ["2024-03-10T10:00Z"]).ends_with("18 and 90")
}

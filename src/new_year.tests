import ./columns { column, flagged, numbers, suspects_among, texts, times, verdicts }

// One birthday on each of the first 20 days of January, in each year from 1950 to 1959.
fn birthdays() -> List<Text> {
  List.filled_by(200, n => "{1950 + n / 20}-01-{(1 + n % 20).zero_pad(2)}")
}

fn new_years() -> List<Text> { List.filled_by(10, n => "{1950 + n}-01-01") }

test "January 1 is a suspect in every year if the years together have too many" {
  values = birthdays() + new_years() + new_years()
  expect flagged(values) == new_years()
  expect verdicts(column(values))[0].ends_with(
    "January 1 has 30 records over all years, and the next 10 days in use have at most 10 each"
  )
}

test "a fair share of January 1 isn't suspected" { expect flagged(birthdays()).is_empty() }

test "one default date doesn't cast doubt on the other years" {
  expect flagged(birthdays() + times(100, "1955-01-01")) == ["1955-01-01"]
}

test "monthly and yearly data are expected to have January 1" {
  months: List<Text> = List.filled_by(240, n => "{1950 + n / 12}-{1 + n % 12}-1")
  expect flagged(each(months, new_years()).flat_map(date => times(8, date))).is_empty()
}

test "events during New Year's Day aren't defaults" {
  parties = new_years().flat_map(date => times(4, "{date} 00:30"))
  expect flagged(birthdays() + parties).is_empty()
}

test "the moments next to midnight aren't counted with it, and don't hide it" {
  nearly = each("1954-12-31 23:59:60", "1955-01-01 00:00:00.5")
  values = birthdays() + new_years() + new_years() + times(each(1, 4), nearly)
  expect flagged(values) == new_years()
  expect verdicts(column(values))[0].contains("January 1 has 30 records")
}

test "the sentence says how many records it left out for having a time" {
  values = birthdays() + new_years() + new_years() + new_years() + times(3, "1955-01-01 10:30")
  expect verdicts(column(values))[0].ends_with(
    "January 1 has 40 records over all years, and the next 10 days in use have at most 10 each, "
      + "leaving out the column's 3 records with a time other than midnight"
  )
}

test "January 1 is found where a narrow space comes before AM, as Java and browsers write it" {
  values = birthdays() + new_years() + new_years()
  expect flagged(values.map(date => "{date}, 12:00:00\u{202f}AM")).size == new_years().size
}

fn with_three_at(time: Str) -> List<Text> {
  numbers(2, 31).map(day => "1980-01-{day.pad_start(2, '0')}")
    + numbers(1981, 2000).map(year => "{year}-01-01")
    + times(3, "1990-01-01 {time}")
}

test "12:00 midnight is counted with January 1" {
  expected = """
    value = "1990-01-01 12:00 midnight" in 3 records (score 2)
      - is January 1, or another date that programs default to
      - January 1 has 23 records over all years, and the next 10 days in use have at most 1 each
    """
  found = texts(suspects_among(with_three_at("12:00 midnight")))
  expect found.size == 21 and found[0] == expected
}

test "12:00 noon is left out" {
  counts =
    "January 1 has 20 records over all years, and the next 10 days in use have at most 1 each, "
      + "leaving out the column's 3 records with a time other than midnight"
  found = texts(suspects_among(with_three_at("12:00 noon")))
  expect found.size == 20 and found.all(report => report.ends_with(counts))
}

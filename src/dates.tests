fn shown(value: Str, order: DateOrder = :day_first) -> Text? {
  found = try read_date(value, order)
  "{found.date} +{found.seconds}"
}

test "a date that starts with its year or names its month is read in either order" {
  value = each("1980-04-03", " 1980/4/3 ", "19800403", "3 Apr 1980", "03-APR-1980", "April 3, 1980")
  expect shown(value, each(DateOrder.all)) == "1980-04-03 +0"
}

test "other dates depend on the order" {
  expect shown("3.4.1980", :day_first) == "1980-04-03 +0"
  expect shown("03/04/80", :month_first) == "1980-03-04 +0"
  expect shown("03/04/05", :month_first) == "2005-03-04 +0"
  expect read_in_order("31/12/1980", :month_first) is none
}

test "a date that only fits one order is read in it, whichever is usual" {
  expect shown(each("31/12/1980", "12/31/1980"), each(DateOrder.all)) == "1980-12-31 +0"
  expect shown("31/13/1980", each(DateOrder.all)) is none
}

test "two-digit years run from 1969 to 2068" {
  expect shown("3/4/69") == "1969-04-03 +0" and shown("3/4/68") == "2068-04-03 +0"
}

test "a time may follow" {
  expect shown(each("1980-04-03T00:00:00.000Z", "3/4/1980 12:00:00 AM")) == "1980-04-03 +0"
  expect shown(each("1980-04-03 13:01", "1980-04-03T13:01:00+02:00", "3/4/1980 1:01 pm"))
    == "1980-04-03 +46860"
}

test "AM or PM counts when a zone follows it, and not when it's part of a zone's name" {
  expect shown(each("3/4/1980 12:00:00 AM +02:00", "3/4/1980 12:00 a.m.")) == "1980-04-03 +0"
  afternoon =
    each("1:01 PM EST", "1:01 p.m.", "1:01:00:000PM", "13:01 Europe/Amsterdam", "13:01 AMT")
  expect shown("3/4/1980 {afternoon}") == "1980-04-03 +46860"
}

type Hour = Int where 0 <= it < 24

test "every hour of a twelve-hour clock is read, however its mark is written and set off" (
  hour: Hour,
  is_upper: Bool,
) {
  half = if hour < 12 { "a" } else { "p" }
  space = each("", " ", "\t", "\u{a0}", "\u{2009}", "\u{202f}")
  mark = half + each("m", "m.", ".m.", ".m", ".{space}m.", "")
  time = "{(hour + 11) % 12 + 1}:05{space}{if is_upper { mark.upper_ascii() } else { mark }}"
  expect shown("3/4/1980 {time}{each("", "{space}+02:00", " EST")}")
    == "1980-04-03 +{hour * 3600 + 300}"
}

// A word that's added to `clock_words` fails this until its hour is given here.
table hour_of_twelve(word: Str) -> Int? {
  "a" or "am" or "midnight"    => 0
  "p" or "pm" or "m" or "noon" => 12
  "clock" or "h" or "hours" or "hr" or "hrs" or "o" or "uhr" => 12
  else                         => none
}

test "every word that's known after a time gives 12:00 its meaning, however it's written" {
  space = each("", " ", "\u{a0}")
  (time, zone) = (each("12:00", "12:00:00.000"), each("", " EST"))
  for word in clock_words {
    hour = hour_of_twelve(word) else panic("what does {word} mean?")
    for written in [word, word.upper_ascii(), word[..1].upper_ascii() + word[1..]] {
      expect shown("3/4/1980 {time}{space}{written}{zone}") == "1980-04-03 +{hour * 3600}"
    }
  }
}

test "a mark doesn't move an hour that's past twelve" {
  expect shown("3/4/1980 13:01 {each("A", "AM", "PM")}") == "1980-04-03 +46860"
}

test "no zone changes the hour of a twenty-four-hour clock" (hour: Hour) {
  zone = each(
    "Z",
    " AMT",
    " PMST",
    " Europe/Amsterdam",
    "[America/Lima]",
    " (hora de España)",
    " Midnightsun",
  )
  expect shown("3/4/1980 {hour}:05{zone}") == "1980-04-03 +{hour * 3600 + 300}"
}

test "a fraction of a second is kept, and is past midnight" {
  moment = read_date(each("1980-04-03 00:00:00.050Z", "3/4/80 0:00:00,05"), :day_first)
    else panic("a date")
  expect moment.fraction == "05" and not moment.is_midnight()
  expect read_date("1980-04-03T00:00:00.000Z", :day_first)?.is_midnight() == true
}

test "the dates that programs use as limits are read" {
  expect shown("0001-01-01") == "0001-01-01 +0"
  expect shown("9999-12-31 23:59:59") == "9999-12-31 +86399"
}

test "other text isn't a date" {
  value =
    each("", "1980", "12.5", "1981-02-29", "0000-00-00", "-1980-04-03", "10.1.10.7", "212-555-0187")
  expect shown(value) is none
  expect shown(each("1980-04-03 25:00", "1980-04-03 25:00 pm")) is none
}

test "any text can be tried" (value: Text, order: DateOrder) {
  _ = read_date(value, order)
  _ = read_date("1980-04-03 {value}", order)
}

test "the shortest dates are read" {
  expect read_date(each("3.4.80", "3Apr80", "3 4 80"), :day_first) is not none
}

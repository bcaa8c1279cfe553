// Reads dates in the forms that people and programs write them.

import time { Date }
import unicode

// How to read 03/04/1980. A date that starts with its year or names its month is the same in both.
internal type DateOrder = day_first | month_first

// The seconds count from midnight. The fraction is the digits after them, less any zeros at the
// end. The suffix is whatever follows the time.
internal data DateTime { date: Date, seconds: Int = 0, fraction: [u8] = [], suffix: [u8] = [] }

internal fn DateTime.is_midnight(self) -> Bool { @seconds == 0 and @fraction.is_empty() }

// The words after a time that aren't a zone. "a.m." and "o'clock" are two words each.
const clock_words: List<Text> = [
  "a", "am", "clock", "h", "hours", "hr", "hrs", "m", "midnight", "noon", "o", "p", "pm", "uhr",
]

// Zones have too many names to list, so any other word or number after the time is taken for one.
internal fn DateTime.has_zone(self) -> Bool {
  suffix = @suffix.utf8_lossy().lower_ascii()
  words = unicode.split_where(suffix, char => not unicode.is_letter(char) and not char.is_digit())
  words.any(word => not word.is_empty() and not clock_words.any(known => known == word))
}

const month_names: List<Text> = [
  "january", "february", "march", "april", "may", "june", "july", "august", "september", "october",
  "november", "december",
]

const separators = ascii_set("-/., ")
const digits = ascii_set("0123456789")
const letters = ascii_set_where(byte => byte.is_letter())

// Sources may disagree about the order, and 03/25/1980 can only mean one day whichever is usual.
internal fn read_date(value: Str, usual: DateOrder) -> DateTime? {
  other: DateOrder = if usual is :day_first { :month_first } else { :day_first }
  read_in_order(value, usual) else read_in_order(value, other)
}

// Reads 1980-04-03, 19800403, 3/4/1980, 3.4.80, 3 Apr 1980 or April 3, 1980, and a time after it.
internal fn read_in_order(value: Str, order: DateOrder) -> DateTime? {
  if value.size < "3.4.80".size { return none }  // No date is shorter.

  var scanner = Scanner { rest: value.trim().bytes }
  first = scanner.field()
  date = if first.size == 8 and first[0].is_digit() {
    try date_of(first[..4], first[4..6], first[6..])
  } else {
    second = scanner.field()
    third = scanner.field()
    try date_in_order(first, second, third, order)
  }

  scanner.time_on(date)
}

fn date_in_order(first: [u8], second: [u8], third: [u8], order: DateOrder) -> Date? {
  if is_word(first) { return date_of(third, first, second) }
  if first.size == 4 { return date_of(first, second, third) }
  if is_word(second) or order == :day_first { return date_of(third, second, first) }
  date_of(third, first, second)
}

fn is_word(field: [u8]) -> Bool { field.any(byte => byte.is_letter()) }

fn date_of(year: [u8], month: [u8], day: [u8]) -> Date? {
  if (year.size != 2 and year.size != 4) or day.size > 2 { return none }

  // The century is guessed as POSIX does. With a single one, 1999 would be far from 2000.
  number = try year.to_int()
  century = if year.size == 4 { 0 } else if number >= 69 { 1900 } else { 2000 }
  Date.of(century + number, try month_of(month), try day.to_int())
}

fn month_of(field: [u8]) -> Int? {
  if field.size <= 2 { return field.to_int() }
  lower = field.lower_ascii()
  1 + try month_names.find_where(name => name.bytes.starts_with(lower))
}

type Scanner { rest: [u8] }

// Takes a run of digits or of letters, and the separators after it.
fn Scanner.field(edit self) -> [u8] {
  end = max(@rest.skip(0, digits), @rest.skip(0, letters))
  field = @rest[..end]
  if end > 0 { @rest = @rest[@rest.skip(end, separators)..] }
  field
}

// Reads the time after a date, if there's one. Zones are ignored, since a default looks like
// midnight in whatever zone it was written.
fn Scanner.time_on(edit self, date: Date) -> DateTime? {
  if @rest.is_empty() { return DateTime { date } }
  var hour = try (@number_after("T") else @number_after(""))
  minute = try @number_after(":")
  second = if @rest.starts_with(":") { try @number_after(":") } else { 0 }
  if hour >= 24 or minute >= 60 or second > 60 { return none }

  fraction = @fraction()
  if hour == 12 and @has_mark("a", ["am", "midnight"]) {
    hour = 0
  } else if hour < 12 and @has_mark("p", ["pm"]) {
    hour += 12
  }

  DateTime { date, seconds: (hour * 60 + minute) * 60 + second, fraction, suffix: @rest }
}

// Takes a fraction of a second, and returns the digits that matter.
fn Scanner.fraction(edit self) -> [u8] {
  if @rest.first() is not some('.' | ',' | ':') { return [] }
  var end = @rest.skip(1, digits)
  written = @rest[1..end]
  @rest = @rest[end..]
  written[..(written.find_last_where(digit => digit != '0') else -1) + 1]
}

// Looks for a mark such as AM as a whole word, so Amsterdam isn't in the morning. Anything but a
// letter may set it off, such as a no-break space. The initial will do if it comes first, or is
// dotted.
fn Scanner.has_mark(self, initial: Str, marks: [Str]) -> Bool {
  var is_first = true
  for at, byte in @rest {
    if not byte.is_letter() or (at > 0 and @rest[at - 1].is_letter()) { continue }
    end = @rest.skip(at, letters)
    word = @rest[at..end]
    if marks.any(mark => word.equals_no_case_ascii(mark)) { return true }
    is_dotted = @rest[end..].first_items(2).equals_no_case_ascii(".m")
    if word.equals_no_case_ascii(initial) and (is_first or is_dotted) { return true }
    is_first = false
  }

  false
}

// Takes the prefix and a number of one or two digits.
fn Scanner.number_after(edit self, prefix: Str) -> Int? {
  text = try @rest.strip_prefix(prefix)
  end = text.skip(0, digits)
  if end > 2 { return none }
  @rest = text[end..]
  text[..end].to_int()
}

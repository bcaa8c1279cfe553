test "spaces and punctuation say nothing" {
  expect shape_of(each(" ", "\t", "\u{a0}", "-", "???", ". .", "—", "(   )    -"))
    == strong(:no_content)
}

test "placeholder words are known in any case and spacing" {
  value =
    each("N/A", " unknown ", "NULL", "Not Applicable", "T.B.D.", "John Doe", "test test", `\N`)
  expect shape_of(value) == strong(:placeholder_word)
}

test "a placeholder that is also a real answer is weak" {
  expect shape_of(each("NA", "None", "Nan", "X", "test@acme.com")) == weak(:placeholder_word)
}

test "an e-mail address is judged by its name" {
  expect shape_of(each("test@test.com", "no-email@acme.com")) == strong(:placeholder_word)
  expect shape_of("asdf@acme.com") == strong(:keyboard_run)
}

test "long repetitions are strong" {
  value =
    each("999-999-9999", "+1 (999) 999-9999", "00000", "0000-00-00", "1212121212", "xxx", "aaaa")
  expect shape_of(value) == strong(:repetition)
}

type CountryCode = Int where 1 <= it <= 999
type Length = Int where 9 <= it <= 14

// Writes a phone number in each of the usual ways, without a plus.
fn dialed(code: Int, digits: Str) -> Text {
  (area, exchange, line) = (digits[..3], digits[3..6], digits[6..])
  gap = each("", " ", "-", ".", "\u{a0}")
  each(
    "{code}{gap}{digits}",
    "{code}{gap}{area}{gap}{exchange}{gap}{line}",
    "{code} ({area}) {exchange}{gap}{line}",
    "({code}){gap}{digits}",
  )
}

test "nine or more nines after any country code are a strong repetition, with or without a plus" (
  code: CountryCode,
  length: Length,
) {
  expect shape_of(each("", "+") + dialed(code, "9".repeat(length))) == strong(:repetition)
}

test "no other digits are found after a country code without its plus" (length: Length) {
  digits = each("0".repeat(length), "8".repeat(length), "234567890123456"[..length])
  expect shape_of(dialed(44, digits)) is none
  expect shape_of("+44 {digits}") is not none
}

test "nor are eight nines, or nines after what can't be a country code" {
  expect shape_of(each("45 9999 9999", "1234 999 999 999", "-1999999999", "$1,999,999,999")) is none
}

test "short repetitions are weak" {
  expect shape_of(each("999", "-9999.0", "999.9", "11111", "121212", "AAA", "hahaha"))
    == weak(:repetition)
}

test "sequences go up or down" {
  expect shape_of(each("123-45-6789", "1234567890", "9876543210", "abcd")) == strong(:sequence)
  expect shape_of(each("123", "12345", "ABC")) == weak(:sequence)
}

test "keyboard runs" {
  value =
    each("asdf", "QWERTY", "qwer", "lkjh", "azerty", "asdasd", "asdf asdf", "sdkfjhs", "1qaz2wsx")
  expect shape_of(value) == strong(:keyboard_run)
  expect shape_of(each("asd", "Wert")) == weak(:keyboard_run)
}

test "sentinel numbers are weak" {
  expect shape_of(each("0", "0.00", "-1", "-1.0", "99", "998", "65535")) == weak(:sentinel_number)
}

test "real values have no shape" {
  value = each(
    "Ann",
    "Nana",
    "Bora Bora",
    "Alaska",
    "flasks",
    "Liberty",
    "AA",
    "$$",
    "+",
    "李",
    "Ñaña",
    "no",
    "ann@test.com",
    "212-555-0187",
    "+44 20 7946 0958",
    "1",
    "22",
    "2020",
    "1000000",
    "9.99",
    "$99.99",
  )

  expect shape_of(value) is none
}

test "case and surrounding spaces make no difference" (value: Text) {
  expect shape_of(" {value.upper_ascii()} ") == shape_of(value)
}

// Each plain mark, and every character that's typeset for it.
const typeset: List<(Text, Text)> = [
  ("'", "\u{2018}\u{2019}"),
  ("-", "\u{2010}\u{2011}\u{2012}\u{2013}\u{2014}\u{2015}"),
  ("...", "\u{2026}"),
  (" ", "\t\n\u{b}\u{c}\r\u{85}\u{a0}\u{1680}\u{2028}\u{2029}\u{202f}\u{205f}\u{3000}"),
  (" ", "\u{2000}\u{2001}\u{2002}\u{2003}\u{2004}\u{2005}\u{2006}\u{2007}\u{2008}\u{2009}\u{200a}"),
]

// Tries each mark between the two parts.
fn expect_same_when_typeset(before: Str, after: Str) {
  for (plain, chars) in typeset {
    for char in chars.chars {
      expect shape_of("{before}{char}{after}") == shape_of("{before}{plain}{after}")
    }
  }
}

test "a typeset mark is as good as the plain one, anywhere in a value with any pattern" {
  value = each(
    "",
    "??",
    "Unknown",
    "N/A",
    "NA",
    "test@test.com",
    "+19999999999",
    "abcd",
    "asdf",
    "1",
    "99",
    "9.99",
    "Ann",
  )
  for at in 0..=value.size { expect_same_when_typeset(value[..at], value[at..]) }
}

test "that's so in any text" (before: Text, after: Text) { expect_same_when_typeset(before, after) }

test "other scripts and symbols still have no pattern, even beside a typeset mark" {
  expect shape_of(each("N’Añ", "李—unknown", "999–999–9999€", "…\u{200b}")) is none
}

test "default dates are weak" {
  default =
    Date.parse(each("1984-01-01", "9999-12-31", "1899-12-30", "1969-12-31")) else panic("a date")
  expect shape_of_date(default) == weak(:default_date)
  expect shape_of_date(Date { year: 1984, month: 12, day: 31 }) is none
}

// Recognizes values by their shape alone: what people type when they have nothing to say.

import time { Date }
import unicode

pub table Pattern  | description: Str {
  no_content       | "has only spaces or punctuation"
  placeholder_word | "is a placeholder word"
  repetition       | "repeats the same keys"
  sequence         | "runs through digits or letters in order"
  keyboard_run     | "follows the keyboard"
  sentinel_number  | "is a number that programs use for \"missing\""
  default_date     | "is January 1, or another date that programs default to"
}

// Strong evidence makes a suspect by itself. Weak evidence is common in real values too.
pub table Strength | points: Int {
  weak             | 1
  strong           | 2
}

internal data Shape { pattern: Pattern, strength: Strength }

// Words are compared in lower case, without their spaces and punctuation.
const placeholders: List<Text> = [
  "blank", "declined", "dontknow", "donotknow", "dummy", "empty", "janedoe", "johndoe",
  "loremipsum", "missing", "noaddress", "nodata", "noemail", "nomail", "noname", "nophone",
  "notapplicable", "notavailable", "notgiven", "notknown", "notprovided", "notspecified",
  "notstated", "null", "placeholder", "refused", "tba", "tbd", "undefined", "unknown",
  "unspecified",
]

// Each of these is a real answer somewhere, as NA is for Namibia and Nan is for a first name.
const ambiguous_placeholders: List<Text> = [
  "default", "example", "fake", "foo", "na", "nan", "nil", "nobody", "none", "temp", "test",
  "testing", "unk", "x", "xx", "z", "zz",
]

// Besides zero and minus one, these are survey codes and the limits of integer types.
const sentinels: List<Text> = [
  "0", "00", "-1", "9", "77", "88", "97", "98", "99", "-9", "-77", "-88", "-98", "-99", "997",
  "998", "9997", "9998", "255", "32767", "-32768", "65535", "2147483647", "-2147483648",
  "4294967295",
]

// The rows of QWERTY, QWERTZ and AZERTY keyboards, and a zigzag down the first columns.
const keyboard_rows: List<Text> = [
  "qwertyuiop", "asdfghjkl", "zxcvbnm", "qwertzuiop", "yxcvbnm", "azertyuiop", "qsdfghjklm",
  "wxcvbn", "qazwsxedc", "1qaz2wsx3edc", "1q2w3e4r5t6y",
]

// A country code has one to three digits, and the rest of a phone number usually has nine or more.
const max_country_code_digits = 3
const min_national_digits = 9

const alphabet = "abcdefghijklmnopqrstuvwxyz"
const counting = "012345678901234567890"
const home_row = ascii_set("sdfghjkl")

internal fn shape_of(value: Str) -> Shape? {
  text = try plainly_typed(unicode.trim(value))
  if text.chars.all(is_filler) { return strong(:no_content) }
  if text is "n/a" | "#n/a" | "n.a." | `n\a` | `\n` { return strong(:placeholder_word) }

  // An e-mail address is judged by the part that its owner chose.
  (name, domain) = text.cut('@')
  if domain is some(host) and host.has('.') { return shape_of_address(name, host) }
  if text.bytes.any(byte => byte.is_letter()) {
    shape_of_word(keys_of(text))
  } else {
    shape_of_digits(text)
  }
}

// Somebody really was born on each of these dates, so the evidence is weak.
internal fn shape_of_date(date: Date) -> Shape? {
  match (date.year, date.month, date.day) {
    (_, 1, 1) | (9999, _, _) => weak(:default_date)

    // A spreadsheet's day zero, Unix's west of Greenwich, and the usual ways to write "never".
    (1899, 12, 30 | 31) | (1969 | 1999 | 2099 | 2999, 12, 31) => weak(:default_date)

    // These are typed as 11/11/11 and 9/9/99.
    (1111 | 1911 | 2011, 11, 11) | (1999, 9, 9) => weak(:repetition)
    else => none
  }
}

// Returns the value in lower case, with plain apostrophes, dashes, dots and spaces. Returns none if
// that isn't ASCII, since dropping the letters of another script could leave what looks like a
// pattern.
fn plainly_typed(value: Str) -> Text? {
  if value.bytes.all(byte => byte is ' '..='~') { return value.lower_ascii() }

  var text = ""
  for char in value.chars {
    match char {
      '\u{2018}' | '\u{2019}' => text.add("'")
      '\u{2010}'..='\u{2015}' => text.add("-")
      '…' => text.add("...")
      _ if char.is_space() => text.add(" ")
      '\u{0}'..='\u{7f}' => text.push_char(char.lower_ascii())
      else => return none
    }
  }

  text
}

// Other symbols, such as $ or +, are often real ratings or signs.
fn is_filler(char: Char) -> Bool {
  char is ' ' | '-' | '.' | ',' | '?' | '_' | '/' | '\\' | '#' | '*' | '(' | ')'
}

// Returns the letters and digits, without what separates them.
fn keys_of(text: Str) -> List<u8> {
  text.bytes.filter(byte => byte.is_letter() or byte.is_digit())
}

fn shape_of_address(name: Str, host: Str) -> Shape? {
  shape = try shape_of_word(keys_of(name))

  // test@test.com leaves less doubt than test@ a real company does.
  if host.cut('.').0 == name { strong(shape.pattern) } else { shape }
}

fn shape_of_word(keys: [u8]) -> Shape? {
  if shape_of_unrepeated(keys) is some(shape) { return shape }
  unit = try repeated_unit(keys)
  if unit.size == 1 {
    // AAA and III are real, and so is nearly any double letter.
    if keys.size == 2 { return none }
    return Shape {
      pattern: :repetition,
      strength: strong_if(keys.size >= 4 or unit[0] is 'x' | 'z'),
    }
  }

  // "test test" and "asdasd" are made up, but Bora Bora and Nana aren't.
  if unit.size >= 3 and shape_of_unrepeated(unit) is some(shape) { return strong(shape.pattern) }
  if keys.size >= 3 * unit.size { weak(:repetition) } else { none }
}

fn shape_of_unrepeated(keys: [u8]) -> Shape? {
  if placeholders.any(word => word.bytes == keys) { return strong(:placeholder_word) }
  if ambiguous_placeholders.any(word => word.bytes == keys) { return weak(:placeholder_word) }
  if keys.size < 3 { return none }
  if runs_along(alphabet, keys) {
    return Shape { pattern: :sequence, strength: strong_if(keys.size >= 4) }
  }

  if keyboard_rows.any(row => runs_along(row, keys)) {
    // The top row has the vowels, so four of its keys can spell a name, such as Wert or Trew.
    may_be_word = keys.size == 3 or (keys.size == 4 and keys.has('e') and keys[0] != 'q')
    return Shape { pattern: :keyboard_run, strength: strong_if(not may_be_word) }
  }

  // Fingers drumming on the home row. Real words there, such as "flask", have an A inside them.
  is_drummed = keys.size >= 6 and (keys.strip_prefix("a") else keys).all(key => home_row.has(key))
  if is_drummed { strong(:keyboard_run) } else { none }
}

fn shape_of_digits(text: Str) -> Shape? {
  number = without_zero_fraction(text)
  if sentinels.any(sentinel => sentinel == number) { return weak(:sentinel_number) }
  if is_shop_price(number) { return none }

  digits = keys_of(number)
  shape_of_digit_run(digits) else shape_after_country_code(number, digits)
}

// A phone number may have a real country code before its made-up digits.
fn shape_after_country_code(number: Str, digits: [u8]) -> Shape? {
  if digits.size <= min_national_digits { return none }
  if number.bytes.first() is not some('+' | '(' | '0'..='9') { return none }
  for code_size in 1..=max_country_code_digits {
    national = digits[code_size..]

    // Without a +, only nines will do, or a round amount such as 10000000000 would have a pattern.
    if not number.starts_with("+") and not is_phone_of_nines(national) { continue }
    if shape_of_digit_run(national) is some(shape) { return shape }
  }

  none
}

fn is_phone_of_nines(national: [u8]) -> Bool {
  national.size >= min_national_digits and national.all(digit => digit == '9')
}

fn shape_of_digit_run(digits: [u8]) -> Shape? {
  if digits.size < 3 { return none }
  if runs_along(counting, digits) {
    return Shape { pattern: :sequence, strength: strong_if(digits.size >= 7) }
  }

  unit = try repeated_unit(digits)
  if unit.size == 1 {
    is_long = digits.size >= if unit[0] is '0' | '9' { 5 } else { 7 }
    return Shape { pattern: :repetition, strength: strong_if(is_long) }
  }

  if digits.size < 3 * unit.size { return none }
  Shape { pattern: :repetition, strength: strong_if(digits.size >= 9) }
}

// Turns -99.00 into -99, since a program that stores floats writes its sentinels that way.
fn without_zero_fraction(text: Str) -> Str {
  (whole, fraction) = text.cut('.')
  if fraction is some(digits) and digits.bytes.all(digit => digit == '0') { whole } else { text }
}

// 9.99 and 99.99 are made of nines, but are among the most common real prices.
fn is_shop_price(text: Str) -> Bool {
  (text.ends_with(".99") or text.ends_with(",99")) and keys_of(text).size <= 5
}

// Whether the keys are next to each other in the row, in either direction.
fn runs_along(row: Str, keys: [u8]) -> Bool {
  // This rules out nearly every value, without a search or a copy.
  if keys.size > row.size or not keys.all(key => row.has(key)) { return false }
  row.bytes.contains(keys) or row.bytes.contains(keys.reversed())
}

// Returns the shortest piece that the keys are two or more copies of.
fn repeated_unit(keys: [u8]) -> [u8]? {
  for size in 1..=keys.size / 2 {
    if keys.size % size == 0 and keys[size..] == keys[..keys.size - size] { return keys[..size] }
  }

  none
}

internal fn strong_if(is_strong: Bool) -> Strength {
  if is_strong { :strong } else { :weak }
}

fn strong(pattern: Pattern) -> Shape { Shape { pattern, strength: :strong } }
fn weak(pattern: Pattern) -> Shape { Shape { pattern, strength: :weak } }

// Reads a value as a number or a date. Its position is good for distances, but may be shared with
// values that differ very little. Its place is exact, and says which comes first.

import ./dates { DateOrder, read_date }

internal type Kind = numbers | dates(DateOrder) | text

// Places are in the order of their values, and are equal only for two notations of one value. They
// hold a number's sign, magnitude and digits, or a date's day, second and fraction.
internal data Place { major: Int, minor: i128, digits: List<u8> }

pub Place is Ordered

const max_whole: i128 = 10_000_000_000_000_000_000_000_000_000_000_000_000

type Whole = i128 where -max_whole <= it <= max_whole

// The sum of its two parts. A float alone couldn't tell long serial numbers apart, so the whole
// part is kept exactly, up to 37 digits. A date's position is in seconds.
internal data Position { whole: Whole, rest: F64 = 0.0 }

// This is negative if the other comes first.
internal fn Position.distance_to(self, other: Position) -> F64 {
  F64(other.whole - @whole) + (other.rest - @rest)
}

internal fn Position.rounded(self) -> F64 { F64(@whole) + @rest }

internal fn position_of(value: Str, kind: Kind) -> Position? {
  match kind {
    :numbers => (try read_number(value)).position()
    :dates(order) => {
      moment = try read_date(value, order)
      Position {
        whole: i128(moment.date.day_number()) * 86_400 + moment.seconds,
        rest: F64(leading(moment.fraction, 9)) / 1e9,
      }
    }
    :text => none
  }
}

// Returns the number that the first `count` digits make, with zeros for any that are missing.
fn leading(digits: [u8], count: Int) -> Whole {
  var number: Whole = 0
  for at in 0..count {
    digit = digits.get(at)?.to_digit(10) else 0
    number = min(10 * number + digit, max_whole)
  }

  number
}

internal fn place_of(value: Str, kind: Kind) -> Place? {
  match kind {
    :numbers => (try read_number(value)).place()
    :dates(order) => {
      moment = try read_date(value, order)
      Place { major: moment.date.day_number(), minor: moment.seconds, digits: copy moment.fraction }
    }
    :text => none
  }
}

internal fn has_zone(value: Str, kind: Kind) -> Bool {
  kind is :dates(order) and read_date(value, order) is some(moment) and moment.has_zone()
}

// The mantissa has its sign and its point.
data Number { nearest: F64, mantissa: [u8], exponent: Int }

const exponent_marks = ascii_set("eE")

fn read_number(value: Str) -> Number? {
  text = value.trim().bytes
  nearest = try text.to_float()
  mark = text.find_in(exponent_marks) else return Number { nearest, mantissa: text, exponent: 0 }
  Number { nearest, mantissa: text[..mark], exponent: try text[mark + 1..].to_int() }
}

fn Number.position(self) -> Position {
  // A float holds every whole number up to here.
  if @nearest.abs() < 9e15 {
    return Position {
      whole: @nearest.to_int() else panic("it fits"),
      rest: @nearest - @nearest.trunc(),
    }
  }

  (digits, magnitude) = @significant()
  whole = leading(digits, Int(magnitude.clamp(0, 38)))
  rest = if whole == max_whole { @nearest.abs() - F64(max_whole) } else { 0.0 }
  if @nearest < 0.0 { Position { whole: -whole, rest: -rest } } else { Position { whole, rest } }
}

fn Number.place(self) -> Place {
  (digits, magnitude) = @significant()
  if digits.is_empty() { return Place { major: 0, minor: 0, digits } }
  if not @mantissa.starts_with("-") { return Place { major: 1, minor: magnitude, digits } }

  // Below zero the order is reversed, and the mark at the end puts -1.5 before -1.
  Place { major: -1, minor: -magnitude, digits: digits.map(digit => ~digit) + [0xff] }
}

// Returns the digits without the zeros at either end, and how many places after their start the
// point is.
fn Number.significant(self) -> (List<u8>, i128) {
  written = @mantissa.filter(byte => byte.is_digit())
  first = written.find_where(digit => digit != '0') else return ([], 0)
  var digits = copy written[first..]
  while digits.last() == '0' { _ = digits.pop() }

  whole_digits = @mantissa.cut('.').0.count(byte => byte.is_digit())
  (digits, i128(@exponent) + i128(whole_digits - first))
}

// Reads a value as a number or a date. Its position is a float, which is good for distances but may
// be shared with values that differ a little. Its place is exact, and says which comes first.

import ./dates { DateOrder, read_date }

internal type Kind = numbers | dates(DateOrder) | text

// Places are in the order of their values, and are equal only for two spellings of one value. They
// hold a number's sign, magnitude and digits, or a date's day, second and fraction.
internal data Place { major: Int, minor: i128, digits: List<u8> }

pub Place is Ordered

// A date's position is in days.
internal fn position_of(value: Str, kind: Kind) -> F64? {
  match kind {
    :numbers => read_number(value)?.nearest
    :dates(order) => {
      moment = try read_date(value, order)
      F64(moment.date.day_number()) + F64(moment.seconds) / 86_400.0
    }
    :text => none
  }
}

internal fn place_of(value: Str, kind: Kind) -> Place? {
  match kind {
    :numbers => (try read_number(value)).place()
    :dates(order) => {
      moment = try read_date(value, order)
      Place { major: moment.date.day_number(), minor: moment.seconds, digits: copy moment.fraction }
    }
    :text => none
  }
}

// The mantissa has its sign and its point.
data Number { nearest: F64, mantissa: [u8], exponent: Int }

const exponent_marks = ascii_set("eE")

fn read_number(value: Str) -> Number? {
  text = value.trim().bytes
  nearest = try text.to_float()
  mark = text.find_in(exponent_marks) else return Number { nearest, mantissa: text, exponent: 0 }
  Number { nearest, mantissa: text[..mark], exponent: try text[mark + 1..].to_int() }
}

fn Number.place(self) -> Place {
  written = @mantissa.filter(byte => byte.is_digit())
  first = written.find_where(digit => digit != '0')
    else return Place { major: 0, minor: 0, digits: [] }
  var digits = copy written[first..]
  while digits.last() == '0' { _ = digits.pop() }

  whole_digits = @mantissa.cut('.').0.count(byte => byte.is_digit())
  magnitude = i128(@exponent) + i128(whole_digits - first)
  if not @mantissa.starts_with("-") { return Place { major: 1, minor: magnitude, digits } }

  // Below zero the order is reversed, and the mark at the end puts -1.5 before -1.
  Place { major: -1, minor: -magnitude, digits: digits.map(digit => ~digit) + [0xff] }
}

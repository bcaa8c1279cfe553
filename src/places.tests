fn number(value: Str) -> Place { place_of(value, :numbers) else panic("{value} is a number") }

fn position(value: Str) -> Position {
  position_of(value, :numbers) else panic("{value} is a number")
}

// Writes units / 1000 with its point moved by `shift`, and an exponent that makes up for that.
fn notation(units: Int, shift: Int, plus: Str) -> Text {
  digits = "{units}".trim_prefix("-").pad_start(8, '0') + "0000"
  point = digits.size - 7 + shift
  sign = if units < 0 { "-" } else { plus }
  exponent = if shift == 0 { "" } else { "e{-shift}" }
  "{sign}{digits[..point]}.{digits[point..]}{exponent}"
}

type Shift = Int where -5 <= it <= 7

test "places are in the order of their numbers, whatever their notation" (
  a: Int,
  other: Int,
  shifts: (Shift, Shift),
) {
  b = each(other, a, a ^ 1, a / 10)
  (left, right) = (number(notation(a, shifts.0, "")), number(notation(b, shifts.1, "+")))
  expect (left < right) == (a < b) and (left == right) == (a == b)
}

test "numbers that share a float have their own places" {
  rising = [
    "-8901260000000000001", "-8901260000000000000", "-1.00000000000000000001", "-1", "-1e-999", "0",
    "1E-1000", "1e-999", ".1", "0.10000000000000000001", "99999999999999999999999", "1e23",
  ]

  at = each(1..rising.size)
  expect number(rising[at - 1]) < number(rising[at])
  expect number(each("-0", " 0.00 ", "0e9")) == number("0")
}

test "positions are in order, and each is as far from zero as its number" {
  rising = [
    "-1.7e308",
    "-2e37",
    "-1e37",
    "-9007199254740993",
    "-1.5",
    "-0.5",
    "0",
    "0.5",
    "8999999999999999",
    "9e15",
    "9000000000000001",
    "9{"9".repeat(36)}",
    "1e37",
    "1.1e37",
    "1e38",
    "1.7e308",
  ]

  at = each(1..rising.size)
  (low, high) = (position(rising[at - 1]), position(rising[at]))
  expect (low.whole, low.rest) < (high.whole, high.rest) and low.distance_to(high) > 0.0
  expect (low.rounded() - (rising[at - 1].to_float() else panic("a number"))).abs()
    <= 1e-15 * low.rounded().abs()
}

test "a number that's too large for a float, or whose exponent is too long, is text" {
  value = each("1e999", "1e-99999999999999999999", "inf", "nan", "1,000", "")
  expect position_of(value, :numbers) is none and place_of(value, :numbers) is none
}

test "moments within a second of each other have their own places" {
  rising = [
    "1/2/80 23:59:59.09", "1/2/80 23:59:59.1", "1/2/80 23:59:60", "1980-02-02", "2/2/80 0:00:00.1",
  ]
  places = rising.filter_map(value => place_of(value, :dates(:day_first)))
  expect places.is_sorted() and Set.of(places).size == rising.size
}

import ./columns { column, expected_text, flagged, numbers, suspects_among, texts, times, verdicts }

test "a spike at a value with a pattern is a suspect" {
  expect verdicts(column(numbers(50, 110, 10) + times(40, "99"))) == [
    "99: is a number that programs use for \"missing\"; spikes above 10 of its neighbors, which have at most 10 records each",
  ]
}

test "a spike alone is never a suspect, however high" {
  expect flagged(numbers(20, 60, 10) + times(each(50, 20_000), "40")).is_empty()
}

test "a small excess isn't a spike" {
  expect flagged(numbers(50, 110, 10) + times(12, "99")).is_empty()
  expect flagged(numbers(50, 110, 100) + times(99, "99")).is_empty()
}

test "a spike that's a little way from the rest is a suspect" {
  expect flagged(numbers(18, 90) + times(5, "120")) == ["120"]
}

// Returns the numbers from `first` on, with these counts.
fn counted_from(first: Int, counts: [Size]) -> List<Text> {
  var values = List<Text>()
  for at, count in counts { values.append(times(count, "{first + at}")) }
  values
}

const steep: List<Size> = [1, 1, 1, 1, 1, 1, 1, 3, 20, 130]

test "the top of a slope isn't a spike" {
  expect flagged(counted_from(each(68, 79), steep)).is_empty()  // These end at 77 and 88.
  expect flagged(counted_from(90, [50, 65, 85, 110, 143, 186, 242, 314, 408, 530])).is_empty()
}

test "a climb that only starts among the codes at an end is taken for codes" {
  expect flagged(counted_from(90, steep)) == ["99", "98"]
}

test "the usual answer among a few choices isn't a spike" {
  expect flagged(times(500, "none") + ["latex", "peanuts", "penicillin"]).is_empty()
}

test "zero is an ordinary count, but not an ordinary measurement" {
  expect flagged(times(900, "0") + numbers(1, 20, 5)).is_empty()
  expect flagged(times(900, "0") + numbers(14, 200)) == ["0"]
}

test "two notations of a number don't hide each other" {
  values = numbers(50, 110, 10) + times(40, "99") + times(40, "99.0")
  expect flagged(values) == ["99", "99.0"]
}

const spiking_code: List<Text> = [
  `is a number that programs use for "missing"`,
  "spikes above 5 of its neighbors, which have at most 10 records each",
]

test "two codes at the top of a column don't hide each other, even below an outlier" {
  ages = numbers(18, 95, 10) + times(each(0, 1), "450")
  expect texts(suspects_among(ages + numbers(98, 99, 100)))
    == ["98", "99"].map(code => expected_text(code, spiking_code, records: 100, score: 2))
  expect flagged(ages + numbers(98, 99, 10)).is_empty()
}

test "nor do two at the bottom" {
  expect texts(suspects_among(numbers(0, 89, 10) + times(100, "-1") + times(100, "-9")))
    == ["-1", "-9"].map(code => expected_text(code, spiking_code, records: 100, score: 2))
}

test "a code with no pattern hides the one beside it" {
  values = numbers(0, 89, 10) + times(100, "-9")
  expect suspects_among(values).map(suspect => (suspect.value, suspect.score)) == [("-9", 3)]
  expect flagged(values + times(100, "-8")).is_empty()
}

type Copies = Int where 0 <= it <= 120
type Oldest = Int where 89 <= it <= 96

test "whichever codes are at the ends, each is found just if it spikes above the real values" (
  copies: [Copies; 5],
  oldest: Oldest,
  has_outliers: Bool,
) {
  // There are always two below zero, since a lone one would be far from the rest.
  codes: List<(Str, Size)> = [
    ("-1", copies[0] + 1),
    ("-9", copies[1] + 1),
    ("97", copies[2]),
    ("98", copies[3]),
    ("99", copies[4]),
  ]

  var values = numbers(0, oldest, 10) + codes.flat_map(((code, count)) => times(count, code))
  if has_outliers { values.extend(["-450", "450"]) }

  // It takes 23 records to be four standard deviations above 10.
  expect flagged(values).sorted() == codes.filter(code => code.1 >= 23).map(code => Text(code.0))
}

test "in the midst of other numbers, those with a pattern are still each other's neighbors" {
  expect flagged(counted_from(94, [2, 5, 20, 200, 300, 200, 20, 5, 2])).is_empty()
  expect flagged(numbers(18, 110, 10) + numbers(98, 99, 100)).is_empty()
}

test "only numbers are codes, and zero isn't one where 1 comes next" {
  expect flagged(times(10, "-9") + numbers(-1, 0, 100) + numbers(1, 89, 10)).is_empty()

  items = numbers(1, 9).map(n => "item {n}")
  expect flagged(items + times(100, "na") + times(100, "nil")).is_empty()
}

test "text spikes above its alphabetical neighbors, other disguises aside" {
  names: List<Text> = ["Mia", "Milo", "Mona", "Nadia", "Nils", "Nora"]
  expect flagged(names + times(20, "NA") + times(30, "N/A")) == ["N/A", "NA"]
  expect flagged(names + ["NA"]).is_empty()
}

import ./columns { numbers, profile, times }

fn in_order(values: [Text]) -> List<List<Text>> {
  counted = profile(values)
  scale_of(counted).points.map(point => point.ids.map(id => Text(counted.value(id))))
}

test "numbers are ordered by size, and notations of one number share a point" {
  expect in_order(["10", "0", "9", "", "0.0", "-1", "0.0"]) == [["-1"], ["0.0", "0"], ["9"], ["10"]]
}

test "a column's dates decide whether the day or the month comes first" {
  expect in_order(["2/1/2000", "1/2/2000", "13/2/2000"])
    == [["2/1/2000"], ["1/2/2000"], ["13/2/2000"]]
  expect in_order(["2/1/2000", "1/2/2000", "2/13/2000"])
    == [["1/2/2000"], ["2/1/2000"], ["2/13/2000"]]
}

test "text is ordered alphabetically" {
  expect in_order(["pear", "10", "apple", "9"]) == [["10"], ["9"], ["apple"], ["pear"]]
}

test "disguises don't hide a column's kind" {
  values = each(numbers(1, 20) + times(50, "n/a"), numbers(1, 3, 10) + ["n/a", "?", "none"])
  expect scale_of(profile(values)).kind == :numbers
}

fn kind(values: [Text]) -> Kind { scale_of(profile(values)).kind }
fn words(count: Size) -> List<Text> { List.filled_by(count, n => "word {n}") }

test "four fifths of the values make a column of numbers, and fewer don't" {
  expect kind(numbers(1, 80) + words(20) + times(500, "word 0")) == :numbers
  expect kind(numbers(1, 79) + words(21) + times(500, "word 0")) == :text
}

test "so do four fifths of the records, if they have half of the values and at least three" {
  expect kind(numbers(1, 20, 4) + words(20)) == :numbers
  expect kind(numbers(1, 20, 4) + words(20) + ["word 0"]) == :text
  expect kind(numbers(1, 20, 100) + words(21)) == :text
  expect kind(numbers(1, 3, 100) + words(3)) == :numbers
  expect kind(numbers(1, 2, 100) + words(2)) == :text
}

test "the day comes first if both orders fit as well" {
  expect kind(["1/2/80", "3/4/80"]) == :dates(:day_first)
}

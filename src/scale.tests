import ./columns { numbers, profile, times }

fn in_order(values: [Text]) -> List<List<Text>> {
  counted = profile(values)
  scale_of(counted).points.map(point => point.ids.map(id => Text(counted.value(id))))
}

test "numbers are ordered by size, and spellings of one number share a point" {
  expect in_order(["10", "0", "9", "", "0.0", "-1", "0.0"]) == [["-1"], ["0.0", "0"], ["9"], ["10"]]
}

test "a column's dates decide whether the day or the month comes first" {
  expect in_order(["2/1/2000", "1/2/2000", "13/2/2000"])
    == [["2/1/2000"], ["1/2/2000"], ["13/2/2000"]]
  expect in_order(["2/1/2000", "1/2/2000", "2/13/2000"])
    == [["1/2/2000"], ["2/1/2000"], ["2/13/2000"]]
}

test "text is ordered alphabetically" {
  expect in_order(["pear", "10", "apple", "9"]) == [["10"], ["9"], ["apple"], ["pear"]]
}

test "disguises don't hide a column's kind" {
  values = each(numbers(1, 20) + times(50, "n/a"), numbers(1, 3, 10) + ["n/a", "?", "none"])
  expect scale_of(profile(values)).kind == :numbers
}

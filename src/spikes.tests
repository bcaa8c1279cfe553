import ./columns { column, flagged, numbers, times, verdicts }

test "a spike at a value with a pattern is a suspect" {
  expect verdicts(column(numbers(50, 110, 10) + times(40, "99"))) == [
    "99: is a number that programs use for \"missing\"; spikes above 10 of its neighbors, which have at most 10 records each",
  ]
}

test "a spike alone is never a suspect, however high" {
  expect flagged(numbers(20, 60, 10) + times(each(50, 20_000), "40")).is_empty()
}

test "a small excess isn't a spike" {
  expect flagged(numbers(50, 110, 10) + times(12, "99")).is_empty()
  expect flagged(numbers(50, 110, 100) + times(99, "99")).is_empty()
}

test "a spike that's a little way from the rest is a suspect" {
  expect flagged(numbers(18, 90) + times(5, "120")) == ["120"]
}

test "the top of a slope isn't a spike" {
  values = numbers(90, 96) + times(3, "97") + times(20, "98") + times(130, "99")
  expect flagged(values).is_empty()
}

test "the usual answer among a few choices isn't a spike" {
  expect flagged(times(500, "none") + ["latex", "peanuts", "penicillin"]).is_empty()
}

test "zero is an ordinary count, but not an ordinary measurement" {
  expect flagged(times(900, "0") + numbers(1, 20, 5)).is_empty()
  expect flagged(times(900, "0") + numbers(14, 200)) == ["0"]
}

test "two spellings of a number don't hide each other" {
  values = numbers(50, 110, 10) + times(40, "99") + times(40, "99.0")
  expect flagged(values) == ["99", "99.0"]
}

test "text spikes above its alphabetical neighbors, other disguises aside" {
  names: List<Text> = ["Mia", "Milo", "Mona", "Nadia", "Nils", "Nora"]
  expect flagged(names + times(20, "NA") + times(30, "N/A")) == ["N/A", "NA"]
  expect flagged(names + ["NA"]).is_empty()
}

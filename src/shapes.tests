import ./columns { column, expected_text, flagged, numbers, suspects_among, texts, times, verdicts }

test "a pattern of digits is a suspect where numbers are sparse, even if it's used once" {
  sparse: List<Text> = List.filled_by(50, n => "{2_120_000_000 + n * 104_729_331}")
  expect flagged(sparse + ["5555555555"]) == ["5555555555"]
}

fn phones() -> List<Text> { List.filled_by(790, n => "1-{200 + n}-555-{n.zero_pad(4)}") }

const spiking_nines: List<Text> = [
  "repeats the same keys",
  "spikes above 5 of its neighbors, which have at most 1 record each",
]

test "nines are found with en dashes or no-break spaces between them" {
  expect texts(suspects_among(phones() + times(100, "999–999–9999")))
    == [expected_text("999–999–9999", spiking_nines, records: 100, score: 3)]
  expect texts(suspects_among(phones() + times(100, "999\u{a0}999\u{a0}9999")))
    == [expected_text(`999\u{A0}999\u{A0}9999`, spiking_nines, records: 100, score: 3)]
}

test "nines are found after a country code that has no plus" {
  nines = each("1-999-999-9999", "1 (999) 999-9999", "44 9999 999999")
  expect texts(suspects_among(phones() + times(100, nines)))
    == [expected_text(nines, spiking_nines, records: 100, score: 3)]
}

test "that's so among numbers too, where a round amount isn't a suspect" {
  bare = phones().map(phone => phone.replace("-", ""))
  expect texts(suspects_among(bare + times(100, "19999999999")))
    == [expected_text("19999999999", spiking_nines, records: 100, score: 3)]
  expect flagged(each(bare, phones()) + ["10000000000"]).is_empty()
}

test "the same pattern is no suspect among serial numbers" {
  expect flagged(numbers(1_234_560, 1_234_570) + numbers(1_111_100, 1_111_111)).is_empty()
}

test "nor is it among serial numbers that are too long for a float" {
  serials: List<Text> = List.filled_by(10_000, n => "{5_555_555_555_555_550_000 + n}")
  expect flagged(serials).is_empty()
}

test "a recurring fraction is no suspect" {
  expect flagged(["3.3333333", "20000", "70000"]).is_empty()
}

test "a date isn't judged as a row of digits" {
  expect flagged(["10/11/11 09:30:00", "11/11/11 11:11:11", "12/11/11 16:05:00"]).is_empty()
}

test "a word that keeps turning up among numbers is a suspect, and a typo or a range isn't" {
  values = numbers(1, 100) + times(5, "ask later") + times(5, "100+") + ["ten"]
  expect verdicts(column(values)) == ["ask later: isn't a number, unlike 100 records"]
}

test "among numbers, text with any digit is only weak evidence" {
  ages = numbers(20, 69, 10)
  expect flagged(ages + times(100, "#DIV/0!")).is_empty()
  expect texts(suspects_among(ages + times(100, "#VALUE!")))
    == [expected_text("#VALUE!", ["isn't a number, unlike 500 records"], records: 100, score: 2)]
}

test "two weak signs add up" {
  expect verdicts(column(numbers(1, 100) + ["NA"]))
    == ["NA: is a placeholder word; isn't a number, unlike 100 records"]
}

test "an impossible date that's repeated is a suspect" {
  days: List<Text> = List.filled_by(28, day => "1980-02-{day + 1}")
  expect verdicts(column(days + times(5, "1980-00-00")))
    == ["1980-00-00: isn't a date, unlike 28 records"]
}

test "real words aren't misfits just because a number has flooded their column" {
  teams: List<Text> = ["Sales", "Legal", "Support", "Design", "Finance"]
  expect flagged(times(500, "0") + teams.flat_map(team => times(10, team))) == ["0"]
}

test "a real date isn't a suspect because its source puts the month first" {
  day_first: List<Text> = List.filled_by(28, day => "{day + 1}/03/2024")
  expect flagged(day_first + times(5, "03/25/2024")).is_empty()
}

test "dates in both orders are counted, even where neither has four fifths of the column" {
  days: List<Text> = List.filled_by(16, n => "{13 + n}/03/2024")
  others: List<Text> = List.filled_by(each(1, 16), n => "03/{13 + n}/2024")
  expect verdicts(column(days + others + times(5, "ask later")))
    == ["ask later: isn't a date, unlike {16 + others.size} records"]
}

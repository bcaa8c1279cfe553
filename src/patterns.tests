test "spaces and punctuation say nothing" {
  expect shape_of(each(" ", "\t", "\u{a0}", "-", "???", ". .", "—", "(   )    -"))
    == strong(:no_content)
}

test "placeholder words are known in any case and spacing" {
  value =
    each("N/A", " unknown ", "NULL", "Not Applicable", "T.B.D.", "John Doe", "test test", `\N`)
  expect shape_of(value) == strong(:placeholder_word)
}

test "a placeholder that is also a real answer is weak" {
  expect shape_of(each("NA", "None", "Nan", "X", "test@acme.com")) == weak(:placeholder_word)
}

test "an e-mail address is judged by its name" {
  expect shape_of(each("test@test.com", "no-email@acme.com")) == strong(:placeholder_word)
  expect shape_of("asdf@acme.com") == strong(:keyboard_run)
}

test "long repetitions are strong" {
  value =
    each("999-999-9999", "+1 (999) 999-9999", "00000", "0000-00-00", "1212121212", "xxx", "aaaa")
  expect shape_of(value) == strong(:repetition)
}

test "short repetitions are weak" {
  expect shape_of(each("999", "-9999.0", "999.9", "11111", "121212", "AAA", "hahaha"))
    == weak(:repetition)
}

test "sequences go up or down" {
  expect shape_of(each("123-45-6789", "1234567890", "9876543210", "abcd")) == strong(:sequence)
  expect shape_of(each("123", "12345", "ABC")) == weak(:sequence)
}

test "keyboard runs" {
  value =
    each("asdf", "QWERTY", "qwer", "lkjh", "azerty", "asdasd", "asdf asdf", "sdkfjhs", "1qaz2wsx")
  expect shape_of(value) == strong(:keyboard_run)
  expect shape_of(each("asd", "Wert")) == weak(:keyboard_run)
}

test "sentinel numbers are weak" {
  expect shape_of(each("0", "0.00", "-1", "-1.0", "99", "998", "65535")) == weak(:sentinel_number)
}

test "real values have no shape" {
  value = each(
    "Ann",
    "Nana",
    "Bora Bora",
    "Alaska",
    "flasks",
    "Liberty",
    "AA",
    "$$",
    "+",
    "李",
    "Ñaña",
    "no",
    "ann@test.com",
    "212-555-0187",
    "+44 20 7946 0958",
    "1",
    "22",
    "2020",
    "1000000",
    "9.99",
    "$99.99",
  )

  expect shape_of(value) is none
}

test "case and surrounding spaces make no difference" (value: Text) {
  expect shape_of(" {value.upper_ascii()} ") == shape_of(value)
}

test "default dates are weak" {
  default =
    Date.parse(each("1984-01-01", "9999-12-31", "1899-12-30", "1969-12-31")) else panic("a date")
  expect shape_of_date(default) == weak(:default_date)
  expect shape_of_date(Date { year: 1984, month: 12, day: 31 }) is none
}

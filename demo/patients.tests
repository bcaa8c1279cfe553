import disguised { Dataset, find_suspects }

test "honest data has no suspects" {
  expect find_suspects(honest(each(30, 300, 3000), seed: each(0..5))).is_empty()
}

test "an ordinary record isn't suspected, however many copies of it there are" {
  register = honest(300, seed: each(0..3))
  regular: List<Text> = [
    "Harbor", "301", "1974-06-12", "614-207-4410", "43011", "Brayton", "72", "ann@mail.example",
  ]
  rows = register.rows + List.filled(each(5, 50, 5000), regular)
  expect find_suspects(Dataset.new(register.columns, rows, "clinic")).is_empty()
}

test "each habit is found, in the clinic that has it, and nothing else is" {
  found = find_suspects(with_disguises(3000, seed: each(0..5)))
  habits = found.map(suspect => {
    clinics = suspect.sources.filter(use => use.count >= 5).map(use => use.source).sorted()
    "{suspect.value} at {clinics.join(", ")}"
  })

  expect habits.sorted() == [
    "0 at Harbor, Hillside, Midtown",
    "1970-01-01 at Harbor",
    "43017 at Hillside",
    "614-207-4410 at Midtown",
    "999-999-9999 at Harbor, Hillside",
    "asdf@asdf.com at Harbor",
  ]
}

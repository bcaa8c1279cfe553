import disguised { find_suspects }

test "honest data has no suspects" {
  expect find_suspects(honest(each(30, 300, 3000), seed: each(0..5))).is_empty()
}

test "each habit is found, in the clinic that has it, and nothing else is" {
  found = find_suspects(with_disguises(3000, seed: each(0..5)))
  habits = found.map(suspect => {
    clinics = suspect.sources.filter(use => use.count >= 5).map(use => use.source).sorted()
    "{suspect.value} at {clinics.join(", ")}"
  })

  expect habits.sorted() == [
    "0 at Harbor, Hillside, Midtown",
    "1970-01-01 at Harbor",
    "43017 at Hillside",
    "614-207-4410 at Midtown",
    "999-999-9999 at Harbor, Hillside",
    "asdf@asdf.com at Harbor",
  ]
}

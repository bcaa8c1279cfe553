// Phones and word processors put in curly apostrophes, long dashes and special spaces by
// themselves.

import disguised { find_suspects }
import ../src/columns { column, expected_text, numbers, suspects_among, texts, times, verdicts }

test "a placeholder is found however it's typeset, and is still a value of its own" {
  answers = ["Yes", "No", "Sometimes"].flat_map(answer => times(100, answer))
  unsure = times(20, "Unknown…") + times(10, "Don't know")
  original = answers + times(90, "Don’t know") + unsure
  expect texts(suspects_among(original))
    == [("Don’t know", 90), ("Unknown…", 20), ("Don't know", 10)].map(
      ((value, records)) => expected_text(value, ["is a placeholder word"], records, score: 2)
    )

  cleaned = column(original).clean([find_suspects(column(original))[0].confirm()])
  expect cleaned.dataset == column(answers + times(90, "") + unsure)
  expect cleaned.dataset.restore(cleaned.changes) == column(original)
}

test "a typeset number or date isn't read as one" {
  expect verdicts(column(numbers(0, 89) + ["–99"]))
    == [`–99: is a number that programs use for "missing"; isn't a number, unlike 90 records`]

  days = numbers(10, 28).map(day => "1980-02-{day}")
  expect verdicts(column(days + times(5, "1980–01–01")))
    == ["1980–01–01: isn't a date, unlike 19 records"]
}

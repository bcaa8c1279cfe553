// A suspect's text has to show which value it means, whatever characters the data has.

import disguised { Dataset, find_suspects }

test "a tab, a space and a no-break space don't look alike" {
  var values: List<Text> = List.filled_by(200, n => "{20 + n / 4}")
  for blank in ["\t", " ", "\u{a0}"] { values.append(List.filled(6, Text(blank))) }

  found = find_suspects(Dataset.new(["x"], values.map(value => [value])))
  expect found.map(suspect => "{suspect}".cut_text(" in ").0.text())
    == [`x = "\t"`, `x = " "`, `x = "\u{A0}"`]
  expect found.map(suspect => suspect.value) == ["\t", " ", "\u{a0}"]
}

test "a line break in a source's name doesn't start a line" {
  suspect = find_suspects(Dataset.new(["site", "x"], [["a\nb", "asdf"]], "site"))[0]
  expect "{suspect}".lines().last() == `  used by "a\nb" (1 of 1)`
  expect suspect.sources[0].source == "a\nb"
}

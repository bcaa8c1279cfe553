// A suspect's text has to show which value it means, whatever characters the data has.

import disguised { Companions, Dataset, Evidence, Owner, Range, SourceUse, Spelling, Suspect }
import disguised { find_suspects }

test "a tab, a space and a no-break space don't look alike" {
  var values: List<Text> = List.filled_by(200, n => "{20 + n / 4}")
  for blank in ["\t", " ", "\u{a0}"] { values.append(List.filled(6, Text(blank))) }

  found = find_suspects(Dataset.new(["x"], values.map(value => [value])))
  expect found.map(suspect => "{suspect}".cut_text(" in ").0.text())
    == [`x = "\t"`, `x = " "`, `x = "\u{A0}"`]
  expect found.map(suspect => suspect.value) == ["\t", " ", "\u{a0}"]
}

test "a zero-width space is written by its code" {
  suspect = find_suspects(Dataset.new(["x\u{200b}"], [["asdf"]]))[0]
  expect "{suspect}".starts_with(`x\u{200B} = "asdf"`)
}

test "a line break in a source's name doesn't start a line" {
  suspect = find_suspects(Dataset.new(["site", "x"], [["a\nb", "asdf"]], "site"))[0]
  expect "{suspect}".lines().last() == `  used by "a\nb" (1 of 1)`
  expect suspect.sources[0].source == "a\nb"
}

// The control and format characters, and every space but the plain one.
fn is_hidden(char: Char) -> Bool {
  is_format(char)
    or Int(char) is 0..=0x1f | 0x7f..=0xa0 | 0x1680 | 0x2000..=0x200a | 0x2028 | 0x2029 | 0x202f
      | 0x205f | 0x3000
}

// Unicode's category Cf.
fn is_format(char: Char) -> Bool {
  Int(char) is 0xad | 0x600..=0x605 | 0x61c | 0x6dd | 0x70f | 0x890 | 0x891 | 0x8e2 | 0x180e
    | 0x200b..=0x200f | 0x202a..=0x202e | 0x2060..=0x2064 | 0x2066..=0x206f | 0xfeff
    | 0xfff9..=0xfffb | 0x110bd | 0x110cd | 0x13430..=0x1343f | 0x1bca0..=0x1bca3
    | 0x1d173..=0x1d17a | 0xe0001 | 0xe0020..=0xe007f
}

table written(char: Char) -> Text {
  '\n' => `\n`
  '\r' => `\r`
  '\t' => `\t`
  '\\' => `\\`
  '"'  => `\"`
  else => if is_hidden(char) { `\u{` + Int(char).hex(1).upper_ascii() + "}" } else { "{char}" }
}

// Returns the text of a suspect that has this in each place that shows the data.
fn shown_with(data_text: Str) -> Text {
  range = Range { low: data_text, high: data_text, records: 9 }
  companions = Companions { column: data_text, records: 5, distinct: 5, norm: :used_once(9, 9) }
  suspect = Suspect {
    column: data_text,
    value: data_text,
    count: 5,
    score: 4,
    evidence: [
      Evidence { sign: :far_from(range), strength: :strong },
      Evidence { sign: :varied_companions(companions), strength: :strong },
    ],
    sources: [SourceUse { source: data_text, count: 5, records: 14 }],
    stands_out_in: [data_text],
    legitimate_in: [SourceUse { source: data_text, count: 2, records: 3 }],
    spellings: [
      Spelling { value: data_text, count: 3 },
      Spelling { value: "{data_text}!", count: 2, spared: [data_text] },
    ],
  }

  own = Suspect { ..suspect, owner: Owner { source: data_text, records: 30, elsewhere: 0 } }
  "{suspect}\n{own}"
}

test "each character is written in one way, wherever the data is shown" {
  template = shown_with("@")
  for code in List.filled_by(0x3100, n => Int(n)) + [0xfeff, 0x1f600, 0xe0041, 0x10ffff] {
    char = Char.of(u32(code)) else panic("it isn't a surrogate")
    expect shown_with("{char}é{char}") == template.replace("@", "{written(char)}é{written(char)}")
  }
}

test "no suspect's text has a hidden character, or a line that isn't its own" (suspect: Suspect) {
  lines = "{suspect}".split('\n').map(line => Text(line))
  has_sources = suspect.sources.any(use => use.source != "")
  endings = [
    has_sources,
    not suspect.stands_out_in.is_empty(),
    not suspect.legitimate_in.is_empty(),
  ]
  last_lines = if suspect.owner is none { endings.count(is_shown => is_shown) } else { 1 }
  written_lines = if suspect.spellings.size > 1 { 1 } else { 0 }
  expect lines.size == 1 + suspect.evidence.size + written_lines + last_lines
  expect lines.all(line => not line.char_list().any(is_hidden))
}

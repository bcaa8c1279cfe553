// Searches a million records from thirty thousand sources, in which one word has 4,096 spellings.

import disguised { Dataset, Legitimate, find_suspects_by_source }

const sources = 30_000
const word = "notavailable"

// Each bit of n makes one letter a capital.
fn spelled(n: Int) -> Text {
  var text = ""
  for at, letter in word.char_list() {
    text.push_char(if ((n >> at) & 1) == 1 { letter.upper_ascii() } else { letter })
  }

  text
}

fn main() -> u8 {
  rows: List<List<Text>> = List.filled_by(1_000_000, n => {
    ["site {n % sources}", if n % 11 == 0 { spelled(n) } else { "{20 + n % 61}" }]
  })

  register = Dataset.new(["site", "age"], rows, "site")
  legitimate = List.filled_by(sources / 3, n => Legitimate { value: word, source: "site {3 * n}" })

  start = Clock.monotonic()
  suspects = find_suspects_by_source(register, legitimate).suspects
  searched = Clock.monotonic()
  [suspect] = suspects else return 1
  cleaned = register.clean([suspect.confirm()])
  Console.print("searched in {searched - start}, and cleaned in {Clock.monotonic() - searched}")

  is_right = suspect.spellings.size == 4096
    and suspect.count == 90_910 - 8  // Eight of the records are legitimate.
    and suspect.spellings.sum(spelling => spelling.count) == suspect.count
    and suspect.stands_out_in.size == sources
    and cleaned.changes.size == suspect.count
    and cleaned.dataset.restore(cleaned.changes) == register
  if is_right { 0 } else { 1 }
}

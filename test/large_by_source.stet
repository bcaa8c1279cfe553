// Searches a million records by source, from few sources and from many, and confirms what it finds.

import disguised { Dataset, Legitimate, find_suspects, find_suspects_by_source }
import ../demo/patients

// The aim is three times the ordinary search. This leaves room for a busy machine, and still
// catches work that grows with the square of the number of sources.
const max_slowdown = 6

fn main() -> u8 {
  if works_with(10) and works_with(30_000) { 0 } else { 1 }
}

fn works_with(sources: Int) -> Bool {
  require sources > 0

  register = register_from(sources)

  // Every other source says that its pulses of 0 are real.
  legitimate = List.filled_by(sources / 2, n => Legitimate { value: "0", source: "clinic {2 * n}" })

  start = Clock.monotonic()
  ordinary = find_suspects(register)
  examined = Clock.monotonic()
  search = find_suspects_by_source(register, legitimate)
  searched = Clock.monotonic()
  cleaned = register.clean(search.suspects.map(suspect => suspect.confirm()))
  Console.print(
    "{sources} sources: {ordinary.size} suspects in {examined - start}, "
      + "{search.suspects.size} by source in {searched - examined}, "
      + "and cleaned in {Clock.monotonic() - searched}"
  )

  search.too_small.is_empty()
    and search.suspects.count(suspect => suspect.owner is none) == ordinary.size
    and search.suspects.any(suspect => suspect.spared.size == sources / 2)
    and cleaned.changes.size == search.suspects.sum(suspect => suspect.count)
    and cleaned.unmatched.is_empty()
    and searched - examined < (examined - start) * max_slowdown
}

fn register_from(sources: Int) -> Dataset {
  require sources > 0

  register = patients.with_disguises(1_000_000, seed: 1)
  var rows = copy register.rows
  for n in 0..rows.size { rows[n][0] = "clinic {n % sources}" }
  Dataset.new(register.columns, rows, "clinic")
}

// Runs a million records through every call of the package.

import disguised { Dataset, find_suspects }
import ../demo/patients

fn main() -> u8 {
  original = patients.with_disguises(1_000_000, seed: 1)
  csv = original.to_csv()

  start = Clock.monotonic()
  register = Dataset.from_csv(csv, "clinic")
  read = Clock.monotonic()
  suspects = find_suspects(register)
  found = Clock.monotonic()
  cleaned = register.clean(suspects.map(suspect => suspect.confirm()))
  restored = cleaned.dataset.restore(cleaned.changes)
  Console.print(
    "read in {read - start}, examined in {found - read}, and cleaned and restored in {Clock.monotonic() - found}"
  )

  values = suspects.map(suspect => suspect.value).sorted()
  if values != ["0", "1970-01-01", "43017", "614-207-4410", "999-999-9999", "asdf@asdf.com"] {
    for suspect in suspects { Console.print("{suspect}") }
    return 1
  }

  if cleaned.changes.size != suspects.sum(suspect => suspect.count) or restored != original {
    Console.print("the changes don't match the suspects, or don't restore the original")
    return 1
  }

  0
}

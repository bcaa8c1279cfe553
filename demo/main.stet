// Finds the disguises in a made-up patient register, blanks two of them, and then undoes that.

import disguised { Legitimate, find_suspects }
import ./patients

fn main() {
  register = patients.with_disguises(count: 2000, seed: 1)

  // We know that 43001 is the town center's postcode, however it looks.
  suspects = find_suspects(register, [Legitimate { column: "postcode", value: "43001" }])
  for suspect in suspects { Console.print("{suspect}\n") }

  // A person makes these decisions. Harbor's form fills in a birthday, but a patient of another
  // clinic may really have been born on that day.
  confirmations = suspects.filter_map(suspect => {
    match suspect.value {
      "999-999-9999" => suspect.confirm()
      "1970-01-01" => suspect.confirm(source: "Harbor")
      else => none
    }
  })

  cleaned = register.clean(confirmations)
  for missed in cleaned.unmatched {
    Console.print("Nothing matched {missed.value} in {missed.column}")
  }

  Console.print("Blanked {cleaned.changes.size} cells, starting with:")
  for change in cleaned.changes.first_items(3) {
    Console.print("  row {change.row}, from {change.source}: {change.column} was {change.value}")
  }

  Console.print(
    "Undoing them gives the original: {cleaned.dataset.restore(cleaned.changes) == register}"
  )
}

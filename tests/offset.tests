// Distance and nearness depend on the differences between values, so they can't change when every
// value in a column is moved by the same amount.

import disguised { Dataset, find_suspects }

type Step = Int where 0 <= it < 300
type Copies = Int where 1 <= it <= 12
type Digits = Int where 6 <= it <= 33

// A run of four-digit numbers, with one far beyond it and any others in or near it.
fn readings(extra: [(Step, Copies)]) -> List<Int> {
  var values: List<Int> = List.filled_by(40, n => 5000 + n)
  values.append(List.filled(6, 9000))
  for (step, copies) in extra { values.append(List.filled(copies, 5000 + step)) }
  values
}

// Returns what's said of each suspect when the values are written after a prefix, without it.
fn report(prefix: Str, values: [Int]) -> List<Text> {
  dataset = Dataset.new(["value"], values.map(value => ["{prefix}{value}"]))
  find_suspects(dataset).map(suspect => {
    neighbors = suspect.evidence.flat_map(piece => if piece.sign is :spike(spike) {
      spike.neighbors.map(neighbor => neighbor.value)
    } else {
      []
    })

    "{suspect} beside {neighbors.join(", ")}".replace(prefix, "")
  })
}

test "numbers get the same evidence however many digits come before them" (
  extra: List<(Step, Copies)>,
  digits: Digits,
) {
  sign = each("", "-")
  prefix = "890126".repeat(6)[..digits]
  expect report("{sign}{prefix}", readings(extra)) == report("{sign}890126", readings(extra))
}

test "fractions of a second get the same evidence as whole numbers" {
  values = readings([(70, 9), (each(20, 42, 200), 12)])
  expect report("2020-05-06 10:00:07.", values) == report("890126", values)
}

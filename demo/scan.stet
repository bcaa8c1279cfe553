// Prints the suspects in a CSV file of your own.

import disguised { Dataset, find_suspects }
import io

fn main() -> u8 {
  args = Env.args()
  if not (1 <= args.size <= 2) {
    Log.line("usage: scan FILE.csv [SOURCE_COLUMN]")
    return 2
  }

  dataset = Dataset.from_csv(io.read_text("{args[0]}"), args.get(1)?.text())
  for suspect in find_suspects(dataset) { Console.print("{suspect}\n") }
  0
}

// What it means for the counts in a piece of evidence to be exact, in terms of the records alone.
// None of this is compiled.

import ./evidence { Evidence, Misfit, Sign, Spike }
import ./places { Kind, position_of }
import ./profile { is_value }

internal spec fn are_exact(evidence: [Evidence], cells: [Text]) -> Bool {
  every piece in evidence { is_exact(piece.sign, cells) }
}

// Whether this evidence against a value is true of the cells in its column.
internal spec fn is_exact(sign: Sign, cells: [Text]) -> Bool {
  match sign {
    :pattern(_) => true
    :misfit(misfit) => any kind: Kind { is_exact_misfit(misfit, cells, kind) }
    :spike(spike) => is_exact_spike(spike, cells)
    :far_from(_) | :new_year_spike(_) | :varied_companions(_) => true
  }
}

internal spec fn is_exact_misfit(misfit: Misfit, cells: [Text], kind: Kind) -> Bool {
  (if misfit.expected is :number { kind is :numbers } else { kind is :dates(_) })
    and misfit.records
      == cells.count(cell => is_value(cell) and position_of(cell, kind) is not none)
}

internal spec fn is_exact_spike(spike: Spike, cells: [Text]) -> Bool {
  every neighbor in spike.neighbors {
    neighbor.count > 0 and neighbor.count == cells.count_of(neighbor.value)
  }
}

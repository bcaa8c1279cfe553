// The reasons to doubt a value, and the rule for when they're enough.

import ./escaping { escaped }
import ./patterns { Pattern, Strength }

// One reason to doubt a value.
pub data Evidence { sign: Sign, strength: Strength }

pub type Sign =
  | pattern(Pattern)
  | misfit(Misfit)
  | far_from(Range)
  | spike(Spike)
  | new_year_spike(NewYearSpike)
  | varied_companions(Companions)

// A value, and the number of records that hold it in the suspect's column.
pub data Tally { value: Text, count: Int }

// The nearest ordinary values, by size, date or alphabetical order, which are all much rarer.
pub data Spike { neighbors: List<Tally> } where not neighbors.is_empty()

// The number of records on one day of the calendar, in any year. A time other than midnight shows
// that a date wasn't a default, so such records aren't counted.
pub data DayTally { month: Int, day: Int, count: Int }

// January 1 has this many records, counted in the same way, and the next days in use have far
// fewer. `left_out` is how many of the column's records have a time other than midnight, on any
// day.
pub data NewYearSpike { records: Int, next_days: List<DayTally>, left_out: Int = 0 }
  where not next_days.is_empty()

// This many of the suspect's records have something in the other column, and `distinct` is how many
// different values they have there.
pub data Companions { column: Text, records: Int, distinct: Int, norm: Norm }

// How the other values in the suspect's column behave, which makes its variety implausible.
pub type Norm =
  // Of the `peers` that have a companion in two or more records, `values` have the same one in more
  // than two thirds of those.
  | one_companion(values: Int, peers: Int)
  // Of all the `peers`, `values` are in just one record.
  | used_once(values: Int, peers: Int)

// The column's ordinary values run from low to high, and this many records hold one of them. Times
// are taken as they're written, and `ignores_zones` says that some date in the column has a zone.
pub data Range { low: Text, high: Text, records: Int, ignores_zones: Bool = false }

pub type Expected = number | date

// The value isn't a number, or isn't a date, though this many of the column's records are.
pub data Misfit { expected: Expected, records: Int }

// Evidence against the value that has this id in its column's profile.
internal data Finding { id: Size, evidence: Evidence }

// A value is repeated, and not just a typo or a coincidence, once this many records hold it.
internal const min_repeats = 5

pub Evidence is Shown {
  fn text(self) -> Text {
    match @sign {
      :pattern(pattern) => pattern.description
      :misfit(misfit) => "isn't a {misfit.expected.name}, unlike {records(misfit.records)}"
      :far_from(range) => {
        "is far from the {records(range.records)} "
          + "that lie between {escaped(range.low)} and {escaped(range.high)}"
          + if range.ignores_zones { ", ignoring time zones" } else { "" }
      }
      :spike(spike) => {
        most =
          spike.neighbors.map(neighbor => neighbor.count).max() else panic("a spike has neighbors")
        "spikes above {spike.neighbors.size} of its neighbors, "
          + "which have at most {records(most)} each"
      }
      :new_year_spike(spike) => {
        most = spike.next_days.map(day => day.count).max() else panic("a spike has neighbors")
        text = "January 1 has {records(spike.records)} over all years, "
          + "and the next {spike.next_days.size} days in use have at most {most} each"
        if spike.left_out == 0 { return text }
        "{text}, leaving out the column's {records(spike.left_out)} with a time other than midnight"
      }
      :varied_companions(found) => {
        norm = match found.norm {
          :one_companion(values, peers) => {
            "{values} of the {peers} other values with two or more such records "
              + "keep to one in over two thirds of them"
          }
          :used_once(values, peers) => "{values} of {peers} other values are used only once"
        }

        "has {found.distinct} different values of {escaped(found.column)} "
          + "in the {records(found.records)} where that isn't blank, while {norm}"
      }
    }
  }
}

internal fn records(count: Int) -> Text { count.with_noun("record", "records") }

internal fn score(evidence: [Evidence]) -> Int {
  claim result == points_of(evidence)

  evidence.sum(piece => piece.strength.points)
}

// The same for claims, which don't share the code's table of points.
internal spec fn points_of(evidence: [Evidence]) -> Int {
  evidence.sum(piece => if piece.strength is :strong { 2 } else { 1 })
}

// Whether this says only that a value is common.
internal fn is_frequency(sign: Sign) -> Bool {
  match sign {
    :spike(_) | :new_year_spike(_) => true
    :pattern(_) | :misfit(_) | :far_from(_) | :varied_companions(_) => false
  }
}

// A suspect needs one strong piece of evidence or two weak ones, and more than its frequency.
internal fn is_enough(evidence: [Evidence]) -> Bool {
  score(evidence) >= Strength.strong.points and evidence.any(piece => not is_frequency(piece.sign))
}

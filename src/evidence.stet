// The reasons to doubt a value, and the rule for when they're enough.

import ./patterns { Pattern, Strength }

// One reason to doubt a value.
pub data Evidence { sign: Sign, strength: Strength }

pub type Sign = pattern(Pattern) | misfit(Misfit) | far_from(Range)

// The column's ordinary values run from low to high, and this many records hold one of them.
pub data Range { low: Text, high: Text, records: Int }

pub type Expected = number | date

// The value isn't a number, or isn't a date, though this many of the column's records are.
pub data Misfit { expected: Expected, records: Int }

// Evidence against the value that has this id in its column's profile.
internal data Finding { id: Size, evidence: Evidence }

// A value is repeated, and not just a typo or a coincidence, once this many records hold it.
internal const min_repeats = 5

pub Evidence is Shown {
  fn text(self) -> Text {
    match @sign {
      :pattern(pattern) => pattern.description
      :misfit(misfit) => "isn't a {misfit.expected.name}, unlike {records(misfit.records)}"
      :far_from(range) => {
        "is far from the {records(range.records)} that lie between {range.low} and {range.high}"
      }
    }
  }
}

internal fn records(count: Int) -> Text { count.with_noun("record", "records") }

internal fn score(evidence: [Evidence]) -> Int { evidence.sum(piece => piece.strength.points) }

// A suspect needs one strong piece of evidence or two weak ones.
internal fn is_enough(evidence: [Evidence]) -> Bool { score(evidence) >= Strength.strong.points }

// The reasons to doubt a value, and the rule for when they're enough.

import ./patterns { Pattern, Strength }

// One reason to doubt a value.
pub data Evidence { sign: Sign, strength: Strength }

pub type Sign = pattern(Pattern)

pub Evidence is Shown {
  fn text(self) -> Text {
    match @sign {
      :pattern(pattern) => pattern.description
    }
  }
}

internal fn score(evidence: [Evidence]) -> Int { evidence.sum(piece => piece.strength.points) }

// A suspect needs one strong piece of evidence or two weak ones.
internal fn is_enough(evidence: [Evidence]) -> Bool { score(evidence) >= Strength.strong.points }

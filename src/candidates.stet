// Puts a suspect together, whether it's the whole table's or a source's own. A search counts a
// value's spellings, gives them to `candidate_of`, and ends with `suspect_of`.
//
// Only the counting differs. In the whole table, a spelling may be legitimate in some sources and
// not in others, so the rows are read again, source by source. Within one source it's legitimate
// or it isn't, so that source's profile has the counts already, and no row is read.

part of suspects

// A value that has enough evidence, and the spellings that it leads. The first of those is `value`.
data Candidate { column: Text, value: Text, evidence: List<Evidence>, spellings: List<Spelling> }

// Returns none if no spelling can lead, since `found` has none of them.
fn candidate_of(
  column: Str,
  take spellings: List<Spelling>,
  found: Map<Text, List<Evidence>>,
) -> Candidate? {
  proved require every spelling in spellings { spelling.count > 0 }
  proved require every _, evidence in found { points_of(evidence) > 0 }

  claim if result is some(candidate) {
    candidate.column == column
      and found.has(candidate.value)
      and identical(candidate.evidence, found[candidate.value])
      and is_permutation(candidate.spellings, old spellings)
      and candidate.is_in_order()
  }

  led = try leader_first(spellings, found)
  Candidate { column, value: led[0].value, evidence: found[led[0].value], spellings: led }
}

// A source's own suspect is given an owner, and the whole table's is given the last two lists.
fn suspect_of(
  take candidate: Candidate,
  count: Int,
  take sources: List<SourceUse>,
  take owner: Owner? = none,
  take legitimate_in: List<SourceUse> = [],
  take spared: List<Text> = [],
) -> Suspect {
  Candidate { column, value, evidence, spellings } = take candidate
  Suspect {
    column,
    value,
    count,
    score: score(evidence),
    evidence,
    sources,
    owner,
    legitimate_in,
    spared,
    spellings,
  }
}

spec fn Candidate.is_in_order(self) -> Bool {
  @spellings.size > 0 and @spellings[0].value == @value and is_rest_in_order(@spellings)
}

// Finds values that are far more common than their neighbors. That's only ever weak evidence.

import ./evidence { Evidence, Finding, Spike, Tally, min_repeats }
import ./exactness { is_exact_spike }
import ./profile { Profile }
import ./scale { Scale, Span, reach }
import ./shapes { may_be_code }

// `doubted` has the ids of the values that are suspects already. They and the outliers aren't used
// as neighbors, or two disguises side by side would hide each other.
internal fn spikes_in(
  profile: Profile,
  scale: Scale,
  ordinary: Span,
  doubted: Set<Size>,
) -> List<Finding> {
  proved require scale.is_of(profile) and ordinary.can_be_ordinary_in(scale)

  claim every finding in result {
    finding.id < profile.counts.size
      and finding.evidence.sign is :spike(spike)
      and is_exact_spike(spike, profile.cells)
  }

  var trusted = List<Size>()
  for at in ordinary.first..ordinary.end {
    if not doubted.has(scale.points[at].ids[0]) { trusted.push(at) }
  }

  codes = codes_at_ends(profile, scale, ordinary)
  var findings = List<Finding>()
  for at, point in scale.points {
    if profile.count(point.ids[0]) < min_repeats { continue }
    neighbors = neighbors_of(at, scale, trusted, codes, proof_only(profile)) else continue
    may_slope = scale.kind is not :text and ordinary.has(at)
    expected = expected_beside(neighbors, profile, may_slope)
    for id in point.ids {
      if not stands_out(profile.count(id), expected) { continue }
      spike = Spike { neighbors: neighbors.ids.map(neighbor => tally(profile, neighbor)) }
      findings.push(Finding { id, evidence: Evidence { sign: :spike(spike), strength: :weak } })
    }
  }

  findings
}

// The ids of the values around a point, in rising order. The first `below` of them come before it.
data Neighbors { ids: List<Size>, below: Size }

// Returns the nearest trusted points on each side, passing over any codes that this one sits among.
// Returns none if there are too few, since in a column of a few choices, one is often the usual
// answer.
fn neighbors_of(
  at: Size,
  scale: Scale,
  trusted: [Size],
  codes: [Span],
  profile: ProofOnly<Profile>,
) -> Neighbors? {
  proved require scale.is_of(profile) and at < scale.points.size
  proved require every other in trusted { other < scale.points.size }

  claim if result is some(neighbors) { neighbors.are_of(profile) }

  own = codes.first_where(span => span.has(at)) else Span { first: at, end: at + 1 }
  below = trusted[..trusted.partition_point(other => other < own.first)].last_items(reach)
  above = trusted[trusted.partition_point(other => other < own.end)..].first_items(reach)
  if below.size + above.size < reach { return none }

  around = below + above
  Neighbors { ids: around.map(other => scale.points[other].ids[0]), below: below.size }
}

// Returns the highest count that would be no surprise beside these neighbors.
fn expected_beside(neighbors: Neighbors, profile: Profile, may_slope: Bool) -> F64 {
  proved require neighbors.are_of(profile)

  counts = neighbors.ids.map(id => profile.count(id))
  highest = F64(counts.max() else panic("there are neighbors"))
  if may_slope and top_of_slope(counts, neighbors.below) is some(top) {
    max(highest, top)
  } else {
    highest
  }
}

// Counts often climb toward one end of a scale, and the top of that slope isn't a spike. Returns
// the count that the nearest two neighbors lead up to, or none if there are neighbors on both
// sides.
fn top_of_slope(counts: [Size], below: Size) -> F64? {
  require counts.size >= 2

  if below == 0 { return next_on_slope(counts[1], counts[0]) }
  if below == counts.size { next_on_slope(counts[below - 2], counts[below - 1]) } else { none }
}

fn next_on_slope(farther: Int, nearer: Int) -> F64 { F64(nearer) * F64(nearer) / F64(farther) }

// Returns the numbers with a pattern that sit together at each end of the ordinary points, as a
// survey's 98 and 99 do. Further in, they may be honest temperatures.
fn codes_at_ends(profile: Profile, scale: Scale, ordinary: Span) -> [Span; 2] {
  proved require scale.is_of(profile) and ordinary.can_be_ordinary_in(scale)

  var low = ordinary.first, high = ordinary.end
  while low < high and may_be_code(profile, scale, low) { low += 1 }
  while low < high and may_be_code(profile, scale, high - 1) { high -= 1 }
  [Span { first: ordinary.first, end: low }, Span { first: high, end: ordinary.end }]
}

// A spike is twice what's expected, and four standard deviations above it.
internal fn stands_out(count: Int, expected: F64) -> Bool {
  F64(count) >= max(2.0 * expected, expected + 4.0 * expected.sqrt())
}

fn tally(profile: Profile, id: Size) -> Tally {
  require id < profile.counts.size

  Tally { value: profile.value(id), count: profile.count(id) }
}

spec fn Neighbors.are_of(self, profile: Profile) -> Bool {
  @ids.size >= reach and every id in @ids { id < profile.counts.size }
}

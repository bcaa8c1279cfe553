// Finds values that are far more common than their neighbors. That's only ever weak evidence.

import ./evidence { Evidence, Finding, Spike, Tally, min_repeats }
import ./exactness { is_exact_spike }
import ./outliers { Ordinary }
import ./profile { Profile }
import ./scale { Scale, reach }
import ./shapes { may_be_code }

// `doubted` has the ids of the values that are suspects already. They and the outliers aren't used
// as neighbors, or two disguises side by side would hide each other.
internal fn spikes_in(
  profile: Profile,
  scale: Scale,
  ordinary: Ordinary,
  doubted: Set<Size>,
) -> List<Finding> {
  proved require scale.is_of(profile) and ordinary.is_part_of(scale)

  claim every finding in result {
    finding.id < profile.counts.size
      and finding.evidence.sign is :spike(spike)
      and is_exact_spike(spike, profile.cells)
  }

  var trusted = List<Size>()
  for at in ordinary.first..ordinary.end {
    invariant every other in trusted { other < scale.points.size }

    if not doubted.has(scale.points[at].ids[0]) { trusted.push(at) }
  }

  runs = codes_at_ends(profile, scale, ordinary)
  var findings = List<Finding>()
  for at, point in scale.points {
    if profile.count(point.ids[0]) < min_repeats { continue }
    own = runs.first_where(run => run.first <= at < run.end) else Run { first: at, end: at + 1 }
    below = trusted[..trusted.partition_point(other => other < own.first)].last_items(reach)
    above = trusted[trusted.partition_point(other => other < own.end)..].first_items(reach)

    // In a column of a few choices, one of them is often the usual answer.
    if below.size + above.size < reach { continue }

    around = below + above
    prove every other in below { other < scale.points.size }
    prove every other in above { other < scale.points.size }
    prove every other in around { other < scale.points.size }
    ids = around.map(other => scale.points[other].ids[0])
    counts = ids.map(id => profile.count(id))
    var expected = F64(counts.max() else panic("there are neighbors"))
    if scale.kind is not :text and ordinary.first <= at < ordinary.end {
      if below.is_empty() {
        expected = max(expected, next_on_slope(counts[1], counts[0]))
      }

      if above.is_empty() {
        expected = max(expected, next_on_slope(counts[counts.size - 2], counts[counts.size - 1]))
      }
    }

    for id in point.ids {
      if not stands_out(profile.count(id), expected) { continue }
      spike = Spike { neighbors: ids.map(neighbor => tally(profile, neighbor)) }
      findings.push(Finding { id, evidence: Evidence { sign: :spike(spike), strength: :weak } })
    }
  }

  findings
}

// The points in `first..end`, which aren't each other's neighbors.
data Run { first: Size, end: Size }

// Returns the numbers with a pattern that sit together at each end of the ordinary points, as a
// survey's 98 and 99 do. Further in, they may be honest temperatures.
fn codes_at_ends(profile: Profile, scale: Scale, ordinary: Ordinary) -> [Run; 2] {
  proved require scale.is_of(profile) and ordinary.is_part_of(scale)

  var low = ordinary.first, high = ordinary.end
  while low < high and may_be_code(profile, scale, low) { low += 1 }
  while low < high and may_be_code(profile, scale, high - 1) { high -= 1 }
  [Run { first: ordinary.first, end: low }, Run { first: high, end: ordinary.end }]
}

// Counts often climb toward one end of a scale, and the top of that slope isn't a spike.
fn next_on_slope(farther: Int, nearer: Int) -> F64 { F64(nearer) * F64(nearer) / F64(farther) }

// A spike is twice what's expected, and four standard deviations above it.
internal fn stands_out(count: Int, expected: F64) -> Bool {
  F64(count) >= max(2.0 * expected, expected + 4.0 * expected.sqrt())
}

fn tally(profile: Profile, id: Size) -> Tally {
  require id < profile.counts.size

  Tally { value: profile.value(id), count: profile.count(id) }
}

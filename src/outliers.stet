// Finds numbers and dates that sit far from the rest.

import ./evidence { Evidence, Finding, Range, min_repeats }
import ./exactness { is_exact_range }
import ./patterns { strong_if }
import ./places { Kind, Place, place_of }
import ./profile { Profile }
import ./scale { Point, Scale, is_on_scale }

// More points than this beyond one end are a second population, and not a few disguises.
const max_outliers = 5

// With fewer points than this, the rest may be a list of codes, whose gaps mean little.
const min_points_for_strong = 10

// The points in `first..end` are the ordinary ones, and those outside it are far from them.
internal data Ordinary { first: Size, end: Size }

// Starts from the middle, which outliers can't distort, and grows it to the first wide gap each
// way.
internal fn ordinary_points(scale: Scale) -> Ordinary {
  claim result.is_part_of(scale)

  points = scale.points
  margin = min(max_outliers, points.size / 4)
  if scale.kind is :text or margin == 0 { return Ordinary { first: 0, end: points.size } }

  var first = margin, end = points.size - margin
  wide = wide_gap(points[first..end])
  while first > 0 and points[first - 1].distance_to(points[first]) < wide { first -= 1 }
  while end < points.size and points[end - 1].distance_to(points[end]) < wide { end += 1 }

  // However near it is, the only negative number in a column of amounts is on the wrong side of 0.
  is_lone_negative = points[0].position.rounded() < 0.0 <= points[1].position.rounded()
  if scale.kind is :numbers and is_lone_negative { first = max(first, 1) }
  Ordinary { first, end }
}

// A wide gap is large beside both the spread of these points and nearly all of their own gaps.
// The median gap wouldn't do, since a small sample's tails are much sparser than its middle.
fn wide_gap(points: [Point]) -> F64 {
  require points.size >= 2

  var gaps = List.filled_by(points.size - 1, at => points[at].distance_to(points[at + 1]))
  gaps.sort_by(gap => gap)
  max(points[0].distance_to(points[points.size - 1]) / 5.0, 4.0 * gaps[gaps.size * 9 / 10])
}

internal fn outliers_in(profile: Profile, scale: Scale, ordinary: Ordinary) -> List<Finding> {
  proved require scale.is_of(profile) and ordinary.is_part_of(scale)

  claim every finding in result {
    finding.id < profile.counts.size
      and finding.evidence.sign is :far_from(range)
      and is_exact_range(range, profile.cells, scale.kind)
  }

  rest = scale.points[ordinary.first..ordinary.end]
  if rest.size == scale.points.size { return [] }

  (low, high) = (rest[0], rest[rest.size - 1])
  range = range_from(low, high, profile, scale.kind)
  spread = low.distance_to(high)
  var findings = List<Finding>()
  for point in scale.points[..ordinary.first] + scale.points[ordinary.end..] {
    distance = max(point.distance_to(low), high.distance_to(point))

    // Any sample may have a straggler just past a gap, though not one that crosses zero.
    crosses_zero =
      scale.kind is :numbers and point.position.rounded() <= 0.0 <= low.position.rounded()
    is_single = point.ids.size == 1 and profile.count(point.ids[0]) == 1
    if is_single and distance < spread / 2.0 and not crosses_zero { continue }

    // A real extreme, such as one billionaire, seldom comes up again to the digit.
    is_remote = rest.size >= min_points_for_strong and distance >= 2.0 * spread
    for id in point.ids {
      strength = strong_if(is_remote and profile.count(id) >= min_repeats)
      findings.push(Finding { id, evidence: Evidence { sign: :far_from(range), strength } })
    }
  }

  findings
}

// The values at a point may differ in their last digits, so the range ends at the outermost.
fn range_from(first: Point, last: Point, profile: Profile, kind: Kind) -> Range {
  proved require kind is not :text and first.is_of(profile, kind) and last.is_of(profile, kind)

  claim is_exact_range(result, profile.cells, kind)

  lowest = first.ids.min_by(id => place(profile, id, kind)) else panic("a point has values")
  highest = last.ids.max_by(id => place(profile, id, kind)) else panic("a point has values")
  (low, high) = (place(profile, lowest, kind), place(profile, highest, kind))
  Range {
    low: profile.value(lowest),
    high: profile.value(highest),
    records: profile.records_where(
      value => place_of(value, kind) is some(at) and low <= at <= high
    ),
  }
}

fn place(profile: Profile, id: Size, kind: Kind) -> Place {
  proved require kind is not :text and is_on_scale(id, profile, kind)

  place_of(profile.value(id), kind) else panic("a value on a scale has a place")
}

// Either all the points are ordinary, or some are and they're numbers or dates.
internal spec fn Ordinary.is_part_of(self, scale: Scale) -> Bool {
  (@first == 0 and @end == scale.points.size)
    or (@first < @end <= scale.points.size and scale.kind is not :text)
}

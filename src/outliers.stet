// Finds numbers and dates that sit far from the rest.

import ./evidence { Evidence, Finding, Range, min_repeats }
import ./exactness { is_exact_range }
import ./patterns { strong_if }
import ./places { Kind, Place, has_zone, place_of }
import ./profile { Profile }
import ./scale { Point, Scale, Span, is_on_scale }

// More points than this beyond one end are a second population, and not a few disguises.
const max_outliers = 5

// With fewer points than this, the rest may be a list of codes, whose gaps mean little.
const min_points_for_strong = 10

// Returns the ordinary points. Those outside the span are far from them.
internal fn ordinary_points(profile: Profile, scale: Scale) -> Span {
  proved require scale.is_of(profile)

  claim result.can_be_ordinary_in(scale)

  if scale.kind is :text { return Span { first: 0, end: scale.points.size } }
  middle = grown_from_middle(scale)
  if scale.points.size / 4 >= max_outliers { return middle }

  // On a short scale, there can be enough disguises to reach into the middle half.
  cluster = main_cluster(profile, scale)
  Span { first: max(middle.first, cluster.first), end: min(middle.end, cluster.end) }
}

// Starts from the middle, which a few outliers can't distort, and grows it to the first wide gap
// each way.
fn grown_from_middle(scale: Scale) -> Span {
  points = scale.points
  margin = min(max_outliers, points.size / 4)
  if margin == 0 { return Span { first: 0, end: points.size } }

  var first = margin, end = points.size - margin
  wide = wide_gap(points[first..end])
  while first > 0 and points[first - 1].distance_to(points[first]) < wide { first -= 1 }
  while end < points.size and points[end - 1].distance_to(points[end]) < wide { end += 1 }

  // However near it is, the only negative number in a column of amounts is on the wrong side of 0.
  is_lone_negative = points[0].position.rounded() < 0.0 <= points[1].position.rounded()
  if scale.kind is :numbers and is_lone_negative { first = max(first, 1) }
  Span { first, end }
}

// Returns the narrowest run of points that stands apart from those on each side, or else all of
// them.
fn main_cluster(profile: Profile, scale: Scale) -> Span {
  proved require scale.is_of(profile)

  size = scale.points.size
  for width in 2..size {
    for first in max(size - width - max_outliers, 0)..=min(size - width, max_outliers) {
      cluster = Span { first, end: first + width }
      if stands_apart(cluster, profile, scale) { return cluster }
    }
  }

  Span { first: 0, end: size }
}

// A few numbers often fall into clusters by chance. So this one has to have a repeated value, as a
// scale does, and the gaps around it have to be as wide as all of it.
fn stands_apart(cluster: Span, profile: Profile, scale: Scale) -> Bool {
  require cluster.first + 2 <= cluster.end <= scale.points.size
  proved require scale.is_of(profile)

  (below, above) = (scale.points[..cluster.first], scale.points[cluster.end..])
  points = scale.points[cluster.first..cluster.end]
  (low, high) = (points[0], points[points.size - 1])
  var gap = F64.infinity()
  if below.last() is some(next) { gap = next.distance_to(low) }
  if above.first() is some(next) { gap = min(gap, high.distance_to(next)) }

  // The first test rules out most clusters, and is much cheaper.
  if gap < low.distance_to(high) or gap < wide_gap(points) { return false }

  // The side with more points is the ordinary one. In a tie, it's the one with the commonest value.
  weight = (points.size, highest_count(points, profile))
  weight.1 >= min_repeats
    and weight > (below.size, highest_count(below, profile))
    and weight > (above.size, highest_count(above, profile))
}

fn highest_count(points: [Point], profile: Profile) -> Size {
  proved require every point in points { point.ids[0] < profile.counts.size }

  points.map(point => profile.count(point.ids[0])).max() else 0
}

// A wide gap is large beside both the spread of these points and nearly all of their own gaps.
// The median gap wouldn't do, since a small sample's tails are much sparser than its middle.
fn wide_gap(points: [Point]) -> F64 {
  require points.size >= 2

  var gaps = List.filled_by(points.size - 1, at => points[at].distance_to(points[at + 1]))
  gaps.sort_by(gap => gap)
  max(points[0].distance_to(points[points.size - 1]) / 5.0, 4.0 * gaps[gaps.size * 9 / 10])
}

internal fn outliers_in(profile: Profile, scale: Scale, ordinary: Span) -> List<Finding> {
  proved require scale.is_of(profile) and ordinary.can_be_ordinary_in(scale)

  claim every finding in result {
    finding.id < profile.counts.size
      and finding.evidence.sign is :far_from(range)
      and is_exact_range(range, profile.cells, scale.kind)
  }

  rest = scale.points[ordinary.first..ordinary.end]
  if rest.size == scale.points.size { return [] }

  (low, high) = (rest[0], rest[rest.size - 1])
  range = range_from(low, high, profile, scale.kind)
  spread = low.distance_to(high)
  var findings = List<Finding>()
  for point in scale.points[..ordinary.first] + scale.points[ordinary.end..] {
    distance = max(point.distance_to(low), high.distance_to(point))

    // Any sample may have a straggler just past a gap, though not one that crosses zero.
    crosses_zero =
      scale.kind is :numbers and point.position.rounded() <= 0.0 <= low.position.rounded()
    is_single = point.ids.size == 1 and profile.count(point.ids[0]) == 1
    if is_single and distance < spread / 2.0 and not crosses_zero { continue }

    // A real extreme, such as one billionaire, seldom comes up again to the digit.
    is_remote = rest.size >= min_points_for_strong and distance >= 2.0 * spread
    for id in point.ids {
      strength = strong_if(is_remote and profile.count(id) >= min_repeats)
      findings.push(Finding { id, evidence: Evidence { sign: :far_from(range), strength } })
    }
  }

  findings
}

// The values at a point may differ in their last digits, so the range ends at the outermost.
fn range_from(first: Point, last: Point, profile: Profile, kind: Kind) -> Range {
  proved require kind is not :text and first.is_of(profile, kind) and last.is_of(profile, kind)

  claim is_exact_range(result, profile.cells, kind)

  lowest = first.ids.min_by(id => place(profile, id, kind)) else panic("a point has values")
  highest = last.ids.max_by(id => place(profile, id, kind)) else panic("a point has values")
  (low, high) = (place(profile, lowest, kind), place(profile, highest, kind))
  Range {
    low: profile.value(lowest),
    high: profile.value(highest),
    records: profile.records_where(
      value => place_of(value, kind) is some(at) and low <= at <= high
    ),
    ignores_zones: profile.any_value(value => has_zone(value, kind)),
  }
}

fn place(profile: Profile, id: Size, kind: Kind) -> Place {
  proved require kind is not :text and is_on_scale(id, profile, kind)

  place_of(profile.value(id), kind) else panic("a value on a scale has a place")
}

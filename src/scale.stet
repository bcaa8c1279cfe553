// Puts a column's values in order, so that each has neighbors and a distance from the others.

import ./dates { DateOrder, read_in_order }
import ./places { Kind, Position, position_of }
import ./profile { Profile }

// A position on the scale. It has several values if they're notations of one number or date, as 0
// and 0.0 are, or are too close for a position to tell apart. The most common of them comes first.
internal data Point { position: Position, ids: List<Size> } where not ids.is_empty()

internal fn Point.distance_to(self, other: Point) -> F64 { @position.distance_to(other.position) }

// The points are in rising order. Text is in alphabetical order, where distance means nothing. The
// misfits are the values that aren't of the column's kind.
internal data Scale { kind: Kind, points: List<Point>, misfits: List<Size> }

// A scale's points in `first..end`.
internal data Span { first: Size, end: Size }

internal fn Span.has(self, at: Size) -> Bool { @first <= at < @end }

// How many points on each side of a value are its neighbors.
internal const reach = 5

internal fn scale_of(profile: Profile) -> Scale {
  claim result.is_of(profile)

  kind = kind_of(profile)
  if kind is :text {
    var ids: List<Size> = List.filled_by(profile.counts.size, id => id)
    ids.sort_by(id => profile.value(id))
    points = List.filled_by(ids.size, rank => Point {
      position: Position { whole: rank },
      ids: [ids[rank]],
    })

    return Scale { kind, points, misfits: [] }
  }

  var placed = List<(Position, Size)>(), misfits = List<Size>()
  for id in 0..profile.counts.size {
    match position_of(profile.value(id), kind) {
      some(position) => placed.push((position, id))
      none => misfits.push(id)
    }
  }

  placed.sort_by(
    ((position, id)) => (position.whole, position.rest, -profile.count(id), profile.value(id))
  )
  var points = List<Point>()
  for (position, id) in placed {
    if edit points.last() is some(last) and last.position == position {
      last.ids.push(id)
    } else {
      points.push(Point { position, ids: [id] })
    }
  }

  Scale { kind, points, misfits }
}

// Dates come first, since 19800403 is also a number.
fn kind_of(profile: Profile) -> Kind {
  if fit_of(profile, :dates(:day_first)).covers(profile) { return :dates(usual_order(profile)) }
  if fit_of(profile, :numbers).covers(profile) { :numbers } else { :text }
}

fn usual_order(profile: Profile) -> DateOrder {
  day_first = profile.counts.count((value, _) => read_in_order(value, :day_first) is not none)
  if day_first == profile.counts.size { return :day_first }
  month_first = profile.counts.count((value, _) => read_in_order(value, :month_first) is not none)
  if day_first >= month_first { :day_first } else { :month_first }
}

// How many of a column's values and records can be read as some kind.
data Fit { values: Size, records: Size }

fn fit_of(profile: Profile, kind: Kind) -> Fit {
  fits = profile.counts.map((value, _) => position_of(value, kind) is not none)
  Fit {
    values: fits.count(fit => fit),
    records: profile.row_ids.count(cell => cell is some(id) and fits[id]),
  }
}

// Disguises can make up many of a column's records, or many of its few values, but seldom both. So
// four fifths of either will do, as long as those records aren't just a flood of "0" among words.
fn Fit.covers(self, profile: Profile) -> Bool {
  is_varied = @values >= 3 and 2 * @values >= profile.counts.size
  5 * @values >= 4 * profile.counts.size or (is_varied and 5 * @records >= 4 * profile.filled)
}

// Whether the ids are this profile's, and just those on the scale can be read as its kind.
internal spec fn Scale.is_of(self, profile: Profile) -> Bool {
  (every point in @points { point.is_of(profile, @kind) }) and every id in @misfits {
    id < profile.counts.size and not is_on_scale(id, profile, @kind)
  }
}

internal spec fn Point.is_of(self, profile: Profile, kind: Kind) -> Bool {
  every id in @ids { is_on_scale(id, profile, kind) }
}

internal spec fn is_on_scale(id: Size, profile: Profile, kind: Kind) -> Bool {
  id < profile.counts.size
    and (kind is :text or position_of(profile.counts.keys()[id], kind) is not none)
}

// Either all the points are ordinary, or some are and they're numbers or dates.
internal spec fn Span.can_be_ordinary_in(self, scale: Scale) -> Bool {
  (@first == 0 and @end == scale.points.size)
    or (@first < @end <= scale.points.size and scale.kind is not :text)
}

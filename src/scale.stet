// Puts a column's values in order, so that each has neighbors and a distance from the others.

import ./dates { DateOrder, read_date }
import ./profile { Profile }

internal type Kind = numbers | dates(DateOrder) | text

// A place on the scale. It has several values if they're spelled differently, as 0 and 0.0 are, and
// the most common of them comes first.
internal data Point { position: F64, ids: List<Size> }

// The points are in rising order. Text is in alphabetical order, where distance means nothing. The
// misfits are the values that aren't of the column's kind.
internal data Scale { kind: Kind, points: List<Point>, misfits: List<Size> }

// How many points on each side of a value are its neighbors.
internal const reach = 5

internal fn scale_of(profile: Profile) -> Scale {
  kind = kind_of(profile)
  if kind is :text {
    var ids: List<Size> = List.filled_by(profile.counts.size, id => id)
    ids.sort_by(id => profile.value(id))
    points = List.filled_by(ids.size, rank => Point { position: F64(rank), ids: [ids[rank]] })
    return Scale { kind, points, misfits: [] }
  }

  var placed = List<(F64, Size)>(), misfits = List<Size>()
  for id in 0..profile.counts.size {
    match position_of(profile.value(id), kind) {
      some(position) => placed.push((position, id))
      none => misfits.push(id)
    }
  }

  placed.sort_by(((position, id)) => (position, -profile.count(id), profile.value(id)))
  var points = List<Point>()
  for (position, id) in placed {
    if edit points.last() is some(last) and last.position == position {
      last.ids.push(id)
    } else {
      points.push(Point { position, ids: [id] })
    }
  }

  Scale { kind, points, misfits }
}

// Disguises can make up many of a column's records, or many of its few values, but seldom both. So
// a kind fits if it has four fifths of either. Dates come first, since 19800403 is also a number.
fn kind_of(profile: Profile) -> Kind {
  day_first = fit_of(profile, :dates(:day_first))
  month_first = fit_of(profile, :dates(:month_first))
  if max(day_first, month_first) >= 0.8 {
    return :dates(if day_first >= month_first { :day_first } else { :month_first })
  }

  if fit_of(profile, :numbers) >= 0.8 { :numbers } else { :text }
}

fn fit_of(profile: Profile, kind: Kind) -> F64 {
  var values = 0, records = 0
  for value, count in profile.counts {
    if position_of(value, kind) is none { continue }
    values += 1
    records += count
  }

  if values == 0 { return 0.0 }
  max(F64(values) / F64(profile.counts.size), F64(records) / F64(profile.filled))
}

// A date's position is in days.
fn position_of(value: Str, kind: Kind) -> F64? {
  match kind {
    :numbers => value.trim().to_float()
    :dates(order) => {
      moment = try read_date(value, order)
      F64(moment.date.day_number()) + F64(moment.seconds) / 86_400.0
    }
    :text => none
  }
}

// The number of records at a point, however they spell its value.
internal fn Point.count(self, profile: Profile) -> Int { @ids.sum(id => profile.count(id)) }

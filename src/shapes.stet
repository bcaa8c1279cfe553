// Judges the shape of each value in the light of its column, since 1234567 is suspicious among
// phone numbers and inevitable among invoice numbers.

import ./dates { read_date }
import ./evidence { Evidence, Finding, Misfit, min_repeats }
import ./exactness { is_exact_misfit }
import ./patterns { Shape, shape_of, shape_of_date, strong_if }
import ./places { position_of }
import ./profile { Profile }
import ./scale { Scale, reach }

// A pattern of digits is no accident where fewer than one in this many numbers is in use.
const min_sparseness = 1000.0

internal fn patterns_in(profile: Profile, scale: Scale) -> List<Finding> {
  proved require scale.is_of(profile)

  claim every finding in result {
    finding.id < profile.counts.size and finding.evidence.sign is :pattern(_)
  }

  var findings = List<Finding>()
  for at, point in scale.points {
    for id in point.ids {
      if shape_at(scale, at, profile.value(id)) is some(shape) { findings.push(finding(id, shape)) }
    }
  }

  for id in scale.misfits {
    if shape_of(profile.value(id)) is some(shape) { findings.push(finding(id, shape)) }
  }

  findings
}

// Whether the point is a number that has a pattern, in its most common notation.
internal fn may_be_code(profile: Profile, scale: Scale, at: Size) -> Bool {
  require at < scale.points.size
  proved require scale.is_of(profile)

  scale.kind is :numbers and shape_at(scale, at, profile.value(scale.points[at].ids[0])) is not none
}

fn finding(id: Size, shape: Shape) -> Finding {
  Finding { id, evidence: Evidence { sign: :pattern(shape.pattern), strength: shape.strength } }
}

fn shape_at(scale: Scale, at: Size, value: Str) -> Shape? {
  require at < scale.points.size
  proved require if scale.kind is :dates(order) { read_date(value, order) is not none }

  match scale.kind {
    :text => shape_of(value)
    :dates(order) => {
      moment = read_date(value, order) else panic("a value on a scale of dates is a date")

      // Programs default to the start or the end of a day, and real events happen during it.
      if moment.seconds is 0 | 86_399 { shape_of_date(moment.date) } else { none }
    }
    :numbers => {
      shape = try shape_of(value)

      // Where 1 comes next, zero is a count like any other, and often by far the most common.
      position = scale.points[at].position.rounded()
      if position == 0.0 and scale.points.get(at + 1)?.position.rounded() == 1.0 { return none }

      // Division makes fractions such as 3.3333333.
      is_telling = position == position.floor() and is_sparse(scale, at)
      if is_telling { shape } else { Shape { ..shape, strength: :weak } }
    }
  }
}

// Each side is measured by itself, since the last of a block of serial numbers has a gap after it.
fn is_sparse(scale: Scale, at: Size) -> Bool {
  require at < scale.points.size

  [max(at - reach, 0), min(at + reach, scale.points.size - 1)].all(other => {
    span = scale.points[at].distance_to(scale.points[other]).abs()
    span >= min_sparseness * F64((other - at).abs())
  })
}

// Finds what isn't a number among numbers, or a date among dates.
internal fn misfits_in(profile: Profile, scale: Scale) -> List<Finding> {
  proved require scale.is_of(profile)

  claim every finding in result {
    finding.id < profile.counts.size
      and finding.evidence.sign is :misfit(misfit)
      and is_exact_misfit(misfit, profile.counts.keys()[finding.id], profile.cells)
  }

  if scale.kind is :text or scale.misfits.is_empty() { return [] }
  misfit = Misfit {
    expected: if scale.kind is :numbers { :number } else { :date },
    records: profile.records_where(value => position_of(value, scale.kind) is not none),
  }

  scale.misfits.map(id => {
    // "3+" and "12A" say something about a number.
    may_be_real = scale.kind is :numbers and profile.value(id).bytes.any(byte => byte.is_digit())
    strength = strong_if(profile.count(id) >= min_repeats and not may_be_real)
    Finding { id, evidence: Evidence { sign: :misfit(misfit), strength } }
  })
}

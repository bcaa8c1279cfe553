// Finds January 1 standing in for an unknown day. The years are usually real, so each year's
// January 1 may be too rare to spike, and the excess only shows when the years are added up.

import ./dates { DateOrder, read_date }
import ./evidence { DayTally, Evidence, Finding, NewYearSpike }
import ./exactness { is_exact_new_year, records_on }
import ./profile { Profile }
import ./scale { Scale, reach }
import ./spikes { stands_out }

// `explained` has the ids of the values that stand out by themselves. They get no finding here, and
// don't add to the excess, or a flood of 1970-01-01 would cast doubt on every other year.
internal fn new_year_spikes_in(
  profile: Profile,
  scale: Scale,
  explained: Set<Size>,
) -> List<Finding> {
  claim every finding in result {
    finding.id < profile.counts.size
      and finding.evidence.sign is :new_year_spike(spike)
      and scale.kind is :dates(order)
      and is_exact_new_year(spike, profile.cells, order)
  }

  :dates(order) = scale.kind else return []
  days = profile.counts.map((value, _) => day_of(value, order))
  by_day = records_by_day(profile, days, proof_only(order))
  records = by_day.get((1, 1)) else return []

  // The days are those in use, so monthly data compares January 1 with the other months' firsts.
  next_days = by_day.keys()
    .filter(day => day != (1, 1))
    .sorted()
    .first_items(2 * reach)
    .map(((month, day)) => { DayTally { month, day, count: by_day[(month, day)] } })

  is_candidate = List.filled_by(days.size, id => days[id] == (1, 1) and not explained.has(id))
  excess = profile.row_ids.count(cell => cell is some(id) and is_candidate[id])
  busiest = next_days.map(day => day.count).max() else return []
  if not stands_out(excess, F64(busiest)) { return [] }

  left_out = profile.records_where(
    value => read_date(value, order) is some(moment) and not moment.is_midnight()
  )
  evidence = Evidence {
    sign: :new_year_spike(NewYearSpike { records, next_days, left_out }),
    strength: :weak,
  }

  var findings = List<Finding>()
  for id in 0..days.size {
    if is_candidate[id] { findings.push(Finding { id, evidence }) }
  }

  findings
}

// Returns the month and the day of a date that's at midnight.
fn day_of(value: Str, order: DateOrder) -> (Int, Int)? {
  moment = try read_date(value, order)
  if moment.is_midnight() { (Int(moment.date.month), Int(moment.date.day)) } else { none }
}

// `days` has the day of each id.
fn records_by_day(
  profile: Profile,
  days: [(Int, Int)?],
  order: ProofOnly<DateOrder>,
) -> Map<(Int, Int), Int> {
  require days.size == profile.counts.size
  proved require every id, day in days { day == day_of(profile.value(id), order) }

  claim every day, count in result {
    count > 0 and count == records_on(day.0, day.1, profile.cells, order)
  }

  var by_day = Map<(Int, Int), Int>()
  for row, cell in profile.row_ids {
    invariant every _, count in by_day { count > 0 }
    invariant every day: (Int, Int) {
      (by_day.get(day) else 0) == records_on(day.0, day.1, profile.cells[..row], order)
    }

    if cell is some(id) and days[id] is some(day) { by_day.increment(day) }
  }

  by_day
}

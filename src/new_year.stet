// Finds January 1 standing in for an unknown day. The years are usually real, so each year's
// January 1 may be too rare to spike, and the excess only shows when the years are added up.

import ./dates { read_date }
import ./evidence { DayTally, Evidence, Finding, NewYearSpike }
import ./profile { Profile }
import ./scale { Scale, reach }
import ./spikes { stands_out }

// `explained` has the ids of the values that stand out by themselves. They get no finding here, and
// don't add to the excess, or a flood of 1970-01-01 would cast doubt on every other year.
internal fn new_year_spikes_in(
  profile: Profile,
  scale: Scale,
  explained: Set<Size>,
) -> List<Finding> {
  claim every finding in result { finding.evidence.sign is :new_year_spike(_) }

  :dates(order) = scale.kind else return []
  var by_day = Map<(Int, Int), Int>(), candidates = List<Size>(), left_out = 0
  for id in 0..profile.counts.size {
    moment = read_date(profile.value(id), order) else continue
    if not moment.is_midnight() {
      left_out += profile.count(id)
      continue
    }

    day = (Int(moment.date.month), Int(moment.date.day))
    by_day.get_or_insert(day, 0) += profile.count(id)
    if day == (1, 1) and not explained.has(id) { candidates.push(id) }
  }

  // The days are those in use, so monthly data compares January 1 with the other months' firsts.
  records = by_day.swap_remove((1, 1)) else return []
  next_days = by_day.keys()
    .sorted()
    .first_items(2 * reach)
    .map(((month, day)) => { DayTally { month, day, count: by_day[(month, day)] } })

  busiest = next_days.map(day => day.count).max() else return []
  if not stands_out(candidates.sum(id => profile.count(id)), F64(busiest)) { return [] }

  evidence = Evidence {
    sign: :new_year_spike(NewYearSpike { records, next_days, left_out }),
    strength: :weak,
  }

  candidates.map(id => Finding { id, evidence })
}

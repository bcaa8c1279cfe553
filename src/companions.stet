// Finds values that are independent of another column, where the column's other values aren't. A
// real postcode goes with one town, and a made-up one turns up in all of them.

part companions_rules

import ./evidence { Companions, Evidence, Finding, Norm, min_repeats }
import ./exactness { are_exact_companions, beside, filled_cells, keeps_to_one, rows_with }
import ./places { Kind }
import ./profile { Profile, values_in }

// A value needs this many different companions to be varied.
const min_distinct = 5

// It takes this many other values to show that each has its own companion, or that each is unique.
const min_repeated_peers = 5
const min_unique_peers = 20

// What some records hold in another column, leaving out blanks. `borrowed` counts the records whose
// companion is mostly found outside them, and `overall` is the commonest one's count in its column.
data Company {
  records: Size = 0,
  distinct: Size = 0,
  commonest: Size = 0,
  overall: Size = 0,
  borrowed: Size = 0,
}

fn Company.is_consistent(self) -> Bool { @records >= 2 and 3 * @commonest > 2 * @records }

// Whether a value that `count` records hold keeps coming back with one companion. Where the other
// column is mostly blank, a few of those records may agree by chance.
fn Company.is_regular(self, count: Size) -> Bool {
  @is_consistent() and (@commonest >= min_repeats or 2 * @commonest > count)
}

// Whether the commonest companion is mostly found in these records, and isn't usual outside them.
fn Company.has_own(self, other: Profile) -> Bool {
  elsewhere = @overall - @commonest
  elsewhere < @commonest and 2 * elsewhere <= other.filled - @records
}

// A big city has many postcodes too, but they're its own, and not borrowed from other towns.
fn Company.is_varied(self) -> Bool {
  @distinct >= min_distinct and 2 * @commonest <= @records and 2 * @borrowed > @records
}

// The rows that hold the value with this id.
data Group { id: Size, rows: List<Size> }

// Returns at most one finding for each value in `profiles[own]`, from the column where its
// companions vary most.
internal fn varied_companions_in(profiles: [Profile], own: Size, kind: Kind) -> List<Finding> {
  require own < profiles.size
  proved require every other in profiles { other.cells.size == profiles[own].cells.size }

  claim every finding in result {
    finding.evidence.sign is :varied_companions(found)
      and is_true_of(found, finding.id, profiles[own], profiles)
  }

  profile = profiles[own]
  if not profile.counts.any((_, count) => count >= min_repeats) { return [] }

  groups = repeated_values(profile)
  uniqueness = uniqueness_of(profile, groups.size)
  var accused = Map<Size, Companions>(), excused = Set<Size>()
  for at, other in profiles {
    invariant every id, found in accused { is_true_of(found, id, profile, profiles) }

    // A dominated column can't accuse a value, but it can excuse one. It may be dominated by the
    // best customer's name.
    is_telling = not is_dominated(other)
    if at == own or (not is_telling and uniqueness is none) { continue }

    // This is the costly step, so accusing and excusing share it.
    companies = companies_in(other, groups)
    if is_telling {
      keep_best(edit accused, accusations(profile, kind, uniqueness, other, groups, companies))
    }

    if uniqueness is not none {
      excuse_regulars(edit excused, other, is_telling, groups, companies)
    }
  }

  // Being a regular's explains why a value repeats, but not why it breaks a dependence.
  accused.retain((id, found) => found.norm is :one_companion(_, _) or not excused.has(id))
  accused.map((id, found) => {
    Finding { id, evidence: Evidence { sign: :varied_companions(found), strength: :strong } }
  })
}

// Returns, by id, the values whose companions in `other` are varied where they shouldn't be. Either
// their peers keep to one companion, or they're identifiers whose peers are unique.
fn accusations(
  profile: Profile,
  kind: Kind,
  uniqueness: Norm?,
  other: Profile,
  groups: [Group],
  companies: [Company],
) -> Map<Size, Companions> {
  proved require are_groups_of(groups, profile) and companies.size == groups.size
  proved require every at, group in groups {
    describes(companies[at], filled_cells(other.cells, group.rows))
  }

  proved require uniqueness == uniqueness_of(profile, groups.size)

  claim every id, found in result { is_true_beside(found, id, profile, other) }

  dependence = dependence_of(companies)
  var accused = Map<Size, Companions>()
  for index, company in companies {
    invariant every id, found in accused { is_true_beside(found, id, profile, other) }

    if not company.is_varied() { continue }
    id = groups[index].id
    norm = dependence
      else (if is_identifier(profile.value(id), kind) { uniqueness } else { none })
      else continue
    found = Companions {
      column: other.name,
      records: company.records,
      distinct: company.distinct,
      norm,
    }

    proof counts_peers(profile, other.cells, groups, companies, index)
    proof counts_unique_peers(profile, groups, index)
    prove are_exact_companions(found, value_of(groups[index], profile), profile.cells, other.cells)
    accused[id] = found
  }

  accused
}

// Keeps each value's best accusation, or in a tie, the earlier one.
fn keep_best(edit accused: Map<Size, Companions>, more: Map<Size, Companions>) {
  claim every id, found in accused { (old accused).get(id) == found or more.get(id) == found }

  for id, found in more {
    if accused.get(id) is some(rival) and not is_better(found, rival) { continue }
    accused[id] = found
  }
}

// A broken dependence says more than broken uniqueness, and can't be explained away.
fn is_better(found: Companions, rival: Companions) -> Bool {
  (found.norm is :one_companion(_, _), found.distinct)
    > (rival.norm is :one_companion(_, _), rival.distinct)
}

// A phone number that comes back with the same name or town each time is a regular customer's.
fn excuse_regulars(
  edit excused: Set<Size>,
  other: Profile,
  is_telling: Bool,
  groups: [Group],
  companies: [Company],
) {
  require companies.size == groups.size

  for at, group in groups {
    company = companies[at]
    if company.is_regular(group.rows.size) and (is_telling or company.has_own(other)) {
      excused.add(group.id)
    }
  }
}

fn repeated_values(profile: Profile) -> List<Group> {
  claim are_groups_of(result, profile)

  var groups = List<Group>()
  for id, own_rows in take rows_by_id(profile) {
    invariant every group in groups { group.id < id and is_group_of(group, profile) }

    if profile.count(id) >= 2 { groups.push(Group { id, rows: own_rows }) }
  }

  groups
}

// A value that's used once gets no rows, which saves making a list for it.
fn rows_by_id(profile: Profile) -> List<List<Size>> {
  claim result.size == profile.counts.size
  claim every id, rows in result {
    if profile.counts.values()[id] >= 2 {
      rows == rows_with(profile.counts.keys()[id], profile.cells)
    }
  }

  var rows = List.filled(profile.counts.size, List<Size>())
  for row, cell in profile.row_ids {
    invariant rows.size == profile.counts.size

    if cell is some(id) and profile.count(id) >= 2 { rows[id].push(row) }
  }

  rows
}

// Where most records hold the same value, any two of them agree by chance.
fn is_dominated(profile: Profile) -> Bool {
  profile.counts.any((_, count) => 2 * count > profile.filled)
}

fn companies_in(other: Profile, groups: [Group]) -> List<Company> {
  proved require every group in groups {
    every row in group.rows { row < other.cells.size }
  }

  claim result.size == groups.size
  claim every at, group in groups { describes(result[at], filled_cells(other.cells, group.rows)) }

  // These are reused, so that a group costs only as much as its own rows.
  var counts = List<Size>.filled(other.counts.size, 0), seen = List<Size>()
  var companies = List<Company>()
  for done, group in groups {
    invariant companies.size == done
    invariant every at in 0..done {
      describes(companies[at], filled_cells(other.cells, groups[at].rows))
    }

    var company = tally(other, group.rows, edit counts, edit seen)
    company.borrowed = take_borrowed(other, edit counts, edit seen)
    companies.push(company)
  }

  companies
}

// Counts each of the other column's ids in these rows, and lists those that it has seen.
fn tally(other: Profile, rows: [Size], edit counts: List<Size>, edit seen: List<Size>) -> Company {
  proved require every row in rows { row < other.cells.size }
  proved require counts.size == other.counts.size
    and seen.is_empty()
    and every count in counts { count == 0 }

  claim describes(result, filled_cells(other.cells, rows))
  claim counts.size == other.counts.size
    and counts.sum() <= rows.size
    and lists_counted(seen, counts)

  var company = Company {}
  for done, row in rows {
    invariant counts.size == other.counts.size and lists_counted(seen, counts)
    invariant counts.sum() == company.records and company.distinct == seen.size
    invariant every id, count in counts {
      count == filled_cells(other.cells, rows[..done]).count_of(other.counts.keys()[id])
    }

    invariant describes(company, filled_cells(other.cells, rows[..done]))

    id = other.row_ids[row] else continue

    // These steps say what one more row does, which spares the prover a long search.
    spec (before, one) = (filled_cells(other.cells, rows[..done]), other.counts.keys()[id])
    prove filled_cells(other.cells, rows[..done + 1]) == before + [one]
    prove (counts[id] == 0) == not values_in(before).has(one)
    prove values_in(before + [one]).size == values_in(before).size + Int(counts[id] == 0)

    if counts[id] == 0 { seen.push(id) }
    counts[id] += 1
    company.records += 1
    company.distinct = seen.size
    if counts[id] > company.commonest { company.overall = other.count(id) }
    company.commonest = max(company.commonest, counts[id])
  }

  company
}

// Returns how many of the counted records have a companion that's mostly found elsewhere, and sets
// the counts back to zero.
fn take_borrowed(other: Profile, edit counts: List<Size>, edit seen: List<Size>) -> Size {
  proved require counts.size == other.counts.size
    and counts.sum() <= Size.max_items()
    and lists_counted(seen, counts)

  claim counts.size == other.counts.size
    and seen.is_empty()
    and every count in counts { count == 0 }

  var borrowed: Size = 0
  for done, id in seen {
    invariant counts.size == other.counts.size and borrowed + counts.sum() <= Size.max_items()
    invariant lists_counted(seen[done..], counts)

    count = replace(edit counts[id], 0)
    if 2 * count < other.count(id) { borrowed += count }
  }

  seen.clear()
  borrowed
}

// Whether four fifths of a varied value's repeated peers keep to one companion.
fn dependence_of(companies: [Company]) -> Norm? {
  claim if result is some(norm) {
    norm is :one_companion(values, peers)
      and peers == companies.count(company => company.records >= 2) - 1
      and values == companies.count(company => company.is_consistent())
  }

  peers = companies.count(company => company.records >= 2) - 1
  consistent = companies.count(company => company.is_consistent())
  if peers >= min_repeated_peers and 5 * consistent >= 4 * peers {
    :one_companion(consistent, peers)
  } else {
    none
  }
}

// Whether 98% of a repeated value's peers are used once. Even full names repeat more than that, in
// a list that's long enough for one of them to come up five times.
fn uniqueness_of(profile: Profile, repeated: Size) -> Norm? {
  peers = profile.counts.size - 1
  once = profile.counts.size - repeated
  if peers >= min_unique_peers and 50 * once >= 49 * peers { :used_once(once, peers) } else { none }
}

// Strangers can share an amount or a date, but shouldn't share an address or a phone number.
fn is_identifier(value: Str, kind: Kind) -> Bool {
  match kind {
    :text => true
    :numbers => value.size >= 7 and value.trim_prefix("+").bytes.all(byte => byte.is_digit())
    :dates(_) => false
  }
}

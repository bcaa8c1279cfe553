// Finds values that are independent of another column, where the column's other values aren't. A
// real postcode goes with one town, and a made-up one turns up in all of them.

import ./evidence { Companions, Evidence, Finding, Norm, min_repeats }
import ./places { Kind }
import ./profile { Profile }

// A value needs this many different companions to be varied.
const min_distinct = 5

// It takes this many other values to show that each has its own companion, or that each is unique.
const min_repeated_peers = 5
const min_unique_peers = 20

// What some records hold in another column, leaving out blanks. `borrowed` counts the records whose
// companion is mostly found outside them.
data Company { records: Int = 0, distinct: Int = 0, commonest: Int = 0, borrowed: Int = 0 }

fn Company.is_consistent(self) -> Bool { @records >= 2 and 3 * @commonest > 2 * @records }

// A big city has many postcodes too, but they're its own, and not borrowed from other towns.
fn Company.is_varied(self) -> Bool {
  @distinct >= min_distinct and 2 * @commonest <= @records and 2 * @borrowed > @records
}

// The rows that hold the value with this id.
data Group { id: Size, rows: List<Size> }

// Returns at most one finding for each value in `profiles[own]`, from the column where its
// companions vary most.
internal fn varied_companions_in(profiles: [Profile], own: Size, kind: Kind) -> List<Finding> {
  claim every finding in result { finding.evidence.sign is :varied_companions(_) }

  profile = profiles[own]
  if not profile.counts.any((_, count) => count >= min_repeats) { return [] }

  groups = repeated_values(profile)
  uniqueness = uniqueness_of(profile, groups.size)
  var best = Map<Size, Companions>(), has_own_companion = Set<Size>()
  for at, other in profiles {
    if at == own or is_dominated(other) { continue }
    companies = companies_in(other, groups)
    dependence = dependence_of(companies)
    for index, company in companies {
      id = groups[index].id
      if uniqueness is not none and company.is_consistent() { has_own_companion.add(id) }
      if not company.is_varied() { continue }

      norm = dependence
        else (if is_identifier(profile.value(id), kind) { uniqueness } else { none })
        else continue
      found = Companions {
        column: other.name,
        records: company.records,
        distinct: company.distinct,
        norm,
      }

      if best.get(id) is some(rival) and not is_better(found, rival) { continue }
      best[id] = found
    }
  }

  // A phone number that comes back with the same name or town each time is a regular customer's.
  best.retain((id, found) => found.norm is :one_companion(_, _) or not has_own_companion.has(id))
  best.map((id, found) => {
    Finding { id, evidence: Evidence { sign: :varied_companions(found), strength: :strong } }
  })
}

// A broken dependence says more than broken uniqueness, and can't be explained away.
fn is_better(found: Companions, rival: Companions) -> Bool {
  (found.norm is :one_companion(_, _), found.distinct)
    > (rival.norm is :one_companion(_, _), rival.distinct)
}

fn repeated_values(profile: Profile) -> List<Group> {
  var rows = List.filled(profile.counts.size, List<Size>())
  for row, cell in profile.row_ids {
    if cell is some(id) and profile.count(id) >= 2 { rows[id].push(row) }
  }

  var groups = List<Group>()
  for id, own_rows in take rows {
    if not own_rows.is_empty() { groups.push(Group { id, rows: own_rows }) }
  }

  groups
}

// Where most records hold the same value, any two of them agree by chance.
fn is_dominated(profile: Profile) -> Bool {
  profile.counts.any((_, count) => 2 * count > profile.filled)
}

fn companies_in(other: Profile, groups: [Group]) -> List<Company> {
  // These are reused, so that a group costs only as much as its own rows.
  var counts = List.filled(other.counts.size, 0), seen = List<Size>()
  var companies = List<Company>()
  for group in groups {
    for row in group.rows {
      id = other.row_ids[row] else continue
      if counts[id] == 0 { seen.push(id) }
      counts[id] += 1
    }

    var company = Company { distinct: seen.size }
    for id in seen {
      count = replace(edit counts[id], 0)
      company.records += count
      company.commonest = max(company.commonest, count)
      if 2 * count < other.count(id) { company.borrowed += count }
    }

    seen.clear()
    companies.push(company)
  }

  companies
}

// Whether four fifths of a varied value's repeated peers keep to one companion.
fn dependence_of(companies: [Company]) -> Norm? {
  peers = companies.count(company => company.records >= 2) - 1
  consistent = companies.count(company => company.is_consistent())
  if peers >= min_repeated_peers and 5 * consistent >= 4 * peers {
    :one_companion(consistent, peers)
  } else {
    none
  }
}

// Whether 98% of a repeated value's peers are used once. Even full names repeat more than that, in
// a list that's long enough for one of them to come up five times.
fn uniqueness_of(profile: Profile, repeated: Size) -> Norm? {
  peers = profile.counts.size - 1
  once = profile.counts.size - repeated
  if peers >= min_unique_peers and 50 * once >= 49 * peers { :used_once(once, peers) } else { none }
}

// Strangers can share an amount or a date, but shouldn't share an address or a phone number.
fn is_identifier(value: Str, kind: Kind) -> Bool {
  match kind {
    :text => true
    :numbers => value.size >= 7 and value.trim_prefix("+").bytes.all(byte => byte.is_digit())
    :dates(_) => false
  }
}

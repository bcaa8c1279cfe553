// The terms that the claims about companions are written in, and the lemmas that prove them.

part of companions

spec fn describes(company: Company, companions: [Text]) -> Bool {
  company.records == companions.size
    and company.distinct == values_in(companions).size
    and (every one in companions { companions.count_of(one) <= company.commonest })
    and (company.commonest == 0
      or any one in companions { companions.count_of(one) == company.commonest })
}

spec fn lists_counted(seen: [Size], counts: [Size]) -> Bool {
  (every id in seen { id < counts.size })
    and every id, count in counts { count == 0 or seen.has(id) }
}

spec fn value_of(group: Group, profile: Profile) -> Text {
  profile.counts.keys().get(group.id) else ""
}

spec fn is_group_of(group: Group, profile: Profile) -> Bool {
  group.id < profile.counts.size
    and profile.cells.count_of(value_of(group, profile)) >= 2
    and group.rows == rows_with(value_of(group, profile), profile.cells)
}

// There's a group for each value that's repeated.
spec fn are_groups_of(groups: [Group], profile: Profile) -> Bool {
  (every group in groups { is_group_of(group, profile) })
    and groups.map(group => value_of(group, profile))
      == values_in(profile.cells).filter(value => profile.cells.count_of(value) >= 2)
}

spec fn is_true_of(found: Companions, id: Size, profile: Profile, profiles: [Profile]) -> Bool {
  any other in profiles { is_true_beside(found, id, profile, other) }
}

spec fn is_true_beside(found: Companions, id: Size, profile: Profile, other: Profile) -> Bool {
  id < profile.counts.size
    and other.name == found.column
    and are_exact_companions(found, profile.counts.keys()[id], profile.cells, other.cells)
}

// Counting the groups is counting the peers, since a value that isn't repeated has at most one
// companion, and the varied value doesn't keep to one.
proof fn counts_peers(
  profile: Profile,
  others: [Text],
  groups: [Group],
  companies: [Company],
  index: Int,
) {
  require are_groups_of(groups, profile), companies.size == groups.size, 0 <= index < groups.size
  require every at, group in groups { describes(companies[at], filled_cells(others, group.rows)) }
  require companies[index].is_varied()

  spec value = value_of(groups[index], profile)
  claim companies.count(company => company.records >= 2) - 1 == values_in(profile.cells)
    .count(peer => peer != value and beside(peer, profile.cells, others).size >= 2)
  claim companies.count(company => company.is_consistent()) == values_in(profile.cells)
    .count(peer => peer != value and keeps_to_one(beside(peer, profile.cells, others)))

  spec cells = profile.cells
  prove every at, group in groups {
    describes(companies[at], beside(value_of(group, profile), cells, others))
  }

  prove every at, group in groups {
    companies[at].is_consistent() == keeps_to_one(beside(value_of(group, profile), cells, others))
  }

  counts_groups(
    profile,
    groups,
    companies,
    index,
    company => company.records >= 2,
    peer => beside(peer, cells, others).size >= 2,
  )
  counts_groups(
    profile,
    groups,
    companies,
    index,
    company => company.is_consistent(),
    peer => keeps_to_one(beside(peer, cells, others)),
  )
}

// A test that only repeated values pass can be counted over their companies.
proof fn counts_groups(
  profile: Profile,
  groups: [Group],
  companies: [Company],
  index: Int,
  of_company: fn(Company) -> Bool,
  of_value: fn(Text) -> Bool,
) {
  require are_groups_of(groups, profile), companies.size == groups.size, 0 <= index < groups.size
  require every at, group in groups {
    of_company(companies[at]) == of_value(value_of(group, profile))
  }

  require every value in values_in(profile.cells) {
    profile.cells.count_of(value) >= 2 or not of_value(value)
  }

  spec own = value_of(groups[index], profile)
  claim companies.count(of_company) - Int(of_company(companies[index]))
    == values_in(profile.cells).count(peer => peer != own and of_value(peer))

  spec values = values_in(profile.cells)
  spec repeated = groups.map(group => value_of(group, profile))
  prove every n in 0..=groups.size {
    companies[..n].count(of_company) == repeated[..n].count(of_value)
  }

  prove companies.count(of_company) == repeated.count(of_value)
  prove every n in 0..=values.size {
    values[..n].filter(value => profile.cells.count_of(value) >= 2).count(of_value)
      == values[..n].count(of_value)
  }

  prove repeated.count(of_value) == values.count(of_value)
  count_differs_at(values, groups[index].id, of_value, peer => peer != own and of_value(peer))
}

proof fn counts_unique_peers(profile: Profile, groups: [Group], index: Int) {
  require are_groups_of(groups, profile), 0 <= index < groups.size

  spec value = value_of(groups[index], profile)
  claim profile.counts.size - 1 == values_in(profile.cells).count(peer => peer != value)
  claim profile.counts.size - groups.size
    == values_in(profile.cells).count(peer => peer != value and profile.cells.count_of(peer) == 1)
}

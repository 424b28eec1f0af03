// Why the groups keep their limits, and why one that can't join another never will.
part of grouping

// Whether each border is also seen from its other end.
spec fn are_mutual(borders: [List<Border>], size: Int) -> Bool {
  borders.size == size and every at, list in borders {
    every border in list {
      border.other < size
        and borders[border.other].has(Border { other: at, is_kept: border.is_kept })
    }
  }
}

spec fn keeps_borders(homes: [Size], borders: [List<Border>]) -> Bool {
  every at, list in borders {
    every border in list {
      if border.is_kept and border.other != at { homes.get(at) != homes.get(border.other) }
    }
  }
}

spec fn live_count(homes: [Size]) -> Int { range_list(0, homes.size).count(at => homes[at] == at) }

spec fn area_at(basins: [Basin], homes: [Size], group: Size) -> Int {
  range_list(0, basins.size)
    .sum(at => if homes.get(at) == group { basins[at].area.units } else { 0 })
}

spec fn lists_members(groups: Groups) -> Bool {
  groups.all.size == groups.homes.size
    and (every at, home in groups.homes {
      home < groups.homes.size and groups.homes[home] == home and groups.all[home].members.has(at)
    })
    and every number, group in groups.all {
      every member in group.members {
        member < groups.homes.size and groups.homes[member] == number
      }
    }
}

// Whether each group's fields are true of its basins, and none that has grown is kept.
spec fn is_sound(groups: Groups, basins: [Basin], limits: Limits) -> Bool {
  lists_members(groups) and groups.homes.size == basins.size and every at, home in groups.homes {
    group = groups.all[home]
    group.target_level == basins[at].target_level
      and group.is_kept == limits.keep_basins.has(basins[at].id)
      and group.rank.area.units == area_at(basins, groups.homes, home)
      and group.rank.area > 0
      and groups.homes.get(group.rank.first) == home
      and group.rank.first <= at
      and if home != at { not group.is_kept }
  }
}

// The number and the area of a group's basins that aren't slivers.
spec fn large_count(basins: [Basin], homes: [Size], group: Size, limits: Limits) -> Int {
  range_list(0, basins.size)
    .sum(at => if homes.get(at) == group and not is_under_min(basins[at].area.units, limits) {
      1
    } else {
      0
    })
}

spec fn large_area(basins: [Basin], homes: [Size], group: Size, limits: Limits) -> Int {
  range_list(0, basins.size)
    .sum(at => if homes.get(at) == group and not is_under_min(basins[at].area.units, limits) {
      basins[at].area.units
    } else {
      0
    })
}

spec fn all_fit(basins: [Basin], homes: [Size], limits: Limits) -> Bool {
  every group: Size {
    if limits.max_area is some(most) {
      large_count(basins, homes, group, limits) <= 1
        or large_area(basins, homes, group, limits) <= most.units
    }
  }
}

// Whether a border, or else a kept one, leads from the group `a` to the group `b`.
spec fn meets(homes: [Size], borders: [List<Border>], a: Size, b: Size, only_kept: Bool) -> Bool {
  any at, list in borders {
    homes.get(at) == a and any border in list {
      homes.get(border.other) == b and (border.is_kept or not only_kept)
    }
  }
}

spec fn can_join(
  groups: Groups,
  borders: [List<Border>],
  limits: Limits,
  a: Size,
  b: Size,
) -> Bool {
  a != b
    and a < groups.all.size
    and b < groups.all.size
    and meets(groups.homes, borders, a, b, false)
    and not meets(groups.homes, borders, a, b, true)
    and groups.all[a].target_level == groups.all[b].target_level
    and not (groups.all[a].is_kept or groups.all[b].is_kept)
    and areas_allow(groups.all[a].rank.area.units, groups.all[b].rank.area.units, limits)
}

spec fn is_final(groups: Groups, borders: [List<Border>], limits: Limits, a: Size) -> Bool {
  every b: Size { not can_join(groups, borders, limits, a, b) }
}

spec fn comes_first(groups: Groups, a: Size, b: Size) -> Bool {
  groups.all.get(a) is some(one)
    and groups.all.get(b) is some(other)
    and if one.rank.area == other.rank.area {
      one.rank.first <= other.rank.first
    } else {
      one.rank.area < other.rank.area
    }
}

spec fn is_join(before: Groups, after: Groups, smaller: Size, larger: Size) -> Bool {
  smaller < before.all.size
    and larger < before.all.size
    and after.homes.size == before.homes.size
    and after.all.size == before.all.size
    and (every at, home in before.homes {
      after.homes[at] == if home == smaller { larger } else { home }
    })
    and (every number, group in before.all {
      after.all[number].target_level == group.target_level
        and after.all[number].is_kept == group.is_kept
        and if number != smaller and number != larger { after.all[number] == group }
    })
    and after.all[smaller].members.is_empty()
    and after.all[larger].members == before.all[larger].members + before.all[smaller].members
    and after.all[larger].rank.area.units
      == before.all[larger].rank.area.units + before.all[smaller].rank.area.units
    and after.all[larger].rank.first
      == min(before.all[larger].rank.first, before.all[smaller].rank.first)
}

proof fn join_stays_sound(
  before: Groups,
  after: Groups,
  basins: [Basin],
  limits: Limits,
  a: Size,
  b: Size,
) {
  require is_sound(before, basins, limits) and is_join(before, after, a, b)
  require a != b and before.homes[a] == a and before.homes[b] == b
  require before.all[a].target_level == before.all[b].target_level
  require not (before.all[a].is_kept or before.all[b].is_kept)
  claim is_sound(after, basins, limits)
  claim live_count(after.homes) == live_count(before.homes) - 1

  count_differs_at(
    range_list(0, basins.size),
    a,
    at => before.homes[at] == at,
    at => after.homes[at] == at,
  )
  prove lists_members(after)
  prove area_at(basins, after.homes, b)
    == area_at(basins, before.homes, a) + area_at(basins, before.homes, b)
  prove every other: Size {
    if other != a and other != b {
      area_at(basins, after.homes, other) == area_at(basins, before.homes, other)
    }
  }
}

proof fn singles_fit(basins: [Basin], homes: [Size], limits: Limits) {
  require every at, home in homes { home == at }
  claim all_fit(basins, homes, limits)
}

// A group that's a sliver has only slivers in it.
proof fn large_part(basins: [Basin], homes: [Size], group: Size, limits: Limits) {
  claim large_area(basins, homes, group, limits) <= area_at(basins, homes, group)
  claim if is_under_min(area_at(basins, homes, group), limits) {
    large_count(basins, homes, group, limits) == 0 and large_area(basins, homes, group, limits) == 0
  }
}

proof fn join_still_fits(
  before: Groups,
  after: Groups,
  basins: [Basin],
  limits: Limits,
  a: Size,
  b: Size,
) {
  require before.homes.size == basins.size and is_join(before, after, a, b) and a != b
  require areas_allow(area_at(basins, before.homes, a), area_at(basins, before.homes, b), limits)
  require all_fit(basins, before.homes, limits)
  claim all_fit(basins, after.homes, limits)

  large_part(basins, before.homes, a, limits)
  large_part(basins, before.homes, b, limits)
  prove large_count(basins, after.homes, b, limits)
    == large_count(basins, before.homes, a, limits) + large_count(basins, before.homes, b, limits)
  prove large_area(basins, after.homes, b, limits)
    == large_area(basins, before.homes, a, limits) + large_area(basins, before.homes, b, limits)
}

proof fn join_keeps_borders(
  before: Groups,
  after: Groups,
  basins: [Basin],
  borders: [List<Border>],
  limits: Limits,
  a: Size,
  b: Size,
) {
  require before.homes.size == basins.size and are_mutual(borders, basins.size)
  require is_join(before, after, a, b) and can_join(before, borders, limits, a, b)
  claim if keeps_borders(before.homes, borders) { keeps_borders(after.homes, borders) }
}

// A group that may join the new one could have joined whichever part of it was its neighbor.
proof fn final_stays_final(
  before: Groups,
  after: Groups,
  basins: [Basin],
  borders: [List<Border>],
  limits: Limits,
  a: Size,
  b: Size,
) {
  require before.homes.size == basins.size and are_mutual(borders, basins.size)
  require is_join(before, after, a, b) and can_join(before, borders, limits, a, b)
  require before.all[a].rank.area > 0 and before.all[b].rank.area > 0
  claim is_final(after, borders, limits, a)
  claim every other: Size {
    if other != a and other != b and is_final(before, borders, limits, other) {
      is_final(after, borders, limits, other)
    }
  }
}

// Whether `found` only has true neighbors of the group, and only marks those behind a kept border.
spec fn lists_neighbors(
  found: Map<Size, Bool>,
  homes: [Size],
  borders: [List<Border>],
  group: Size,
) -> Bool {
  every other, is_kept in found {
    other != group
      and meets(homes, borders, group, other, false)
      and if is_kept { meets(homes, borders, group, other, true) }
  }
}

spec fn covers(found: Map<Size, Bool>, homes: [Size], list: [Border], group: Size) -> Bool {
  every border in list {
    homes.get(border.other) is some(other)
      and (other == group
        or (found.get(other) is some(is_kept) and (is_kept or not border.is_kept)))
  }
}

// ## From places back to ids

spec fn are_places(places: Map<Code, Size>, basins: [Basin]) -> Bool {
  places.size == basins.size
    and (every at, basin in basins { places.get(basin.id) == at })
    and every id, at in places { at < basins.size and basins[at].id == id }
}

spec fn are_borders(
  borders: [List<Border>],
  links: [Link],
  places: Map<Code, Size>,
  limits: Limits,
) -> Bool {
  (every link in links {
    places.get(link.from) is some(from)
      and places.get(link.to) is some(to)
      and from < borders.size
      and borders[from].has(Border { other: to, is_kept: must_keep(link, limits) })
  })
    and every at, list in borders {
      every border in list {
        any link in links {
          runs_between(link, places, at, border.other) and border.is_kept == must_keep(link, limits)
        }
      }
    }
}

spec fn names_homes(by_id: Map<Code, Size>, homes: [Size], places: Map<Code, Size>) -> Bool {
  homes.size == places.size and every id, at in places { by_id.get(id) == homes.get(at) }
}

proof fn same_areas(
  basins: [Basin],
  places: Map<Code, Size>,
  homes: [Size],
  by_id: Map<Code, Size>,
) {
  require are_places(places, basins) and names_homes(by_id, homes, places)
  claim every group: Size {
    group_area(basins, by_id, group) == area_at(basins, homes, group)
  }
}

proof fn same_fit(
  basins: [Basin],
  places: Map<Code, Size>,
  homes: [Size],
  by_id: Map<Code, Size>,
  limits: Limits,
) {
  require are_places(places, basins) and names_homes(by_id, homes, places)
  require all_fit(basins, homes, limits)
  claim every group: Size {
    fit_but_for_slivers(basins.filter(basin => by_id.get(basin.id) == group), limits)
  } by {
    others = basins
      .filter(basin => by_id.get(basin.id) == group)
      .filter(basin => not is_under_min(basin.area.units, limits))
    prove others.size == large_count(basins, homes, group, limits)
    prove total_area(others)
      == basins.sum(
        basin => if by_id.get(basin.id) == group and not is_under_min(basin.area.units, limits) {
          basin.area.units
        } else {
          0
        }
      )
    prove total_area(others) == large_area(basins, homes, group, limits)
  }
}

proof fn same_count(
  basins: [Basin],
  places: Map<Code, Size>,
  homes: [Size],
  by_id: Map<Code, Size>,
) {
  require are_places(places, basins) and names_homes(by_id, homes, places)
  claim group_count(basins, by_id) == live_count(homes)
}

proof fn same_neighbors(
  model: Model,
  limits: Limits,
  places: Map<Code, Size>,
  borders: [List<Border>],
  homes: [Size],
  by_id: Map<Code, Size>,
) {
  require are_places(places, model.basins) and names_homes(by_id, homes, places)
  require are_mutual(borders, places.size) and are_borders(borders, model.links, places, limits)
  claim every a: Size {
    every b: Size {
      every link in model.links {
        if runs_between(link, by_id, a, b) { meets(homes, borders, a, b, false) }
      }
    }
  }

  claim every a: Size {
    every b: Size {
      if meets(homes, borders, a, b, true) {
        any link in model.links { must_keep(link, limits) and runs_between(link, by_id, a, b) }
      }
    }
  }
}

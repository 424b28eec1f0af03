// Why a coarsening's merges, and the model that they leave, are true to its groups.
part of coarsen

import /src/grouping { group_count }
import /src/model { Level }

spec fn members_of(basins: [Basin], homes: Map<Code, Size>, group: Size) -> [Basin] {
  basins.filter(basin => homes.get(basin.id) == group)
}

spec fn inner_links(links: [Link], homes: Map<Code, Size>, group: Size) -> [Link] {
  links.filter(link => homes.get(link.from) == group and homes.get(link.to) == group)
}

spec fn are_groups(
  groups: [MapEntry<Size, List<Basin>>],
  basins: [Basin],
  homes: Map<Code, Size>,
) -> Bool {
  groups.all_distinct(entry => entry.key)
    and (every entry in groups {
      entry.value.size > 0 and entry.value == members_of(basins, homes, entry.key)
    })
    and every basin in basins {
      any entry in groups { homes.get(basin.id) == entry.key }
    }
}

proof fn groups_add_up(
  groups: [MapEntry<Size, List<Basin>>],
  basins: [Basin],
  homes: Map<Code, Size>,
) {
  require are_groups(groups, basins, homes)
  claim groups.sum(entry => total_area(entry.value)) == total_area(basins)
  claim every level: Int {
    groups.sum(entry => total_storage(entry.value, level)) == total_storage(basins, level)
  } by {
    some_groups_add_up(groups, basins, homes, level)
  }

  some_groups_add_up(groups, basins, homes, 0)
}

spec fn is_in(groups: [MapEntry<Size, List<Basin>>], group: Size?) -> Bool {
  any entry in groups { group == entry.key }
}

proof fn some_groups_add_up(
  groups: [MapEntry<Size, List<Basin>>],
  basins: [Basin],
  homes: Map<Code, Size>,
  level: Int,
) {
  require groups.all_distinct(entry => entry.key)
  require every entry in groups { entry.value == members_of(basins, homes, entry.key) }

  spec covered = basins.filter(basin => is_in(groups, homes.get(basin.id)))
  claim groups.sum(entry => total_area(entry.value)) == total_area(covered)
  claim groups.sum(entry => total_storage(entry.value, level)) == total_storage(covered, level)

  if groups.last() is some(last) {
    rest = groups[..groups.size - 1]
    some_groups_add_up(rest, basins, homes, level)
    prove every basin in basins {
      is_in(groups, homes.get(basin.id))
        == (is_in(rest, homes.get(basin.id)) or homes.get(basin.id) == last.key)
    }

    prove not is_in(rest, last.key)
    earlier = basins.filter(basin => is_in(rest, homes.get(basin.id)))
    prove total_area(covered)
      == total_area(earlier) + total_area(members_of(basins, homes, last.key))
  }
}

spec fn is_merge_of(
  made: Made,
  basin: Basin,
  model: Model,
  homes: Map<Code, Size>,
  group: Size,
) -> Bool {
  members = members_of(model.basins, homes, group)
  members.size >= 2
    and made.basins == members.map(member => member.id)
    and made.new_basin == basin.id
    and made.removed_links == inner_links(model.links, homes, group)
    and basin.area.units == total_area(members)
}

// Whether each result is a group's only basin or was made by its merge, and there's no other merge.
spec fn are_results(
  results: Map<Size, Basin>,
  merges: [Made],
  model: Model,
  homes: Map<Code, Size>,
) -> Bool {
  (every group, basin in results {
    members_of(model.basins, homes, group) == [basin]
      or any made in merges { is_merge_of(made, basin, model, homes, group) }
  })
    and every made in merges {
      any group, basin in results { is_merge_of(made, basin, model, homes, group) }
    }
}

spec fn moves_to(
  before: Code,
  after: Code,
  homes: Map<Code, Size>,
  results: Map<Size, Basin>,
) -> Bool {
  homes.get(before) is some(group) and results.get(group) is some(basin) and basin.id == after
}

spec fn is_reattached(
  before: Model,
  after: Model,
  homes: Map<Code, Size>,
  results: Map<Size, Basin>,
) -> Bool {
  surviving = before.links.filter(link => homes.get(link.from) != homes.get(link.to))
  after.links.size == surviving.size
    and after.gauges.size == before.gauges.size
    and after.rainfall.size == before.rainfall.size
    and (every link in before.links { homes.has(link.from) and homes.has(link.to) })
    and (every at, link in after.links {
      link == Link { ..surviving[at], from: link.from, to: link.to }
        and moves_to(surviving[at].from, link.from, homes, results)
        and moves_to(surviving[at].to, link.to, homes, results)
    })
    and (every at, gauge in after.gauges {
      gauge.id == before.gauges[at].id
        and moves_to(before.gauges[at].basin, gauge.basin, homes, results)
    })
    and every at, rain in after.rainfall {
      rain == Rain { ..before.rainfall[at], basin: rain.basin }
        and moves_to(before.rainfall[at].basin, rain.basin, homes, results)
    }
}

// What `merge_groups` and `grouping.choose` say, in terms of ids alone.
spec fn agree(merges: [Made], homes: Map<Code, Size>, results: Map<Size, Basin>) -> Bool {
  (every before: Code {
    every after: Code {
      if moves_to(before, after, homes, results) { follows(before, after, merges) }
    }
  })
    and every link: Link {
      if homes.has(link.from) {
        is_removed(link, merges) == (homes.get(link.from) == homes.get(link.to))
      }
    }
}

proof fn lists_group(made: Made, basin: Basin, model: Model, homes: Map<Code, Size>, group: Size) {
  require every id, _ in homes { has_basin(model.basins, id) }
  claim if is_merge_of(made, basin, model, homes, group) {
    every id: Code { made.basins.has(id) == (homes.get(id) == group) }
      and made.removed_links
        == model.links.filter(link => made.basins.has(link.from) and made.basins.has(link.to))
  }
}

proof fn merges_are_groups(
  model: Model,
  homes: Map<Code, Size>,
  results: Map<Size, Basin>,
  merges: [Made],
) {
  require every id, _ in homes { has_basin(model.basins, id) }
  require are_results(results, merges, model, homes)
  require every basin in model.basins { homes.get(basin.id) is some(group) and results.has(group) }
  claim agree(merges, homes, results)
  claim every made in merges {
    made.removed_links
      == model.links.filter(link => made.basins.has(link.from) and made.basins.has(link.to))
  }

  prove every made in merges {
    every group, basin in results {
      if is_merge_of(made, basin, model, homes, group) {
        every id: Code { made.basins.has(id) == (homes.get(id) == group) }
      }
    }
  } by {
    lists_group(made, basin, model, homes, group)
  }
}

proof fn counts_groups(basins: [Basin], homes: Map<Code, Size>, results: Map<Size, Basin>) {
  require every basin in basins { homes.get(basin.id) is some(group) and results.has(group) }
  claim results.size >= group_count(basins, homes)

  numbers =
    range_list(0, basins.size).filter(at => homes.get(basins[at].id) is some(group) and group == at)
  pigeonhole(numbers, at => at, results.keys().map(group => Int(group)))
}

proof fn keeps_limits(
  model: Model,
  limits: Limits,
  homes: Map<Code, Size>,
  results: Map<Size, Basin>,
  merges: [Made],
) {
  require every id, _ in homes { has_basin(model.basins, id) }
  require model.basins.all_distinct(basin => basin.id)
    and are_results(results, merges, model, homes)
  require every a in model.basins {
    every b in model.basins {
      if a.id != b.id and homes.get(a.id) == homes.get(b.id) { not limits.keep_basins.has(a.id) }
    }
  }

  require every group: Size {
    fit_but_for_slivers(members_of(model.basins, homes, group), limits)
  }

  claim if limits.min_area is none and limits.max_area is some(most) {
    every basin in results.values() { basin.area <= most or model.basins.has(basin) }
  }

  claim every made in merges {
    fit_but_for_slivers(model.basins.filter(basin => made.basins.has(basin.id)), limits)
  } by {
    prove every group, basin in results {
      if is_merge_of(made, basin, model, homes, group) {
        model.basins.filter(member => made.basins.has(member.id))
          == members_of(model.basins, homes, group)
      }
    } by {
      lists_group(made, basin, model, homes, group)
    }
  }

  claim every made in merges {
    every id in made.basins { not limits.keep_basins.has(id) }
  }

  prove every group, _ in results {
    members = members_of(model.basins, homes, group)
    if members.size >= 2 {
      (every member in members { not limits.keep_basins.has(member.id) })
        and if limits.min_area is none and limits.max_area is some(most) {
          total_area(members) <= most.units
        }
    }
  } by {
    members = members_of(model.basins, homes, group)
    prove members.all_distinct(member => member.id)
    prove if members.size >= 2 { members[0].id != members[1].id }
  }
}

// ## Refusals

spec fn may_refuse(pair: (Code, Code), levels: Map<Code, Level>, kept: Set<Code>) -> Bool {
  pair.0 <= pair.1
    and not (kept.has(pair.0) or kept.has(pair.1))
    and levels.get(pair.0) == levels.get(pair.1)
}

spec fn has_barriers(
  barriers: Map<(Code, Code), List<Link>>,
  links: [Link],
  levels: Map<Code, Level>,
  kept: Set<Code>,
) -> Bool {
  (every pair, list in barriers { may_refuse(pair, levels, kept) and list.size > 0 })
    and (every pair: (Code, Code) {
      if may_refuse(pair, levels, kept) {
        (barriers.get(pair) else []) == barriers_between(links, pair.0, pair.1)
      }
    })
    and every link in links {
      if link.protected == true and not (kept.has(link.from) or kept.has(link.to)) {
        levels.has(link.from) and levels.has(link.to)
      }
    }
}

proof fn no_barrier_is_missed(
  model: Model,
  kept: Set<Code>,
  levels: Map<Code, Level>,
  barriers: Map<(Code, Code), List<Link>>,
  pairs: [(Code, Code)],
  refusals: [Refused],
) {
  require every id, level in levels {
    any basin in model.basins { basin.id == id and basin.target_level == level }
  }

  require has_barriers(barriers, model.links, levels, kept)
  require every pair, _ in barriers { pairs.has(pair) }
  require refusals.size == pairs.size and every at, pair in pairs {
    barriers.get(pair) == refusals[at].obstacles.protected_barriers
  }

  claim every link in model.links {
    if must_show(link, model.basins, kept) {
      any refusal in refusals { refusal.obstacles.protected_barriers.has(link) }
    }
  } by {
    if must_show(link, model.basins, kept) {
      pair = if link.from < link.to { (link.from, link.to) } else { (link.to, link.from) }
      prove barriers.get(pair) is some(list) and list.has(link)
    }
  }
}

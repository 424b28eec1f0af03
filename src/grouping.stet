// Chooses which basins a coarsening merges. Basins and groups go by their places in the model's
// list.
part proofs/grouping

import ./basins { total_area }
import ./model { Area, Basin, Code, Level, Link, Model, SquareMeters }
import ./validity { has_basin }

pub type BasinCount = Int where it >= 1

pub data Limits {
  max_area: Area? = none,
  min_area: Area? = none,
  target_basins: BasinCount? = none,
  keep_basins: Set<Code> = Set(),
  keep_pumps: Bool = true,
}

pub fn Limits.is_sliver(self, area: SquareMeters) -> Bool {
  @min_area is some(least) and area < least
}

pub spec fn must_keep(link: Link, limits: Limits) -> Bool {
  link.protected == true or (limits.keep_pumps and link.kind == :pump)
}

pub spec fn group_area(basins: [Basin], homes: Map<Code, Size>, group: Size?) -> Int {
  total_area(basins.filter(basin => homes.get(basin.id) == group))
}

// Like all the areas in claims, this one is in its type's smallest units.
pub spec fn is_under_min(area: Int, limits: Limits) -> Bool {
  limits.min_area is some(least) and area < least.units
}

// Whether groups of these areas may join.
spec fn areas_allow(a: Int, b: Int, limits: Limits) -> Bool {
  if limits.max_area is some(most) {
    a + b <= most.units or is_under_min(a, limits) or is_under_min(b, limits)
  }
}

// Whether these basins, leaving out the slivers among them, fit in `max_area` or are just one
// basin.
pub spec fn fit_but_for_slivers(members: [Basin], limits: Limits) -> Bool {
  others = members.filter(basin => not is_under_min(basin.area.units, limits))
  if limits.max_area is some(most) { others.size <= 1 or total_area(others) <= most.units }
}

// Each group has the number of one of its own basins, so those are counted.
pub spec fn group_count(basins: [Basin], homes: Map<Code, Size>) -> Int {
  range_list(0, basins.size).count(at => homes.get(basins[at].id) is some(group) and group == at)
}

pub spec fn runs_between(link: Link, homes: Map<Code, Size>, a: Size?, b: Size?) -> Bool {
  (homes.get(link.from) == a and homes.get(link.to) == b)
    or (homes.get(link.from) == b and homes.get(link.to) == a)
}

// Whether the groups that these two basins are in may join.
pub spec fn may_join(
  model: Model,
  limits: Limits,
  homes: Map<Code, Size>,
  a: Basin,
  b: Basin,
) -> Bool {
  (one, other) = (homes.get(a.id), homes.get(b.id))
  one != other
    and (any link in model.links { runs_between(link, homes, one, other) })
    and a.target_level == b.target_level
    and not (any link in model.links {
      must_keep(link, limits) and runs_between(link, homes, one, other)
    })
    and not (limits.keep_basins.has(a.id) or limits.keep_basins.has(b.id))
    and areas_allow(
      group_area(model.basins, homes, one),
      group_area(model.basins, homes, other),
      limits,
    )
}

// Returns the number of each basin's group. Ties go by the order of the model's basins.
pub fn choose(model: Model, limits: Limits) -> Map<Code, Size> {
  claim model.basins.all_distinct(basin => basin.id)
  claim every id, _ in result { has_basin(model.basins, id) }
  claim every basin in model.basins {
    result.get(basin.id) is some(group)
      and group < model.basins.size
      and result.get(model.basins[group].id) == group
  }

  // Only slivers make a group too large.
  claim every group: Size {
    fit_but_for_slivers(model.basins.filter(basin => result.get(basin.id) == group), limits)
  }

  // No group of two or more has a kept basin, a kept link or two target levels.
  claim every a in model.basins {
    every b in model.basins {
      if a.id != b.id and result.get(a.id) == result.get(b.id) {
        a.target_level == b.target_level and not limits.keep_basins.has(a.id)
      }
    }
  }

  claim every link in model.links {
    if must_keep(link, limits) and link.from != link.to {
      result.get(link.from) != result.get(link.to)
    }
  }

  // It never goes past the target, and only stops short of it if no two groups may join.
  claim group_count(model.basins, result) >= min(limits.target_basins else 1, model.basins.size)
  claim if group_count(model.basins, result) > (limits.target_basins else 1) {
    every a in model.basins {
      every b in model.basins { not may_join(model, limits, result, a, b) }
    }
  }

  places = places_of(model.basins)
  borders = borders_of(model.links, places, limits)
  groups = grow(model.basins, borders, limits)
  homes = Map.of(model.basins, basin => (copy basin.id, groups.homes[places[basin.id]]))
  prove names_homes(homes, groups.homes, places)
  proof same_areas(model.basins, places, groups.homes, homes)
  proof same_fit(model.basins, places, groups.homes, homes, limits)
  proof same_count(model.basins, places, groups.homes, homes)
  proof same_neighbors(model, limits, places, borders, groups.homes, homes)
  prove every i, a in model.basins {
    every j, b in model.basins {
      if may_join(model, limits, homes, a, b) {
        can_join(groups, borders, limits, groups.homes[i], groups.homes[j])
      }
    }
  } by {
    prove homes.get(a.id) == groups.homes[i] and homes.get(b.id) == groups.homes[j]
    prove group_area(model.basins, homes, groups.homes[i])
      == groups.all[groups.homes[i]].rank.area.units
    prove group_area(model.basins, homes, groups.homes[j])
      == groups.all[groups.homes[j]].rank.area.units
  }

  homes
}

fn places_of(basins: [Basin]) -> Map<Code, Size> {
  claim are_places(result, basins)

  var places = Map<Code, Size>()
  for at, basin in basins {
    if places.has(basin.id) { panic("no two basins share an id") }
    places[basin.id] = at
  }

  places
}

fn grow(basins: [Basin], borders: [List<Border>], limits: Limits) -> Groups {
  proved require are_mutual(borders, basins.size)
  claim is_sound(result, basins, limits)
  claim keeps_borders(result.homes, borders) and all_fit(basins, result.homes, limits)
  claim live_count(result.homes) >= min(limits.target_basins else 1, basins.size)
  claim if live_count(result.homes) > (limits.target_basins else 1) {
    every a in 0..basins.size { is_final(result, borders, limits, a) }
  }

  // Each step takes the least group that may join another, and the least that it may join.
  claim before Groups.join(now, a, b) {
    can_join(now, borders, limits, a, b)
      and (every other: Size {
        comes_first(now, a, other) or is_final(now, borders, limits, other)
      })
      and every other: Size {
        comes_first(now, b, other) or not can_join(now, borders, limits, a, other)
      }
  }

  var groups = Groups(basins, limits), count = basins.size
  proof singles_fit(basins, groups.homes, limits)
  var queue = Heap.of(groups.all.map(group => group.rank), (a, b) => a < b)

  // Groups only grow, so one that can't join another never will, and needn't be queued again.
  while count > (limits.target_basins else 1) {
    invariant is_sound(groups, basins, limits) and is_heap(queue.items(), (a, b) => a < b)

    // No step takes in a kept link, and only a sliver takes a group past the largest area.
    invariant keeps_borders(groups.homes, borders) and all_fit(basins, groups.homes, limits)
    invariant count == live_count(groups.homes)
      and count >= min(limits.target_basins else 1, basins.size)
    invariant every a in 0..basins.size {
      queue.items().has(groups.all[a].rank) or is_final(groups, borders, limits, a)
    }

    rank = queue.pop((a, b) => a < b) else break
    least = groups.homes[rank.first]
    if groups.all[least].rank != rank { continue }  // It has grown since it was queued.
    partner = groups.least_partner(least, borders, limits) else continue
    spec before = groups
    groups.join(least, partner)
    proof join_stays_sound(before, groups, basins, limits, least, partner)
    proof join_still_fits(before, groups, basins, limits, least, partner)
    proof join_keeps_borders(before, groups, basins, borders, limits, least, partner)
    proof final_stays_final(before, groups, basins, borders, limits, least, partner)
    queue.push(groups.all[partner].rank, (a, b) => a < b)
    count -= 1
  }

  groups
}

// A link, as it's seen from one end. One that's kept can't end up inside a group.
data Border { other: Size, is_kept: Bool }

// Returns each basin's borders.
fn borders_of(links: [Link], places: Map<Code, Size>, limits: Limits) -> List<List<Border>> {
  claim are_mutual(result, places.size)
  claim are_borders(result, links, places, limits)

  var borders = List.filled(places.size, List<Border>())
  for done, link in links {
    invariant are_mutual(borders, places.size)
      and are_borders(borders, links[..done], places, limits)

    (from, to) = (places[link.from], places[link.to])
    is_kept = link.is_protected() or (limits.keep_pumps and link.kind == :pump)
    borders[from].push(Border { other: to, is_kept })
    borders[to].push(Border { other: from, is_kept })
  }

  borders
}

// Groups are ordered by their areas, and then by their first basins.
data Rank { area: SquareMeters, first: Size }
Rank is Ordered

data Group { rank: Rank, target_level: Level, is_kept: Bool, members: List<Size> }

// `homes` has each basin's group. A group that has gone into another has no members left.
data Groups { all: List<Group>, homes: List<Size> }

fn Groups.new(basins: [Basin], limits: Limits) -> Groups {
  claim is_sound(result, basins, limits)
  claim every at, home in result.homes { home == at }

  Groups {
    all: List.filled_by(basins.size, at => Group {
      rank: Rank { area: basins[at].area, first: at },
      target_level: basins[at].target_level,
      is_kept: limits.keep_basins.has(basins[at].id),
      members: [at],
    }),
    homes: List.filled_by(basins.size, at => at),
  }
}

// Whether two groups may join, as far as that doesn't depend on the links between them.
fn go_together(a: Group, b: Group, limits: Limits) -> Bool {
  is_too_large = limits.max_area is some(most) and a.rank.area + b.rank.area > most
  a.target_level == b.target_level
    and not (a.is_kept or b.is_kept)
    and (not is_too_large or limits.is_sliver(a.rank.area) or limits.is_sliver(b.rank.area))
}

// Returns the least group that this one may join.
fn Groups.least_partner(self, group: Size, borders: [List<Border>], limits: Limits) -> Size? {
  proved require lists_members(self) and are_mutual(borders, @homes.size) and group < @homes.size
  claim if result is some(partner) { can_join(self, borders, limits, group, partner) }
  claim every other: Size {
    if can_join(self, borders, limits, group, other) {
      result is some(partner) and comes_first(self, partner, other)
    }
  }

  neighbors = @neighbors(group, borders)
  partners = neighbors.keys()
    .filter(other => not neighbors[other] and go_together(@all[group], @all[other], limits))
  copy partners.min_by(other => @all[other].rank)
}

// Returns each group that borders this one, and whether any of those borders is kept.
fn Groups.neighbors(self, group: Size, borders: [List<Border>]) -> Map<Size, Bool> {
  proved require lists_members(self) and are_mutual(borders, @homes.size) and group < @homes.size
  claim every other: Size {
    result.has(other) == (other != group and meets(@homes, borders, group, other, false))
      and (result.get(other) == true)
        == (other != group and meets(@homes, borders, group, other, true))
  }

  var neighbors = Map<Size, Bool>()
  for done, member in @all[group].members {
    invariant lists_neighbors(neighbors, @homes, borders, group)
    invariant every earlier in @all[group].members[..done] {
      covers(neighbors, @homes, borders[earlier], group)
    }

    for at, border in borders[member] {
      // What the outer loop keeps, and this member's borders so far.
      invariant lists_neighbors(neighbors, @homes, borders, group)
      invariant every earlier in @all[group].members[..done] {
        covers(neighbors, @homes, borders[earlier], group)
      }

      invariant covers(neighbors, @homes, borders[member][..at], group)

      other = @homes[border.other]
      if other != group {
        neighbors[other] = border.is_kept or neighbors.get(other) == true
      }
    }
  }

  neighbors
}

// This and `neighbors` only visit the smaller group's members. Its area then at least doubles,
// so no basin is visited more than about 50 times, whatever the network's shape.
fn Groups.join(edit self, smaller: Size, larger: Size) {
  proved require lists_members(self)
    and smaller != larger
    and smaller < @homes.size
    and larger < @homes.size
  claim is_join(old self, self, smaller, larger)

  (moved, rank) = (replace(edit @all[smaller].members, []), @all[smaller].rank)
  for done, member in moved {
    invariant @homes.size == (old @homes).size and every at, home in @homes {
      home == if moved[..done].has(at) { larger } else { (old @homes)[at] }
    }

    @homes[member] = larger
  }

  edit group = @all[larger]
  group.members.extend(moved)
  group.rank = Rank { area: group.rank.area + rank.area, first: min(group.rank.first, rank.first) }
}

// Works out a coarsening: its merges, the model that they leave, and what the barriers prevented.
part proofs/coarsen

import json { Json }
import ./basins { total_area, total_storage }
import ./grouping { Limits, fit_but_for_slivers, must_keep }
import ./merge { merge }
import ./model { Basin, Code, Gauge, Link, Model, Rain }
import ./obstacles { Obstacles }
import ./validity { has_basin }

// This leaves a new id room for any number.
pub type Prefix = Code where it.size <= 50, "must be at most 50 characters"

pub data Made is Json { new_basin: Code, basins: List<Code>, removed_links: List<Link> }
pub data Refused is Json { new_basin: Code, basins: List<Code>, obstacles: Obstacles }

pub data Report is Json {
  basins_before: Int,
  basins_after: Int,
  merges: List<Made>,
  refusals: List<Refused>,
  slivers: List<Code>? = none,
}

pub fn Report.merged_ids(self) -> List<Code> { @merges.flat_map(made => copy made.basins) }

pub fn Report.new_ids(self) -> Set<Code> { Set.of(@merges.map(made => copy made.new_basin)) }

pub data Coarsened { model: Model, report: Report }

// Whether something that was on the basin `before` is on the right one `after` these merges.
spec fn follows(before: Code, after: Code, merges: [Made]) -> Bool {
  (any made in merges { made.basins.has(before) and made.new_basin == after })
    or (after == before and every made in merges { not made.basins.has(before) })
}

spec fn is_removed(link: Link, merges: [Made]) -> Bool {
  link.from == link.to
    or any made in merges { made.basins.has(link.from) and made.basins.has(link.to) }
}

// Whether just the links inside a merge are gone, and nothing else has changed but its basin.
spec fn all_follow(before: Model, after: Model, merges: [Made]) -> Bool {
  surviving = before.links.filter(link => not is_removed(link, merges))
  after.links.size == surviving.size
    and after.gauges.size == before.gauges.size
    and after.rainfall.size == before.rainfall.size
    and (every at, link in after.links {
      link == Link { ..surviving[at], from: link.from, to: link.to }
        and follows(surviving[at].from, link.from, merges)
        and follows(surviving[at].to, link.to, merges)
    })
    and (every at, gauge in after.gauges {
      gauge.id == before.gauges[at].id and follows(before.gauges[at].basin, gauge.basin, merges)
    })
    and every at, rain in after.rainfall {
      rain == Rain { ..before.rainfall[at], basin: rain.basin }
        and follows(before.rainfall[at].basin, rain.basin, merges)
    }
}

// `model` is a whole network, in the order of a download. `former_ids` are the basins that it once
// had.
pub fn coarsen(model: Model, former_ids: [Code], prefix: Prefix, limits: Limits) -> Coarsened {
  claim total_area(result.model.basins) == total_area(model.basins)
  claim every level in 0..model.levels.size {
    total_storage(result.model.basins, level) == total_storage(model.basins, level)
  }

  claim result.model.levels == model.levels and result.model.scenarios == model.scenarios
  claim all_follow(model, result.model, result.report.merges)
  claim every made in result.report.merges {
    made.removed_links
      == model.links.filter(link => made.basins.has(link.from) and made.basins.has(link.to))
  }

  // Only slivers make a basin too large.
  claim if limits.min_area is none and limits.max_area is some(most) {
    every basin in result.model.basins { basin.area <= most or model.basins.has(basin) }
  }

  claim every made in result.report.merges {
    fit_but_for_slivers(model.basins.filter(basin => made.basins.has(basin.id)), limits)
  }

  // The slivers that are left are all listed, in id order, if and only if that was asked for.
  claim (result.report.slivers is none) == (limits.min_area is none)
  claim if result.report.slivers is some(slivers) and limits.min_area is some(least) {
    slivers.is_sorted()
      and is_permutation(
        slivers,
        result.model.basins.filter(basin => basin.area < least).map(basin => basin.id),
      )
  }

  // It merges no kept basin, and removes no kept pump or protected barrier.
  claim every made in result.report.merges {
    every id in made.basins { not limits.keep_basins.has(id) }
  }

  claim every link in model.links {
    if must_keep(link, limits) and link.from != link.to {
      not is_removed(link, result.report.merges)
    }
  }

  claim shows_barriers(result.report.refusals, result.model, limits.keep_basins)

  // It never merges past the target.
  claim result.report.basins_before == model.basins.size
  claim result.report.basins_after == result.model.basins.size
  claim result.model.basins.size >= min(limits.target_basins else 1, model.basins.size)

  // No id is used twice.
  claim result.report.merges.all_distinct(made => made.new_basin)
  claim every made in result.report.merges {
    not has_basin(model.basins, made.new_basin) and not former_ids.has(made.new_basin)
  }

  homes = grouping.choose(model, limits)
  var ids = FreshIds {
    prefix,
    taken: Set.of(model.basins.map(basin => copy basin.id) + former_ids),
  }

  (results, merges) = merge_groups(model, homes, edit ids)
  after = reattach(model, homes, results)
  proof merges_are_groups(model, homes, results, merges)
  proof counts_groups(model.basins, homes, results)
  proof keeps_limits(model, limits, homes, results, merges)
  report = Report {
    basins_before: model.basins.size,
    basins_after: after.basins.size,
    merges,
    refusals: refusals_in(after, limits.keep_basins, ids.use_next()),
    slivers: slivers_in(after.basins, limits),
  }

  Coarsened { model: after, report }
}

fn slivers_in(basins: [Basin], limits: Limits) -> List<Code>? {
  if limits.min_area is none { return none }
  basins.filter(basin => limits.is_sliver(basin.area)).map(basin => copy basin.id).sorted()
}

// No number below `number` gives an id that isn't taken.
data FreshIds { prefix: Prefix, taken: Set<Code>, number: Size = 1 }

fn FreshIds.use_next(edit self) -> Code {
  claim not (old @taken).has(result)
  claim every id: Code { @taken.has(id) == ((old @taken).has(id) or id == result) }

  while @taken.has("{@prefix}{@number}") { @number += 1 }
  id: Code = "{@prefix}{@number}"
  @taken.add(id)
  id
}

// Returns the basin that each group becomes, and the merges in order of their first basins.
fn merge_groups(
  model: Model,
  homes: Map<Code, Size>,
  edit ids: FreshIds,
) -> (Map<Size, Basin>, List<Made>) {
  proved require every id, _ in homes { has_basin(model.basins, id) }
  claim are_results(result.0, result.1, model, homes)
  claim every basin in model.basins { homes.get(basin.id) is some(group) and result.0.has(group) }
  claim total_area(result.0.values()) == total_area(model.basins)
  claim every level in 0..model.levels.size {
    total_storage(result.0.values(), level) == total_storage(model.basins, level)
  }

  claim result.1.all_distinct(made => made.new_basin)
  claim every made in result.1 { not (old ids.taken).has(made.new_basin) }

  inside = links_inside(model.links, homes)
  groups = basins_by_group(model.basins, homes)
  var results = Map<Size, Basin>(), merges = List<Made>()
  proof groups_add_up(groups, model.basins, homes)
  for at, entry in groups {
    invariant are_results(results, merges, model, homes)
    invariant results.keys() == groups[..at].map(done => done.key)
    invariant total_area(results.values()) == groups[..at].sum(done => total_area(done.value))
    invariant every level in 0..model.levels.size {
      total_storage(results.values(), level)
        == groups[..at].sum(done => total_storage(done.value, level))
    }

    invariant merges.all_distinct(made => made.new_basin)
    invariant every made in merges {
      ids.taken.has(made.new_basin) and not (old ids.taken).has(made.new_basin)
    }

    invariant ids.taken.has_all(old ids.taken)

    (group, members) = (entry.key, entry.value)
    prove not results.has(group)
    if members.size == 1 {
      results[group] = members[0]
      continue
    }

    part = Model { levels: copy model.levels, basins: members, links: inside[group] }
    prove every link in part.links {
      has_basin(members, link.from) and has_basin(members, link.to)
    }

    (basin, made) = merge_whole(part, ids.use_next())
    prove is_merge_of(made, basin, model, homes, group)
    results[group] = basin
    merges.push(made)
  }

  (results, merges)
}

fn basins_by_group(basins: [Basin], homes: Map<Code, Size>) -> List<MapEntry<Size, List<Basin>>> {
  claim are_groups(result, basins, homes)

  groups = basins.group_by(basin => homes[basin.id])
  prove every basin in basins { homes.has(basin.id) }

  groups.entry_list()
}

fn links_inside(links: [Link], homes: Map<Code, Size>) -> Map<Size, List<Link>> {
  claim every group: Size {
    (result.get(group) else []) == inner_links(links, homes, group)
  }

  var inside = Map<Size, List<Link>>()
  for at, link in links {
    invariant every group: Size {
      (inside.get(group) else []) == inner_links(links[..at], homes, group)
    }

    if homes[link.from] == homes[link.to] { inside.get_or_insert(homes[link.from], []).push(link) }
  }

  inside
}

// Each group goes through the same function as a merge by hand, so the same rules are applied.
fn merge_whole(part: Model, into: Code) -> (Basin, Made) {
  claim result.0.id == into and result.0.area.units == total_area(part.basins)
  claim every level in 0..part.levels.size {
    total_storage([result.0], level) == total_storage(part.basins, level)
  }

  claim result.1.new_basin == into and result.1.basins == part.basins.map(basin => basin.id)
  claim if every link in part.links {
    has_basin(part.basins, link.from) and has_basin(part.basins, link.to)
  } {
    result.1.removed_links == part.links
  }

  ids = part.basins.map(basin => copy basin.id)
  merged = merge(part, Set.of(ids), into) catch _ {
    panic("only basins that may merge are grouped")
  }

  prove part.basins.filter(basin => not Set.of(ids).has(basin.id)).is_empty()
  (
    copy merged.model.basins[0],
    Made { new_basin: into, basins: ids, removed_links: merged.removed_links },
  )
}

// Returns the model with the basin that each group has become, and moves everything to those. Doing
// that for one merge at a time would take a pass over the model for each.
fn reattach(model: Model, homes: Map<Code, Size>, results: Map<Size, Basin>) -> Model {
  claim result.levels == model.levels and result.scenarios == model.scenarios
  claim result.basins == results.values() and is_reattached(model, result, homes, results)

  Model {
    levels: model.levels,
    basins: results.values(),
    links: model.links.filter(link => homes[link.from] != homes[link.to]).map(link => Link {
      ..link,
      from: results[homes[link.from]].id,
      to: results[homes[link.to]].id,
    }),
    gauges: model.gauges.map(gauge => Gauge { ..gauge, basin: results[homes[gauge.basin]].id }),
    scenarios: model.scenarios,
    rainfall: model.rainfall.map(rain => Rain { ..rain, basin: results[homes[rain.basin]].id }),
  }
}

spec fn barriers_between(links: [Link], a: Code, b: Code) -> [Link] {
  links.filter(
    link => link.protected == true
      and ((link.from == a and link.to == b) or (link.from == b and link.to == a))
  )
}

spec fn must_show(link: Link, basins: [Basin], kept: Set<Code>) -> Bool {
  link.protected == true and not (kept.has(link.from) or kept.has(link.to)) and every a in basins {
    every b in basins {
      if a.id == link.from and b.id == link.to { a.target_level == b.target_level }
    }
  }
}

// Whether each refusal has all the protected barriers between its two basins, and none is left out.
spec fn shows_barriers(refusals: [Refused], model: Model, kept: Set<Code>) -> Bool {
  (every refusal in refusals {
    refusal.basins is [a, b]
      and not (kept.has(a) or kept.has(b))
      and not refusal.obstacles.protected_barriers.is_empty()
      and refusal.obstacles.protected_barriers == barriers_between(model.links, a, b)
  })
    and every link in model.links {
      if must_show(link, model.basins, kept) {
        any refusal in refusals { refusal.obstacles.protected_barriers.has(link) }
      }
    }
}

// Returns a refusal for each pair of basins that share a target level and have a protected barrier
// between them, unless either is kept. Their areas don't matter, and nor does a pump between them,
// so the barrier may not be all that keeps them apart.
fn refusals_in(model: Model, kept: Set<Code>, new_basin: Code) -> List<Refused> {
  claim shows_barriers(result, model, kept)

  levels = Map.of(model.basins, basin => (copy basin.id, basin.target_level))
  var barriers = Map<(Code, Code), List<Link>>()
  for at, link in model.links {
    invariant has_barriers(barriers, model.links[..at], levels, kept)

    if not link.is_protected() or kept.has(link.from) or kept.has(link.to) { continue }
    if levels[link.from] == levels[link.to] {
      barriers.get_or_insert(ends_in_order(link), []).push(link)
    }
  }

  pairs = barriers.keys().sorted()
  refusals = pairs.map(pair => Refused {
    new_basin,
    basins: [pair.0, pair.1],
    obstacles: Obstacles { protected_barriers: barriers[pair] },
  })

  proof no_barrier_is_missed(model, kept, levels, barriers, pairs, refusals)
  refusals
}

fn ends_in_order(link: Link) -> (Code, Code) {
  if link.from < link.to { (link.from, link.to) } else { (link.to, link.from) }
}

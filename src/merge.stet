// Merges a group of basins into one.
part proofs/merge

import ./basins { total_area, total_storage }
import ./model { Basin, Code, Gauge, Link, Model, Rain }
import ./obstacles { Obstacles, blocks, explains, may_merge }
import ./validity { has_basin, is_valid_part }

// Whether something that was on the basin `before` is on the right one `after` the merge.
pub spec fn follows(before: Code, after: Code, group: Set<Code>, into: Code) -> Bool {
  if group.has(before) { after == into } else { after == before }
}

// Whether the links that survive are just those with an end outside the group, and nothing has
// changed in them but which basin each end is on.
pub spec fn links_follow(before: [Link], after: [Link], group: Set<Code>, into: Code) -> Bool {
  surviving = before.filter(link => not (group.has(link.from) and group.has(link.to)))
  after.size == surviving.size and every at, link in after {
    link == Link { ..surviving[at], from: link.from, to: link.to }
      and follows(surviving[at].from, link.from, group, into)
      and follows(surviving[at].to, link.to, group, into)
  }
}

pub spec fn gauges_follow(before: [Gauge], after: [Gauge], group: Set<Code>, into: Code) -> Bool {
  after.size == before.size and every at, gauge in after {
    gauge.id == before[at].id and follows(before[at].basin, gauge.basin, group, into)
  }
}

pub spec fn rain_follows(before: [Rain], after: [Rain], group: Set<Code>, into: Code) -> Bool {
  after.size == before.size and every at, rain in after {
    rain == Rain { ..before[at], basin: rain.basin }
      and follows(before[at].basin, rain.basin, group, into)
  }
}

pub spec fn protected_count(links: [Link]) -> Int { links.count(link => link.protected == true) }

pub data Merged { model: Model, removed_links: List<Link> }

// Returns the model with one new basin, `into`, in place of the group's, or fails with the
// Obstacles. It only needs the group's basins and all that's attached to them, so `model` may be
// just that part of a network.
pub fn merge(model: Model, group: Set<Code>, into: Code) -> Merged {
  require any basin in model.basins { group.has(basin.id) }
  proved require every id in group { has_basin(model.basins, id) }
  require every basin in model.basins { basin.id != into }
  require every basin in model.basins { basin.storage.size == model.levels.size }
  claim succeeds == may_merge(model, group)
  claim if fails Obstacles(refusal) { explains(refusal, model, group) }

  claim if succeeds {
    result.model.levels == model.levels and result.model.scenarios == model.scenarios
  }

  claim if succeeds { total_area(result.model.basins) == total_area(model.basins) }
  claim if succeeds {
    every level in 0..model.levels.size {
      total_storage(result.model.basins, level) == total_storage(model.basins, level)
    }
  }

  // The other basins are untouched, and the new one has every member's target level.
  claim if succeeds {
    result.model.basins.last() is some(new)
      and new.id == into
      and result.model.basins == model.basins.filter(basin => not group.has(basin.id)) + [new]
      and every basin in model.basins {
        if group.has(basin.id) { basin.target_level == new.target_level }
      }
  }

  claim if succeeds { links_follow(model.links, result.model.links, group, into) }
  claim if succeeds {
    result.removed_links == model.links.filter(link => group.has(link.from) and group.has(link.to))
  }

  // No link disappears without being reported.
  claim if succeeds {
    result.model.links.size + result.removed_links.size == model.links.size
  }

  // Whatever the rules above allow, no protected barrier is ever lost.
  claim if succeeds {
    protected_count(result.model.links) == protected_count(model.links)
  }

  claim if succeeds {
    gauges_follow(model.gauges, result.model.gauges, group, into)
  }

  claim if succeeds {
    rain_follows(model.rainfall, result.model.rainfall, group, into)
  }

  // The result passes every check of an upload. So no two basins share an id, no link joins a basin
  // to itself, and no link, gauge or rain is left on a basin that's gone.
  claim every elsewhere: List<Code> {
    if succeeds and is_valid_part(model, elsewhere) and not elsewhere.has(into) {
      is_valid_part(result.model, elsewhere)
    }
  }

  prove model.links.filter(link => not (group.has(link.from) and group.has(link.to))).size
      + model.links.filter(link => group.has(link.from) and group.has(link.to)).size
    == model.links.size
  found = obstacles.find(model, group)
  if not found.is_empty() { fail found }

  members = model.basins.filter(basin => group.has(basin.id))
  others = model.basins.filter(basin => not group.has(basin.id))
  combined = basins.combine(members, into)
  prove every level in 0..model.levels.size {
    total_storage(others + [combined], level) == total_storage(model.basins, level)
  } by {
    prove total_storage(members, level) + total_storage(others, level)
      == total_storage(model.basins, level)
    prove total_storage([combined], level) == total_storage(members, level)
  }

  spec new = combined
  after = Model {
    levels: model.levels,
    basins: others + [combined],
    links: reattach_links(model.links, group, into),
    gauges: model.gauges.map(gauge => Gauge { ..gauge, basin: moved(gauge.basin, group, into) }),
    scenarios: model.scenarios,
    rainfall: model.rainfall.map(rain => Rain { ..rain, basin: moved(rain.basin, group, into) }),
  }

  proof stays_valid(model, after, group, new)
  Merged { model: after, removed_links: model.links.filter(link => link.is_inside(group)) }
}

fn reattach_links(links: [Link], group: Set<Code>, into: Code) -> List<Link> {
  claim links_follow(links, result, group, into)
  claim if every link in links { not blocks(link, group) } {
    protected_count(result) == protected_count(links)
  }

  links.filter(link => not link.is_inside(group)).map(link => Link {
    ..link,
    from: moved(link.from, group, into),
    to: moved(link.to, group, into),
  })
}

fn moved(basin: Code, group: Set<Code>, into: Code) -> Code {
  if group.has(basin) { into } else { basin }
}

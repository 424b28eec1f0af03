// Works out a coarsening: its merges, the model that they leave, and what the barriers prevented.
import json { Json }
import ./grouping { Limits }
import ./merge { merge }
import ./model { Basin, Code, Gauge, Link, Model, Rain }
import ./obstacles { Obstacles }

// This leaves a new id room for any number.
pub type Prefix = Code where it.size <= 50, "must be at most 50 characters"

pub data Made is Json { new_basin: Code, basins: List<Code>, removed_links: List<Link> }
pub data Refused is Json { new_basin: Code, basins: List<Code>, obstacles: Obstacles }

pub data Report is Json {
  basins_before: Int,
  basins_after: Int,
  merges: List<Made>,
  refusals: List<Refused>,
}

pub fn Report.merged_ids(self) -> List<Code> { @merges.flat_map(made => copy made.basins) }

pub fn Report.new_ids(self) -> Set<Code> { Set.of(@merges.map(made => copy made.new_basin)) }

pub data Coarsened { model: Model, report: Report }

// `model` is a whole network, in the order of a download. `former_ids` are the basins that it once
// had.
pub fn coarsen(model: Model, former_ids: [Code], prefix: Prefix, limits: Limits) -> Coarsened {
  homes = grouping.choose(model, limits)
  inside = model.links
    .filter(link => homes[link.from] == homes[link.to])
    .group_by(link => homes[link.from])
  var ids = FreshIds {
    prefix,
    taken: Set.of(model.basins.map(basin => copy basin.id) + former_ids),
  }

  var results = Map<Size, Basin>(), merges = List<Made>()
  for group, members in model.basins.group_by(basin => homes[basin.id]) {
    if members.size == 1 {
      results[group] = members[0]
      continue
    }

    part = Model { levels: copy model.levels, basins: members, links: inside[group] }
    (basin, made) = merge_whole(part, ids.use_next())
    results[group] = basin
    merges.push(made)
  }

  after = reattach(model, homes, results)
  report = Report {
    basins_before: model.basins.size,
    basins_after: after.basins.size,
    merges,
    refusals: refusals_in(after, limits.keep_basins, ids.use_next()),
  }

  Coarsened { model: after, report }
}

// No number below `number` gives an id that isn't taken.
data FreshIds { prefix: Prefix, taken: Set<Code>, number: Size = 1 }

fn FreshIds.use_next(edit self) -> Code {
  while @taken.has("{@prefix}{@number}") { @number += 1 }
  id: Code = "{@prefix}{@number}"
  @taken.add(id)
  id
}

// Each group goes through the same function as a merge by hand, so the same rules are applied.
fn merge_whole(part: Model, into: Code) -> (Basin, Made) {
  ids = part.basins.map(basin => copy basin.id)
  merged = merge(part, Set.of(ids), into) catch _ {
    panic("only basins that may merge are grouped")
  }

  (
    copy merged.model.basins[0],
    Made { new_basin: into, basins: ids, removed_links: merged.removed_links },
  )
}

// Returns the model with the basin that each group has become, and moves everything to those. Doing
// that for one merge at a time would take a pass over the model for each.
fn reattach(model: Model, homes: Map<Code, Size>, results: Map<Size, Basin>) -> Model {
  Model {
    levels: model.levels,
    basins: results.values(),
    links: model.links.filter(link => homes[link.from] != homes[link.to]).map(link => Link {
      ..link,
      from: results[homes[link.from]].id,
      to: results[homes[link.to]].id,
    }),
    gauges: model.gauges.map(gauge => Gauge { ..gauge, basin: results[homes[gauge.basin]].id }),
    scenarios: model.scenarios,
    rainfall: model.rainfall.map(rain => Rain { ..rain, basin: results[homes[rain.basin]].id }),
  }
}

// Returns a refusal for each pair of basins that only protected barriers keep from merging.
fn refusals_in(model: Model, kept: Set<Code>, new_basin: Code) -> List<Refused> {
  levels = Map.of(model.basins, basin => (copy basin.id, basin.target_level))
  barriers = model.links
    .filter(link => link.is_protected() and levels[link.from] == levels[link.to])
    .filter(link => not kept.has(link.from) and not kept.has(link.to))
    .group_by(link => ends_in_order(link))
  barriers.keys().sorted().map(pair => Refused {
    new_basin,
    basins: pair,
    obstacles: Obstacles { protected_barriers: barriers[pair] },
  })
}

fn ends_in_order(link: Link) -> List<Code> {
  if link.from < link.to { [link.from, link.to] } else { [link.to, link.from] }
}

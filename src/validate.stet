// Checks that the parts of an uploaded model fit together. Their types check each value alone.
import ./model {
  Basin, Code, CubicMeters, Link, Model, SquareMeters, max_total_area, max_total_volume,
}
import ./basins { total_area, total_storage }
import ./validity {
  are_basins_valid, are_rising, has_basin, is_link_valid, is_rainfall_valid, is_valid, never_falls,
  wet_area,
}

// `field` is a path into the model, such as "links[3].from".
pub data Flaw { field: Text, reason: Literal }

// Fails with the first flaw that it finds.
pub fn validate(model: Model) {
  claim succeeds == is_valid(model)

  check_levels(model)
  check_ids("basins", model.basins.map(basin => copy basin.id))
  check_ids("links", model.links.map(link => copy link.id))
  check_ids("gauges", model.gauges.map(gauge => copy gauge.id))
  check_ids("scenarios", model.scenarios.map(scenario => copy scenario.id))
  check_basins(model.basins, model.levels.size)

  basin_ids = Set.of(model.basins.map(basin => copy basin.id))
  prove every id: Code { basin_ids.has(id) == has_basin(model.basins, id) }
  for at, link in model.links {
    invariant every done in 0..at { is_link_valid(model.links[done], model.basins, []) }

    check_link("links[{at}]", link, basin_ids)
  }

  for at, gauge in model.gauges {
    if not basin_ids.has(gauge.basin) { fail no_such_basin("gauges[{at}].basin") }
  }

  check_rainfall(model)
}

fn flaw(take field: Text, reason: Literal) -> Flaw { Flaw { field, reason } }

fn no_such_basin(take field: Text) -> Flaw { flaw(field, "isn't one of the basins") }

fn check_levels(model: Model) {
  claim succeeds == are_rising(model.levels)

  if model.levels.is_empty() { fail flaw("levels", "can't be empty") }
  for at in 1..model.levels.size {
    if model.levels[at] <= model.levels[at - 1] {
      fail flaw("levels[{at}]", "must be above the level before it")
    }
  }
}

fn check_ids(list: Str, ids: [Code]) {
  claim succeeds == ids.all_distinct(id => id)

  var seen = Set<Code>()
  for at, id in ids {
    if not seen.add(id) { fail flaw("{list}[{at}].id", "is used twice") }
  }
}

fn check_basins(basins: [Basin], level_count: Size) {
  require level_count > 0
  claim succeeds == are_basins_valid(basins, level_count)

  if basins.is_empty() { fail flaw("basins", "can't be empty") }
  var area: SquareMeters = 0, volume: CubicMeters = 0
  for at, basin in basins {
    invariant area.units == total_area(basins[..at]) and area <= max_total_area
    invariant volume.units == total_storage(basins[..at], level_count - 1)
      and volume <= max_total_volume
    invariant every level in 0..level_count { total_storage(basins[..at], level) <= volume.units }

    if basin.storage.size != level_count {
      fail flaw("basins[{at}].storage", "must have one volume for each level")
    }

    if not basin.storage.is_sorted() {
      fail flaw("basins[{at}].storage", "can't fall as the water rises")
    }

    // No level holds more than the highest, so this bounds the totals at all of them.
    prove every level in 0..level_count { basin.storage[level] <= basin.storage[level_count - 1] }
    volume += basin.storage.last() else panic("there's at least one level")
    area += basin.area
    if volume > max_total_volume { fail flaw("basins", "hold too much water in all") }
    if area > max_total_area { fail flaw("basins", "cover too much land in all") }
  }
}

fn check_link(path: Str, link: Link, basin_ids: Set<Code>) {
  if not basin_ids.has(link.from) { fail no_such_basin("{path}.from") }
  if not basin_ids.has(link.to) { fail no_such_basin("{path}.to") }
  if link.from == link.to {
    fail flaw("{path}.to", "can't be the basin that the link is from")
  }

  if (link.kind == :pump) != (link.capacity is not none) {
    fail flaw("{path}.capacity", "must be given for a pump, and only for a pump")
  }

  if (link.kind == :barrier) != (link.protected is not none) {
    fail flaw("{path}.protected", "must be given for a barrier, and only for a barrier")
  }
}

fn check_rainfall(model: Model) {
  proved require model.basins.all_distinct(basin => basin.id)
  proved require model.scenarios.all_distinct(scenario => scenario.id)
  claim succeeds == is_rainfall_valid(model)

  areas = Map.of(model.basins, basin => (copy basin.id, basin.area))
  step_counts = Map.of(model.scenarios, scenario => (copy scenario.id, scenario.steps))
  var covered = Map<(Code, Code), SquareMeters>()
  for at, rain in model.rainfall {
    invariant every key: (Code, Code) {
      wet_area(model.rainfall[..at], key.0, key.1)
        == if covered.get(key) is some(sum) { sum.units } else { 0 }
    }

    invariant every key, sum in covered { areas.get(key.1) is some(whole) and sum <= whole }
    invariant every done in 0..at {
      covered.has((model.rainfall[done].scenario, model.rainfall[done].basin))
    }

    basin_area = areas.get(rain.basin) else fail no_such_basin("rainfall[{at}].basin")
    steps = step_counts.get(rain.scenario)
      else fail flaw("rainfall[{at}].scenario", "isn't one of the scenarios")
    if rain.depths.size != steps {
      fail flaw("rainfall[{at}].depths", "must have one depth for each of the scenario's steps")
    }

    edit wet = covered.get_or_insert((rain.scenario, rain.basin), 0)
    wet += rain.area
    if wet > basin_area {
      fail flaw("rainfall[{at}].area", "makes the scenario cover more land than the basin has")
    }
  }
}

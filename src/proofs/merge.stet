// Why a merge leaves a valid model valid.
part of merge

import /src/validity { are_basins_valid, is_link_valid, is_rainfall_valid, never_falls, wet_area }

spec fn replaces_group(before: [Basin], after: [Basin], group: Set<Code>, new: Basin) -> Bool {
  members = before.filter(basin => group.has(basin.id))
  after == before.filter(basin => not group.has(basin.id)) + [new]
    and not has_basin(before, new.id)
    and new.area.units == total_area(members)
    and every level, volume in new.storage { volume.units == total_storage(members, level) }
}

proof fn stays_valid(before: Model, after: Model, group: Set<Code>, new: Basin) {
  require after.levels == before.levels and after.scenarios == before.scenarios
  require replaces_group(before.basins, after.basins, group, new)
    and new.storage.size == before.levels.size
  require links_follow(before.links, after.links, group, new.id)
  require gauges_follow(before.gauges, after.gauges, group, new.id)
  require rain_follows(before.rainfall, after.rainfall, group, new.id)
  claim every elsewhere: List<Code> {
    if is_valid_part(before, elsewhere) and not elsewhere.has(new.id) {
      is_valid_part(after, elsewhere)
    }
  } by {
    if is_valid_part(before, elsewhere) and not elsewhere.has(new.id) {
      basins_stay_valid(before.basins, after.basins, group, new)
      links_stay_valid(before, after, group, new, elsewhere)
      rain_stays_valid(before, after, group, new)
    }
  }
}

proof fn basins_stay_valid(before: [Basin], after: [Basin], group: Set<Code>, new: Basin) {
  require replaces_group(before, after, group, new)
  require before.all_distinct(basin => basin.id) and are_basins_valid(before, new.storage.size)
  claim after.all_distinct(basin => basin.id)
  claim are_basins_valid(after, new.storage.size)

  members = before.filter(basin => group.has(basin.id))
  others = before.filter(basin => not group.has(basin.id))
  prove every level in 1..new.storage.size {
    total_storage(members, level - 1) <= total_storage(members, level)
  }

  prove total_area(after) == total_area(before)
  prove every level in 0..new.storage.size {
    total_storage(after, level) == total_storage(before, level)
  } by {
    prove total_storage(members, level) + total_storage(others, level)
      == total_storage(before, level)
  }
}

proof fn links_stay_valid(
  before: Model,
  after: Model,
  group: Set<Code>,
  new: Basin,
  elsewhere: [Code],
) {
  require replaces_group(before.basins, after.basins, group, new) and not elsewhere.has(new.id)
  require links_follow(before.links, after.links, group, new.id)
  require before.links.all_distinct(link => link.id)
  require every link in before.links { is_link_valid(link, before.basins, elsewhere) }
  claim after.links.all_distinct(link => link.id)
  claim every link in after.links { is_link_valid(link, after.basins, elsewhere) }
}

// A scenario's rain fitted on each member's land, so all of it fits on their sum.
proof fn rain_stays_valid(before: Model, after: Model, group: Set<Code>, new: Basin) {
  require replaces_group(before.basins, after.basins, group, new)
  require rain_follows(before.rainfall, after.rainfall, group, new.id)
  require after.scenarios == before.scenarios
  require before.basins.all_distinct(basin => basin.id) and is_rainfall_valid(before)
  claim is_rainfall_valid(after)

  members = before.basins.filter(basin => group.has(basin.id))
  prove every at, rain in after.rainfall {
    any basin in after.basins {
      basin.id == rain.basin
        and wet_area(after.rainfall, rain.scenario, rain.basin) <= basin.area.units
    }
  } by {
    if group.has(before.rainfall[at].basin) {
      prove every basin in members {
        wet_area(before.rainfall, rain.scenario, basin.id) <= basin.area.units
      } by {
        fits_on_basin(before, rain.scenario, basin)
      }

      fits_on_all(before.rainfall, rain.scenario, members)
      prove every series in before.rainfall {
        has_basin(members, series.basin) == group.has(series.basin) and series.basin != new.id
      }
    } else {
      stays_put(before.rainfall, after.rainfall, group, new.id, rain.scenario, rain.basin)
    }
  }
}

spec fn wet_area_of_all(rainfall: [Rain], scenario: Code, basins: [Basin]) -> Int {
  rainfall.sum(rain => if rain.scenario == scenario and has_basin(basins, rain.basin) {
    rain.area.units
  } else {
    0
  })
}

proof fn fits_on_basin(model: Model, scenario: Code, basin: Basin) {
  require model.basins.all_distinct(each => each.id)
    and is_rainfall_valid(model)
    and model.basins.has(basin)
  claim wet_area(model.rainfall, scenario, basin.id) <= basin.area.units
}

proof fn fits_on_all(rainfall: [Rain], scenario: Code, basins: [Basin]) {
  require every basin in basins { wet_area(rainfall, scenario, basin.id) <= basin.area.units }
  claim wet_area_of_all(rainfall, scenario, basins) <= total_area(basins)

  if basins.last() is some(last) {
    rest = basins[..basins.size - 1]
    fits_on_all(rainfall, scenario, rest)
  }
}

proof fn stays_put(
  before: [Rain],
  after: [Rain],
  group: Set<Code>,
  into: Code,
  scenario: Code,
  basin: Code,
) {
  require rain_follows(before, after, group, into) and basin != into and not group.has(basin)
  claim wet_area(after, scenario, basin) == wet_area(before, scenario, basin)
}

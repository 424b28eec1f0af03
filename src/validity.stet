// What it means for the parts of a model to fit together. Only claims use these.
import ./basins { total_area, total_storage }
import ./model { Basin, Code, Level, Link, Model, Rain, max_total_area, max_total_volume }

pub spec fn is_valid(model: Model) -> Bool { is_valid_part(model, []) }

// A merge loads only part of a network, whose links may also end on the basins that are
// `elsewhere`.
pub spec fn is_valid_part(model: Model, elsewhere: [Code]) -> Bool {
  are_rising(model.levels)
    and model.basins.all_distinct(basin => basin.id)
    and model.links.all_distinct(link => link.id)
    and model.gauges.all_distinct(gauge => gauge.id)
    and model.scenarios.all_distinct(scenario => scenario.id)
    and are_basins_valid(model.basins, model.levels.size)
    and (every link in model.links { is_link_valid(link, model.basins, elsewhere) })
    and (every gauge in model.gauges { has_basin(model.basins, gauge.basin) })
    and is_rainfall_valid(model)
}

pub spec fn has_basin(basins: [Basin], id: Code) -> Bool {
  any basin in basins { basin.id == id }
}

pub spec fn are_rising(levels: [Level]) -> Bool {
  levels.size > 0 and every at in 1..levels.size { levels[at - 1] < levels[at] }
}

pub spec fn are_basins_valid(basins: [Basin], level_count: Int) -> Bool {
  basins.size > 0
    and (every basin in basins { basin.storage.size == level_count and never_falls(basin) })
    and total_area(basins) <= max_total_area.units
    and every level in 0..level_count { total_storage(basins, level) <= max_total_volume.units }
}

pub spec fn never_falls(basin: Basin) -> Bool {
  every at in 1..basin.storage.size { basin.storage[at - 1] <= basin.storage[at] }
}

pub spec fn is_link_valid(link: Link, basins: [Basin], elsewhere: [Code]) -> Bool {
  (has_basin(basins, link.from) or elsewhere.has(link.from))
    and (has_basin(basins, link.to) or elsewhere.has(link.to))
    and link.from != link.to
    and (link.kind == :pump) == (link.capacity is not none)
    and (link.kind == :barrier) == (link.protected is not none)
}

pub spec fn is_rainfall_valid(model: Model) -> Bool {
  every rain in model.rainfall {
    (any scenario in model.scenarios {
      scenario.id == rain.scenario and scenario.steps == rain.depths.size
    })
      and any basin in model.basins {
        basin.id == rain.basin
          and wet_area(model.rainfall, rain.scenario, rain.basin) <= basin.area.units
      }
  }
}

// How much of a basin's land a scenario's rain falls on, in the smallest units.
pub spec fn wet_area(rainfall: [Rain], scenario: Code, basin: Code) -> Int {
  rainfall.sum(rain => if rain.scenario == scenario and rain.basin == basin {
    rain.area.units
  } else {
    0
  })
}

// Whichever of a valid model's basins are merged, their sums fit in one basin.
pub proof fn sums_stay_in_range(model: Model, elsewhere: [Code], group: Set<Code>) {
  require is_valid_part(model, elsewhere)

  spec members = model.basins.filter(basin => group.has(basin.id))
  claim 0 <= total_area(members) <= max_total_area.units
  claim every level in 0..model.levels.size {
    0 <= total_storage(members, level) <= max_total_volume.units
  }
}

// What a merge or a coarsening may ask for, and the checks on that.
import error
import json { Json }
import ./coarsen { Prefix }
import ./grouping { BasinCount, Limits }
import ./model { Area, Code, Model }
import ./validity { has_basin }

type Chosen = List<Code> where it.size >= 2, "must list at least two basins"
pub data NewMerge is Json { basins: Chosen, new_basin: Code }

// A request that sets no limit at all is refused as it's read. Whether its limits go together is
// for `check_min_area`, which can name the field at fault.
pub data NewCoarsening {
  prefix: Prefix,
  max_area: Area? = none,
  min_area: Area? = none,
  target_basins: BasinCount? = none,
  keep_basins: List<Code> = [],
  keep_pumps: Bool = true,
} where sets_a_limit(max_area, min_area, target_basins), "needs max_area or target_basins"

pub NewCoarsening is Json

fn sets_a_limit(max_area: Area?, min_area: Area?, target_basins: BasinCount?) -> Bool {
  max_area is not none or min_area is not none or target_basins is not none
}

pub fn NewCoarsening.check_min_area(self) {
  claim succeeds
    == (@min_area is none
      or (@min_area is some(least) and @max_area is some(most) and least <= most))

  if @min_area is some(least) and not (@max_area is some(most) and least <= most) {
    fail error.with_field(
      error.bad_request("needs a max_area that's at least as large"),
      "min_area",
    )
  }
}

// Fails unless the basins to keep are different basins of the model.
pub fn NewCoarsening.limits_for(self, model: Model) -> Limits {
  claim if succeeds {
    result.max_area == @max_area
      and result.min_area == @min_area
      and result.target_basins == @target_basins
      and result.keep_basins.keys() == @keep_basins
      and result.keep_pumps == @keep_pumps
  }

  Limits {
    max_area: @max_area,
    min_area: @min_area,
    target_basins: @target_basins,
    keep_basins: group_in(model, @keep_basins, "keep_basins"),
    keep_pumps: @keep_pumps,
  }
}

// Fails unless each of `chosen` is a different basin of the model. `field` is the request's name
// for them.
pub fn group_in(model: Model, chosen: [Code], field: Str) -> Set<Code> {
  claim succeeds
    == (chosen.all_distinct(id => id) and every id in chosen { has_basin(model.basins, id) })
  claim if succeeds { result.keys() == chosen }

  known = Set.of(model.basins.map(basin => copy basin.id))
  var group = Set<Code>()
  for at, id in chosen {
    invariant group.keys() == chosen[..at]

    if not known.has(id) {
      unknown = error.conflict("isn't one of the network's basins", code: "unknown_basin")
      fail error.with_field(unknown, "{field}[{at}]")
    }

    if not group.add(id) {
      fail error.with_field(error.bad_request("is listed twice"), "{field}[{at}]")
    }
  }

  group
}

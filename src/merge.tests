import ./model { Basin, max_total_area, max_total_volume }
import ./samples { polder }
import ./validate { validate }

fn merged(model: Model, group: [Code], into: Code = "new") -> Model {
  merge(model, Set.of(group), into).model
}

fn ends(model: Model) -> List<Text> { model.links.map(link => "{link.id} {link.from}>{link.to}") }

test "the new basin has its members' land and storage, to the last decimal" {
  model = merged(polder(), ["north", "south"])
  expect model.basins.map(basin => copy basin.id) == ["east", "river", "town", "new"]
  expect model.basins[3]
    == Basin { id: "new", area: 30_000.75, target_level: -1.5, storage: [100, 1200.3, 13_000] }
}

test "inside links go, and outside ones are reattached as they were" {
  model = merged(polder(), ["north", "south", "east"])
  expect ends(model) == ["culvert new>town", "dike new>town", "inlet river>new", "mill new>river"]
  expect model.links[2].capacity == 0.25 and model.links[3].capacity == 1.75
}

test "a pump can connect a group, and then doesn't survive" {
  var before = polder()
  before.basins[2].target_level = -1.5
  model = merged(before, ["north", "river"])
  expect model.links.filter(link => link.kind == :pump).map(link => copy link.id) == ["mill"]
  expect ends(model).has("mill south>new")
}

test "gauges and rain move to the new basin, and the rain keeps its own land" {
  model = merged(polder(), ["north", "south"])
  expect model.gauges.map(gauge => copy gauge.basin) == ["new", "town"]
  expect model.rainfall.map(rain => "{rain.basin} {rain.area} {rain.depths[0]}")
    == ["new 10000.50 12.500", "new 20000.25 8.000", "town 8000.00 5.000"]
}

test "a protected barrier can't be merged away in two steps" {
  model = merged(polder(), ["east", "town"], "village")
  expect merged(model, ["village", "south"]) fails Obstacles { protected_barriers: [_], .. }
}

test "the largest totals that an upload may have fit in one basin" {
  var model = polder()
  model.links.retain(link => not link.is_protected())
  model.basins[2].target_level = -1.5
  model.basins[0].area = max_total_area - 43_000.75
  model.basins[0].storage[2] = max_total_volume - 21_000
  validate(model)
  whole = merged(model, ["east", "north", "river", "south", "town"])
  expect whole.basins[0].area == max_total_area and whole.basins[0].storage[2] == max_total_volume
  validate(whole)
}

import json
import ./samples { polder }

// Returns the field that's at fault once the sample model has been changed.
fn flaw_after(change: fn(edit Model)) -> Text {
  var model = polder()
  change(edit model)
  validate(model) catch found { return found.field }
  "none"
}

expect flaw_after(_ => {}) == "none"

test "levels rise, and each basin's storage follows them" {
  expect flaw_after(model => model.levels.clear()) == "levels"
  expect flaw_after(model => model.levels[1] = -2) == "levels[1]"
  expect flaw_after(model => model.levels.reverse()) == "levels[1]"
  expect flaw_after(model => model.basins.clear()) == "basins"
  expect flaw_after(model => model.basins[1].storage.truncate(2)) == "basins[1].storage"
  expect flaw_after(model => model.basins[1].storage.push(9000)) == "basins[1].storage"
  expect flaw_after(model => model.basins[1].storage[2] = 500) == "basins[1].storage"
  expect flaw_after(model => model.basins[1].storage[2] = 500.1) == "none"
}

test "the totals fit in one basin" {
  expect flaw_after(model => model.basins[0].area = max_total_area - 43_000.75) == "none"
  expect flaw_after(model => model.basins[0].area = max_total_area - 43_000.74) == "basins"
  expect flaw_after(model => model.basins[0].storage[2] = max_total_volume - 21_000) == "none"
  expect flaw_after(model => model.basins[0].storage[2] = max_total_volume - 20_999.999) == "basins"
}

test "no id is used twice in a list" {
  expect flaw_after(model => model.basins[1].id = "east") == "basins[1].id"
  expect flaw_after(model => model.links[5].id = "dike") == "links[5].id"
  expect flaw_after(model => model.gauges[1].id = "bridge") == "gauges[1].id"
  expect flaw_after(model => model.scenarios.push(copy model.scenarios[0])) == "scenarios[1].id"
  expect flaw_after(model => model.gauges[1].id = "town") == "none"
}

test "a link joins two basins, and has what its kind needs" {
  expect flaw_after(model => model.links[0].from = "sea") == "links[0].from"
  expect flaw_after(model => model.links[0].to = "sea") == "links[0].to"
  expect flaw_after(model => model.links[0].to = "east") == "links[0].to"
  expect flaw_after(model => model.links[0].capacity = 1) == "links[0].capacity"
  expect flaw_after(model => model.links[3].capacity = none) == "links[3].capacity"
  expect flaw_after(model => model.links[1].protected = none) == "links[1].protected"
  expect flaw_after(model => model.links[3].protected = true) == "links[3].protected"
}

test "gauges and rain are on basins, and rain fits its scenario and its land" {
  expect flaw_after(model => model.gauges[0].basin = "sea") == "gauges[0].basin"
  expect flaw_after(model => model.rainfall[0].basin = "sea") == "rainfall[0].basin"
  expect flaw_after(model => model.rainfall[0].scenario = "drizzle") == "rainfall[0].scenario"
  expect flaw_after(model => model.rainfall[0].depths.push(1)) == "rainfall[0].depths"
  expect flaw_after(model => model.rainfall[0].area = 10_000.51) == "rainfall[0].area"
  expect flaw_after(model => model.rainfall[2].basin = "south") == "rainfall[2].area"
}

test "a value that's out of range, or would have to be rounded, can't be read" {
  basin = `{"id":"a","area":1.25,"target_level":-1.5,"storage":[7]}`
  expect json.try_decode<Basin>(basin) is not none
  (good, bad) = each(
    (`"a"`, `""`),
    (`"a"`, `".."`),
    (`"a"`, `"a/b"`),
    ("1.25", "0"),
    ("1.25", "1.255"),
    ("-1.5", "-1.5001"),
    ("7", "-7"),
    ("7", "1e30"),
  )
  expect json.try_decode<Basin>(basin.replace(good, bad)) is none
}

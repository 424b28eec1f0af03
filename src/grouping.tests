import random
import ./plain { Plain }
import ./samples { polder }

fn groups_of(model: Model, limits: Limits) -> List<List<Code>> {
  homes = choose(model, limits)
  homes.keys().group_by(id => homes[id]).values()
}

fn in_polder(limits: Limits) -> Text {
  groups_of(polder(), limits).map(group => group.join("+")).join(" ")
}

test "the least group goes first, and a way around the dike doesn't join its two sides" {
  expect in_polder(Limits { target_basins: 5 }) == "east north river south town"
  expect in_polder(Limits { target_basins: 4 }) == "east+town north river south"
  expect in_polder(Limits { target_basins: 1 }) == "east+town north+south river"
}

test "a group may have exactly the largest area" {
  expect in_polder(Limits { max_area: 38_000 }) == "east+town north+south river"
  expect in_polder(Limits { max_area: 37_999.99 }) == "east north+south river town"
  expect in_polder(Limits { max_area: 0.01 }) == "east north river south town"
}

test "a kept basin stays alone, and another target level keeps a basin apart even without its pumps" {
  limits = Limits { target_basins: 1, keep_basins: Set.of([Code("town")]), keep_pumps: false }
  expect in_polder(limits) == "east+north+south river town"
}

test "a sliver passes over a smaller neighbor that's behind a dike or at another target level" {
  // The town's smallest neighbor is south, and north's is the river.
  limits = Limits { max_area: 10_001, min_area: 10_001, keep_pumps: each(true, false) }
  expect in_polder(limits) == "east+town north+south river"
}

test "a sliver is left if it's kept, if its neighbors are, or if the target has been reached" {
  limits = Limits { max_area: 10_001, min_area: 10_001 }
  kept = Set.of([Code(each("town", "east"))])
  expect in_polder(Limits { ..limits, keep_basins: kept }) == "east north+south river town"
  expect in_polder(Limits { ..limits, target_basins: 4 }) == "east+town north river south"
}

test "a sliver doesn't remove a kept pump" {
  var model = polder()
  model.links.push(Link { id: "lift", kind: :pump, from: "town", to: "east", capacity: 1 })
  limits = Limits { max_area: 9_000, min_area: 9_000 }
  expect groups_of(model, limits).size == 5
  expect groups_of(model, Limits { ..limits, keep_pumps: false })[0] == ["east", "town"]
}

test "the groups are those of a plain model" (seed: u32) {
  var rng = random.new(seed)
  model = plain.random_model(edit rng)
  limits = plain.random_limits(edit rng, model)
  expect groups_of(model, limits) == Plain(model).groups(limits)
}

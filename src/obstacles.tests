import ./samples { polder }

fn obstacles_to(group: [Code]) -> Obstacles { find(polder(), Set.of(group)) }

fn barriers_in(found: Obstacles) -> List<Code> {
  found.protected_barriers.map(link => copy link.id)
}

test "a channel or an unprotected barrier is no obstacle, nor a protected one at the edge" {
  expect obstacles_to(["north", "south", "east"]).is_empty()
  expect obstacles_to(["east", "town"]).is_empty()
}

test "a protected barrier is the only obstacle between the basins that it joins" {
  expect obstacles_to(["town", "south"]) == Obstacles { protected_barriers: [polder().links[1]] }
}

test "a way around a protected barrier doesn't allow the merge" {
  expect barriers_in(obstacles_to(["south", "east", "town"])) == ["dike"]
}

test "target levels a millimeter apart aren't the same" {
  var model = polder()
  model.basins[3].target_level = -1.501
  expect find(model, Set.of<Code>(["north", "south"])).target_levels == [
    BasinLevel { basin: "north", target_level: -1.5 },
    BasinLevel { basin: "south", target_level: -1.501 },
  ]
}

test "every kind of obstacle is reported at once" {
  var model = polder()
  model.links.retain(link => link.kind != :pump)
  found = find(model, Set.of<Code>(["south", "town", "river"]))
  expect barriers_in(found) == ["dike"]
  expect found.target_levels.size == 3 and found.unreachable == ["river"]
}

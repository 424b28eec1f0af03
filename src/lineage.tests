test "originals are found through any number of merges" {
  lineage = Lineage([
    Step { id: 1, new_basin: "x", basins: ["c", "a"] },
    Step { id: 2, new_basin: "y", basins: ["d", "e"] },
    Step { id: 3, new_basin: "z", basins: ["b", "x"] },
  ])
  expect lineage.originals("z") == ["a", "b", "c"]
  expect lineage.originals("y") == ["d", "e"]
  expect lineage.originals("f") == ["f"]
}

test "a basin that grew one neighbor at a time is traced to them all" {
  steps =
    List.filled_by(20_000, n => Step { id: n, new_basin: "m{n + 1}", basins: ["m{n}", "b{n}"] })
  expect Lineage(steps).originals("m20000").size == 20_001
}

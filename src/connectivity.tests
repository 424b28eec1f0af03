fn channels(ends: [(Code, Code)]) -> List<Link> {
  ends.map(((from, to)) => Link { id: "{from}-{to}", kind: :channel, from, to })
}

fn cut_off(group: [Code], ends: [(Code, Code)]) -> List<Code> {
  unreachable(Set.of(group), channels(ends))
}

test "links connect basins in either direction and in any order" {
  expect cut_off(["a", "b", "c", "d"], [("d", "c"), ("b", "c"), ("b", "a")]).is_empty()
}

test "a path through a basin outside the group doesn't count" {
  expect cut_off(["a", "c"], [("a", "b"), ("b", "c")]) == ["c"]
}

test "two pairs aren't connected, though every basin has a neighbor" {
  expect cut_off(["a", "b", "c", "d"], [("a", "b"), ("b", "a"), ("c", "d")]) == ["c", "d"]
}

expect cut_off([], []).is_empty() and cut_off(["a"], []).is_empty()

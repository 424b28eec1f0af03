// Whether a group of basins hangs together by the links between its members.
import graph
import ./model { Code, Link }

// Whether no link inside the group runs between `side` and the rest.
pub spec fn is_uncrossed(side: Set<Code>, group: Set<Code>, links: [Link]) -> Bool {
  every link in links {
    if group.has(link.from) and group.has(link.to) { side.has(link.from) == side.has(link.to) }
  }
}

// Whether the group can't be split in two without cutting a link.
pub spec fn is_connected(group: Set<Code>, links: [Link]) -> Bool {
  every side: Set<Code> {
    if is_uncrossed(side, group, links) {
      every a in group {
        every b in group { side.has(a) == side.has(b) }
      }
    }
  }
}

// Whether the group can be split, without cutting a link, so that `a` and `b` are on different
// sides.
pub spec fn are_apart(a: Code, b: Code, group: Set<Code>, links: [Link]) -> Bool {
  any side: Set<Code> {
    is_uncrossed(side, group, links) and side.has(a) != side.has(b)
  }
}

// Whether `ids` has just the members that no chain of links in the group joins to its first.
pub spec fn lists_cut_off(ids: [Code], group: Set<Code>, links: [Link]) -> Bool {
  every id: Code {
    ids.has(id) == (group.has(id) and are_apart(group.keys()[0], id, group, links))
  }
}

// Returns the members that can't be reached from the group's first. A link's direction is ignored.
pub fn unreachable(group: Set<Code>, links: [Link]) -> List<Code> {
  claim result.is_empty() == is_connected(group, links)
  claim lists_cut_off(result, group, links)

  members = group.keys()
  first = members.first() else return []
  reached = reached_from(first, group, links)
  missed = members.filter(member => not reached.has(member))
  prove if missed.is_empty() {
    every member in group { reached.has(member) }
  }

  missed
}

fn reached_from(start: Code, group: Set<Code>, links: [Link]) -> Set<Code> {
  claim result.has(start) and is_uncrossed(result, group, links)
  claim every side: Set<Code> {
    if is_uncrossed(side, group, links) {
      every id in result { side.has(id) == side.has(start) }
    }
  }

  neighbors = neighbors_inside(group, links)
  graph.reachable([copy start], id => copy neighbors.get(id) else [])
}

spec fn is_listed(neighbors: Map<Code, List<Code>>, a: Code, b: Code) -> Bool {
  neighbors.get(a) is some(ids) and ids.has(b)
}

fn neighbors_inside(group: Set<Code>, links: [Link]) -> Map<Code, List<Code>> {
  claim every link in links {
    if link.is_inside(group) {
      is_listed(result, link.from, link.to) and is_listed(result, link.to, link.from)
    }
  }

  claim every side: Set<Code> {
    if is_uncrossed(side, group, links) {
      every a, ids in result {
        every b in ids { side.has(a) == side.has(b) }
      }
    }
  }

  var neighbors = Map<Code, List<Code>>()
  for link in links {
    if not link.is_inside(group) { continue }
    neighbors.get_or_insert(link.from, []).push(link.to)
    neighbors.get_or_insert(link.to, []).push(link.from)
  }

  neighbors
}

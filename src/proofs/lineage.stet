// Why searching back from a basin finds just the originals that were merged into it.
part of lineage

spec fn is_made(steps: [Step], id: Code) -> Bool {
  any step in steps { step.new_basin == id }
}

spec fn lists_steps(members: Map<Code, List<Code>>, steps: [Step]) -> Bool {
  (every step in steps { members.get(step.new_basin) == step.basins })
    and every id, _ in members { is_made(steps, id) }
}

spec fn is_member(members: Map<Code, List<Code>>, id: Code, of: Code) -> Bool {
  members.get(of) is some(ids) and ids.has(id)
}

// Whether `nodes` has the start and the members of all that it has, and nothing else.
spec fn is_search(nodes: [Code], members: Map<Code, List<Code>>, start: Code) -> Bool {
  nodes.has(start)
    and (every node in nodes {
      every id: Code {
        if is_member(members, id, node) { nodes.has(id) }
      }
    })
    and every at, node in nodes {
      node == start or any earlier in 0..at { is_member(members, node, nodes[earlier]) }
    }
}

proof fn history_facts(uploaded: [Code], steps: [Step]) {
  require is_history(uploaded, steps)
  claim every id: Code {
    is_taken(uploaded, steps, id) == (uploaded.has(id) or is_made(steps, id))
  }

  claim every step in steps { not uploaded.has(step.new_basin) }
  claim steps.all_distinct(step => step.new_basin)
  claim every id: Code {
    if uploaded.has(id) { is_current(uploaded, steps, home(steps, id)) }
  }

  claim every id: Code {
    if is_current(uploaded, steps, id) or not is_taken(uploaded, steps, id) {
      home(steps, id) == id
    }
  }

  claim every step in steps {
    every id in step.basins { home(steps, id) == home(steps, step.new_basin) }
  }

  if steps.last() is some(last) {
    earlier = steps[..steps.size - 1]
    history_facts(uploaded, earlier)
  }
}

// The first `count` ids that the search finds have all gone into the basin.
proof fn search_is_sound(
  uploaded: [Code],
  steps: [Step],
  members: Map<Code, List<Code>>,
  nodes: [Code],
  basin: Code,
  count: Int,
) {
  require is_history(uploaded, steps) and is_current(uploaded, steps, basin)
  require lists_steps(members, steps)
    and is_search(nodes, members, basin)
    and 0 <= count <= nodes.size
  decreases count
  claim every at in 0..count {
    home(steps, nodes[at]) == basin and is_taken(uploaded, steps, nodes[at])
  }

  history_facts(uploaded, steps)
  if count > 0 {
    search_is_sound(uploaded, steps, members, nodes, basin, count - 1)
  }
}

// The search finds every id that has gone into one that it found.
proof fn search_is_complete(steps: [Step], nodes: [Code], id: Code) {
  require every step in steps {
    if nodes.has(step.new_basin) {
      every member in step.basins { nodes.has(member) }
    }
  }

  claim if nodes.has(home(steps, id)) { nodes.has(id) }

  if steps.size > 0 { search_is_complete(steps[..steps.size - 1], nodes, id) }
}

proof fn search_finds_originals(
  uploaded: [Code],
  steps: [Step],
  members: Map<Code, List<Code>>,
  nodes: [Code],
  basin: Code,
  id: Code,
) {
  require is_history(uploaded, steps) and is_current(uploaded, steps, basin)
  require lists_steps(members, steps) and is_search(nodes, members, basin)
  claim (nodes.has(id) and not members.has(id)) == (uploaded.has(id) and home(steps, id) == basin)

  history_facts(uploaded, steps)
  search_is_sound(uploaded, steps, members, nodes, basin, nodes.size)
  search_is_complete(steps, nodes, id)
}

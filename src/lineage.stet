// Which basins each new one was made from. A network never uses an id twice, so its merges form
// trees whose leaves are the uploaded basins.
part proofs/lineage

import graph
import sql { Row }
import ./model { Code }

// A merge that was made. `id` is its entry's in the history.
pub data Step is Row { id: Int, new_basin: Code, basins: List<Code> }

pub type Lineage { members: Map<Code, List<Code>> }

pub fn Lineage.new(steps: [Step]) -> Lineage {
  claim if steps.all_distinct(step => step.new_basin) { lists_steps(result.members, steps) }

  Lineage { members: Map.of(steps, step => (copy step.new_basin, copy step.basins)) }
}

// Returns the basin, and every one that has gone into it.
pub fn Lineage.ancestry(self, basin: Code) -> List<Code> {
  claim is_search(result, @members, basin)

  graph.reachable([copy basin], id => copy @members.get(id) else []).keys()
}

// A basin that was never merged is its own original.
pub fn Lineage.originals(self, basin: Code) -> List<Code> {
  claim every id: Code {
    result.has(id) == (@ancestry(basin).has(id) and not @members.has(id))
  }

  @ancestry(basin).filter(id => not @members.has(id)).sorted()
}

// Returns the positions of the merges that took the basin, or the one that it had by then gone
// into.
pub fn steps_taking(steps: [Step], basin: Code) -> List<Size> {
  claim every at: Size {
    result.has(at) == (at < steps.size and steps[at].basins.has(home(steps[..at], basin)))
  }

  claim every at in 1..result.size { result[at - 1] < result[at] }

  var taking = List<Size>(), current = copy basin
  for at, step in steps {
    invariant current == home(steps[..at], basin)

    if step.basins.has(current) {
      taking.push(at)
      current = step.new_basin
    }
  }

  taking
}

// The basin that `id` is in once these merges have been made, in order.
pub spec fn home(steps: [Step], id: Code) -> Code {
  last = steps.last() else return id
  before = home(steps[..steps.size - 1], id)
  if last.basins.has(before) { last.new_basin } else { before }
}

// Whether a copy has this basin after these merges.
pub spec fn is_current(uploaded: [Code], steps: [Step], id: Code) -> Bool {
  last = steps.last() else return uploaded.has(id)
  id == last.new_basin
    or (is_current(uploaded, steps[..steps.size - 1], id) and not last.basins.has(id))
}

// Whether the copy has the basin or had it, which is what `history.is_id_taken` asks.
pub spec fn is_taken(uploaded: [Code], steps: [Step], id: Code) -> Bool {
  is_current(uploaded, steps, id) or any step in steps { step.basins.has(id) }
}

// Whether each merge took basins that the copy then had, and an id that it had never had.
pub spec fn is_history(uploaded: [Code], steps: [Step]) -> Bool {
  last = steps.last() else return true
  earlier = steps[..steps.size - 1]
  is_history(uploaded, earlier)
    and not is_taken(uploaded, earlier, last.new_basin)
    and every id in last.basins { is_current(uploaded, earlier, id) }
}

// Each original is in a basin that the copy has. That basin's trace lists it, and no other's does.
// A trace lists nothing but originals.
pub proof fn traces_to_one_basin(uploaded: [Code], steps: [Step], basin: Code, id: Code) {
  require is_history(uploaded, steps)
  claim if uploaded.has(id) { is_current(uploaded, steps, home(steps, id)) }
  claim if is_current(uploaded, steps, basin) {
    Lineage(steps).originals(basin).has(id) == (uploaded.has(id) and home(steps, id) == basin)
  }

  history_facts(uploaded, steps)
  if is_current(uploaded, steps, basin)
      and Lineage.new(steps) returns lineage
      and lineage.ancestry(basin) returns nodes {
    search_finds_originals(uploaded, steps, lineage.members, nodes, basin, id)
  }
}

// Which basins each new one was made from. A network never uses an id twice, so its merges form
// trees whose leaves are the uploaded basins.
import graph
import sql { Row }
import ./model { Code }

pub data Step is Row { new_basin: Code, basins: List<Code> }

pub type Lineage { members: Map<Code, List<Code>> }

pub fn Lineage.new(steps: [Step]) -> Lineage {
  Lineage { members: Map.of(steps, step => (copy step.new_basin, copy step.basins)) }
}

// Returns the basin, and every one that has gone into it.
pub fn Lineage.ancestry(self, basin: Code) -> List<Code> {
  graph.reachable([copy basin], id => copy @members.get(id) else []).keys()
}

// A basin that was never merged is its own original.
pub fn Lineage.originals(self, basin: Code) -> List<Code> {
  @ancestry(basin).filter(id => not @members.has(id)).sorted()
}

// The routes for coarsening a whole network, and for seeing first what that would do.
import json { Json }
import server/db { Tx }
import server/http { SignedIn }
import server/row_ids { Id }
import server/verbs { Verbs }
import ./access { Networks, Readable }
import ./coarsen { Coarsened, Prefix, Report, coarsen }
import ./grouping { BasinCount, Limits }
import ./history
import ./merges { group_in }
import ./model { Area, Code }
import ./store

pub fn add_routes(edit router: http.Router<Text>) {
  router.query("POST /networks/:id/coarsen/preview", preview)
}

data NewCoarsening {
  prefix: Prefix,
  max_area: Area? = none,
  target_basins: BasinCount? = none,
  keep_basins: List<Code> = [],
  keep_pumps: Bool = true,
} where max_area is not none or target_basins is not none, "needs max_area or target_basins"

NewCoarsening is Json

fn preview(reader: SignedIn<Text>, edit tx: Tx, id: Id<Networks>, new: NewCoarsening) -> Report {
  work_out(edit tx, access.readable(reader, id), new).report
}

fn work_out(edit tx: Tx, rows: Readable, new: NewCoarsening) -> Coarsened {
  model = store.load(edit tx, rows)
  limits = Limits {
    max_area: new.max_area,
    target_basins: new.target_basins,
    keep_basins: group_in(model, new.keep_basins, "keep_basins"),
    keep_pumps: new.keep_pumps,
  }

  coarsen(model, history.former_ids(edit tx, rows), new.prefix, limits)
}

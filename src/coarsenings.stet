// The routes for coarsening a whole network, and for seeing first what that would do.
import json { Json }
import server/db { Tx }
import server/http { SignedIn }
import server/row_ids { Id }
import server/verbs { Verbs }
import ./access { Modeler, Networks, Readable }
import ./coarsen { Coarsened, Made, Prefix, Refused, Report, coarsen }
import ./grouping { BasinCount, Limits }
import ./history { Attempt, RemovedLinks }
import ./merges { group_in }
import ./model { Area, Code }
import ./store

pub fn add_routes(edit router: http.Router<Text>) {
  router.change("POST /networks/:id/coarsen", coarsen_copy)
  router.query("POST /networks/:id/coarsen/preview", preview)
}

data NewCoarsening {
  prefix: Prefix,
  max_area: Area? = none,
  target_basins: BasinCount? = none,
  keep_basins: List<Code> = [],
  keep_pumps: Bool = true,
} where max_area is not none or target_basins is not none, "needs max_area or target_basins"

NewCoarsening is Json

fn preview(reader: SignedIn<Text>, edit tx: Tx, id: Id<Networks>, new: NewCoarsening) -> Report {
  work_out(edit tx, access.readable(reader, id), new).report
}

fn coarsen_copy(
  modeler: Modeler,
  edit tx: Tx,
  id: Id<Networks>,
  new: NewCoarsening,
) -> CoarsenReply {
  access.lock_own_copy(modeler, edit tx, id)
  done = work_out(edit tx, access.readable(modeler.caller, id), new)
  writable = access.writable(modeler, id)
  replaced = done.report.merges.flat_map(made => copy made.basins)
  added = Set.of(done.report.merges.map(made => copy made.new_basin))
  store.replace_part(edit tx, writable, replaced, done.model.part(added))

  me = access.account_id(modeler)
  merged = done.report.merges.map(made => merged_attempt(made, me))
  refused = done.report.refusals.map(refusal => refused_attempt(refusal, me))
  history.record_all(edit tx, writable, merged, refused)
  CoarsenReply { network: id, report: done.report }
}

fn work_out(edit tx: Tx, rows: Readable, new: NewCoarsening) -> Coarsened {
  model = store.load(edit tx, rows)
  limits = Limits {
    max_area: new.max_area,
    target_basins: new.target_basins,
    keep_basins: group_in(model, new.keep_basins, "keep_basins"),
    keep_pumps: new.keep_pumps,
  }

  coarsen(model, history.former_ids(edit tx, rows), new.prefix, limits)
}

fn merged_attempt(made: Made, modeler_id: Int) -> Attempt {
  Attempt {
    outcome: :merged,
    new_basin: made.new_basin,
    basins: made.basins,
    removed_links: json.AsText(RemovedLinks(copy made.removed_links)),
    obstacles: none,
    modeler_id,
  }
}

fn refused_attempt(refused: Refused, modeler_id: Int) -> Attempt {
  Attempt {
    outcome: :refused,
    new_basin: refused.new_basin,
    basins: refused.basins,
    removed_links: json.AsText(RemovedLinks([])),
    obstacles: json.AsText(copy refused.obstacles),
    modeler_id,
  }
}

// A retry gets this reply for as long as the network is there.
data CoarsenReply { network: Id<Networks>, report: Report }
CoarsenReply is row_ids.Searchable { skip report }

CoarsenReply is http.Reply {
  fn respond(take self) -> http.Response { http.json(200, json.encode(@report)) }
}

// The routes for coarsening a whole network, and for seeing first what that would do.
import json
import server/db { Tx }
import server/http { SignedIn }
import server/row_ids { Id }
import server/verbs { Verbs }
import ./access { Modeler, Networks, Readable }
import ./coarsen { Coarsened, Report, coarsen }
import ./history { Attempt, RemovedLinks }
import ./requests { NewCoarsening }
import ./store

pub fn add_routes(edit router: http.Router<Text>) {
  router.change("POST /networks/:id/coarsen", coarsen_copy)
  router.query("POST /networks/:id/coarsen/preview", preview)
}

fn preview(reader: SignedIn<Text>, edit tx: Tx, id: Id<Networks>, new: NewCoarsening) -> Report {
  claim if succeeds {
    any work_out(_, rows, asked) returned done {
      access.gave_readable(id, rows) and asked == new and done.report == result
    }
  }

  new.check_min_area()
  work_out(edit tx, access.readable(reader, id), new).report
}

fn coarsen_copy(
  modeler: Modeler,
  edit tx: Tx,
  id: Id<Networks>,
  new: NewCoarsening,
) -> CoarsenReply {
  // Nothing is read until the network in the path is locked. It's then worked out as a preview is.
  claim before access.readable(_, _) { access.lock_own_copy(_, _, id) returned _ }
  claim before work_out(_, rows, asked) { access.gave_readable(id, rows) and asked == new }

  // The basins that it merged are replaced, by the new ones and all that's attached to those.
  claim before store.replace_part(_, rows, ids, saved) {
    access.gave_writable(id, rows) and any work_out(_, _, _) returned done {
      ids == done.report.merged_ids() and saved == done.model.part(done.report.new_ids())
    }
  }

  // The history and the reply say what really happened.
  claim before history.record_coarsening(_, rows, merged, refused) {
    access.gave_writable(id, rows)
      and any work_out(_, _, _) returned done { are_entries_of(done.report, merged, refused) }
  }

  claim if succeeds {
    store.replace_part returned _
      and history.record_coarsening returned _
      and any work_out(_, _, _) returned done { done.report == result.report }
  }

  claim work_out.calls.size <= 1
  claim store.replace_part.calls.size <= 1 and history.record_coarsening.calls.size <= 1

  access.lock_own_copy(modeler, edit tx, id)
  new.check_min_area()
  done = work_out(edit tx, access.readable(modeler.caller, id), new)
  writable = access.writable(modeler, id)
  part = done.model.part(done.report.new_ids())
  store.replace_part(edit tx, writable, done.report.merged_ids(), part)

  me = access.account_id(modeler)
  merged = done.report.merges.map(
    made => Attempt.merged(made.new_basin, made.basins, made.removed_links, me)
  )
  refused = done.report.refusals.map(
    refusal => Attempt.refused(refusal.new_basin, refusal.basins, refusal.obstacles, me)
  )
  history.record_coarsening(edit tx, writable, merged, refused)
  CoarsenReply { network: id, report: done.report }
}

spec fn are_entries_of(report: Report, merged: [Attempt], refused: [Attempt]) -> Bool {
  merged.size == report.merges.size
    and refused.size == report.refusals.size
    and (every at, made in report.merges {
      merged[at].outcome == :merged
        and merged[at].new_basin == made.new_basin
        and merged[at].basins == made.basins
        and merged[at].removed_links.value == RemovedLinks(made.removed_links)
        and merged[at].obstacles is none
    })
    and every at, refusal in report.refusals {
      refused[at].outcome == :refused
        and refused[at].new_basin == refusal.new_basin
        and refused[at].basins == refusal.basins
        and refused[at].removed_links.value == RemovedLinks([])
        and refused[at].obstacles is some(saved)
        and saved.value == refusal.obstacles
    }
}

// Loads the network and coarsens it, but saves nothing.
fn work_out(edit tx: Tx, rows: Readable, new: NewCoarsening) -> Coarsened {
  proved require if new.min_area is some(least) { new.max_area is some(most) and least <= most }

  // What's coarsened is what was loaded, as the request asked.
  claim before coarsen(model, former_ids, prefix, limits) {
    (any store.load(_, from) returned loaded { identical(from, rows) and loaded == model })
      and (any history.former_ids(_, from) returned ids {
        identical(from, rows) and ids == former_ids
      })
      and prefix == new.prefix
      and limits.max_area == new.max_area
      and limits.min_area == new.min_area
      and limits.target_basins == new.target_basins
      and limits.keep_basins.keys() == new.keep_basins
      and limits.keep_pumps == new.keep_pumps
  }

  claim if succeeds {
    any coarsen(_, _, _, _) returned done { done == result }
  }

  model = store.load(edit tx, rows)
  limits = new.limits_for(model)
  coarsen(model, history.former_ids(edit tx, rows), new.prefix, limits)
}

// A retry gets this reply for as long as the network is there.
data CoarsenReply { network: Id<Networks>, report: Report }
CoarsenReply is row_ids.Searchable { skip report }

CoarsenReply is http.Reply {
  fn respond(take self) -> http.Response { http.json(200, json.encode(@report)) }
}

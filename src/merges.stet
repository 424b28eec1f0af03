// The routes for merging a copy's basins, and for seeing what was tried.
import error
import format
import json { Json }
import server/db { Page, Tx }
import server/http { SignedIn }
import server/owned
import server/row_ids { Id }
import server/verbs { Verbs }
import ./access { Merges, Modeler, Network, Networks }
import ./history { Attempt, Entry, Outcome, RemovedLinks }
import ./merge { merge }
import ./model { Code }
import ./obstacles { Obstacles }
import ./requests { NewMerge, group_in }
import ./store

pub fn add_routes(edit router: http.Router<Text>) {
  router.change("POST /networks/:id/merges", merge_basins)
  router.query("GET /networks/:id/merges", list_merges)
}

data Filter is http.Query { outcome: Outcome? = none, basin: Code? = none }

fn list_merges(
  reader: SignedIn<Text>,
  edit tx: Tx,
  id: Id<Networks>,
  filter: Filter,
  paging: owned.Wanted<100>,
) -> Page<Entry> {
  rows = access.readable(reader, id)
  _ = error.found(tx.find<Network>(rows.network, id))
  var entries = rows.merges
  if filter.basin is some(basin) { entries = history.of_basin(edit tx, rows, basin) }
  if filter.outcome is some(outcome) { entries = entries.where("outcome = {outcome}") }
  history.page(edit tx, entries, paging.page())
}

fn merge_basins(modeler: Modeler, edit tx: Tx, id: Id<Networks>, new: NewMerge) -> MergeReply {
  // Nothing is read until the network in the path is locked. Then the chosen basins are loaded.
  claim before access.readable(_, _) { access.lock_own_copy(_, _, id) returned _ }
  claim before store.load_part(_, rows, ids) {
    access.gave_readable(id, rows) and ids == new.basins
  }

  // What's merged is what was loaded, as the request asked, and the new id was found to be unused.
  claim before merge(model, group, into) {
    group.keys() == new.basins
      and into == new.new_basin
      and (any store.load_part(_, _, _) returned part { part == model })
      and any history.is_id_taken(_, rows, asked) returned is_taken {
        access.gave_readable(id, rows) and asked == into and not is_taken
      }
  }

  // Those same basins are replaced, by the merge's result.
  claim before store.replace_part(_, rows, ids, saved) {
    access.gave_writable(id, rows)
      and ids == new.basins
      and any merge(_, _, _) returned merged { merged.model == saved }
  }

  // The history and the reply say what really happened.
  claim before history.record(_, rows, attempt) {
    access.gave_writable(id, rows)
      and attempt.basins == new.basins
      and attempt.new_basin == new.new_basin
      and is_outcome_true(attempt)
  }

  claim if succeeds {
    any history.record(_, _, _) returned entry { entry == result.entry }
  }

  claim store.replace_part.calls.size <= 1 and history.record.calls.size <= 1

  access.lock_own_copy(modeler, edit tx, id)
  (readable, writable) = (access.readable(modeler.caller, id), access.writable(modeler, id))
  part = store.load_part(edit tx, readable, new.basins)
  group = group_in(part, new.basins, "basins")
  if history.is_id_taken(edit tx, readable, new.new_basin) {
    fail error.with_field(error.conflict("is or was a basin's id", code: "id_taken"), "new_basin")
  }

  me = access.account_id(modeler)
  merged = merge(part, group, new.new_basin) catch found {
    refusal = Attempt.refused(new.new_basin, new.basins, found, me)
    return MergeReply { network: id, entry: history.record(edit tx, writable, refusal) }
  }

  store.replace_part(edit tx, writable, new.basins, merged.model)
  attempt = Attempt.merged(new.new_basin, new.basins, take merged.removed_links, me)
  entry = history.record(edit tx, writable, attempt)
  MergeReply { network: id, made: entry.id, entry }
}

spec fn is_outcome_true(attempt: Attempt) -> Bool {
  match attempt.outcome {
    :merged => store.replace_part returned _
      and attempt.obstacles is none
      and any merge(_, _, _) returned merged {
        attempt.removed_links.value == RemovedLinks(merged.removed_links)
      }
    :refused => not store.replace_part called
      and attempt.removed_links.value == RemovedLinks([])
      and any merge(_, _, _) failed Obstacles(found) {
        attempt.obstacles is some(saved) and saved.value == found
      }
  }
}

// A retry gets this reply for as long as the rows with these ids are there. So it only has the
// entry's for a merge that was made, since a refusal may be dropped. Replies that earlier releases
// saved have an entry's id too, and can only be repeated while this type has a field for one.
data MergeReply { network: Id<Networks>, made: Id<Merges>? = none, entry: Entry }
MergeReply is row_ids.Searchable { skip entry }

// It has the fields of any other error, and those of the entry.
data RefusalBody is Json { error: Text, code: Text, entry: format.Flat<Entry> }

// A refusal is a 409 whose transaction still commits, so that reviewers can see it later.
MergeReply is http.Reply {
  fn respond(take self) -> http.Response {
    if @entry.attempt.value.outcome == :merged { return http.json(201, json.encode(@entry)) }
    refusal = RefusalBody {
      error: "those basins can't be merged",
      code: "merge_refused",
      entry: format.Flat(@entry),
    }

    http.json(409, json.encode(refusal)).as_saved_refusal()
  }
}

// The routes for merging a copy's basins, and for seeing what was tried.
import error
import format
import json { Json }
import server/db { Page, Tx }
import server/http { SignedIn }
import server/owned
import server/row_ids { Id }
import server/verbs { Verbs }
import ./access { Modeler, Network, Networks }
import ./history { Attempt, Entry, Outcome, RemovedLinks }
import ./merge { merge }
import ./model { Code, Model }
import ./store

pub fn add_routes(edit router: http.Router<Text>) {
  router.change("POST /networks/:id/merges", merge_basins)
  router.query("GET /networks/:id/merges", list_merges)
}

data Filter is http.Query { outcome: Outcome? = none, basin: Code? = none }

fn list_merges(
  reader: SignedIn<Text>,
  edit tx: Tx,
  id: Id<Networks>,
  filter: Filter,
  paging: owned.Wanted<100>,
) -> Page<Entry> {
  rows = access.readable(reader, id)
  _ = error.found(tx.find<Network>(rows.network, id))
  var entries = rows.merges
  if filter.outcome is some(outcome) { entries = entries.where("outcome = {outcome}") }
  if filter.basin is some(basin) {
    entries = entries.where("{basin} = any(basins) or new_basin = {basin}")
  }

  tx.page<Entry>(entries, "id", paging.page())
}

type Chosen = List<Code> where it.size >= 2, "must list at least two basins"
data NewMerge is Json { basins: Chosen, new_basin: Code }

fn merge_basins(modeler: Modeler, edit tx: Tx, id: Id<Networks>, new: NewMerge) -> MergeReply {
  access.lock_own_copy(modeler, edit tx, id)
  (readable, writable) = (access.readable(modeler.caller, id), access.writable(modeler, id))
  part = store.load_part(edit tx, readable, new.basins)
  group = group_in(part, new.basins)
  if history.is_id_taken(edit tx, readable, new.new_basin) {
    fail error.with_field(error.conflict("is or was a basin's id", code: "id_taken"), "new_basin")
  }

  var attempt = Attempt {
    outcome: :merged,
    new_basin: new.new_basin,
    basins: new.basins,
    removed_links: json.AsText(RemovedLinks([])),
    obstacles: none,
    modeler_id: access.account_id(modeler),
  }

  merged = merge(part, group, new.new_basin) catch obstacles {
    attempt.outcome = :refused
    attempt.obstacles = json.AsText(obstacles)
    return MergeReply { entry: history.record(edit tx, writable, attempt) }
  }

  store.replace_part(edit tx, writable, new.basins, merged.model)
  attempt.removed_links = json.AsText(RemovedLinks(take merged.removed_links))
  MergeReply { entry: history.record(edit tx, writable, attempt) }
}

// Fails unless each of `chosen` is a different basin of the model.
fn group_in(model: Model, chosen: [Code]) -> Set<Code> {
  known = Set.of(model.basins.map(basin => copy basin.id))
  var group = Set<Code>()
  for at, id in chosen {
    if not known.has(id) {
      unknown = error.conflict("isn't one of the network's basins", code: "unknown_basin")
      fail error.with_field(unknown, "basins[{at}]")
    }

    if not group.add(id) {
      fail error.with_field(error.bad_request("is listed twice"), "basins[{at}]")
    }
  }

  group
}

data MergeReply { entry: Entry }
MergeReply is row_ids.Searchable

// It has the fields of any other error, and those of the entry.
data Refusal is Json { error: Text, code: Text, entry: format.Flat<Entry> }

// A refusal is a 409 whose transaction still commits, so that reviewers can see it later.
MergeReply is http.Reply {
  fn respond(take self) -> http.Response {
    if @entry.attempt.value.outcome == :merged { return http.json(201, json.encode(@entry)) }
    refusal = Refusal {
      error: "those basins can't be merged",
      code: "merge_refused",
      entry: format.Flat(@entry),
    }

    http.json(409, json.encode(refusal)).as_saved_refusal()
  }
}

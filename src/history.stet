// The record of each merge that was made or refused.
import format
import json { Json }
import sql { Row }
import server/db { Page, Tx }
import server/row
import server/row_ids { Id }
import ./access { Merges, Readable, Writable }
import ./lineage { Lineage, Step, steps_taking }
import ./model { Code, Link }
import ./obstacles { Obstacles }
import ./retention { StoredRefusal }

const max_page_bytes = 1 << 20

// An entry's size once Postgres has compressed it, which it knows without reading the entry.
const stored_bytes: Sql =
  "pg_column_size(basins) + pg_column_size(removed_links) + coalesce(pg_column_size(obstacles), 0)"

pub type Outcome = merged | refused
pub Outcome is Json
pub Outcome is Row

pub type RemovedLinks = distinct List<Link>
pub RemovedLinks is Json { is_saved = true }

pub data Attempt is Json, Row {
  outcome: Outcome,
  new_basin: Code,
  basins: List<Code>,
  removed_links: json.AsText<RemovedLinks>,
  obstacles: json.AsText<Obstacles>?,
  modeler_id: Int,
}

pub fn Attempt.merged(
  new_basin: Code,
  basins: [Code],
  take removed_links: List<Link>,
  modeler_id: Int,
) -> Attempt {
  Attempt {
    outcome: :merged,
    new_basin,
    basins,
    removed_links: json.AsText(RemovedLinks(removed_links)),
    obstacles: none,
    modeler_id,
  }
}

pub fn Attempt.refused(
  new_basin: Code,
  basins: [Code],
  take obstacles: Obstacles,
  modeler_id: Int,
) -> Attempt {
  Attempt {
    outcome: :refused,
    new_basin,
    basins,
    removed_links: json.AsText(RemovedLinks([])),
    obstacles: json.AsText(obstacles),
    modeler_id,
  }
}

fn Attempt.names_barrier(self) -> Bool {
  @obstacles is some(found) and not found.value.protected_barriers.is_empty()
}

pub data Entry is Json, Row { id: Id<Merges>, attempt: format.Flat<Attempt>, created_at: Moment }

pub fn record(edit tx: Tx, rows: Writable, attempt: Attempt) -> Entry {
  entry = row.required(tx.execute_one<Entry>("""
    insert into {rows.merges} (outcome, new_basin, basins, removed_links, obstacles, modeler_id)
    values (
      {attempt.outcome}, {attempt.new_basin}, {attempt.basins}::text[], {attempt.removed_links},
      {attempt.obstacles}, {attempt.modeler_id})
    returning *
    """))

  // Only refusals need a quota, since each merge uses up a basin.
  if attempt.outcome == :refused { drop_refusals_before(edit tx, rows, entry.id) }
  entry
}

// Leaves what recording each merge and then each refusal would, but skips a refusal of two basins
// that the history already has. These refusals all name a barrier, so a full history drops them
// last, and in order. That's why it's enough to make room once, for the last of them.
pub fn record_coarsening(edit tx: Tx, rows: Writable, merges: [Attempt], refusals: [Attempt]) {
  require refusals.all(refusal => refusal.names_barrier())

  _ = tx.insert_all(rows.merges, merges)
  if refusals.is_empty() { return }

  held = refused_pairs(edit tx, rows)
  new = refusals.filter(refusal => not held.has(refusal.basins.sorted()))
  if new.is_empty() { return }

  // There can be twenty times as many as a history keeps. The rest would only be deleted again.
  latest = new.last_items(retention.max_refusals)
  _ = tx.insert_all(rows.merges, latest)
  count_dropped(edit tx, rows, new.size - latest.size)
  last = tx.one<Id<Merges>>("select id from {rows.merges} order by id desc limit 1")
  drop_refusals_before(edit tx, rows, row.required(last))
}

// Returns the basins, in id order, of each refusal that has just two.
fn refused_pairs(edit tx: Tx, rows: Writable) -> Set<List<Code>> {
  // Two ids are always within that size, which saves unpacking a long list only to count it.
  pairs = tx.all<List<Code>>("""
    select basins from {rows.merges}
    where outcome = 'refused' and pg_column_size(basins) < 1000 and cardinality(basins) = 2
    """)
  Set.of(pairs.map(pair => pair.sorted()))
}

data Usage is Row { entries: Int, bytes: Int }

// Drops and counts earlier refusals, if the new one has taken the history over its limits.
fn drop_refusals_before(edit tx: Tx, rows: Writable, new: Id<Merges>) {
  refusals = rows.merges.where("outcome = 'refused'")
  used = row.required(tx.one<Usage>("""
    select count(*) as entries, coalesce(sum({stored_bytes}), 0) as bytes from {refusals}
    """))
  if retention.is_within_limits(used.entries, used.bytes) { return }

  earlier = tx.all<StoredRefusal>(
    "select id, names_barrier, {stored_bytes} as bytes from {refusals} where id <> {new}"
  )
  new_bytes = used.bytes - earlier.sum(refusal => Int(refusal.bytes))
  ids = retention.make_room(earlier, new_bytes).dropped.map(refusal => refusal.id)

  // A history has too few refusals to need `store.among`.
  count = tx.execute_and_count("delete from {refusals} where id = any({ids})")
  count_dropped(edit tx, rows, count)
}

fn count_dropped(edit tx: Tx, rows: Writable, count: Int) {
  tx.must_change("update {rows.network} set dropped_refusals = dropped_refusals + {count}")
}

pub fn dropped_refusals(edit tx: Tx, rows: Readable) -> Int {
  row.required(tx.one<Int>("select dropped_refusals from {rows.network}"))
}

data Weight is Row { id: Int, bytes: Int }

// One entry can be larger than a whole model, so a page ends early if its entries are large. It
// always has the first.
pub fn page(edit tx: Tx, entries: sql.Rows<Merges>, wanted: db.PageRequest) -> Page<Entry> {
  weights: sql.Rows<Weight> = "select id, {stored_bytes} as bytes from {entries}"
  var count = 0, bytes = 0
  for weight in tx.page<Weight>(weights, "id", wanted).items {
    bytes += weight.bytes
    if bytes > max_page_bytes { break }
    count += 1
  }

  tx.page<Entry>(entries, "id", db.PageRequest { after: wanted.after, limit: max(count, 1) })
}

pub fn copy_all(edit tx: Tx, from: Readable, to: Writable) {
  tx.execute("""
    insert into {to.merges}
      (outcome, new_basin, basins, removed_links, obstacles, names_barrier, modeler_id, created_at)
    select
      outcome, new_basin, basins, removed_links, obstacles, names_barrier, modeler_id, created_at
    from {from.merges} order by id
    """)
  tx.must_change(
    "update {to.network} set dropped_refusals = (select dropped_refusals from {from.network})"
  )
}

fn merges_made(edit tx: Tx, rows: Readable) -> List<Step> {
  tx.all<Step>(
    "select id, new_basin, basins from {rows.merges} where outcome = 'merged' order by id"
  )
}

pub fn lineage(edit tx: Tx, rows: Readable) -> Lineage { Lineage(merges_made(edit tx, rows)) }

// Returns the merge that made the basin, and the entries that its land has been part of since.
pub fn of_basin(edit tx: Tx, rows: Readable, basin: Code) -> sql.Rows<Merges> {
  steps = merges_made(edit tx, rows)
  moves = steps_taking(steps, basin)
  moved_at = moves.map(at => steps[at].id)
  homes = [copy basin] + moves.map(at => copy steps[at].new_basin)

  // A basin can have 100,000 homes and an entry as many basins, so each entry is only searched for
  // the home of its own time. `width_bucket` counts the earlier moves by a binary search, and a
  // jsonb list can be indexed without reading it from the start, as a text[] can't.
  rows.merges.where("""
    (outcome = 'merged' and new_basin = {basin})
      or (select to_jsonb({homes}::text[])) ->> width_bucket(id - 1, {moved_at}::bigint[]) = any(basins)
    """)
}

// Whether the network has a basin with this id, or had one before a merge.
pub fn is_id_taken(edit tx: Tx, rows: Readable, id: Code) -> Bool {
  row.required(tx.one<Bool>("""
    select exists (select 1 from {rows.basins} where id = {id})
      or exists (select 1 from {rows.merges} where outcome = 'merged' and {id} = any(basins))
    """))
}

// Returns the ids of the basins that have gone into others.
pub fn former_ids(edit tx: Tx, rows: Readable) -> List<Code> {
  tx.all<Code>("select unnest(basins) from {rows.merges} where outcome = 'merged'")
}

// The routes for whole networks.
import error
import format
import json { Json }
import sql { Row }
import server/db { Page, Tx }
import server/http { Created, SignedIn }
import server/owned
import server/row
import server/row_ids { Id }
import server/verbs { Verbs }
import ./access { Modeler, Network, Networks }
import ./history
import ./model { CubicMeters, Level, Model, SquareMeters }
import ./store
import ./validate { validate }

const max_networks_per_modeler = 1_000

pub fn add_routes(edit router: http.Router<Text>) {
  router.read("GET /networks", list_networks)
  router.change("POST /networks", upload)
  router.query("GET /networks/:id/model", download)
  router.query("GET /networks/:id", summarize)
  router.change("POST /networks/:id/copies", copy_network)
  router.change("DELETE /networks/:id", delete_network)
}

fn list_networks(reader: SignedIn<Text>, paging: owned.Wanted<100>) -> Page<Network> {
  db.page<Network>(access.networks(reader), "id", paging.page())
}

type Name = Text where 1 <= it.char_count() <= 200
data Upload is Json { name: Name, model: Model }

fn upload(modeler: Modeler, edit tx: Tx, new: Upload) -> Created<Network> {
  validate(new.model) catch flaw {
    fail error.with_field(error.bad_request("{flaw.reason}"), "model.{flaw.field}")
  }

  Created(add_network(modeler, edit tx, new.name, new.model, original_id: none))
}

data NewCopy is Json { name: Name }

fn copy_network(modeler: Modeler, edit tx: Tx, id: Id<Networks>, new: NewCopy) -> Created<Network> {
  // The model and its history are both read from the source, while it's held still.
  claim before store.load(_, rows) {
    access.lock_to_copy(_, _, id) returned _ and access.gave_readable(id, rows)
  }

  claim if succeeds {
    any history.copy_all(_, from, to) returned _ {
      access.gave_readable(id, from) and access.gave_writable(result.value.id, to)
    }
  }

  claim history.copy_all.calls.size <= 1

  source = access.lock_to_copy(modeler, edit tx, id)
  rows = access.readable(modeler.caller, id)
  model = store.load(edit tx, rows)
  network = add_network(modeler, edit tx, new.name, model, source.upload_id())
  history.copy_all(edit tx, rows, access.writable(modeler, network.id))
  Created(network)
}

fn add_network(
  modeler: Modeler,
  edit tx: Tx,
  name: Str,
  model: Model,
  original_id: Int?,
) -> Network {
  network = insert_network(modeler, edit tx, name, model.levels, original_id)
  store.insert(edit tx, access.writable(modeler, network.id), model)

  // This comes last, so that its lock isn't held while a large model is saved.
  if access.lock_and_count_own(modeler, edit tx) > max_networks_per_modeler {
    fail error.conflict("you have as many networks as you may keep", code: "too_many_networks")
  }

  network
}

fn insert_network(
  modeler: Modeler,
  edit tx: Tx,
  name: Str,
  levels: [Level],
  original_id: Int?,
) -> Network {
  row.required(tx.execute_one<Network>("""
    insert into {access.own_networks(modeler)} (name, owner_id, original_id, levels)
    values ({name}, {access.account_id(modeler)}, {original_id}, {levels}::numeric[])
    returning *
    """))
}

fn download(reader: SignedIn<Text>, edit tx: Tx, id: Id<Networks>) -> http.Response {
  http.json(200, store.load(edit tx, access.readable(reader, id)).shortest_json())
}

data LevelTotal is Json { level: Level, volume: CubicMeters }
data Counts is Json, Row { basins: Int, links: Int, gauges: Int, scenarios: Int }

data Summary is Json {
  network: format.Flat<Network>,
  counts: Counts,
  total_area: SquareMeters,
  total_storage: List<LevelTotal>,
  dropped_refusals: Int,  // How many its history has lost.
}

// The database adds up the saved rows each time, so comparing a copy's totals with its original's
// is a real check of the merges.
fn summarize(reader: SignedIn<Text>, edit tx: Tx, id: Id<Networks>) -> Summary {
  rows = access.readable(reader, id)
  network = error.found(tx.find<Network>(rows.network, id))
  counts = tx.one<Counts>("""
    select
      (select count(*) from {rows.basins}) as basins,
      (select count(*) from {rows.links}) as links,
      (select count(*) from {rows.gauges}) as gauges,
      (select count(*) from {rows.scenarios}) as scenarios
    """)
  total_area = tx.one<SquareMeters>("select coalesce(sum(area), 0) from {rows.basins}")
  levels = row.required(tx.one<List<Level>>("select levels from {rows.network}"))
  volumes = tx.all<CubicMeters>("""
    select sum(entry.volume)
    from {rows.basins}, unnest(storage) with ordinality as entry (volume, place)
    group by entry.place order by entry.place
    """)
  Summary {
    network: format.Flat(network),
    counts: row.required(counts),
    total_area: row.required(total_area),
    total_storage: List.filled_by(levels.size, at => LevelTotal {
      level: levels[at],
      volume: volumes[at],
    }),
    dropped_refusals: history.dropped_refusals(edit tx, rows),
  }
}

// An upload stays for as long as a copy's basins can be traced to it.
fn delete_network(modeler: Modeler, edit tx: Tx, id: Id<Networks>) {
  network = access.lock_own(modeler, edit tx, id)
  copies = access.networks(modeler.caller).where("original_id = {id}")
  if tx.one<Int>("select id from {copies} limit 1") is not none {
    fail error.conflict("that network still has copies", code: "has_copies")
  }

  tx.delete(access.own_networks(modeler), network)
}

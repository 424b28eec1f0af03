// The routes that trace a copy's basins to the ones that were uploaded.
import error
import json { Json }
import server/db { Tx }
import server/http { SignedIn }
import server/row_ids { Id }
import server/verbs { Verbs }
import ./access { Network, Networks }
import ./history { Entry }
import ./model { Basin, Code }
import ./store

pub fn add_routes(edit router: http.Router<Text>) {
  router.query("GET /networks/:id/trace", trace_network)
  router.query("GET /networks/:id/trace/:basin", trace_basin)
}

data Origins is Json { id: Code, originals: List<Code> }
data NetworkTrace is Json { basins: List<Origins> }

fn trace_network(reader: SignedIn<Text>, edit tx: Tx, id: Id<Networks>) -> NetworkTrace {
  rows = access.readable(reader, id)
  _ = error.found(tx.find<Network>(rows.network, id))
  lineage = history.lineage(edit tx, rows)
  basins = tx.all<Code>("select id from {rows.basins} order by id")
  NetworkTrace {
    basins: basins.map(basin => Origins { id: basin, originals: lineage.originals(basin) }),
  }
}

data BasinTrace is Json {
  basin: Basin,
  originals: List<Basin>,  // As they were uploaded.
  merges: List<Entry>,     // Those that made the basin, oldest first.
}

fn trace_basin(reader: SignedIn<Text>, edit tx: Tx, id: Id<Networks>, basin: Code) -> BasinTrace {
  rows = access.readable(reader, id)
  network = error.found(tx.find<Network>(rows.network, id))
  current = error.found(tx.find<Basin>(rows.basins, basin))
  lineage = history.lineage(edit tx, rows)
  uploaded = access.readable(reader, Id(network.upload_id())).basins
  BasinTrace {
    basin: current,
    originals: tx.all<Basin>(
      "select * from {uploaded} where id {store.among(lineage.originals(basin))} order by id"
    ),
    merges: tx.all<Entry>("""
      select * from {rows.merges}
      where outcome = 'merged' and new_basin {store.among(lineage.ancestry(basin))} order by id
      """),
  }
}

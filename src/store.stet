// Reads and writes a model as rows.
import error
import server/db { Tx }
import ./access { Readable, Writable }
import ./model { Basin, Gauge, Level, Link, Model, Rain, Scenario }

// Fails with 404 if there's no such network.
pub fn load(edit tx: Tx, rows: Readable) -> Model {
  Model {
    levels: error.found(tx.one<List<Level>>("select levels from {rows.network}")),
    basins: tx.all<Basin>("select * from {rows.basins} order by id"),
    links: tx.all<Link>("select * from {rows.links} order by id"),
    gauges: tx.all<Gauge>("select * from {rows.gauges} order by id"),
    scenarios: tx.all<Scenario>("select * from {rows.scenarios} order by id"),
    rainfall: tx.all<Rain>("select * from {rows.rainfall} order by scenario, basin, area, depths"),
  }
}

// Fills a new network, whose own row has the levels.
pub fn insert(edit tx: Tx, rows: Writable, model: Model) {
  _ = tx.insert_all(rows.scenarios, model.scenarios)
  _ = tx.insert_all(rows.basins, model.basins)
  _ = tx.insert_all(rows.links, model.links)
  _ = tx.insert_all(rows.gauges, model.gauges)
  _ = tx.insert_all(rows.rainfall, model.rainfall)
}

// Reads and writes a model as rows.
import error
import sql
import server/db { Tx }
import ./access { Readable, Writable }
import ./model { Basin, Code, Gauge, Level, Link, Model, Rain, Scenario }

// Fails with 404 if there's no such network.
pub fn load(edit tx: Tx, rows: Readable) -> Model {
  Model {
    levels: error.found(tx.one<List<Level>>("select levels from {rows.network}")),
    basins: tx.all<Basin>("select * from {rows.basins} order by id"),
    links: tx.all<Link>("select * from {rows.links} order by id"),
    gauges: tx.all<Gauge>("select * from {rows.gauges} order by id"),
    scenarios: tx.all<Scenario>("select * from {rows.scenarios} order by id"),
    rainfall: tx.all<Rain>("select * from {rows.rainfall} order by scenario, basin, area, depths"),
  }
}

// Loads some basins and all that's attached to them, so that a merge's cost doesn't depend on the
// size of the rest of the network.
pub fn load_part(edit tx: Tx, rows: Readable, ids: [Code]) -> Model {
  load(edit tx, Readable {
    ..rows,
    basins: rows.basins.where("id {among(ids)}"),
    links: rows.links.where("(from_basin {among(ids)} or to_basin {among(ids)})"),
    gauges: rows.gauges.where("basin {among(ids)}"),
    rainfall: rows.rainfall.where("basin {among(ids)}"),
  })
}

// Saves `part` in place of what `load_part` returns for these basins.
pub fn replace_part(edit tx: Tx, rows: Writable, ids: [Code], part: Model) {
  tx.execute("delete from {rows.links} where (from_basin {among(ids)} or to_basin {among(ids)})")
  tx.execute("delete from {rows.gauges} where basin {among(ids)}")
  tx.execute("delete from {rows.rainfall} where basin {among(ids)}")
  tx.execute("delete from {rows.basins} where id {among(ids)}")
  insert_part(edit tx, rows, part)
}

// Fills a new network, whose own row has the levels.
pub fn insert(edit tx: Tx, rows: Writable, model: Model) {
  _ = tx.insert_all(rows.scenarios, model.scenarios)
  insert_part(edit tx, rows, model)
}

fn insert_part(edit tx: Tx, rows: Writable, model: Model) {
  _ = tx.insert_all(rows.basins, model.basins)
  _ = tx.insert_all(rows.links, model.links)
  _ = tx.insert_all(rows.gauges, model.gauges)
  _ = tx.insert_all(rows.rainfall, model.rainfall)
}

pub type Among {}

// Follows a column, and tests whether that's one of `ids`. `any` can use an index, but a plan that
// doesn't compares each row with each id. So a long list is given as a subquery that's always
// hashed: the inner `select` hides its size, and `is true` keeps it from becoming a join.
pub fn among(ids: [Code]) -> sql.Fragment<Among> {
  if ids.size <= 50 { return "= any({ids})" }
  "in (select unnest((select {ids}::text[]))) is true"
}

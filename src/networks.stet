// The routes for whole networks.
import error
import json { Json }
import sql { Row }
import server/db { Page, Tx }
import server/http { Created, SignedIn }
import server/owned
import server/row
import server/row_ids { Id }
import server/verbs { Verbs }
import ./access { Modeler, Networks }
import ./model { Model }
import ./store
import ./validate { validate }

const max_networks_per_modeler = 1_000

pub fn add_routes(edit router: http.Router<Text>) {
  router.read("GET /networks", list_networks)
  router.change("POST /networks", upload)
  router.query("GET /networks/:id/model", download)
}

data Network is Json, Row { id: Id<Networks>, name: Text, owner_id: Int, created_at: Moment }

fn list_networks(reader: SignedIn<Text>, paging: owned.Wanted<100>) -> Page<Network> {
  db.page<Network>(access.networks(reader), "id", paging.page())
}

type Name = Text where 1 <= it.char_count() <= 200
data Upload is Json { name: Name, model: Model }

fn upload(modeler: Modeler, edit tx: Tx, new: Upload) -> Created<Network> {
  validate(new.model) catch flaw {
    fail error.with_field(error.bad_request("{flaw.reason}"), "model.{flaw.field}")
  }

  Created(add_network(modeler, edit tx, new.name, new.model))
}

fn add_network(modeler: Modeler, edit tx: Tx, name: Str, model: Model) -> Network {
  own = access.own_networks(modeler)
  if row.required(tx.one<Int>("select count(*) from {own}")) >= max_networks_per_modeler {
    fail error.conflict("you have as many networks as you may keep", code: "too_many_networks")
  }

  network = row.required(tx.execute_one<Network>("""
    insert into {own} (name, owner_id, levels)
    values ({name}, {access.account_id(modeler)}, {model.levels}::numeric[]) returning *
    """))
  store.insert(edit tx, access.writable(modeler, network.id), model)
  network
}

fn download(reader: SignedIn<Text>, edit tx: Tx, id: Id<Networks>) -> Model {
  store.load(edit tx, access.readable(reader, id))
}

// The routes for whole networks.
import json { Json }
import sql { Row }
import server/db { Page }
import server/http { SignedIn }
import server/owned
import server/row_ids { Id }
import server/verbs { Verbs }
import ./access { Networks }

pub fn add_routes(edit router: http.Router<Text>) { router.read("GET /networks", list_networks) }

data Network is Json, Row { id: Id<Networks>, name: Text, owner_id: Int, created_at: Moment }

fn list_networks(reader: SignedIn<Text>, paging: owned.Wanted<100>) -> Page<Network> {
  db.page<Network>(access.networks(reader), "id", paging.page())
}

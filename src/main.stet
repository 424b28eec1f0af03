// A service that simplifies drainage models by merging their basins. NOTES.md lists the rules that
// must always hold, and README.md says what checks each of them.

import cores
import keys
import settings
import system
import server/config
import server/db { Db, Tx }
import server/http
import ./access { Role }
import ./accounts
import ./coarsenings
import ./database
import ./history
import ./merge
import ./merges
import ./networks
import ./store
import ./traces
import ./validate

// Only these functions write to the database, so a new route can't get round the claims below.
claim never uses Db.write except [
  accounts.add_account,
  accounts.replace_token,
  networks.insert_network,
  networks.delete_network,
  store.insert,
  store.replace_part,
  history.record,
  history.record_coarsening,
  history.copy_all,
]

// An upload never changes. A network's contents can only be written by the transaction that adds
// it, or by one that has locked it as the caller's own and found it to be a copy.
claim before access.writable(modeler, id) inside db.change {
  (any networks.insert_network(_, _, _, _, _) returned added { added.id == id })
    or any access.lock_own(owner, _, locked) returned network {
      identical(owner, modeler) and locked == id and network.original_id is not none
    }
}

// A new network is filled with a model that passed validation, or with one that was saved before.
claim before store.insert(_, to, model) inside db.change {
  (validate.validate(model) returned _ or any store.load(_, _) returned loaded { loaded == model })
    and any networks.insert_network(_, _, _, levels, _) returned added {
      levels == model.levels and access.gave_writable(added.id, to)
    }
}

// These handlers' own claims say what they may save.
claim never uses store.replace_part except [merges.merge_basins, coarsenings.coarsen_copy]
claim never uses history.record except [merges.merge_basins]
claim never uses history.record_coarsening except [coarsenings.coarsen_copy]
claim never uses history.copy_all except [networks.copy_network]

// An upload's size is all that limits a model, and any of these routes may handle the whole of one.
const whole_models = http.Options { max_body: 16 << 20, memory: 1 << 30, cpu: 10s, time_limit: 5m }

fn add_routes(edit router: http.Router<Text>) {
  accounts.add_routes(edit router)
  router.with(whole_models, group => {
    networks.add_routes(edit group)
    merges.add_routes(edit group)
    coarsenings.add_routes(edit group)
    traces.add_routes(edit group)
  })

  router.health("/healthz", () => true)
}

// HOSTS lists the names that the server answers to, and DATABASE_URL names the database.
fn main() {
  system.private_file_modes()  // so that this machine's other users can't read what it saves
  host = settings.host("HOST") else "127.0.0.1"
  port = settings.port("PORT") else 8080
  admin_token = Keys.get("ADMIN_TOKEN") else fail config.invalid("ADMIN_TOKEN", "it isn't set")
  if not keys.has_min_size(admin_token, 16) {
    fail config.invalid("ADMIN_TOKEN", "it's under 16 bytes, so it could be guessed")
  }

  http_config = http.Config {
    max_body: 65_536,
    staff_role: Int(Role.admin),
    calls_per_tenant: 12,  // Transactions share 14 connections, so one account can't hold them all.
    body_timeout: 10m,     // Or a token that has since been ended could use up its account's calls.
  }

  // Check the settings first, since a migration can't be undone.
  http_config.validate(host)

  // Copying a large network takes seconds, and serializable copies kept conflicting until they were
  // rejected. So each change begins by locking its network, with a function from access.stet.
  var opened = db.open_from_settings(db.all_read_committed())

  // The largest coarsening keeps its core's transactions waiting for over a second, and on a busy
  // machine for more than the usual 3 s. A retry only waits 10 s for one that has stalled.
  opened.idle_transaction_timeout = 10s
  opened.migrate<database.Migrations>()

  // Up to four cores serve requests. They share what's created above, and the database's
  // connections.
  cores.each(config.core_count(port), _ => {
    with Db = opened {
      http.serve(
        host,
        port,
        http_config,
        request => access.sign_in(request, admin_token),
        http.json_errors,
        add_routes,
      )
    }
  })
}

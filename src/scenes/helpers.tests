// The tests in this folder run the real server beside an empty database, on a simulated network and
// clock. Each file has one subject, and this one has the helpers that they share.
import json
import keys { FakeKeys }
import sql
import server/db { Schema }
import server/scenarios { Reply, TestClient, as_user, wait }
import server/test_db
import ../access { Role }
import ../coarsen { Report, entries_of }
import ../database
import ../grouping { Limits }
import ../main
import ../model { Code, Model }
import ../plain { Tried }
import ../samples { polder_upload }

// ## The server

const admin_token: Str = "the admin's token for tests"

// The test database accepts any client, so its password is empty.
pub fn server_keys(token: Str = admin_token) -> FakeKeys {
  FakeKeys.with_keys([("DATABASE_URL", "".bytes), ("ADMIN_TOKEN", token.bytes)])
}

pub fn with_server(scene: fn()) { test_db.run(main.main, database.Migrations.steps, scene) }

// The first eight steps end with `create_merge_attempt`. They leave every table of a network's
// contents and its history, but no totals, rules or triggers, and no `names_barrier`.
const steps_before_totals = 8

// Puts these rows in a database from that time, so that the server runs the other steps on them.
pub fn with_old_database(inserts: [Sql], scene: fn()) {
  test_db.run(main.main, database.Migrations.steps[..steps_before_totals], inserts: inserts, scene)
}

// ## Accounts

pub fn with_token(name: Str, token: Str) -> TestClient {
  as_user(name).with_header("authorization", "Bearer {token}")
}

pub fn admin() -> TestClient { with_token("admin", admin_token) }

pub fn post_account(name: Str, role: Str) -> Reply {
  admin().post("/accounts", json.object().text("name", name).text("role", role).finish())
}

pub fn add_account(name: Str, role: Role = :modeler) -> TestClient {
  id = post_account(name, role.name).int_at("id")
  with_token(name, admin().post("/accounts/{id}/token", "").text_at("token"))
}

// ## Networks

// Returns the network's path.
pub fn upload(modeler: TestClient, body: Str = polder_upload) -> Text {
  "/networks/{modeler.post("/networks", body).int_at("id")}"
}

pub fn upload_model(modeler: TestClient, model: Model) -> Text {
  upload(modeler, json.object().put("name", "Small").put("model", model).finish())
}

pub fn model_of(reader: TestClient, network: Str) -> Model {
  json.decode<Model>(reader.get("{network}/model").body)
}

// Uploads a download as it is, and returns the new network's.
pub fn download_again(download: Str) -> Text {
  admin().get("{upload(admin(), `{"name":"Again","model":` + download + "}")}/model").body
}

pub fn post_copy(modeler: TestClient, network: Str) -> Reply {
  modeler.post("{network}/copies", `{"name":"Coarse"}`)
}

pub fn copy_of(modeler: TestClient, network: Str) -> Text {
  "/networks/{post_copy(modeler, network).int_at("id")}"
}

// ## Merges and coarsenings

pub fn post_merge(
  modeler: TestClient,
  network: Str,
  basins: [Text],
  new_basin: Str = "new",
) -> Reply {
  body = json.object().put("basins", basins).put("new_basin", new_basin).finish()
  modeler.post("{network}/merges", body)
}

pub const to_one_basin: Str = `{"prefix":"c","target_basins":1}`

pub fn post_coarsen(modeler: TestClient, network: Str, body: Str = to_one_basin) -> Reply {
  modeler.post("{network}/coarsen", body)
}

pub fn post_preview(reader: TestClient, network: Str, body: Str) -> Reply {
  reader.post("{network}/coarsen/preview", body)
}

pub fn request_for(limits: Limits) -> Text {
  json.object()
    .text("prefix", "c")
    .put("max_area", limits.max_area)
    .put("min_area", limits.min_area)
    .put("target_basins", limits.target_basins)
    .put("keep_basins", limits.keep_basins.keys())
    .put("keep_pumps", limits.keep_pumps)
    .finish()
}

pub fn report_in(reply: Reply) -> Report { json.decode_strict<Report>(reply.body) }

pub fn entries_in(reply: Reply) -> List<Tried> { entries_of(report_in(reply)) }

// Gives the counts, then each merge with the links that it removed, and each refusal with its
// barriers. It ends with any list of slivers.
pub fn outline(reply: Reply) -> Text {
  entries = entries_in(reply).map(entry => {
    links = entry.obstacles?.protected_barriers else entry.removed_links
    "; {entry.outcome} {entry.new_basin} of {entry.basins.join(" ")} ({links.map(link => copy link.id).join(" ")})"
  })

  slivers = report_in(reply).slivers.map(ids => "; slivers ({ids.join(" ")})") else ""
  "{reply.int_at("basins_before")} to {reply.int_at("basins_after")}" + entries.join("") + slivers
}

pub const outline_of_polder: Str = "5 to 3; merged c1 of east town (culvert); merged c2 of north south (ditch); refused c3 of c1 c2 (dike)"

// All that's saved of a history's entries, apart from their ids and times.
fn saved_history(network: Str) -> List<Text> {
  saved_values<Text>(
    network,
    "md5((outcome, new_basin, basins, removed_links, obstacles, names_barrier, modeler_id)::text)",
  )
}

pub fn has_refusal_of(network: Str, basins: [Code]) -> Bool {
  saved_values<Bool>(
    network,
    "outcome = 'refused' and basins @> {basins}::text[] and basins <@ {basins}::text[]",
  ).has(true)
}

// Coarsens the copy, and sends the same merges and refusals by hand to a copy of it, apart from the
// refusals that the history already had.
pub fn coarsen_beside_hand(draft: Str, body: Str) -> Reply {
  (by_hand, previewed) = (copy_of(admin(), draft), post_preview(admin(), draft, body))
  reply = post_coarsen(admin(), draft, body)
  expect reply.status() == 200 and reply.body == previewed.body
  for entry in entries_in(reply).filter(one => not has_refusal_of(by_hand, one.basins)) {
    expect json.decode<Tried>(post_merge(admin(), by_hand, entry.basins, entry.new_basin).body)
      == entry
  }

  for path in ["/model", "/trace"] {
    expect admin().get(draft + path).body == admin().get(by_hand + path).body
  }

  expect saved_history(draft) == saved_history(by_hand) and dropped(draft) == dropped(by_hand)
  reply
}

// ## Histories

// Reads every page of the history, under any filter.
pub fn history_of(network: Str, filter: Str = "", limit: Int = 100) -> List<Tried> {
  var entries = List<Tried>(), after = ""
  loop {
    page = admin().get("{network}/merges?{filter}&limit={limit}&after={after}")
    entries.append(json.decode<List<Tried>>(page.json_at("items")))
    after = json.parse(page.body).at("next").opt_text() else return entries
  }
}

pub fn dropped(network: Str) -> Int { admin().get(network).int_at("dropped_refusals") }

type EntryValue {}

// Reads one value from each of a history's entries, oldest first. Through the route, a full history
// would take a hundred pages.
fn saved_values<T: sql.Row + Owned>(network: Str, value: sql.Fragment<EntryValue>) -> List<T> {
  query<T>("""
    select {value} from merge_attempt where '/networks/' || network_id = {network} order by id
    """)
}

pub fn entry_ids(network: Str) -> List<Int> { saved_values<Int>(network, "id") }

pub fn names_in_history(network: Str) -> List<Text> { saved_values<Text>(network, "new_basin") }

pub fn ids_from(first: Int, last: Int) -> List<Int> {
  List.filled_by(last - first + 1, at => first + at)
}

pub fn repeat_refusal(times: Int, entry_id: Int = 1) {
  commit([
    """
      insert into merge_attempt
        (network_id, outcome, new_basin, basins, removed_links, obstacles, modeler_id)
      select network_id, outcome, new_basin, basins, removed_links, obstacles, modeler_id
      from merge_attempt, generate_series(1, {times}::int) where id = {entry_id}
      """,
  ])
}

// Tries a merge, and then adds what sending it again would, which is much quicker.
pub fn refuse_often(modeler: TestClient, network: Str, basins: [Text], times: Int) {
  repeat_refusal(times - 1, post_merge(modeler, network, basins).int_at("id"))
}

// ## The database, as another program would reach it

pub fn query<T: sql.Row + Owned>(statement: sql.Statement<T>) -> List<T> {
  with db.Pool = db.new_pool(), db.Db = test_db.of_scene() { db.all<T>(statement) }
}

// Runs the statements in one transaction.
pub fn commit(statements: [sql.Statement], is_serializable: Bool = true) {
  with db.Pool = db.new_pool(), db.Db = test_db.of_scene() {
    if is_serializable {
      db.serializable(tx => for statement in statements { tx.execute(statement) })
    } else {
      db.read_committed(tx => for statement in statements { tx.execute(statement) })
    }
  }
}

// Returns "committed", or the database's error.
pub fn try_commit(statements: [sql.Statement], is_serializable: Bool = true) -> Text {
  commit(statements, is_serializable) catch e { return "{e}" }
  "committed"
}

pub fn expect_refused(reason: Str, statements: [sql.Statement]) {
  for statement in statements { expect try_commit([statement]).contains(reason) }
}

// Takes a lock and keeps it. It asks again each second, so that it's never idle.
pub fn hold_lock(lock: sql.Statement<Text>, seconds: Int) {
  with db.Pool = db.new_pool(), db.Db = test_db.of_scene() {
    db.transaction_no_retry(
      tx => for _ in 0..seconds {
        _ = tx.one<Text>(lock)
        wait(1s)
      }
    )
  }
}

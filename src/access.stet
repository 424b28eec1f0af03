// Who is calling, and which rows they may reach. A statement takes each table from one of these
// functions, so a handler can't forget a rule.

import error
import json { Json }
import keys
import sql { Row }
import server/auth
import server/db { Tx }
import server/http { SignedIn, Staff }
import server/row
import server/row_ids { Id }
import server/tables
import server/verbs

// ## Callers

// In order of rank, since the library knows a role by its number.
pub type Role = reviewer | modeler | admin
pub Role is Json
pub Role is Row

// A modeler or an admin. A reviewer only reads.
pub type Modeler = verbs.HasRole<Text, 1>
expect Int(Role.modeler) == 1

pub fn account_id(modeler: Modeler) -> Int {
  modeler.caller.id.to_int() else panic("sign_in gives every caller their account's number")
}

// The first migration adds this account, which is an admin.
pub const admin_id = 1

data TokenOwner is Row { id: Int, role: Role }

// The admin's token is a setting. Every other is stored, as its hash.
pub fn sign_in(request: http.SignInRequest, admin_token: keys.Key) -> auth.SignIn<Text> {
  proof = auth.verify_key("ADMIN_TOKEN", request.bearer(), admin_token) catch e {
    return auth.key_unavailable(e)
  }

  if proof is not none {
    return auth.by_proof_lookup(proof, _ => :found("{admin_id}", Int(Role.admin)))
  }

  auth.by_hash(request.bearer(), hash => {
    owner = Accounts.whole().find_by_token<TokenOwner>("token_hash", hash) else return :unknown
    :found("{owner.id}", Int(owner.role))
  })
}

// ## Tables

pub type Accounts {}

Accounts is tables.OfMember {
  name = "account"
  member_column = "id"
}

pub fn accounts_for_staff(staff: Staff<Text>) -> sql.Writable<Accounts, sql.Everyone> {
  Accounts.whole().for_staff(staff)
}

pub type Networks {}

Networks is tables.Shared {
  name = "network"
  fixed = ["owner_id", "original_id"]
}

pub Networks is row_ids.Table {
  Key = Int
  fn column() -> row_ids.Column { Networks.whole().ids_in("id") }
}

// The accounts are one team, so each may read every network.
pub fn networks(_: SignedIn<Text>) -> sql.Rows<Networks> { Networks.rows().read_only() }

pub fn own_networks(modeler: Modeler) -> sql.Writable<Networks, sql.Everyone> {
  Networks.rows().restrict_to("owner_id = {account_id(modeler)}")
}

pub data Network is Json, Row {
  id: Id<Networks>,
  name: Text,
  owner_id: Int,
  original_id: Int?,  // The upload that this descends from, or none if it's an upload itself.
  created_at: Moment,
}

pub fn Network.upload_id(self) -> Int { @original_id else @id.value }

// ## Locks
// Changes run at read committed, so only these keep what a handler has read true until it commits.
//
// A shared lock on a row overtakes a writer that's waiting for it, so overlapping copies could keep
// a merge waiting for ever. Postgres grants advisory locks in order, so each begins with one.
// Those belong to the whole database, so their keys have the schema's name.

// Holds a network still while it's copied. Others may copy it at the same time.
pub fn lock_to_copy(_: Modeler, edit tx: Tx, id: Id<Networks>) -> Network {
  _ = tx.one<Text>(
    "select pg_advisory_xact_lock_shared(hashtextextended(current_schema() || '.network', {id}))"
  )
  error.found(tx.one<Network>("select * from {Networks.rows()} where id = {id} for share"))
}

// Locks a network that the modeler is about to change, so that changes to it take turns.
pub fn lock_own(modeler: Modeler, edit tx: Tx, id: Id<Networks>) -> Network {
  _ = tx.one<Text>("""
    select pg_advisory_xact_lock(hashtextextended(current_schema() || '.network', {id}))
    from {own_networks(modeler)} where id = {id}
    """)
  if tx.find_for_update<Network>(own_networks(modeler), id) is some(network) { return network }
  _ = error.found(tx.find<Network>(networks(modeler.caller), id))
  fail error.forbidden("that network is another modeler's, so make your own copy of it")
}

// As `lock_own`, for a change to the model. An upload is what reviewers trace back to, so it's
// fixed.
pub fn lock_own_copy(modeler: Modeler, edit tx: Tx, id: Id<Networks>) {
  if lock_own(modeler, edit tx, id).original_id is none {
    fail error.conflict("an uploaded network can't be changed, so copy it", code: "not_a_copy")
  }
}

// Counts the modeler's networks, and has their other requests wait to do so until this one ends.
pub fn lock_and_count_own(modeler: Modeler, edit tx: Tx) -> Int {
  // The account's row isn't locked, so that nothing its owner does can hold up a new token.
  me = account_id(modeler)
  _ = tx.one<Text>(
    "select pg_advisory_xact_lock(hashtextextended(current_schema() || '.account', {me}))"
  )
  row.required(tx.one<Int>("select count(*) from {own_networks(modeler)}"))
}

// ## A network's contents
// The library needs `outlives` on a column that names a row and has no foreign key. But no link,
// gauge or rain can outlive its basin or scenario, since schema.sql has a `keep_reference` for
// each.

pub type Basins {}

Basins is tables.OfParent {
  Parent = Networks
  name = "basin"
  parent_column = "network_id"
}

pub type Links {}

Links is tables.OfParent {
  Parent = Networks
  name = "link"
  parent_column = "network_id"
  outlives = ["from_basin", "to_basin"]
}

pub type Gauges {}

Gauges is tables.OfParent {
  Parent = Networks
  name = "gauge"
  parent_column = "network_id"
  outlives = ["basin"]
}

pub type Scenarios {}

Scenarios is tables.OfParent {
  Parent = Networks
  name = "scenario"
  parent_column = "network_id"
}

pub type Rainfall {}

Rainfall is tables.OfParent {
  Parent = Networks
  name = "rain"
  parent_column = "network_id"
  outlives = ["scenario", "basin"]
}

pub type Merges {}

Merges is tables.OfParent {
  Parent = Networks
  name = "merge_attempt"
  parent_column = "network_id"
  outlives = ["new_basin", "basins"]
  may_cross = ["modeler_id"]  // A copy takes over the history that other modelers made.
}

pub Merges is row_ids.Table {
  Key = Int
  fn column() -> row_ids.Column { Merges.whole(Networks.whole()).ids_in("id") }
}

pub data Readable {
  network: sql.Rows<Networks>,
  basins: sql.Rows<Basins>,
  links: sql.Rows<Links>,
  gauges: sql.Rows<Gauges>,
  scenarios: sql.Rows<Scenarios>,
  rainfall: sql.Rows<Rainfall>,
  merges: sql.Rows<Merges>,
}

pub fn readable(_: SignedIn<Text>, id: Id<Networks>) -> Readable {
  network = Networks.rows().where("id = {id}")
  Readable {
    network: network.read_only(),
    basins: Basins.under(network.as_parents()).readable(),
    links: Links.under(network.as_parents()).readable(),
    gauges: Gauges.under(network.as_parents()).readable(),
    scenarios: Scenarios.under(network.as_parents()).readable(),
    rainfall: Rainfall.under(network.as_parents()).readable(),
    merges: Merges.under(network.as_parents()).readable(),
  }
}

pub data Writable {
  network: sql.Writable<Networks, sql.Everyone>,
  basins: sql.Writable<Basins>,
  links: sql.Writable<Links>,
  gauges: sql.Writable<Gauges>,
  scenarios: sql.Writable<Scenarios>,
  rainfall: sql.Writable<Rainfall>,
  merges: sql.Writable<Merges>,
}

// A write to these fails with 404 unless the network is the modeler's own.
pub fn writable(modeler: Modeler, id: Id<Networks>) -> Writable {
  tables.any_owner_references<Merges>()
  own = own_networks(modeler).as_parents()
  Writable {
    network: own_networks(modeler).where("id = {id}"),
    basins: Basins.under(own).writable().under_parent(id),
    links: Links.under(own).writable().under_parent(id),
    gauges: Gauges.under(own).writable().under_parent(id),
    scenarios: Scenarios.under(own).writable().under_parent(id),
    rainfall: Rainfall.under(own).writable().under_parent(id),
    merges: Merges.under(own).writable().under_parent(id),
  }
}

// For claims: whether these are the tables of that network.
pub spec fn gave_readable(id: Id<Networks>, rows: Readable) -> Bool {
  any readable(_, asked) returned given { asked == id and identical(given, rows) }
}

pub spec fn gave_writable(id: Id<Networks>, rows: Writable) -> Bool {
  any writable(_, asked) returned given { asked == id and identical(given, rows) }
}

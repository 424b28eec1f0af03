// The tables, and the constraints that hold whichever route writes to them.
import server/db
import server/idempotency_sql

pub type Migrations {}

// At startup the server runs any of these that it hasn't run before. To change a table, add a step
// at the end, and never edit one that has run.
pub Migrations is db.Schema {
  steps = [
    // Another app has another id, so neither starts on the other's database.
    db.app_id("1ec5266dd46374b4"),
    idempotency_sql.create_table,
    db.step(
      "create_account",
      """
        create table account (
          id bigserial primary key,
          name text not null,
          role text not null,
          token_hash bytea unique);
        insert into account (name, role) values ('admin', 'admin')
        """,
    ),
    db.step(
      "create_network",
      """
        create table network (
          id bigserial primary key,
          name text not null,
          owner_id bigint not null references account,
          created_at timestamptz not null default now());
        create index network_by_owner on network (owner_id)
        """,
    ),
  ]
}

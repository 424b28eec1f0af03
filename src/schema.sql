-- The database as it is today. The server never runs this: database.stet has the steps that lead
-- here, and test/schema.py checks that the two agree. The server library adds tables of its own,
-- for the steps that have run, the rules' locks and the replies that are saved for retries.

-- ## Tables

create table account (
  id bigserial primary key,
  name text not null,
  role text not null,
  token_hash bytea,
  -- The first admin's token is ADMIN_TOKEN, and changing that wouldn't end a stored one.
  check (id <> 1 or token_hash is null));

-- Changing a column that a foreign key could refer to waits for every transaction that has added
-- one of the account's rows. No key can refer to a partial index, so a new token doesn't.
create unique index account_by_token on account (token_hash) where token_hash is not null;

create table network (
  id bigserial primary key,
  name text not null,
  owner_id bigint not null references account,
  created_at timestamptz not null default now(),
  levels numeric[] not null,
  original_id bigint references network,  -- A copy's upload, or null for an upload.
  dropped_refusals bigint not null default 0);
create index network_by_owner on network (owner_id);
create index network_by_original on network (original_id);

create table basin (
  network_id bigint not null references network on delete cascade,
  id text collate "C" not null,
  area numeric not null check (area > 0),
  target_level numeric not null,
  storage numeric[] not null,
  primary key (network_id, id));

create table link (
  network_id bigint not null references network on delete cascade,
  id text collate "C" not null,
  kind text not null check (kind in ('channel', 'pump', 'barrier')),
  from_basin text collate "C" not null,
  to_basin text collate "C" not null check (to_basin <> from_basin),
  capacity numeric check ((capacity is not null) = (kind = 'pump')),
  protected boolean check ((protected is not null) = (kind = 'barrier')),
  primary key (network_id, id));
create index link_by_from on link (network_id, from_basin);
create index link_by_to on link (network_id, to_basin);

create table gauge (
  network_id bigint not null references network on delete cascade,
  id text collate "C" not null,
  basin text collate "C" not null,
  primary key (network_id, id));
create index gauge_by_basin on gauge (network_id, basin);

create table scenario (
  network_id bigint not null references network on delete cascade,
  id text collate "C" not null,
  step_minutes bigint not null,
  steps bigint not null,
  primary key (network_id, id));

create table rain (
  network_id bigint not null references network on delete cascade,
  scenario text collate "C" not null,
  basin text collate "C" not null,
  area numeric not null check (area > 0),
  depths numeric[] not null);
create index rain_by_scenario on rain (network_id, scenario, basin);
create index rain_by_basin on rain (network_id, basin);

-- A copy's history.
create table merge_attempt (
  id bigserial primary key,
  network_id bigint not null references network on delete cascade,
  outcome text not null check (outcome in ('merged', 'refused')),
  new_basin text collate "C" not null,
  basins text[] not null,
  removed_links jsonb not null,
  obstacles jsonb check ((obstacles is not null) = (outcome = 'refused')),
  modeler_id bigint not null references account,
  created_at timestamptz not null default now(),
  names_barrier boolean not null);
create index merge_attempt_by_network on merge_attempt (network_id, id);
create unique index merge_by_new_basin on merge_attempt (network_id, new_basin) where outcome = 'merged';

-- A history's obstacles can unpack to gigabytes, which is too much to search at each refusal. So an
-- entry notes whether it names a protected barrier. A generated column would search them all again
-- at each copy.
create function note_barrier() returns trigger language plpgsql as $note$
begin
  new.names_barrier := new.obstacles -> 'protected_barriers' -> 0 is not null;
  return new;
end
$note$;

create trigger note_barrier before insert or update on merge_attempt
for each row when (new.names_barrier is null) execute function note_barrier();

-- ## Running totals
-- Adding up a whole network at each commit would make a small merge as slow as a copy. So triggers
-- keep running totals, from just the rows that each statement adds or removes.

create table total (
  network_id bigint not null references network on delete cascade,
  name text not null,
  amount numeric not null,
  primary key (network_id, name));

-- Starts a total, given an expression for what each row of a table adds to it.
--
-- A bad plan for joining a statement's rows to their networks reads every network for each row. So
-- each network is looked up once, and `is true` keeps that from becoming a join.
create function keep_total(total_name text, table_name text, amount text)
returns void language plpgsql as $keep$
declare
  adder text := table_name || '_adds_to_' || total_name;
  event record;
  add_rows text := $add$
    insert into total
    select network_id, %L, %s * coalesce(sum(%s), 0) from %I
    where network_id in (select id from network where id = any(array(select distinct network_id from %4$I))) is true
    group by network_id
    on conflict (network_id, name) do update set amount = total.amount + excluded.amount
    $add$;
begin
  execute format(
    'create function %I() returns trigger language plpgsql set jit = off as %L',
    adder,
    format('begin %s; return null; end',
      format(add_rows, total_name, 'tg_argv[0]::int', amount, 'changed')));
  for event in
    select * from (values ('insert', 'new', 1), ('delete', 'old', -1),
      ('update', 'new', 1), ('update', 'old', -1)) as events (kind, side, sign)
  loop
    execute format(
      'create trigger %I after %s on %I referencing %s table as changed execute function %I(%L)',
      concat_ws('_', total_name, event.kind, event.side),
      event.kind, table_name, event.side, adder, event.sign);
  end loop;
  execute format(add_rows, total_name, '1', amount, table_name);
end
$keep$;

select keep_total('area', 'basin', 'area');

-- Each level's volume is weighted by a hash of its place, so that one number stands for the totals
-- at all of them, and water that moves to another level is noticed.
select keep_total('storage', 'basin', $$(
  select sum(volume * hashint8extended(place, 0))
  from unnest(storage) with ordinality as entry (volume, place))$$);

-- The rest are checksums. This one counts the basins that a merge replaced in place of the one that
-- it made, so it only matches the upload's while the history accounts for each original.
select keep_total('originals', 'basin', 'hashtextextended(id, 0)');
select keep_total('originals', 'merge_attempt', $$case when outcome = 'merged' then
  (select sum(hashtextextended(member, 0)) from unnest(basins) as member)
    - hashtextextended(new_basin, 0) end$$);

-- Each link is either still there or listed as removed. A removed one counts as unprotected, so the
-- history can't account for a protected barrier.
select keep_total('links', 'link', $$
  hash_record_extended((id, kind, capacity, protected is true), 0)$$);
select keep_total('links', 'merge_attempt', $$(
  select sum(hash_record_extended((link.id, kind, capacity, false), 0))
  from jsonb_to_recordset(removed_links) as link (id text, kind text, capacity numeric))$$);

select keep_total('gauges', 'gauge', 'hashtextextended(id, 0)');
select keep_total('scenarios', 'scenario', 'hash_record_extended((id, step_minutes, steps), 0)');
select keep_total('rain', 'rain', 'hash_record_extended((scenario, area, depths), 0)');

-- ## Rules
-- These are checked before each commit. server/db_rules writes their triggers, so only their
-- conditions are shown here. It also refuses a truncate of `total`, and so of `network`.

/* copy_has_totals_of_upload, always true of network:
  original_id is null
    or (select jsonb_object_agg(name, amount) from total
        where network_id = network.id and amount <> 0)
      = (select jsonb_object_agg(name, amount) from total
        where network_id = network.original_id and amount <> 0)
*/

/* copy_has_levels_of_upload, on an insert into network:
  new.original_id is null or exists (
    select 1 from network upload
    where upload.id = new.original_id and upload.original_id is null and upload.levels = new.levels)
*/

/* network_is_fixed, on an update of network:
  (new.owner_id, new.original_id, new.levels, new.created_at)
    is not distinct from (old.owner_id, old.original_id, old.levels, old.created_at)
*/

-- Any write to a network's contents adds or updates one of its totals, even if it adds zero. So the
-- next two cover every row of an upload, at the cost of a few checks. `now()` is when this
-- transaction began, so it's only the `created_at` of a network that it added.

/* upload_gains_nothing, on an insert into total:
  not exists (
    select 1 from network
    where network.id = new.network_id and original_id is null and created_at <> now())
*/

/* upload_never_changes, on an update of total:
  not exists (
    select 1 from network
    where network.id = new.network_id and original_id is null and created_at <> now())
*/

-- A basin's id is either an original's or made by one merge, or a trace would be ambiguous. The
-- index `merge_by_new_basin` keeps two merges from making the same one.

/* new_basin_is_no_original, on an insert into merge_attempt:
  new.outcome <> 'merged' or not exists (
    select 1 from network join basin on basin.network_id = network.original_id
    where network.id = new.network_id and basin.id = new.new_basin)
*/

-- ## References between a network's rows
-- Postgres checks a foreign key with a query for each deleted row, and no statistics can keep it
-- from ever choosing a plan that reads the whole network each time. So these triggers take the
-- place of such keys.

-- Checks a statement's rows together, with no join, and checks nothing in a network that has been
-- deleted. A long list of ids isn't looked up by `= any`, for the reason that `store.among` gives.
--
-- It first writes a total of zero. That has a network's writers take turns, or fail if their
-- snapshot is too old, so that two can't each miss the other's change.
create function check_reference() returns trigger language plpgsql set jit = off as $check$
declare
  child text := tg_argv[0];
  reference text := tg_argv[1];
  parent text := tg_argv[2];
  touched bigint;
  ids text[];
  dangling text;
begin
  for touched in select distinct network_id from changed loop
    insert into total select id, 'references', 0 from network where id = touched
    on conflict (network_id, name) do update set amount = 0;
    continue when not found;

    execute format(
      'select array(select distinct %I from changed where network_id = $1)',
      case when tg_table_name = parent then 'id' else reference end)
    into ids using touched;
    execute format(
      'select array(select unnest($2) except select id from %I where network_id = $1 and id = any($2))',
      parent)
    into ids using touched, ids;
    continue when cardinality(ids) = 0;

    execute format(
      'select unnest($2) intersect
      select %1$I from %2$I where network_id = $1 and (cardinality($2) > 50 or %1$I = any($2))',
      reference, child)
    into dangling using touched, ids;
    if dangling is not null then
      raise foreign_key_violation using message =
        format('%s.%s refers to %s, which is no %s of network %s', child, reference, dangling, parent, touched);
    end if;
  end loop;
  return null;
end
$check$;

-- Has each `reference` in the table `child` be the id of a row of `parent`, in the same network.
create function keep_reference(child text, reference text, parent text)
returns void language plpgsql as $keep$
declare
  event record;
begin
  for event in
    select * from (values (child, 'insert', 'new'), (child, 'update', 'new'),
      (parent, 'delete', 'old'), (parent, 'update', 'old')) as events (table_name, kind, side)
  loop
    execute format(
      'create trigger %I after %s on %I referencing %s table as changed
      execute function check_reference(%L, %L, %L)',
      concat_ws('_', 'reference', child, reference, event.kind),
      event.kind, event.table_name, event.side, child, reference, parent);
  end loop;
end
$keep$;

select keep_reference('link', 'from_basin', 'basin');
select keep_reference('link', 'to_basin', 'basin');
select keep_reference('gauge', 'basin', 'basin');
select keep_reference('rain', 'scenario', 'scenario');
select keep_reference('rain', 'basin', 'basin');

-- A truncate runs no trigger for a delete, so each table that's referred to refuses one.
create function refuse_truncate() returns trigger language plpgsql as $refuse$
begin
  raise foreign_key_violation using message =
    format('%s can''t be truncated, since other tables refer to it', tg_table_name);
end
$refuse$;

create trigger refuse_truncate before truncate on basin execute function refuse_truncate();
create trigger refuse_truncate before truncate on scenario execute function refuse_truncate();

-- ## Help for the planner
-- Both of these were added for the foreign keys that are gone, and no route takes quadratic time
-- without them now. They stay because they make a merge of two basins in a network of 25,000 quicker,
-- on a database that has been used. Without the first that takes up to twice as long, and without the
-- second up to three times. The scripts in test/ and slow/ allow that much, so time it by hand.

-- Postgres takes a network that its statistics don't list, as any new one is, to have one row. It
-- may then read the whole network to find what's on a few basins. So it's given no statistics about
-- networks in these tables.
alter table link alter network_id set statistics 0;
alter table gauge alter network_id set statistics 0;
alter table rain alter network_id set statistics 0;

-- It does the same if it believes that a table is nearly empty, and autovacuum only corrects that
-- some time after the commit. So a small table is counted as soon as it gains many rows.
create function recount_if_small() returns trigger language plpgsql as $recount$
begin
  if (select count(*) from added) >= 100
    and (select reltuples from pg_class where oid = tg_relid) < 10000
  then
    execute format('analyze (skip_locked) %s (network_id)', tg_relid::regclass);
  end if;
  return null;
end
$recount$;

create trigger recount after insert on scenario referencing new table as added execute function recount_if_small();
create trigger recount after insert on basin referencing new table as added execute function recount_if_small();
create trigger recount after insert on link referencing new table as added execute function recount_if_small();
create trigger recount after insert on gauge referencing new table as added execute function recount_if_small();
create trigger recount after insert on rain referencing new table as added execute function recount_if_small();

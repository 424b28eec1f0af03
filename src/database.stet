// The steps that have made the database, oldest first. Later ones undo parts of earlier ones, so
// read schema.sql to see what the database is today, and why.
import server/db
import server/db_rules
import server/idempotency_sql

pub type Migrations {}

// `now()` is when this transaction began, so it's only the `created_at` of a network that it added.
const is_copy_or_new: Literal = """
  not exists (
    select 1 from network
    where network.id = new.network_id and original_id is null and created_at <> now())
  """

// At startup the server runs any of these that it hasn't run before. To change a table, add a step
// at the end and bring schema.sql up to date. Never edit a step that has run.
pub Migrations is db.Schema {
  steps = [
    // Another app has another id, so neither starts on the other's database.
    db.app_id("1ec5266dd46374b4"),
    idempotency_sql.create_table,
    db.step(
      "create_account",
      """
        create table account (
          id bigserial primary key,
          name text not null,
          role text not null,
          token_hash bytea unique);
        insert into account (name, role) values ('admin', 'admin')
        """,
    ),
    db.step(
      "create_network",
      """
        create table network (
          id bigserial primary key,
          name text not null,
          owner_id bigint not null references account,
          created_at timestamptz not null default now());
        create index network_by_owner on network (owner_id)
        """,
    ),
    db.step("add_levels", "alter table network add column levels numeric[] not null"),

    // The five foreign keys to `basin` and `scenario` are gone. The `keep_references_` steps drop
    // them.
    db.step(
      "create_model_tables",
      """
        create table basin (
          network_id bigint not null references network on delete cascade,
          id text collate "C" not null,
          area numeric not null check (area > 0),
          target_level numeric not null,
          storage numeric[] not null,
          primary key (network_id, id));

        create table link (
          network_id bigint not null references network on delete cascade,
          id text collate "C" not null,
          kind text not null check (kind in ('channel', 'pump', 'barrier')),
          from_basin text collate "C" not null,
          to_basin text collate "C" not null check (to_basin <> from_basin),
          capacity numeric check ((capacity is not null) = (kind = 'pump')),
          protected boolean check ((protected is not null) = (kind = 'barrier')),
          primary key (network_id, id),
          foreign key (network_id, from_basin) references basin,
          foreign key (network_id, to_basin) references basin);
        create index link_by_from on link (network_id, from_basin);
        create index link_by_to on link (network_id, to_basin);

        create table gauge (
          network_id bigint not null references network on delete cascade,
          id text collate "C" not null,
          basin text collate "C" not null,
          primary key (network_id, id),
          foreign key (network_id, basin) references basin);
        create index gauge_by_basin on gauge (network_id, basin);

        create table scenario (
          network_id bigint not null references network on delete cascade,
          id text collate "C" not null,
          step_minutes bigint not null,
          steps bigint not null,
          primary key (network_id, id));

        create table rain (
          network_id bigint not null references network on delete cascade,
          scenario text collate "C" not null,
          basin text collate "C" not null,
          area numeric not null check (area > 0),
          depths numeric[] not null,
          foreign key (network_id, scenario) references scenario,
          foreign key (network_id, basin) references basin);
        create index rain_by_scenario on rain (network_id, scenario, basin);
        create index rain_by_basin on rain (network_id, basin)
        """,
    ),
    db.step(
      "add_original",
      """
        alter table network add column original_id bigint references network;
        create index network_by_original on network (original_id)
        """,
    ),
    db.step(
      "create_merge_attempt",
      """
        create table merge_attempt (
          id bigserial primary key,
          network_id bigint not null references network on delete cascade,
          outcome text not null check (outcome in ('merged', 'refused')),
          new_basin text collate "C" not null,
          basins text[] not null,
          removed_links jsonb not null,
          obstacles jsonb check ((obstacles is not null) = (outcome = 'refused')),
          modeler_id bigint not null references account,
          created_at timestamptz not null default now());
        create index merge_attempt_by_network on merge_attempt (network_id, id)
        """,
    ),

    // These start the running totals, and the rules that rest on them. This isn't today's
    // `keep_total`, since `totals_look_up_each_network_once` rewrites it.
    db.step(
      "create_total",
      """
        create table total (
          network_id bigint not null references network on delete cascade,
          name text not null,
          amount numeric not null,
          primary key (network_id, name));

        create function keep_total(total_name text, table_name text, amount text)
        returns void language plpgsql as $keep$
        declare
          adder text := table_name || '_adds_to_' || total_name;
          event record;
          add_rows text := $add$
            insert into total
            select network_id, %L, %s * coalesce(sum(%s), 0) from %I
            where network_id in (select id from network) group by network_id
            on conflict (network_id, name) do update set amount = total.amount + excluded.amount
            $add$;
        begin
          execute format(
            'create function %I() returns trigger language plpgsql set jit = off as %L',
            adder,
            format('begin %s; return null; end',
              format(add_rows, total_name, 'tg_argv[0]::int', amount, 'changed')));
          for event in
            select * from (values ('insert', 'new', 1), ('delete', 'old', -1),
              ('update', 'new', 1), ('update', 'old', -1)) as events (kind, side, sign)
          loop
            execute format(
              'create trigger %I after %s on %I referencing %s table as changed execute function %I(%L)',
              concat_ws('_', total_name, event.kind, event.side),
              event.kind, table_name, event.side, adder, event.sign);
          end loop;
          execute format(add_rows, total_name, '1', amount, table_name);
        end
        $keep$
        """,
    ),
    db.step(
      "total_area_and_storage",
      """
        select keep_total('area', 'basin', 'area');
        select keep_total('storage', 'basin', $$(
          select sum(volume * hashint8extended(place, 0))
          from unnest(storage) with ordinality as entry (volume, place))$$)
        """,
    ),
    db_rules.always(
      "copy_has_totals_of_upload",
      "network",
      """
        original_id is null
          or (select jsonb_object_agg(name, amount) from total
              where network_id = network.id and amount <> 0)
            = (select jsonb_object_agg(name, amount) from total
              where network_id = network.original_id and amount <> 0)
        """,
    ),
    db.step(
      "total_originals",
      """
        select keep_total('originals', 'basin', 'hashtextextended(id, 0)');
        select keep_total('originals', 'merge_attempt', $$case when outcome = 'merged' then
          (select sum(hashtextextended(member, 0)) from unnest(basins) as member)
            - hashtextextended(new_basin, 0) end$$)
        """,
    ),
    db.step(
      "total_links",
      """
        select keep_total('links', 'link', $$
          hash_record_extended((id, kind, capacity, protected is true), 0)$$);
        select keep_total('links', 'merge_attempt', $$(
          select sum(hash_record_extended((link.id, kind, capacity, false), 0))
          from jsonb_to_recordset(removed_links) as link (id text, kind text, capacity numeric))$$)
        """,
    ),
    db.step(
      "total_gauges_and_rain",
      """
        select keep_total('gauges', 'gauge', 'hashtextextended(id, 0)');
        select keep_total('scenarios', 'scenario', 'hash_record_extended((id, step_minutes, steps), 0)');
        select keep_total('rain', 'rain', 'hash_record_extended((scenario, area, depths), 0)')
        """,
    ),
    db_rules.on_insert("upload_gains_nothing", "total", is_copy_or_new),
    db_rules.on_update("upload_never_changes", "total", is_copy_or_new),
    db_rules.on_update(
      "network_is_fixed",
      "network",
      """
        (new.owner_id, new.original_id, new.levels, new.created_at)
          is not distinct from (old.owner_id, old.original_id, old.levels, old.created_at)
        """,
    ),
    db_rules.on_insert(
      "copy_has_levels_of_upload",
      "network",
      """
        new.original_id is null or exists (
          select 1 from network upload
          where upload.id = new.original_id and upload.original_id is null and upload.levels = new.levels)
        """,
    ),

    // These two keep a merge from using a basin's id again.
    db.step(
      "index_new_basins",
      """
        create unique index concurrently if not exists merge_by_new_basin
        on merge_attempt (network_id, new_basin) where outcome = 'merged'
        """,
    ),
    db_rules.on_insert(
      "new_basin_is_no_original",
      "merge_attempt",
      """
        new.outcome <> 'merged' or not exists (
          select 1 from network join basin on basin.network_id = network.original_id
          where network.id = new.network_id and basin.id = new.new_basin)
        """,
    ),

    // These four were added to steer the checks of the foreign keys that are now gone. They stay
    // because small merges are quicker with them, as schema.sql says. Restating a column's type
    // drops the statistics that it has.
    db.step(
      "no_statistics_on_link",
      "alter table link alter network_id set statistics 0, alter network_id type bigint",
    ),
    db.step(
      "no_statistics_on_gauge",
      "alter table gauge alter network_id set statistics 0, alter network_id type bigint",
    ),
    db.step(
      "no_statistics_on_rain",
      "alter table rain alter network_id set statistics 0, alter network_id type bigint",
    ),
    db.step(
      "recount_small_tables",
      """
        create function recount_if_small() returns trigger language plpgsql as $recount$
        begin
          if (select count(*) from added) >= 100
            and (select reltuples from pg_class where oid = tg_relid) < 10000
          then
            execute format('analyze (skip_locked) %s (network_id)', tg_relid::regclass);
          end if;
          return null;
        end
        $recount$;

        do $$ declare table_name text; begin
          foreach table_name in array array['scenario', 'basin', 'link', 'gauge', 'rain'] loop
            execute format(
              'create trigger recount after insert on %I referencing new table as added
              execute function recount_if_small()',
              table_name);
          end loop;
        end $$
        """,
    ),

    // A partial index takes the place of the `unique` in `create_account`.
    db.step(
      "index_tokens",
      """
        create unique index concurrently if not exists account_by_token
        on account (token_hash) where token_hash is not null
        """,
    ),
    db.step("drop_token_key", "alter table account drop constraint account_token_hash_key"),

    // An earlier release let the first admin have a stored token, beside ADMIN_TOKEN.
    db.step(
      "first_admin_has_no_stored_token",
      """
        update account set token_hash = null where id = 1;
        alter table account add check (id <> 1 or token_hash is null)
        """,
    ),

    // These let a full history drop refusals. A generated column would have rewritten the table.
    db.step(
      "add_names_barrier",
      """
        alter table merge_attempt add column names_barrier boolean;

        create function note_barrier() returns trigger language plpgsql as $note$
        begin
          new.names_barrier := new.obstacles -> 'protected_barriers' -> 0 is not null;
          return new;
        end
        $note$;

        create trigger note_barrier before insert or update on merge_attempt
        for each row when (new.names_barrier is null) execute function note_barrier()
        """,
    ),
    db.step(
      "fill_names_barrier_by_trigger",
      """
        update merge_attempt set names_barrier = null
        where id in (select id from merge_attempt where names_barrier is null limit 1000)
        """,
    ).repeat_until_done(),
    db.step("require_names_barrier", "alter table merge_attempt alter names_barrier set not null"),
    db.step(
      "add_dropped_refusals",
      "alter table network add column dropped_refusals bigint not null default 0",
    ),

    // Triggers take the place of the five foreign keys in `create_model_tables`.
    db.step(
      "create_keep_reference",
      """
        create function check_reference() returns trigger language plpgsql set jit = off as $check$
        declare
          child text := tg_argv[0];
          reference text := tg_argv[1];
          parent text := tg_argv[2];
          touched bigint;
          ids text[];
          dangling text;
        begin
          for touched in select distinct network_id from changed loop
            insert into total select id, 'references', 0 from network where id = touched
            on conflict (network_id, name) do update set amount = 0;
            continue when not found;

            execute format(
              'select array(select distinct %I from changed where network_id = $1)',
              case when tg_table_name = parent then 'id' else reference end)
            into ids using touched;
            execute format(
              'select array(select unnest($2) except select id from %I where network_id = $1 and id = any($2))',
              parent)
            into ids using touched, ids;
            continue when cardinality(ids) = 0;

            execute format(
              'select unnest($2) intersect
              select %1$I from %2$I where network_id = $1 and (cardinality($2) > 50 or %1$I = any($2))',
              reference, child)
            into dangling using touched, ids;
            if dangling is not null then
              raise foreign_key_violation using message =
                format('%s.%s refers to %s, which is no %s of network %s', child, reference, dangling, parent, touched);
            end if;
          end loop;
          return null;
        end
        $check$;

        create function keep_reference(child text, reference text, parent text)
        returns void language plpgsql as $keep$
        declare
          event record;
        begin
          for event in
            select * from (values (child, 'insert', 'new'), (child, 'update', 'new'),
              (parent, 'delete', 'old'), (parent, 'update', 'old')) as events (table_name, kind, side)
          loop
            execute format(
              'create trigger %I after %s on %I referencing %s table as changed
              execute function check_reference(%L, %L, %L)',
              concat_ws('_', 'reference', child, reference, event.kind),
              event.kind, event.table_name, event.side, child, reference, parent);
          end loop;
        end
        $keep$
        """,
    ),
    db.step(
      "keep_references_of_link",
      """
        alter table link
          drop constraint link_network_id_from_basin_fkey, drop constraint link_network_id_to_basin_fkey;
        select keep_reference('link', 'from_basin', 'basin'), keep_reference('link', 'to_basin', 'basin')
        """,
    ),
    db.step(
      "keep_references_of_gauge",
      """
        alter table gauge drop constraint gauge_network_id_basin_fkey;
        select keep_reference('gauge', 'basin', 'basin')
        """,
    ),
    db.step(
      "keep_references_of_rain",
      """
        alter table rain
          drop constraint rain_network_id_scenario_fkey, drop constraint rain_network_id_basin_fkey;
        select keep_reference('rain', 'scenario', 'scenario'), keep_reference('rain', 'basin', 'basin')
        """,
    ),

    // This replaces one condition in `keep_total`, and in each function that it had made.
    // schema.sql has the result in full.
    db.step(
      "totals_look_up_each_network_once",
      """
        do $$ declare adder record; begin
          for adder in
            select oid, case proname when 'keep_total' then '%4$I' else 'changed' end as table_name
            from pg_proc where proname ~ '_adds_to_|^keep_total$' and pg_function_is_visible(oid)
          loop
            execute replace(
              pg_get_functiondef(adder.oid),
              'network_id in (select id from network)',
              format(
                'network_id in (select id from network where id = any(array(select distinct network_id from %s))) is true',
                adder.table_name));
          end loop;
        end $$
        """,
    ),

    // The foreign keys also refused a truncate of these two, which `keep_reference` doesn't see.
    db.step(
      "refuse_truncate_of_basin",
      """
        create function refuse_truncate() returns trigger language plpgsql as $refuse$
        begin
          raise foreign_key_violation using message =
            format('%s can''t be truncated, since other tables refer to it', tg_table_name);
        end
        $refuse$;

        create trigger refuse_truncate before truncate on basin execute function refuse_truncate()
        """,
    ).ignorable(),
    db.step(
      "refuse_truncate_of_scenario",
      "create trigger refuse_truncate before truncate on scenario execute function refuse_truncate()",
    ).ignorable(),
  ]
}

// What the database refuses, whichever route or program sends it, and what it makes of old rows.
import keys
import sql
import tasks
import server/scenarios { wait }
import server/test_db
import ../model { Basin, Code, Gauge, Link, Model, Rain }
import ../samples { polder }
import ./helpers {
  add_account, admin, copy_of, dropped, expect_refused, hold_lock, model_of, post_merge,
  server_keys, try_commit, upload, upload_model, with_old_database, with_server,
}

with scenarios, Keys, keys.KeyChecks = server_keys()

// Network 1 is an upload, and network 2 is a copy whose north and south have become west.
fn with_merged_copy(scene: fn()) {
  with_server(() => {
    draft = copy_of(admin(), upload(admin()))
    expect post_merge(admin(), draft, ["north", "south"], "west").status() == 201
    wait(1s)
    scene()
  })
}

const dangling: Str = "a link to another record doesn't allow this change"

// ## A copy keeps its upload's contents

test "a copy can't be saved with more or less land or storage than its upload" {
  with_merged_copy(() => {
    expect_refused("copy_has_totals_of_upload", [
      "update basin set area = area - 0.01 where id = 'west'",
      "update basin set storage[2] = storage[2] + 0.001 where id = 'west'",
      "update basin set storage[1] = storage[1] + 1, storage[2] = storage[2] - 1 where id = 'west'",
      "update basin set storage = storage[1:2] where id = 'west'",
      "insert into basin values (2, 'extra', 1, 0, array[0, 0, 0])",
      "insert into network (name, owner_id, original_id, levels) select 'empty', 1, 1, levels from network",
    ])

    // The totals only have to be right at the commit.
    expect try_commit([
      "update basin set area = area - 1 where id = 'west'",
      "update basin set area = area + 1 where id = 'east' and network_id = 2",
    ]) == "committed"
  })
}

test "a copy can't be saved with a link, a gauge or rain lost or altered" {
  with_merged_copy(() => {
    expect_refused("copy_has_totals_of_upload", [
      "delete from link where network_id = 2 and id = 'culvert'",
      "update link set capacity = 1.750001 where network_id = 2 and id = 'mill'",
      "update link set protected = false where network_id = 2 and id = 'dike'",
      "update merge_attempt set removed_links = '[]'",
      "delete from gauge where basin = 'west'",
      "update scenario set step_minutes = 5 where network_id = 2",
      "delete from rain where basin = 'west' and area = 10000.5",
      "update rain set depths = array[depths[2], depths[1]] where basin = 'west'",
    ])

    // Only the upload still has this basin.
    expect_refused(dangling, [
      "update gauge set basin = 'north' where basin = 'west'",
      "update rain set basin = 'north' where basin = 'west'",
      "update link set from_basin = 'north' where from_basin = 'west'",
      "update link set to_basin = 'north' where to_basin = 'west'",
    ])
  })
}

test "the history can account for a removed barrier, unless it was protected" {
  with_merged_copy(() => {
    (id, outcome) = each(("weir", "committed"), ("dike", "copy_has_totals_of_upload"))
    expect try_commit([
      """
        update merge_attempt set removed_links =
          removed_links || (select to_jsonb(link) from link where network_id = 2 and id = {id})
        """,
      "delete from link where network_id = 2 and id = {id}",
    ]).contains(outcome)
  })
}

test "a copy can't be saved with a history that loses an original, or has one twice" {
  with_merged_copy(() => {
    expect_refused("copy_has_totals_of_upload", [
      "update merge_attempt set basins = array['north']",
      "update merge_attempt set basins = array['north', 'east']",
      "update merge_attempt set basins = array['north', 'south', 'east']",
      "update merge_attempt set new_basin = 'other'",
      "delete from merge_attempt",
    ])
  })
}

test "a merge can't be saved with an id that its copy once had" {
  with_merged_copy(() => {
    (id, outcome) =
      each(("fresh", "committed"), ("north", "new_basin_is_no_original"), ("west", "already"))
    expect post_merge(admin(), "/networks/2", ["west", "east"]).status() == 201

    // This renames the river, by a merge of one basin.
    expect try_commit([
      "insert into basin select 2, {id}, area, target_level, storage from basin where network_id = 2 and id = 'river'",
      "update link set from_basin = {id} where network_id = 2 and from_basin = 'river'",
      "update link set to_basin = {id} where network_id = 2 and to_basin = 'river'",
      "delete from basin where network_id = 2 and id = 'river'",
      """
        insert into merge_attempt (network_id, outcome, new_basin, basins, removed_links, modeler_id)
        values (2, 'merged', {id}, array['river'], '[]', 1)
        """,
    ]).contains(outcome)
  })
}

test "a copy descends from an upload, and lists the same levels" {
  with_merged_copy(() => {
    (original_id, top, outcome) = each(
      (1, -1, "committed"),
      (1, 0, "copy_has_levels_of_upload"),
      (2, -1, "copy_has_levels_of_upload"),
    )

    // It's given the right totals, so that no other rule refuses it.
    expect try_commit([
      """
        insert into network (name, owner_id, original_id, levels)
        values ('x', 1, {original_id}, array[-2, -1.5, {top}::bigint])
        """,
      "insert into total select 3, name, amount from total where network_id = 1",
    ]).contains(outcome)
  })
}

test "a later migration can still start a total, which is then kept" {
  with_server(() => {
    expect try_commit(["select keep_total('pumps', 'link', '(kind = ''pump'')::int')"])
      == "committed"
    _ = upload(admin())
    expect test_db.rows("select amount from total where name = 'pumps'")[0][0] == "2"
  })
}

// ## Nothing refers to a row that's gone

test "a basin or a scenario can't go or be renamed while anything refers to it" {
  with_server(() => {
    // Each of these basins has just one thing on it. The others have nothing, and only make the
    // statements longer, since more than 50 ids are looked for in another way.
    ids: List<Code> = ["from", "to", "gauged", "wet"]
    basin = Basin { id: "b", area: 1, target_level: 0, storage: [1] }
    model = Model {
      levels: [0],
      basins: (ids + List.filled_by(each(0, 60), n => Code("b{n}"))).map(id => Basin {
        ..basin,
        id,
      }),
      links: [Link { id: "c", kind: :channel, from: "from", to: "to" }],
      gauges: [Gauge { id: "g", basin: "gauged" }],
      scenarios: polder().scenarios,
      rainfall: [Rain { scenario: "storm", basin: "wet", area: 1, depths: [1, 2] }],
    }

    _ = copy_of(admin(), upload_model(admin(), model))
    for id in ids {
      expect_refused(dangling, [
        "delete from basin where network_id = 2 and (id = {id} or id like 'b%')",
        "update basin set id = 'x' || id where network_id = 2 and (id = {id} or id like 'b%')",
      ])
    }

    expect_refused(dangling, [
      "delete from scenario where network_id = 2",
      "update scenario set id = 'calm' where network_id = 2",
      "update rain set scenario = 'calm' where network_id = 2",
      "insert into rain values (2, 'calm', 'wet', 1, array[1, 2])",
      "insert into rain values (2, 'storm', 'sea', 1, array[1, 2])",
      "insert into gauge values (2, 'new', 'sea')",
      "insert into link values (2, 'new', 'channel', 'sea', 'to')",
      "insert into link values (2, 'new', 'channel', 'from', 'sea')",
    ])
  })
}

test "basins and scenarios can't be truncated" {
  with_server(() => {
    original = upload(admin())
    before = admin().get("{original}/model").body
    expect_refused(dangling, ["truncate basin", "truncate scenario", "truncate basin, scenario"])
    expect admin().get("{original}/model").body == before
  })
}

// Runs the statements in one transaction, which only commits once the gate is open.
fn commits_at_gate(is_serializable: Bool, take statements: List<sql.Statement>) -> Bool {
  statements.push("select pg_advisory_xact_lock_shared(1)")
  try_commit(statements, is_serializable) == "committed"
}

test "when one program moves a gauge to a basin that another is removing, only the first commits" {
  with_merged_copy(() => {
    (mover, serializable_one) = (each(1, 2), each(none, some(1), some(2)))
    committed = tasks.map_index(3, at => {
      if at == 0 {
        hold_lock("select pg_advisory_xact_lock(1)", seconds: 1)  // This shuts the gate.
        return true
      }

      wait(300ms * at)
      if at == mover {
        return commits_at_gate(serializable_one == at, [
          "update gauge set basin = 'river' where basin = 'west'",
        ])
      }

      commits_at_gate(serializable_one == at, [
        "insert into basin select 2, 'sea', area, target_level, storage from basin where network_id = 2 and id = 'river'",
        "update link set from_basin = 'sea' where network_id = 2 and from_basin = 'river'",
        "update link set to_basin = 'sea' where network_id = 2 and to_basin = 'river'",
        "delete from basin where network_id = 2 and id = 'river'",
        """
          insert into merge_attempt (network_id, outcome, new_basin, basins, removed_links, modeler_id)
          values (2, 'merged', 'sea', array['river'], '[]', 1)
          """,
      ])
    })

    expect committed[1] and not committed[2]
  })
}

// ## An upload never changes

test "an upload can't be changed, even if it has no copy to compare with" {
  with_server(() => {
    ann = add_account("ann")
    original = upload(ann)
    wait(1s)
    expect_refused("upload_never_changes", [
      "update basin set target_level = 0",
      "insert into basin values (1, 'extra', 1, 0, array[0, 0, 0])",
      "update link set from_basin = to_basin, to_basin = from_basin",
      "update gauge set basin = 'town'",
      "update scenario set step_minutes = 5",
      "delete from rain",
    ])

    expect_refused("network_is_fixed", [
      "update network set levels = array[1, 2, 3]",
      "update network set original_id = 1",
      "update network set owner_id = 1",
      "update network set created_at = now()",
    ])

    expect model_of(ann, original) == polder()
  })
}

test "an upload that has no gauges can't be given one" {
  with_server(() => {
    _ = upload_model(admin(), Model { ..polder(), gauges: [] })
    wait(1s)
    expect_refused("upload_gains_nothing", ["insert into gauge values (1, 'extra', 'town')"])
  })
}

// ## Rows from before the later migrations

const old_copy: Sql = """
  with added as (
    insert into network (name, owner_id, original_id, levels)
    values ('upload', 1, null, array[0]), ('copy', 1, 1, array[0])),
  basins as (
    insert into basin values
      (1, 'a', 1, 0, array[1]), (1, 'b', 2, 0, array[2]), (1, 'c', 4, 0, array[4]),
      (2, 'ab', 3, 0, array[3]), (2, 'c', 4, 0, array[4])),
  links as (
    insert into link values
      (1, 'x', 'channel', 'a', 'b'), (1, 'y', 'channel', 'b', 'c'), (2, 'y', 'channel', 'ab', 'c'))
  insert into merge_attempt (network_id, outcome, new_basin, basins, removed_links, modeler_id)
  values (2, 'merged', 'ab', array['a', 'b'], '[\{"id":"x","kind":"channel","from":"a","to":"b"}]', 1)
  """

test "a copy from before totals were kept can still be merged, and is checked" {
  with_old_database([old_copy], () => {
    expect post_merge(admin(), "/networks/2", ["ab", "c"]).status() == 201
    expect_refused("copy_has_totals_of_upload", ["update basin set area = 8 where id = 'new'"])
  })
}

// The first and the last of these 10,000 name a barrier.
const old_refusals: Sql = """
  insert into merge_attempt
    (network_id, outcome, new_basin, basins, removed_links, obstacles, modeler_id)
  select 2, 'refused', 'r' || n, array['ab', 'c'], '[]', jsonb_build_object(
    'protected_barriers', case when n not in (1, 10000) then '[]'::jsonb else
      '[\{"id":"dike","kind":"barrier","from":"ab","to":"c","protected":true}]' end), 1
  from generate_series(1, 10000) as n
  """

test "a history from before refusals were dropped has lost none, and knows its barriers" {
  with_old_database([old_copy, old_refusals], () => {
    expect dropped("/networks/1") == 0 and dropped("/networks/2") == 0
    _ = copy_of(admin(), "/networks/2")
    named = test_db.rows("select new_basin from merge_attempt where names_barrier order by id")
    expect named.map(row => row[0] else "null") == ["r1", "r10000", "r1", "r10000"]
  })
}

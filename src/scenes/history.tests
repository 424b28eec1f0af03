// A copy's history: reading it, filtering it, what a coarsening adds, and what a full one drops.
import json
import keys
import random
import server/scenarios { kill, start, wait }
import ../model { Basin, Code, Link, Model }
import ../plain { Plain, Tried }
import ../samples { all_diked, polder }
import ./helpers {
  add_account, admin, coarsen_beside_hand, commit, copy_of, dropped, entries_in, entry_ids,
  has_refusal_of, history_of, ids_from, model_of, names_in_history, outline, outline_of_polder,
  post_coarsen, post_merge, post_preview, query, refuse_often, repeat_refusal, request_for,
  server_keys, to_one_basin, try_commit, upload, upload_model, with_server,
}

with scenarios, Keys, keys.KeyChecks = server_keys()

// ## Reading it

test "a reviewer sees which protected barrier prevented a merge, even after a restart" {
  with_server(() => {
    (ann, rex) = (add_account("ann"), add_account("rex", :reviewer))
    draft = copy_of(ann, upload(ann))
    _ = post_merge(ann, draft, ["north", "south"])
    _ = post_merge(ann, draft, ["new", "town"], "all")
    kill()
    start([])

    refused = rex.get("{draft}/merges?outcome=refused")
    expect refused.int_at("items.size") == 1 and refused.int_at("items.0.modeler_id") == 2
    expect refused.json_at("items.0.obstacles.protected_barriers")
      == `[{"id":"dike","kind":"barrier","from":"new","to":"town","protected":true}]`
    expect rex.get("{draft}/merges?basin=north").int_at("items.size") == 2
    expect rex.get("{draft}/merges?basin=new").int_at("items.size") == 2
    next = rex.get("{draft}/merges?limit=1").text_at("next")
    expect rex.get("{draft}/merges?after={next}").text_at("items.0.new_basin") == "all"
    expect rex.get("/networks/99/merges").status() == 404
  })
}

test "a copy of a copy keeps its history, and then goes its own way" {
  with_server(() => {
    (ann, bo) = (add_account("ann"), add_account("bo"))
    first = copy_of(ann, upload(ann))
    _ = post_merge(ann, first, ["south", "town"])
    _ = post_merge(ann, first, ["north", "south"])
    wait(1m)
    second = copy_of(bo, first)
    expect bo.get("{second}/merges").text_at("items.1.created_at")
      == bo.get("{first}/merges").text_at("items.1.created_at")
    expect post_merge(bo, second, ["east", "town"], "north").text_at("code") == "id_taken"
    expect post_merge(bo, second, ["east", "town"], "village").status() == 201
    expect ann.get("{first}/merges").int_at("items.size") == 2
    expect ann.delete(first).status() == 204

    entries = bo.get("{second}/merges")
    expect [0, 1, 2].map(at => entries.text_at("items.{at}.outcome"))
      == ["refused", "merged", "merged"]
    expect [0, 1, 2].map(at => entries.int_at("items.{at}.modeler_id")) == [2, 2, 3]
  })
}

// Adds a refusal to network 2, which lists that many basins. Their ids take 32 bytes each.
fn add_refusal(name: Str, basin_count: Int) {
  commit([
    """
      insert into merge_attempt
        (network_id, outcome, new_basin, basins, removed_links, obstacles, modeler_id)
      select 2, 'refused', {name}, array_agg(md5(n::text)), '[]', '\{}', 1
      from generate_series(1, {basin_count}::int) as n
      """,
  ])
}

table EntrySize | basin_count: Int {
  small         | 2
  large         | 20_000
  huge          | 40_000
}

type EntrySizes = List<EntrySize> where it.size <= 5
type PageLimit = Int where 1 <= it <= 4

fn check_pages(sizes: EntrySizes, limit: PageLimit) {
  with_server(() => {
    draft = copy_of(admin(), upload(admin()))
    for at, size in sizes { add_refusal("r{at}", size.basin_count) }

    var seen = 0, after = ""
    loop {
      page = admin().get("{draft}/merges?limit={limit}&after={after}")
      count = page.int_at("items.size")
      expect count <= limit and (count == 1 or page.body.size < 1_200_000)
      for at in 0..count {
        expect page.text_at("items.{at}.new_basin") == "r{seen + at}"
      }

      // Only large entries cut a page short.
      wanted = sizes[seen..].first_items(limit)
      expect count == wanted.size or (count > 0 and wanted.any(size => size != :small))
      seen += count
      after = json.parse(page.body).at("next").opt_text() else break
    }

    expect seen == sizes.size
  })
}

test "a history's pages have each entry once, and only a page of one is large" (
  sizes: EntrySizes,
  limit: PageLimit,
) {
  set_time_limit(120s)
  check_pages(sizes, limit)
}

test "a page is cut short between two large entries, and a huge one has a page to itself" {
  check_pages([:large, :small, :large, :huge, :small], 4)
}

// ## Following a basin

test "a refusal is found by each original that it held back, after a coarsening has merged them" {
  with_server(() => {
    draft = copy_of(admin(), upload(admin()))
    expect outline(post_coarsen(admin(), draft)) == outline_of_polder
    entries = history_of(draft)
    for basin in ["town", "south", "east", "north"] {
      expect history_of(draft, "outcome=refused&basin={basin}") == entries[2..]
    }

    for basin in ["town", "c1"] {
      expect history_of(draft, "basin={basin}") == [0, 2].map(at => copy entries[at])
    }

    for basin in ["river", "c3", "nope"] { expect history_of(draft, "basin={basin}").is_empty() }
  })
}

test "a basin is followed forward through several merges, and not back through the others" {
  with_server(() => {
    draft = copy_of(admin(), upload(admin()))
    expect post_merge(admin(), draft, ["north", "south"], "fields").status() == 201
    expect post_merge(admin(), draft, ["fields", "town"], "all").status() == 409
    expect post_merge(admin(), draft, ["fields", "east"], "wide").status() == 201
    expect post_merge(admin(), draft, ["wide", "river"], "all").status() == 409
    expect post_merge(admin(), draft, ["town", "river"], "all").status() == 409

    entries = history_of(draft)
    (network, limit) =
      (if each(false, true) { copy_of(admin(), draft) } else { draft }, each(1, 100))
    for basin in ["north", "fields"] {
      expect history_of(network, "basin={basin}", limit) == entries[..4]
    }

    for basin in ["east", "wide"] {
      expect history_of(network, "basin={basin}", limit) == entries[2..4]
    }

    expect history_of(network, "basin=town", limit) == [1, 4].map(at => copy entries[at])
    expect history_of(network, "basin=all", limit).is_empty()
  })
}

// A dike joins a and b, and a channel joins x and y.
fn two_pairs() -> Model {
  ids: List<Code> = ["a", "b", "x", "y"]
  Model {
    levels: [0],
    basins: ids.map(id => Basin { id, area: 1, target_level: 0, storage: [1] }),
    links: [
      Link { id: "dike", kind: :barrier, from: "a", to: "b", protected: true },
      Link { id: "ditch", kind: :channel, from: "x", to: "y" },
    ],
  }
}

test "a refusal isn't listed under the basin that later takes the id that it asked for" {
  with_server(() => {
    draft = copy_of(admin(), upload_model(admin(), two_pairs()))
    if each(false, true) {
      expect post_merge(admin(), draft, ["a", "b"], "c1").status() == 409
    } else {
      expect outline(post_coarsen(admin(), draft, `{"prefix":"c","max_area":1}`))
        == "4 to 4; refused c1 of a b (dike)"
    }

    expect outline(post_coarsen(admin(), draft, `{"prefix":"c","max_area":2}`))
      == "4 to 3; merged c1 of x y (ditch); refused c2 of a b (dike)"
    expect history_of(draft, "basin=c1") == history_of(draft)[1..2]
  })
}

// Coarsens, copies and merges by hand at random. A merge by hand takes the ends of a link, and
// maybe another basin. It asks for the id that a coarsening would, so refusals' ids are taken
// later.
fn make_random_history(edit rng: random.Rng, edit expected: Plain) -> Text {
  var draft = copy_of(admin(), upload_model(admin(), expected.upload))
  for _ in 0..10 {
    model = expected.model()
    match rng.below(6) {
      0 => draft = copy_of(admin(), draft)
      1 => {
        limits = plain.random_limits(edit rng, model)
        expect entries_in(post_coarsen(admin(), draft, request_for(limits)))
          == expected.coarsen("c", limits)
      }
      else => {
        link = rng.choice(model.links) else continue
        var group: List<Code> = [link.from, link.to]
        if rng.below(3) == 0 {
          group.push_unique(model.basins[rng.below(model.basins.size)].id)
        }

        into = expected.unused_id("c")
        expect json.decode<Tried>(post_merge(admin(), draft, group, into).body)
          == expected.merge(group, into)
      }
    }
  }

  draft
}

test "the filter lists the merge that made a basin, and just what its land has been part of since" (
  seed: u32,
  limit: PageLimit,
) {
  set_time_limit(120s)
  with_server(() => {
    var rng = random.new(seed)
    var expected = Plain(plain.random_model(edit rng))
    draft = make_random_history(edit rng, edit expected)
    for basin in Set.of(
      expected.homes.keys() + expected.history.map(entry => copy entry.new_basin)
    ) {
      entries = expected.history_of(basin)
      outcome = if rng.below(2) == 0 { "merged" } else { "refused" }
      expect history_of(draft, "basin={basin}", limit) == entries
      expect history_of(draft, "basin={basin}&outcome={outcome}")
        == entries.filter(entry => entry.outcome == outcome)
    }
  })
}

// ## What a coarsening skips

const to_five_basins: Str = `{"prefix":"c","target_basins":5}`

test "a coarsening skips a refusal that the history has, but a merge by hand doesn't" {
  with_server(() => {
    draft = copy_of(admin(), upload(admin()))
    _ = post_merge(admin(), draft, ["town", "south"], "x")
    expect outline(post_coarsen(admin(), draft, to_five_basins))
      == "5 to 5; refused c1 of south town (dike)"
    expect names_in_history(draft) == ["x"]

    _ = post_merge(admin(), draft, ["town", "south"], "x")
    expect outline(post_coarsen(admin(), draft)) == outline_of_polder
    expect names_in_history(draft) == ["x", "x", "c1", "c2", "c3"]

    previewed = post_preview(admin(), draft, to_one_basin)
    reply = post_coarsen(admin(), draft)
    expect outline(reply) == "3 to 3; refused c3 of c1 c2 (dike)" and reply.body == previewed.body
    expect entry_ids(draft) == ids_from(1, 5)
  })
}

test "a coarsening skips an earlier one's refusal, though it now asks for another id" {
  with_server(() => {
    draft = copy_of(admin(), upload_model(admin(), two_pairs()))
    first = entries_in(post_coarsen(admin(), draft, `{"prefix":"c","max_area":1}`))
    second = entries_in(post_coarsen(admin(), draft, `{"prefix":"c","max_area":2}`))
    expect history_of(draft) == [copy first[0], copy second[0]]
    expect history_of(draft, "basin=c1") == second[..1] and history_of(draft, "basin=a") == first
  })
}

test "coarsening a row of 5,000 dikes again and again drops no other refusal" {
  set_time_limit(120s)
  with_server(() => {
    dike = Link { id: "dike", kind: :barrier, from: "x", to: "y", protected: true }
    basin = Basin { id: "x", area: 1, target_level: 0, storage: [1] }
    var model = Model {
      levels: [0],
      basins: [copy basin, Basin { ..basin, id: "y", target_level: 1 }],
      links: [copy dike],
    }

    for n in 0..=5_000 {
      model.basins.push(Basin { ..basin, id: "b{n}" })
      if n > 0 {
        model.links.push(Link { ..dike, id: "d{n}", from: "b{n - 1}", to: "b{n}" })
      }
    }

    draft = copy_of(admin(), upload_model(admin(), model))
    _ = post_merge(admin(), draft, ["x", "y"])
    for _ in 0..3 {
      expect post_coarsen(admin(), draft).int_at("refusals.size") == 5_000
    }

    expect entry_ids(draft) == ids_from(1, 5_001) and dropped(draft) == 0
    expect history_of(draft)[0].basins == ["x", "y"]
  })
}

test "a coarsening only adds the refusals that a history lacks, so repeating it changes nothing" (
  seed: u32,
) {
  set_time_limit(120s)
  with_server(() => {
    var rng = random.new(seed)
    var expected = Plain(plain.random_model(edit rng))
    draft = make_random_history(edit rng, edit expected)
    limits = plain.random_limits(edit rng, expected.model())
    expect entries_in(coarsen_beside_hand(draft, request_for(limits)))
      == expected.coarsen("c", limits)
    expect history_of(draft) == expected.history

    before = entry_ids(draft)
    expect post_coarsen(admin(), draft, request_for(limits)).int_at("merges.size") == 0
    expect entry_ids(draft) == before and dropped(draft) == 0
  })
}

// ## A full history

test "a full history still shows the barrier that was in the way, and merges are still made" {
  with_server(() => {
    ann = add_account("ann")
    draft = copy_of(ann, upload(ann))
    refuse_often(ann, draft, ["north", "river"], 10_000)
    expect dropped(draft) == 0

    reply = post_merge(ann, draft, ["south", "town"])
    expect reply.status() == 409 and reply.text_at("code") == "merge_refused"
    expect reply.json_at("obstacles.protected_barriers")
      == `[{"id":"dike","kind":"barrier","from":"south","to":"town","protected":true}]`
    expect ann.get("{draft}/merges?basin=town").json_at("items.0.obstacles")
      == reply.json_at("obstacles")
    expect entry_ids(draft) == ids_from(2, 10_001) and dropped(draft) == 1
    expect model_of(ann, draft) == polder()

    expect post_merge(ann, draft, ["south", "north"]).status() == 201
    expect entry_ids(draft) == ids_from(2, 10_002) and dropped(draft) == 1
  })
}

test "a new copy starts with its source's number of dropped refusals, and then counts its own" {
  with_server(() => {
    (ann, bo) = (add_account("ann"), add_account("bo"))
    original = upload(ann)
    first = copy_of(ann, original)
    refuse_often(ann, first, ["north", "river"], 10_000)
    _ = post_merge(ann, first, ["south", "town"], "last")

    second = copy_of(bo, first)
    expect names_in_history(second) == names_in_history(first) and dropped(second) == 1
    expect post_merge(bo, second, ["north", "river"]).text_at("code") == "merge_refused"
    expect dropped(second) == 2 and dropped(first) == 1 and dropped(original) == 0
    expect entry_ids(first) == ids_from(2, 10_001)
  })
}

test "a full history keeps its merges, its traces, and an old refusal that names a barrier" {
  with_server(() => {
    draft = copy_of(admin(), upload(admin()))
    _ = post_merge(admin(), draft, ["north", "south"], "fields")
    _ = post_merge(admin(), draft, ["fields", "town"])
    before = admin().get("{draft}/trace/fields")
    refuse_often(admin(), draft, ["fields", "river"], 9_999)
    _ = post_merge(admin(), draft, ["fields", "river"])

    expect entry_ids(draft) == ids_from(1, 2) + ids_from(4, 10_002) and dropped(draft) == 1
    trace = admin().get("{draft}/trace/fields")
    expect trace.body == before.body and trace.int_at("merges.0.id") == 1
    expect [0, 1].map(at => trace.text_at("originals.{at}.id")) == ["north", "south"]
  })
}

test "a refusal that names a barrier is only dropped if no other is left but the new one" {
  with_server(() => {
    draft = copy_of(admin(), upload(admin()))
    refuse_often(admin(), draft, ["south", "town"], 10_000)
    _ = post_merge(admin(), draft, ["north", "river"])
    expect entry_ids(draft) == ids_from(2, 10_001)
    _ = post_merge(admin(), draft, ["north", "river"])
    expect entry_ids(draft) == ids_from(2, 10_000) + [10_002] and dropped(draft) == 2
  })
}

test "a page's next outlasts its entry, and a retry adds and drops nothing" {
  with_server(() => {
    (ann, rex) = (add_account("ann"), add_account("rex", :reviewer))
    draft = copy_of(ann, upload(ann))
    refuse_often(ann, draft, ["north", "river"], 10_000)
    next = rex.get("{draft}/merges?limit=1").text_at("next")
    for key in ["a", "b", "b"] {
      reply = post_merge(ann.with_header("idempotency-key", key), draft, ["north", "river"])
      expect reply.text_at("code") == "merge_refused"
    }

    expect entry_ids(draft) == ids_from(3, 10_002) and dropped(draft) == 2
    expect rex.get("{draft}/merges?after={next}").int_at("items.0.id") == 3
  })
}

test "a retry still gets its obstacles once its entry is dropped, until the copy is deleted" {
  with_server(() => {
    draft = copy_of(admin(), upload(admin()))
    refuse_often(admin(), draft, ["south", "town"], 10_000)
    retrying = admin().with_header("idempotency-key", "k")
    first = post_merge(retrying, draft, ["north", "river"])
    _ = post_merge(admin(), draft, ["north", "river"])

    expect post_merge(retrying, draft, ["north", "river"]).body == first.body
    expect entry_ids(draft) == ids_from(2, 10_000) + [10_002] and dropped(draft) == 2
    expect admin().delete(draft).status() == 204
    expect post_merge(retrying, draft, ["north", "river"]).text_at("code") == "already_refused"
  })
}

fn stored_size(entry_id: Int) -> Int {
  query<Int>("""
    select pg_column_size(basins) + pg_column_size(removed_links) + pg_column_size(obstacles)
    from merge_attempt where id = {entry_id}
    """)[0]
}

test "refusals are kept until they take 256 MiB, wherever their bulk is, and merges go on" {
  set_time_limit(120s)
  with_server(() => {
    original = upload(admin())
    draft = copy_of(admin(), original)
    add_refusal("x", 29_000)  // This takes just under 1 MiB.
    if each(false, true) {
      expect try_commit([
        "alter table merge_attempt alter obstacles set storage external",  // It isn't compressed.
        """
          update merge_attempt
          set basins = basins[1:2], obstacles = jsonb_build_object('unreachable', basins)
          """,
      ]) == "committed"
    }

    // This leaves room for one more small refusal. An old history may also have some large ones too
    // many, which all go at once.
    _ = post_merge(admin(), draft, ["south", "town"])
    (limit, large, small, extra) = (256 << 20, stored_size(1), stored_size(2), each(0, 3))
    repeat_refusal(limit / large - 1 + extra)
    repeat_refusal(limit % large / small - 2, 2)

    for lost in [extra, extra + 1] {
      reply = post_merge(admin(), draft, ["south", "town"])
      expect reply.text_at("code") == "merge_refused" and dropped(draft) == lost

      // The oldest go first, apart from entry 2, which names the dike.
      gone = [1, 3, 4, 5].first_items(lost)
      expect entry_ids(draft) == ids_from(1, reply.int_at("id")).filter(id => not gone.has(id))
    }

    expect post_merge(admin(), draft, ["south", "north"]).status() == 201

    other = copy_of(admin(), original)
    expect post_merge(admin(), other, ["south", "town"]).text_at("code") == "merge_refused"
  })
}

// Groups of the polder's originals, by what's in their way at first.
table Group       | originals: Str {
  allowed         | "north south"
  dike            | "south town"
  levels          | "north river"
  dike_and_levels | "south town river"
  cut_off         | "north town"
}

type Turn = try_group(Group) | switch_to_copy
type Turns = List<Turn> where it.size <= 6
type Room = Int where 0 <= it <= 2

// Between the two lists of turns, one refusal is repeated until the history has just that room.
fn compare_full_history(before: Turns, fills_with_dike: Bool, room: Room, after: Turns) {
  with_server(() => {
    var draft = copy_of(admin(), upload(admin())), expected = Plain(polder())
    filler = Turn.try_group(if fills_with_dike { :dike } else { :levels })
    for at, turn in before + [filler] + after {
      if turn is :try_group(chosen) {
        group = Set.of(chosen.originals.words().map(id => copy expected.homes[id])).keys()
        if group.size < 2 { continue }
        reply = post_merge(admin(), draft, group, "m{at}")
        tried = expected.merge(group, "m{at}")
        expect json.try_decode<Tried>(reply.body) == tried
        if at == before.size {
          times = 10_000 - room - expected.history.count(entry => entry.outcome == "refused")
          repeat_refusal(times, reply.int_at("id"))
          expected.history.grow_by(times, tried)
        }
      } else {
        draft = copy_of(admin(), draft)
      }

      expect names_in_history(draft) == expected.history.map(entry => "{entry.new_basin}")
    }

    expect dropped(draft) == expected.dropped_refusals
  })
}

test "a full history agrees with a plain model" (
  before: Turns,
  fills_with_dike: Bool,
  room: Room,
  after: Turns,
) {
  set_time_limit(120s)
  compare_full_history(before, fills_with_dike, room, after)
}

test "a full history agrees with a plain model on each kind of refusal" {
  turns: Turns = [
    :try_group(:dike_and_levels),
    :try_group(:cut_off),
    :switch_to_copy,
    :try_group(:allowed),
    :try_group(:levels),
    :try_group(:dike),
  ]

  compare_full_history(turns, each(false, true), 0, turns)
}

// ## Coarsening a copy whose history is full

test "a coarsening drops a refusal from a full history, but its preview and its retry don't" {
  with_server(() => {
    draft = copy_of(admin(), upload(admin()))
    refuse_often(admin(), draft, ["north", "river"], 10_000)
    previewed = post_preview(admin(), draft, to_one_basin)
    expect entry_ids(draft) == ids_from(1, 10_000) and dropped(draft) == 0

    retrying = admin().with_header("idempotency-key", "k")
    for _ in 0..2 {
      reply = post_coarsen(retrying, draft)
      expect reply.status() == 200 and reply.body == previewed.body
      expect entry_ids(draft) == ids_from(2, 10_003) and dropped(draft) == 1
    }

    expect admin().delete(draft).status() == 204
    expect post_coarsen(retrying, draft).text_at("code") == "already_done"
  })
}

test "a coarsening's refusals drop the same ones from a nearly full history as they would by hand" {
  set_time_limit(120s)
  with_server(() => {
    var model = all_diked(3)
    model.basins.push(Basin { id: "far", area: 1, target_level: 0, storage: [1] })
    draft = copy_of(admin(), upload_model(admin(), model))
    (without_dike, room) = each((1, 3), (1, 1), (1, 0), (4, 0))
    refuse_often(admin(), draft, ["b000", "b001", "b002"], 10_000 - without_dike - room)
    refuse_often(admin(), draft, ["b000", "far"], without_dike)
    expect coarsen_beside_hand(draft, to_one_basin).int_at("refusals.size") == 3
    expect dropped(draft) == 3 - room
  })
}

test "a coarsening's refusals drop the same ones from 256 MiB of history as they would by hand" {
  set_time_limit(120s)
  with_server(() => {
    draft = copy_of(admin(), upload_model(admin(), all_diked(5)))
    add_refusal("x", 29_000)
    _ = post_merge(admin(), draft, ["b003", "b004"], "c1")

    // This leaves room for the first of the three new refusals.
    (limit, large, small) = (256 << 20, stored_size(1), stored_size(2))
    repeat_refusal(limit / large - 1)
    repeat_refusal(limit % large / small - 2, 2)
    _ = coarsen_beside_hand(draft, `{"prefix":"c","target_basins":1,"keep_basins":["b003","b004"]}`)
    expect dropped(draft) == 1
  })
}

test "a coarsening with more refusals than a history keeps lists them all, and keeps the last" {
  set_time_limit(120s)
  with_server(() => {
    draft = copy_of(admin(), upload_model(admin(), all_diked(142)))
    _ = post_merge(admin(), draft, ["b139", "b140", "b141"])
    entries = entries_in(post_coarsen(admin(), draft))
    expect entries.size == 10_011 and dropped(draft) == 12
    expect names_in_history(draft) == List<Text>.filled(10_000, "c1")
    expect history_of(draft) == entries[11..]

    // The next one only records the 11 that were dropped.
    expect entries_in(post_coarsen(admin(), draft)) == entries and dropped(draft) == 23
    expect history_of(draft) == entries[22..] + entries[..11]
  })
}

test "a coarsening records a refusal again once it's dropped, though larger ones name its basins" {
  with_server(() => {
    draft = copy_of(admin(), upload(admin()))
    _ = post_merge(admin(), draft, ["south", "town"])
    refuse_often(admin(), draft, ["south", "town", "east"], 9_999)
    _ = post_merge(admin(), draft, ["south", "town", "east"])
    expect entry_ids(draft) == ids_from(2, 10_001) and dropped(draft) == 1

    for _ in 0..2 {
      reply = post_coarsen(admin(), draft, to_five_basins)
      expect entry_ids(draft) == ids_from(3, 10_002) and dropped(draft) == 2
      expect names_in_history(draft).last() == reply.text_at("refusals.0.new_basin")
    }
  })
}

test "a refusal that's skipped drops nothing, and may itself be dropped by the new ones" {
  set_time_limit(120s)
  with_server(() => {
    draft = copy_of(admin(), upload_model(admin(), all_diked(3)))
    _ = post_merge(admin(), draft, ["b002", "b001"])
    refuse_often(admin(), draft, ["b000", "b001", "b002"], 9_999)
    expect coarsen_beside_hand(draft, to_one_basin).int_at("refusals.size") == 3
    expect dropped(draft) == 2 and not has_refusal_of(draft, ["b001", "b002"])
  })
}

// Coarsening a network, and previewing that. history.tests has what a coarsening records.
import json
import keys
import random
import server/scenarios { Reply, anonymous }
import ../grouping { Limits }
import ../model { Area, Basin, Code, Gauge, Link, Model }
import ../plain { Plain, Tried }
import ../samples { all_diked, polder }
import ./helpers {
  add_account, admin, coarsen_beside_hand, copy_of, entries_in, entry_ids, history_of, model_of,
  outline, post_coarsen, post_merge, post_preview, report_in, request_for, server_keys,
  to_one_basin, upload, upload_model, with_server,
}

with scenarios, Keys, keys.KeyChecks = server_keys()

const polder_coarsened: Str = """
  \{"basins_before":5,"basins_after":3,"merges":[
  \{"new_basin":"c1","basins":["east","town"],
  "removed_links":[\{"id":"culvert","kind":"channel","from":"east","to":"town"}]},
  \{"new_basin":"c2","basins":["north","south"],
  "removed_links":[\{"id":"ditch","kind":"channel","from":"north","to":"south"}]}],
  "refusals":[\{"new_basin":"c3","basins":["c1","c2"],"obstacles":\{
  "protected_barriers":[\{"id":"dike","kind":"barrier","from":"c2","to":"c1","protected":true}],
  "target_levels":[],"unreachable":[]}}]}
  """

// ## Choosing and merging groups

test "anyone with an account previews a coarsening of any network, and nothing changes" {
  with_server(() => {
    (ann, rex) = (add_account("ann"), add_account("rex", :reviewer))
    original = upload(ann)
    for network in [copy original, copy_of(ann, original)] {
      reply = post_preview(rex, network, to_one_basin)
      expect reply.status() == 200 and reply.body == polder_coarsened.replace("\n", "")
      expect model_of(rex, network) == polder() and entry_ids(network).is_empty()
    }

    expect post_preview(anonymous(), original, to_one_basin).status() == 401
    expect post_preview(rex, "/networks/99", to_one_basin).status() == 404
  })
}

test "a coarsening makes the merges of its preview, and records what the dike prevented" {
  with_server(() => {
    ann = add_account("ann")
    original = upload(ann)
    (draft, other) = (copy_of(ann, original), copy_of(ann, original))
    reply = post_coarsen(ann, draft)
    expect reply.status() == 200 and reply.body == polder_coarsened.replace("\n", "")
    expect history_of(draft) == entries_in(reply)
    expect ann.get("{draft}/merges").int_at("items.2.modeler_id") == 2

    model = model_of(ann, draft)
    expect model.basins[0]
      == Basin { id: "c1", area: 38_000, target_level: -1.5, storage: [0, 1100.2, 16_000] }
    expect model.gauges.has(Gauge { id: "church", basin: "c1" })
    expect model.links.has(Link {
      id: "mill",
      kind: :pump,
      from: "c2",
      to: "river",
      capacity: 1.75,
    })

    expect model_of(ann, original) == polder() and model_of(ann, other) == polder()

    expect outline(post_coarsen(ann, draft)) == "3 to 3; refused c3 of c1 c2 (dike)"
    expect history_of(draft) == entries_in(reply)
    expect model_of(ann, draft) == model
  })
}

test "a coarsening stops at its limits, and records refusals even if it has reached its target" {
  with_server(() => {
    original = upload(admin())
    same = post_coarsen(admin(), copy_of(admin(), original), `{"prefix":"c","max_area":38000}`)
    expect same.body == polder_coarsened.replace("\n", "")
    for (limit, expected) in [
      (
        `"max_area":37999.99`,
        "5 to 4; merged c1 of north south (ditch); refused c2 of c1 town (dike)",
      ),
      (
        `"target_basins":4`,
        "5 to 4; merged c1 of east town (culvert); refused c2 of c1 south (dike)",
      ),
      (`"target_basins":5`, "5 to 5; refused c1 of south town (dike)"),
    ] {
      body = `{"prefix":"c",` + limit + "}"
      expect outline(post_coarsen(admin(), copy_of(admin(), original), body)) == expected
    }
  })
}

test "a kept basin is neither merged nor refused, and a trace goes through earlier merges" {
  with_server(() => {
    (original, body) = (upload(admin()), `{"prefix":"c","target_basins":1,"keep_basins":["town"]}`)
    expect outline(post_coarsen(admin(), copy_of(admin(), original), body))
      == "5 to 3; merged c1 of east north south (ditch weir)"

    draft = copy_of(admin(), original)
    _ = post_merge(admin(), draft, ["north", "south"], "fields")
    expect outline(post_coarsen(admin(), draft, body)) == "4 to 3; merged c1 of east fields (weir)"
    trace = admin().get("{draft}/trace/c1")
    expect json.decode<List<Basin>>(trace.json_at("originals")).map(basin => copy basin.id)
      == ["east", "north", "south"]
    expect json.decode<List<Tried>>(trace.json_at("merges")).map(entry => copy entry.new_basin)
      == ["fields", "c1"]
  })
}

test "a pump is kept unless the request says otherwise, and ties go to the first id" {
  with_server(() => {
    var ring = Model { levels: [0], basins: [] }
    for at in 1..=4 {
      ring.basins.push(Basin { id: "p{at}", area: 10, target_level: 0, storage: [1] })
      if at < 4 {
        ring.links.push(Link { id: "c{at}", kind: :channel, from: "p{at}", to: "p{at + 1}" })
      }
    }

    ring.links.push(Link { id: "lift", kind: :pump, from: "p4", to: "p1", capacity: 2 })
    original = upload_model(admin(), ring)
    draft = copy_of(admin(), original)
    expect outline(post_coarsen(admin(), draft, `{"prefix":"p","target_basins":1}`))
      == "4 to 2; merged p5 of p1 p2 (c1); merged p6 of p3 p4 (c3)"
    expect model_of(admin(), draft).links[1] == Link { ..ring.links[3], from: "p6", to: "p5" }

    for (target, expected) in [
      ("1", "4 to 1; merged p5 of p1 p2 p3 p4 (c1 c2 c3 lift)"),
      ("3", "4 to 3; merged p5 of p1 p2 (c1)"),
    ] {
      body = `{"prefix":"p","keep_pumps":false,"target_basins":` + target + "}"
      expect outline(post_coarsen(admin(), copy_of(admin(), original), body)) == expected
    }
  })
}

test "coarsenings agree with a plain model, with their previews, and with merging by hand" (
  seed: u32,
) {
  set_time_limit(120s)
  with_server(() => {
    var rng = random.new(seed)
    var expected = Plain(plain.random_model(edit rng))
    draft = copy_of(admin(), upload_model(admin(), expected.upload))
    for _ in 0..2 {
      before = expected.model()
      limits = plain.random_limits(edit rng, before)
      reply = coarsen_beside_hand(draft, request_for(limits))
      expect entries_in(reply) == expected.coarsen("c", limits)
      expect model_of(admin(), draft) == expected.model()
      expect report_in(reply).slivers == expected.slivers(limits)
      expect reply.int_at("basins_before") == before.basins.size
      expect reply.int_at("basins_after") == expected.model().basins.size
    }
  })
}

// ## Slivers

// Uploads basins of one target level, with the channels k1 and up, and a gauge on s.
fn upload_areas(areas: [(Code, Area)], channels: [(Code, Code)]) -> Text {
  var model = Model { levels: [0], basins: [], gauges: [Gauge { id: "g", basin: "s" }] }
  for (id, area) in areas {
    model.basins.push(Basin { id, area, target_level: 0, storage: [1] })
  }

  for at, (from, to) in channels {
    model.links.push(Link { id: "k{at + 1}", kind: :channel, from, to })
  }

  upload_model(admin(), model)
}

fn upload_row(area_of_b: Area = 90) -> Text {
  upload_areas([("a", 100), ("s", 1), ("b", area_of_b)], [("a", "s"), ("s", "b")])
}

fn coarsen_fresh_copy(original: Str, max_area: Area, min_area: Area?) -> Reply {
  post_coarsen(admin(), copy_of(admin(), original), request_for(Limits { max_area, min_area }))
}

fn area_of_c1(network: Str) -> Area? {
  model_of(admin(), network).basins.first_where(basin => basin.id == "c1")?.area
}

test "a sliver joins its smallest neighbor, even beyond the largest area" {
  with_server(() => {
    original = upload_row()
    without = post_coarsen(admin(), copy_of(admin(), original), `{"prefix":"c","max_area":90}`)
    expect without.body == `{"basins_before":3,"basins_after":3,"merges":[],"refusals":[]}`

    (draft, body) = (copy_of(admin(), original), `{"prefix":"c","max_area":90,"min_area":5}`)
    reply = post_coarsen(admin(), draft, body)
    expect outline(reply) == "3 to 2; merged c1 of b s (k2); slivers ()"
    expect post_preview(add_account("rex", :reviewer), original, body).body == reply.body

    model = model_of(admin(), draft)
    expect model.basins[1] == Basin { id: "c1", area: 91, target_level: 0, storage: [2] }
    expect model.gauges == [Gauge { id: "g", basin: "c1" }]
    expect model.links == [Link { id: "k1", kind: :channel, from: "a", to: "c1" }]
  })
}

test "a basin of exactly min_area isn't a sliver, and min_area may be as large as max_area" {
  with_server(() => {
    original = upload_row()
    expect outline(coarsen_fresh_copy(original, 90, 1)) == "3 to 3; slivers ()"
    expect coarsen_fresh_copy(original, 90, each(Area(1.01), Area(90))).body
      == coarsen_fresh_copy(original, 90, 5).body
  })
}

test "a sliver between two equal neighbors joins the one with the first id" {
  with_server(() => {
    expect outline(coarsen_fresh_copy(upload_row(100), 90, 5))
      == "3 to 2; merged c1 of a s (k1); slivers ()"
  })
}

test "two slivers that have joined go on only if they're still a sliver" {
  with_server(() => {
    original = upload_areas(
      [("a", 100), ("s", 2), ("t", 3), ("b", 90)],
      [("a", "s"), ("s", "t"), ("t", "b")],
    )

    expect outline(coarsen_fresh_copy(original, 90, 5))
      == "4 to 3; merged c1 of s t (k2); slivers ()"
    expect area_of_c1("/networks/2") == 5
    expect outline(coarsen_fresh_copy(original, 90, 5.01))
      == "4 to 2; merged c1 of b s t (k2 k3); slivers ()"
    expect area_of_c1("/networks/3") == 95
  })
}

test "a basin that's already too large takes in several slivers, and nothing else" {
  with_server(() => {
    original =
      upload_areas([("h", 200), ("s", 1), ("t", 2), ("u", 5)], [("h", "s"), ("h", "t"), ("h", "u")])

    expect outline(coarsen_fresh_copy(original, 50, 5))
      == "4 to 2; merged c1 of h s t (k1 k2); slivers ()"
    expect area_of_c1("/networks/2") == 203
  })
}

test "the slivers that are left over are listed in id order, whether they're new or not" {
  with_server(() => {
    original = upload_areas([("a", 100), ("b", 4), ("s", 1), ("t", 2)], [("s", "t")])
    expect outline(coarsen_fresh_copy(original, 50, 5))
      == "4 to 3; merged c1 of s t (k1); slivers (b c1)"

    // The new basin's id comes before b, though its first basin comes after.
    body = `{"prefix":"A","max_area":50,"min_area":5}`
    expect post_preview(admin(), original, body).json_at("slivers") == `["A1","b"]`
  })
}

test "with no sliver in the network, min_area only adds an empty list to the reply" {
  with_server(() => {
    original = upload(admin())
    without = coarsen_fresh_copy(original, 38_000, none).body
    expect without == polder_coarsened.replace("\n", "")
    expect coarsen_fresh_copy(original, 38_000, 5_000).body
      == without.trim_suffix("}") + `,"slivers":[]}`
  })
}

test "a sliver with only a dike to its neighbor is listed, the dike is shown, and a retry says so too" {
  with_server(() => {
    draft = copy_of(admin(), upload_model(admin(), all_diked(2)))
    retrying = admin().with_header("idempotency-key", "k")
    for _ in 0..2 {
      expect outline(post_coarsen(retrying, draft, `{"prefix":"c","max_area":5,"min_area":5}`))
        == "2 to 2; refused c1 of b000 b001 (b001-b000); slivers (b000 b001)"
    }

    expect entry_ids(draft) == [1]
  })
}

// ## Requests that are refused

test "only a copy's owner coarsens it, and an upload is never coarsened" {
  with_server(() => {
    ann = add_account("ann")
    original = upload(ann)
    draft = copy_of(ann, original)
    refused = post_coarsen(ann, original)
    expect refused.status() == 409 and refused.text_at("code") == "not_a_copy"
    expect post_coarsen(ann, "/networks/99").status() == 404
    expect post_coarsen(anonymous(), draft).status() == 401
    for other in [add_account("bo"), add_account("rex", :reviewer), admin()] {
      expect post_coarsen(other, draft).status() == 403
    }

    for network in [original, draft] {
      expect model_of(ann, network) == polder() and entry_ids(network).is_empty()
    }
  })
}

test "a coarsening needs a short prefix, a limit, and different basins of the network to keep" {
  with_server(() => {
    draft = copy_of(admin(), upload(admin()))
    _ = post_merge(admin(), draft, ["north", "south"])
    (route, before) = (draft + each("/coarsen", "/coarsen/preview"), model_of(admin(), draft))
    bad_bodies: List<Text> = [
      `{"prefix":"c"}`,
      `{"prefix":"c","target_basins":0}`,
      `{"prefix":"c","target_basins":1.5}`,
      `{"prefix":"c","max_area":0}`,
      `{"prefix":"c","max_area":10.001}`,
      `{"target_basins":1}`,
      `{"prefix":"","target_basins":1}`,
      `{"prefix":".c","target_basins":1}`,
      `{"prefix":"` + "c".repeat(51) + `","target_basins":1}`,
      `{"prefix":"c","target_basins":1,"keep_basins":["town","town"]}`,
    ]

    for body in bad_bodies { expect admin().post(route, body).status() == 400 }

    gone = admin().post(route, `{"prefix":"c","target_basins":1,"keep_basins":["town","north"]}`)
    expect gone.status() == 409 and gone.text_at("code") == "unknown_basin"
    expect gone.text_at("field") == "keep_basins[1]"
    expect model_of(admin(), draft) == before and entry_ids(draft) == [1]

    longest = "c".repeat(50)
    reply = admin().post(route, `{"prefix":"` + longest + `","target_basins":1}`)
    expect reply.text_at("merges.0.new_basin") == "{longest}1"
  })
}

test "min_area has to be an area, with a max_area that's at least as large" {
  with_server(() => {
    draft = copy_of(admin(), upload_row())
    (route, before) = (draft + each("/coarsen", "/coarsen/preview"), model_of(admin(), draft))
    for limits in [
      `"min_area":5,"target_basins":1`,
      `"min_area":5`,
      `"max_area":90,"min_area":90.01`,
      `"max_area":90,"min_area":0`,
      `"max_area":90,"min_area":1.001`,
    ] {
      reply = admin().post(route, `{"prefix":"c",` + limits + "}")
      expect reply.status() == 400 and reply.text_at("field") == "min_area"
    }

    expect model_of(admin(), draft) == before and entry_ids(draft).is_empty()
  })
}

test "a request with no limit is refused first, and a coarsening's min_area only after its network" {
  with_server(() => {
    (original, bo) = (upload(admin()), add_account("bo"))
    bos_copy = copy_of(bo, original)
    (no_limit, only_min_area) = (`{"prefix":"c"}`, `{"prefix":"c","min_area":5}`)
    for (network, status) in [("/networks/99", 404), (copy bos_copy, 403), (original, 409)] {
      for route in ["/coarsen", "/coarsen/preview"] {
        reply = admin().post(network + route, no_limit)
        expect reply.status() == 400 and reply.contains("needs max_area or target_basins")
      }

      expect post_coarsen(admin(), network, only_min_area).status() == status
      expect post_preview(admin(), network, only_min_area).text_at("field") == "min_area"
    }

    both_wrong = `{"prefix":"c","min_area":5,"keep_basins":["sea"]}`
    expect post_coarsen(bo, bos_copy, both_wrong).text_at("field") == "min_area"
  })
}

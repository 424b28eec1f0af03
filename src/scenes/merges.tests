// Merging basins by hand, and tracing them to their originals.
import json
import keys
import server/scenarios
import ../model { Basin, Gauge, Link, Model, Rain }
import ../plain { LinkPlan, LinkPlans, Plain, Spot, Tried }
import ../samples { polder }
import ./helpers {
  add_account, admin, copy_of, download_again, model_of, post_merge, server_keys, upload,
  upload_model, with_server,
}

with scenarios, Keys, keys.KeyChecks = server_keys()

// ## Merges

test "a merge changes the copy and not its totals, and leaves other networks alone" {
  with_server(() => {
    ann = add_account("ann")
    original = upload(ann)
    (draft, other) = (copy_of(ann, original), copy_of(ann, original))
    reply = post_merge(ann, draft, ["north", "south"])
    expect reply.status() == 201 and reply.text_at("outcome") == "merged"
    expect reply.json_at("removed_links")
      == `[{"id":"ditch","kind":"channel","from":"north","to":"south"}]`

    model = model_of(ann, draft)
    expect model.basins.map(basin => copy basin.id) == ["east", "new", "river", "town"]
    expect model.links.map(link => "{link.from}>{link.to}")
      == ["east>town", "new>town", "river>new", "new>river", "new>east"]
    expect model.gauges.map(gauge => copy gauge.basin) == ["new", "town"]
    expect model.rainfall.map(rain => copy rain.basin) == ["new", "new", "town"]
    for total in ["total_area", "total_storage"] {
      expect ann.get(draft).json_at(total) == ann.get(original).json_at(total)
    }

    expect model_of(ann, original) == polder() and model_of(ann, other) == polder()
  })
}

test "a refused merge says what was in the way, and changes nothing" {
  with_server(() => {
    ann = add_account("ann")
    draft = copy_of(ann, upload(ann))
    reply = post_merge(ann, draft, ["south", "east", "town"])
    expect reply.status() == 409 and reply.text_at("code") == "merge_refused"
    expect reply.text_at("obstacles.protected_barriers.0.id") == "dike"
    expect post_merge(ann, draft, ["north", "river"]).int_at("obstacles.target_levels.size") == 2
    expect post_merge(ann, draft, ["north", "east"]).json_at("obstacles.unreachable") == `["east"]`
    expect model_of(ann, draft) == polder()
  })
}

test "only a copy's owner merges its basins, and an upload is never changed" {
  with_server(() => {
    ann = add_account("ann")
    group: List<Text> = ["north", "south"]
    original = upload(ann)
    draft = copy_of(ann, original)
    expect post_merge(ann, original, group).text_at("code") == "not_a_copy"
    expect post_merge(ann, "/networks/99", group).status() == 404
    for other in [add_account("bo"), add_account("rex", :reviewer), admin()] {
      expect post_merge(other, draft, group).status() == 403
    }

    expect model_of(ann, original) == polder() and model_of(ann, draft) == polder()
  })
}

test "a merge names two or more of the copy's basins, and an id that it has never had" {
  with_server(() => {
    ann = add_account("ann")
    draft = copy_of(ann, upload(ann))
    expect post_merge(ann, draft, []).status() == 400
    expect post_merge(ann, draft, ["north"]).status() == 400
    expect post_merge(ann, draft, ["north", "north"]).status() == 400
    expect post_merge(ann, draft, ["north", "south"], "a/b").status() == 400
    expect post_merge(ann, draft, ["north", "sea"]).text_at("field") == "basins[1]"
    expect post_merge(ann, draft, ["north", "south"], "river").text_at("code") == "id_taken"
    expect post_merge(ann, draft, ["north", "south"], "north").text_at("code") == "id_taken"
    expect post_merge(ann, draft, ["north", "south"]).status() == 201
    expect post_merge(ann, draft, ["east", "town"], "north").text_at("code") == "id_taken"
    expect post_merge(ann, draft, ["east", "south"], "x").text_at("code") == "unknown_basin"
  })
}

// ## Traces

test "a reviewer traces a new basin to its originals, through merges and copies" {
  with_server(() => {
    (ann, rex) = (add_account("ann"), add_account("rex", :reviewer))
    original = upload(ann)
    first = copy_of(ann, original)
    _ = post_merge(ann, first, ["south", "town"], "west")  // It's refused, so it leaves no trace.
    _ = post_merge(ann, first, ["north", "south"], "west")
    second = copy_of(ann, first)
    _ = post_merge(ann, second, ["west", "east"], "fields")

    expect rex.get("{second}/trace").json_at("basins.0")
      == `{"id":"fields","originals":["east","north","south"]}`
    expect rex.get("{second}/trace").json_at("basins.1") == `{"id":"river","originals":["river"]}`

    fields = rex.get("{second}/trace/fields")
    expect fields.json_at("basin.area") == "60000.75"
    expect fields.json_at("originals") == json.encode([0, 1, 3].map(at => copy polder().basins[at]))
    expect fields.int_at("merges.size") == 2 and fields.text_at("merges.0.new_basin") == "west"
    expect rex.get("{original}/trace/north").text_at("originals.0.id") == "north"
    expect rex.get("{second}/trace/west").status() == 404
    expect rex.get("/networks/99/trace").status() == 404
  })
}

// ## Against the plain model

// A merge chooses the basins that some originals are now in. `join` picks two that were neighbors.
type Action = join(Spot) | merge_three(Spot, Spot, Spot) | switch_to_copy

type Actions = List<Action> where it.size <= 10

fn compare_with_plain(links: LinkPlans, odd_one: Spot?, actions: Actions) {
  with_server(() => {
    (ann, uploaded) = (add_account("ann"), plain.small_model(links, odd_one))
    original = upload_model(ann, uploaded)
    var draft = copy_of(ann, original), expected = Plain(uploaded)
    for at, action in actions {
      spots: List<Int> = match action {
        :join(spot) => [spot, (spot + 1) % 6]
        :merge_three(a, b, c) => [a, b, c]
        :switch_to_copy => {
          draft = copy_of(ann, draft)
          continue
        }
      }

      group = Set.of(spots.map(spot => copy expected.homes["b{spot}"])).keys()
      if group.size < 2 { continue }
      (reply, tried) = (post_merge(ann, draft, group, "m{at}"), expected.merge(group, "m{at}"))
      expect reply.status() == if tried.outcome == "merged" { 201 } else { 409 }
      expect json.decode<Tried>(reply.body) == tried
      expect model_of(ann, draft) == expected.model()
    }

    expect json.decode<List<Tried>>(ann.get("{draft}/merges").json_at("items")) == expected.history
    download = ann.get("{draft}/model").body
    expect download_again(download) == download

    trace = ann.get("{draft}/trace")
    expect trace.int_at("basins.size") == expected.model().basins.size
    for at, basin in expected.model().basins {
      originals = expected.originals(basin.id)
      expect trace.text_at("basins.{at}.id") == basin.id
      expect trace.json_at("basins.{at}.originals")
        == json.encode(originals.map(part => copy part.id))

      detail = ann.get("{draft}/trace/{basin.id}")
      expect detail.json_at("basin") == json.encode(basin)
      expect detail.json_at("originals") == json.encode(originals)
      expect json.decode<List<Tried>>(detail.json_at("merges")) == expected.merges_into(basin.id)
    }

    expect model_of(ann, original) == uploaded
  })
}

test "the server agrees with a plain model" (links: LinkPlans, odd_one: Spot?, actions: Actions) {
  set_time_limit(120s)
  compare_with_plain(links, odd_one, actions)
}

// A quick run generates few cases, so this one has every kind of obstacle and two separate merges.
test "the server agrees with a plain model on each kind of outcome" {
  links: LinkPlans = [
    LinkPlan { from: 2, to: 1, kind: :barrier, is_protected: true },
    LinkPlan { from: 4, to: 0, kind: :pump, is_protected: false },
  ]

  compare_with_plain(links, 5, [
    :join(0),
    :join(1),
    :merge_three(5, 2, 3),
    :switch_to_copy,
    :join(2),
    :join(3),
    :merge_three(0, 4, 5),
  ])
}

// `store.among` picks rows in one way for up to 50 ids, and in another for more.
test "the server agrees with a plain model on a merge of many basins" {
  with_server(() => {
    ids = List.filled_by(53, at => "b{at.zero_pad(2)}")
    var uploaded = Model { levels: [0, 1], basins: [], scenarios: polder().scenarios }
    for at, id in ids {
      uploaded.basins.push(Basin { id, area: 1, target_level: 0, storage: [1, 2] })
      uploaded.links.push(Link { id, kind: :channel, from: id, to: ids[(at + 1) % ids.size] })
      uploaded.gauges.push(Gauge { id, basin: id })
      uploaded.rainfall.push(Rain { scenario: "storm", basin: id, area: 1, depths: [1, 2] })
    }

    (draft, group) = (copy_of(admin(), upload_model(admin(), uploaded)), ids[..each(50, 51)])
    var expected = Plain(uploaded)
    tried = expected.merge(group.map(id => id), "new")
    expect json.decode<Tried>(post_merge(admin(), draft, group).body) == tried
    expect model_of(admin(), draft) == expected.model()

    trace = admin().get("{draft}/trace/new")
    expect trace.json_at("originals") == json.encode(expected.originals("new"))
    expect json.decode<List<Tried>>(trace.json_at("merges")) == [tried]
  })
}

// Uploading, downloading, copying and deleting whole networks.
import json
import keys
import sql
import tasks
import server/db { Schema }
import server/scenarios { Reply }
import server/test_db
import ../access { Network }
import ../database
import ../main
import ../samples { polder, polder_upload }
import ./helpers {
  add_account, admin, copy_of, download_again, model_of, post_copy, post_merge, server_keys, upload,
  with_server,
}

with scenarios, Keys, keys.KeyChecks = server_keys()

// ## Uploads

test "a reviewer reads back exactly what a modeler uploaded, but can't upload" {
  with_server(() => {
    (ann, rex) = (add_account("ann"), add_account("rex", :reviewer))
    network = upload(ann)
    _ = upload(ann, polder_upload.replace("north", "other"))
    expect model_of(rex, network) == polder()
    expect rex.get("/networks").text_at("items.0.name") == "Polder"
    expect rex.get("/networks/99/model").status() == 404
    expect rex.post("/networks", polder_upload).status() == 403
  })
}

test "a flawed upload is refused with the field at fault, and nothing is saved" {
  with_server(() => {
    ann = add_account("ann")
    reply = ann.post("/networks", polder_upload.replace(`"to": "town"`, `"to": "sea"`))
    expect reply.status() == 400 and reply.text_at("field") == "model.links[0].to"
    expect ann.post("/networks", polder_upload.replace("protected", "protect")).status() == 400
    expect ann.post("/networks", polder_upload.replace("900.2", "900.2001")).status() == 400
    expect ann.get("/networks").int_at("items.size") == 0
  })
}

test "a network's name has 1 to 200 characters, however many bytes those take" {
  with_server(() => {
    longest = "â".repeat(200)
    network = upload(admin(), polder_upload.replace("Polder", longest))
    expect admin().get(network).text_at("name") == longest
    for name in ["", "a".repeat(201)] {
      reply = admin().post("/networks", polder_upload.replace("Polder", name))
      expect reply.status() == 400 and reply.text_at("field") == "name"
    }
  })
}

test "an upload may have exactly 16 MiB, and no more" {
  set_time_limit(120s)
  with_server(() => {
    largest = polder_upload + " ".repeat((16 << 20) - polder_upload.size)
    expect admin().post("/networks", largest).status() == 201
    expect admin().post("/networks", largest + " ").status() == 413
  })
}

// ## Summaries and lists

test "a summary has the counts and the totals" {
  with_server(() => {
    ann = add_account("ann")
    _ = upload(ann)
    summary = ann.get(upload(ann))
    expect summary.json_at("counts") == `{"basins":5,"links":6,"gauges":2,"scenarios":1}`
    expect summary.json_at("total_area") == "73000.75"
    expect summary.json_at("total_storage.1") == `{"level":-1.500,"volume":6800.500}`
    expect summary.int_at("total_storage.size") == 3
    expect ann.get("/networks/99").status() == 404
  })
}

fn networks_in(page: Reply) -> List<(Text, Int?)> {
  listed = json.decode<List<Network>>(page.json_at("items"))
  listed.map(network => ("/networks/{network.id.value}", network.original_id))
}

test "networks are listed in pages, and only a copy has an original" {
  with_server(() => {
    a = upload(admin())
    b = copy_of(admin(), a)
    c = upload(admin())
    first = admin().get("/networks?limit=2")
    expect networks_in(first) == [(copy a, none), (b, some(admin().get(a).int_at("id")))]

    second = admin().get("/networks?limit=2&after={first.text_at("next")}")
    expect networks_in(second) == [(c, none)]
    expect json.parse(second.body).at("next").opt_text() is none
  })
}

test "a list refuses a limit or a filter that's out of range, and names it" {
  with_server(() => {
    network = upload(admin())
    for (path, field) in [
      ("/networks?limit=0", "limit"),
      ("/networks?limit=101", "limit"),
      ("{network}/merges?outcome=x", "outcome"),
    ] {
      reply = admin().get(path)
      expect reply.status() == 400 and reply.text_at("field") == field
    }
  })
}

// ## Downloads

test "a download has each number in its shortest form, even after a merge" {
  with_server(() => {
    original = upload(admin())
    body = admin().get("{original}/model").body
    expect body.contains(`"levels":[-2,-1.5,-1]`)
    expect body.contains(`"to":"river","capacity":1.75}`)
    expect body.contains(`"basin":"north","area":10000.5,"depths":[12.5,3]`)

    draft = copy_of(admin(), original)
    _ = post_merge(admin(), draft, ["north", "south"], "fields")
    expect admin()
      .get("{draft}/model").body
      .contains(`"id":"fields","area":30000.75,"target_level":-1.5,"storage":[100,1200.3,13000]`)
  })
}

test "a download has no exponent, and no minus sign on zero" {
  with_server(() => {
    odd = polder_upload
      .replace("[-2.0, -1.5, -1.0]", "[-0.001, -0.0, 10.500]")
      .replace("30000", "1e11")
      .replace("1.75", "0.000001")
    body = admin().get("{upload(admin(), odd)}/model").body
    expect body.contains(`"levels":[-0.001,0,10.5]`)
    expect body.contains(`"area":100000000000,`) and body.contains(`"capacity":0.000001}`)
  })
}

// A number of its field's smallest units, which often ends in zeros.
type Digits = Int where 1 <= it <= 999

type Zeros = Int where 0 <= it <= 4
data Figure { digits: Digits, zeros: Zeros }

fn Figure.units(self) -> Int { @digits * 10.pow(@zeros) }

// Works out the shortest plain form by arithmetic.
fn spelled(units: Int, places: Int) -> Text {
  if units < 0 { return "-" + spelled(-units, places) }
  if places == 0 { return "{units}" }
  if units % 10 == 0 { return spelled(units / 10, places - 1) }
  "{units / 10.pow(places)}.{(units % 10.pow(places)).zero_pad(places)}"
}

// It has every field that holds a number, and ids that only look like one.
const model_form: Str = """
  \{"levels":[BELOW,0,ABOVE],
  "basins":[\{"id":"1.0","area":AREA,"target_level":BELOW,"storage":[0,ABOVE,ABOVE]},
  \{"id":"1.50","area":AREA,"target_level":ABOVE,"storage":[0,0,ABOVE]}],
  "links":[\{"id":"-0.0","kind":"pump","from":"1.50","to":"1.0","capacity":CAPACITY}],
  "gauges":[\{"id":"g2.00","basin":"1.0"}],
  "scenarios":[\{"id":"10.10","step_minutes":100,"steps":3}],
  "rainfall":[\{"scenario":"10.10","basin":"1.0","area":AREA,"depths":[ABOVE,0,ABOVE]}]}
  """

test "a model that's written in its shortest form comes back byte for byte" (
  below: Figure,
  above: Figure,
  area: Figure,
  capacity: Figure,
) {
  model = model_form
    .replace("\n", "")
    .replace("BELOW", spelled(-below.units(), 3))
    .replace("ABOVE", spelled(above.units(), 3))
    .replace("AREA", spelled(area.units(), 2))
    .replace("CAPACITY", spelled(capacity.units(), 6))
  with_server(() => { expect download_again(model) == model })
}

// ## Copies and deletes

test "any modeler may copy a network, and a copy of a copy names the same original" {
  with_server(() => {
    (ann, bo) = (add_account("ann"), add_account("bo"))
    original = upload(ann)
    second = copy_of(bo, copy_of(ann, original))
    expect model_of(bo, second) == polder()
    expect bo.get(second).int_at("original_id") == bo.get(original).int_at("id")
    expect bo.get(second).int_at("owner_id") == 3
    expect bo.post("/networks/99/copies", `{"name":"x"}`).status() == 404
    expect add_account("rex", :reviewer).post("{original}/copies", `{"name":"x"}`).status() == 403
  })
}

test "only its owner deletes a network, and an original outlives its copies" {
  with_server(() => {
    (ann, bo) = (add_account("ann"), add_account("bo"))
    original = upload(ann)
    draft = copy_of(bo, original)
    expect ann.delete(draft).status() == 403 and admin().delete(draft).status() == 403
    expect ann.delete(original).text_at("code") == "has_copies"
    expect bo.delete(draft).status() == 204 and bo.delete(draft).status() == 404
    expect model_of(ann, original) == polder()
    expect ann.delete(original).status() == 204
    expect test_db.rows("select id from basin").is_empty()
  })
}

// ## The quota

const admins_networks: Sql = """
  insert into network (name, owner_id, levels) select 'old', 1, array[0] from generate_series(1, 999)
  """

test "a modeler can't keep more networks than the quota, even by uploading two at once" {
  test_db.run(main.main, database.Migrations.steps, inserts: [admins_networks], () => {
    statuses = simulate(only: [], () => tasks.map_index(2, _ => {
      admin().post("/networks", polder_upload).status()
    }))

    expect statuses.sorted() == [201, 409]
    expect admin().post("/networks", polder_upload).text_at("code") == "too_many_networks"
    expect add_account("bo").post("/networks", polder_upload).status() == 201
  })
}

test "a copy counts toward the quota, and deleting another network makes room for it" {
  test_db.run(main.main, database.Migrations.steps, inserts: [admins_networks], () => {
    original = upload(admin())
    refused = post_copy(admin(), original)
    expect refused.status() == 409 and refused.text_at("code") == "too_many_networks"
    expect admin().delete("/networks/1").status() == 204
    expect post_copy(admin(), original).status() == 201
  })
}

// Writes that are sent again under their Idempotency-Key.
import keys
import server/scenarios { move_clock }
import server/test_db
import ../samples { polder_upload }
import ./helpers {
  add_account, admin, copy_of, entries_in, history_of, outline, outline_of_polder, post_coarsen,
  post_merge, server_keys, upload, with_server,
}

with scenarios, Keys, keys.KeyChecks = server_keys()

test "an upload's key makes one network, takes no other upload, and doesn't bring a deleted one back" {
  with_server(() => {
    ann = add_account("ann")
    retrying = ann.with_header("idempotency-key", "k")
    first = retrying.post("/networks", polder_upload)
    again = retrying.post("/networks", polder_upload)
    expect first.status() == 201 and again.status() == 201 and again.body == first.body
    expect ann.get("/networks").int_at("items.size") == 1

    other = retrying.post("/networks", polder_upload.replace("Polder", "Other"))
    expect other.status() == 409 and other.text_at("code") == "key_reused"

    expect ann.delete("/networks/{first.int_at("id")}").status() == 204
    late = retrying.post("/networks", polder_upload)
    expect late.status() == 409 and late.text_at("code") == "already_done"
    expect ann.get("/networks").int_at("items.size") == 0
  })
}

test "a key is kept for a day, and a retry after that is a new request" {
  with_server(() => {
    retrying = admin().with_header("idempotency-key", "k")
    first = upload(retrying)
    move_clock(23h)
    expect upload(retrying) == first
    move_clock(2h)
    expect upload(retrying) != first
  })
}

test "whatever fails, a retry gets the first answer and is recorded once" {
  set_time_limit(5m)
  with_server(() => {
    ann = add_account("ann")
    original = upload(ann)
    draft = copy_of(ann, original)
    retrying = ann.with_header("idempotency-key", "k")
    (neighbor, status, basins_left) = each(("north", 201, 4), ("town", 409, 5))
    _ = simulate(() => post_merge(retrying, draft, ["south", neighbor]))

    reply = post_merge(retrying, draft, ["south", neighbor])
    expect reply.status() == status and reply.text_at("new_basin") == "new"
    expect ann.get("{draft}/merges").int_at("items.size") == 1
    expect ann.get(draft).int_at("counts.basins") == basins_left
    expect ann.get(draft).json_at("total_storage") == ann.get(original).json_at("total_storage")
  })
}

test "whatever fails, a coarsening is saved whole or not at all, and its retry gets the first reply" {
  set_time_limit(5m)
  with_server(() => {
    draft = copy_of(admin(), upload(admin()))
    retrying = admin().with_header("idempotency-key", "k")
    _ = simulate(() => post_coarsen(retrying, draft))

    // One statement counts both, in case a commit is still on its way.
    counts = test_db.rows("""
      select (select count(*) from basin where network_id = 2) || ' ' || (select count(*) from merge_attempt)
      """)
    expect counts[0][0] == "5 0" or counts[0][0] == "3 3"

    reply = post_coarsen(retrying, draft)
    expect outline(reply) == outline_of_polder and history_of(draft) == entries_in(reply)
    expect admin().get(draft).int_at("counts.basins") == 3
  })
}

// Writes that are sent again under their Idempotency-Key.
import keys
import server/scenarios
import server/test_db
import ./helpers {
  add_account, admin, copy_of, entries_in, history_of, outline, outline_of_polder, post_coarsen,
  post_merge, server_keys, upload, with_server,
}

with scenarios, Keys, keys.KeyChecks = server_keys()

test "whatever fails, a retry gets the first answer and is recorded once" {
  set_time_limit(5m)
  with_server(() => {
    ann = add_account("ann")
    original = upload(ann)
    draft = copy_of(ann, original)
    retrying = ann.with_header("idempotency-key", "k")
    (neighbor, status, basins_left) = each(("north", 201, 4), ("town", 409, 5))
    _ = simulate(() => post_merge(retrying, draft, ["south", neighbor]))

    reply = post_merge(retrying, draft, ["south", neighbor])
    expect reply.status() == status and reply.text_at("new_basin") == "new"
    expect ann.get("{draft}/merges").int_at("items.size") == 1
    expect ann.get(draft).int_at("counts.basins") == basins_left
    expect ann.get(draft).json_at("total_storage") == ann.get(original).json_at("total_storage")
  })
}

test "whatever fails, a coarsening is saved whole or not at all, and its retry gets the first reply" {
  set_time_limit(5m)
  with_server(() => {
    draft = copy_of(admin(), upload(admin()))
    retrying = admin().with_header("idempotency-key", "k")
    _ = simulate(() => post_coarsen(retrying, draft))

    // One statement counts both, in case a commit is still on its way.
    counts = test_db.rows("""
      select (select count(*) from basin where network_id = 2) || ' ' || (select count(*) from merge_attempt)
      """)
    expect counts[0][0] == "5 0" or counts[0][0] == "3 3"

    reply = post_coarsen(retrying, draft)
    expect outline(reply) == outline_of_polder and history_of(draft) == entries_in(reply)
    expect admin().get(draft).int_at("counts.basins") == 3
  })
}

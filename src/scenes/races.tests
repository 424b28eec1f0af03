// Requests that overlap.
import keys
import tasks
import server/scenarios { Reply, TestClient, set_peer, wait }
import ../samples { polder, polder_upload }
import ./helpers {
  add_account, admin, copy_of, dropped, history_of, hold_lock, model_of, names_in_history, outline,
  outline_of_polder, post_coarsen, post_copy, post_merge, refuse_often, server_keys, upload,
  with_server, with_token,
}

with scenarios, Keys, keys.KeyChecks = server_keys()

// ## Writes that race

test "when merges of one copy race, each basin goes into only one of them" {
  with_server(() => {
    ann = add_account("ann")
    original = upload(ann)
    draft = copy_of(ann, original)
    groups: List<List<Text>> = [["north", "south"], ["east", "town"], ["town", "east"]]
    statuses = simulate(only: [], () => tasks.map_index(3, at => {
      post_merge(ann, draft, groups[at], "new{at}").status()
    }))

    expect statuses.sorted() == [201, 201, 409] and statuses[0] == 201

    // Both merges moved an end of the dike.
    dike = model_of(ann, draft).links[0]
    expect dike.from == "new0" and dike.to == if statuses[1] == 201 { "new1" } else { "new2" }
    expect ann.get(draft).json_at("total_storage") == ann.get(original).json_at("total_storage")
  })
}

test "a copy that races with a merge has all of it or none" {
  with_server(() => {
    (ann, bo) = (add_account("ann"), add_account("bo"))
    draft = copy_of(ann, upload(ann))
    replies = simulate(only: [], () => tasks.map_index(2, at => {
      if at == 0 { post_merge(ann, draft, ["north", "south"]) } else { post_copy(bo, draft) }
    }))

    second = "/networks/{replies[1].int_at("id")}"
    has_merge = bo.get("{second}/merges").int_at("items.size") == 1
    expect model_of(bo, second) == if has_merge { model_of(ann, draft) } else { polder() }
  })
}

test "when refusals race with each other and a copy, each that's dropped is counted once" {
  set_time_limit(120s)
  with_server(() => {
    (ann, bo) = (add_account("ann"), add_account("bo"))
    draft = copy_of(ann, upload(ann))
    refuse_often(ann, draft, ["north", "river"], 9_999)
    replies = simulate(only: [], () => tasks.map_index(4, at => {
      if at == 0 { post_copy(bo, draft) } else { post_merge(ann, draft, ["south", "town"], "r") }
    }))

    expect replies[1..].all(reply => reply.text_at("code") == "merge_refused")
    expect names_in_history(draft) == List<Text>.filled(9_997, "new") + ["r", "r", "r"]
    expect dropped(draft) == 2

    second = "/networks/{replies[0].int_at("id")}"
    names = names_in_history(second)
    expect names.size <= 10_000 and names.count(name => name == "new") + dropped(second) == 9_999
  })
}

test "when coarsenings race with each other, a merge and a copy, they take turns" {
  set_time_limit(120s)
  with_server(() => {
    (ann, bo) = (add_account("ann"), add_account("bo"))
    draft = copy_of(ann, upload(ann))
    replies = simulate(only: [], () => tasks.map_index(4, at => match at {
      0 => post_copy(bo, draft)
      1 => post_merge(ann, draft, ["south", "east"], "c1")
      else => post_coarsen(ann, draft)
    }))

    outlines = replies[2..].map(reply => outline(reply)).sorted()
    if replies[1].status() == 201 {
      expect outlines == [
        "3 to 3; refused c3 of c2 town (dike)",
        "4 to 3; merged c2 of c1 north (ditch); refused c3 of c2 town (dike)",
      ]
    } else {
      expect replies[1].text_at("code") == "unknown_basin"
      expect outlines == ["3 to 3; refused c3 of c1 c2 (dike)", outline_of_polder]
    }

    // The copy has the first few requests, and each of them whole.
    second = "/networks/{replies[0].int_at("id")}"
    (copied, whole) = (history_of(second), history_of(draft))
    expect whole.size == 3 and copied == whole[..copied.size]
    expect copied.size is 0 | 3 or (copied.size == 1 and replies[1].status() == 201)
    expect model_of(bo, second).basins.size == 5 - copied.count(entry => entry.outcome == "merged")
  })
}

test "an original isn't deleted while it's being copied" {
  with_server(() => {
    (ann, bo) = (add_account("ann"), add_account("bo"))
    original = upload(ann)
    statuses = simulate(only: [], () => tasks.map_index(2, at => {
      if at == 0 { ann.delete(original).status() } else { post_copy(bo, original).status() }
    }))

    expect statuses == [204, 404] or statuses == [409, 201]
  })
}

// ## Reads that race with a write

const round_trip = 10ms

// Each of these replies is put together from several statements. Random orders of tasks seldom put
// a commit between two of them, so this slows the database, and starts each read a little later
// than the last, until one comes after the change.
test "a read that races with a merge or a delete sees all of it or none" {
  set_time_limit(120s)
  with_server(() => {
    ann = add_account("ann")
    source = copy_of(ann, upload(ann))
    _ = post_merge(ann, source, ["north", "south"], "west")
    (route, deletes) = (each("", "/model", "/trace", "/trace/west"), each(false, true))
    set_peer("sql", :slow(round_trip))
    for step in 0..100 {
      draft = copy_of(ann, source)
      before = ann.get(draft + route)
      replies = tasks.map_index(2, at => {
        if at == 0 {
          wait(round_trip * step / 2)
          return ann.get(draft + route)
        }

        wait(round_trip * 10)
        if deletes { ann.delete(draft) } else { post_merge(ann, draft, ["west", "east"]) }
      })

      expect before.status() == 200 and replies[1].status() == if deletes { 204 } else { 201 }
      if replies[0].body == before.body { continue }
      expect step > 0 and replies[0].body == ann.get(draft + route).body
      return
    }

    panic("no read came after the change")
  })
}

// ## Nobody is kept waiting

const busy_clients = 6

// Has several clients each send `busy` over and over, so that their requests always overlap.
// Returns the status of `write`, and how many of theirs were answered while it waited.
fn amid(busy: fn() -> Reply, write: fn() -> Reply) -> (Int, Int) {
  set_peer("sql", :slow(round_trip))
  sent_at = Clock.now() + round_trip * 35
  answers = tasks.map_index(busy_clients + 1, at => {
    if at == busy_clients {
      wait(sent_at - Clock.now())
      return [(write().status(), Clock.now())]
    }

    wait(round_trip * 3 * at)
    List.filled_by(6, _ => (busy().status(), Clock.now()))
  })

  (status, written_at) = answers[busy_clients][0]
  (status, answers.sum(own => own.count(answer => sent_at < answer.1 < written_at)))
}

type Write = add_upload | add_copy | try_merge | delete_copy | new_token_for_ann | new_token_for_bo

fn send_write(write: Write, ann: TestClient, bo: TestClient, anns_copy: Str) -> Reply {
  match write {
    :add_upload => bo.post("/networks", polder_upload)
    :add_copy => post_copy(bo, anns_copy)
    :try_merge => post_merge(ann, anns_copy, ["new", "town"], "all")
    :delete_copy => ann.delete(anns_copy)
    :new_token_for_ann => admin().post("/accounts/2/token", "")
    :new_token_for_bo => admin().post("/accounts/3/token", "")
  }
}

test "no stream of writes keeps another write waiting for more than its turn" {
  set_time_limit(120s)
  with_server(() => {
    (ann, bo) = (add_account("ann"), add_account("bo"))
    draft = copy_of(ann, upload(ann))
    _ = post_merge(ann, draft, ["north", "south"])  // So each copy's history refers to Ann.
    busy = each(Write.add_upload, Write.add_copy, Write.try_merge)
    write = each(Write.all)
    (status, overtaken_by) =
      amid(() => send_write(busy, ann, bo, draft), () => send_write(write, ann, bo, draft))

    // A copy takes as long as two uploads, and may then wait for its turn. Starved, it would
    // see 30.
    expect overtaken_by <= 3 * busy_clients
    expect status == match write {
      :try_merge => 409
      :delete_copy => 204
      else => 201
    }
  })
}

test "however many slow requests one account sends, others are answered at once" {
  set_time_limit(120s)
  with_server(() => {
    (ann, bo) = (add_account("ann"), add_account("bo"))
    (draft, bos) = (copy_of(ann, upload(ann)), upload(bo))
    (slow, count) = (each(Write.add_copy, Write.try_merge), each(12, 13, 40))
    statuses = tasks.map_index(count + 2, at => {
      wait(100ms * at)
      if at == 0 {
        // A large merge or copy might hold the copy for this long.
        hold_lock("select id from network where id = 2 for update", seconds: 60)
      } else if at <= count {
        return send_write(slow, ann, ann, draft).status()
      } else {
        asked_at = Clock.now()
        expect bo.get(bos).status() == 200 and post_copy(bo, bos).status() == 201
        expect admin().post("/accounts/2/token", "").status() == 201
        expect Clock.now() - asked_at < 2s
      }

      0
    })

    // Twelve may wait, and any more are told to try again.
    expect statuses[1..13].all(status => status == if slow == :add_copy { 201 } else { 409 })
    expect statuses[13..count + 1].all(status => status == 429)
  })
}

test "bodies that an old token trickles in don't shut its account out for good" {
  with_server(() => {
    thief = add_account("ann").with_slow_body(1h).with_timeout(2h)
    _ = tasks.map_index(13, at => {
      if at < 12 {
        expect thief.post("/networks", polder_upload).status() == 408
        return
      }

      wait(1m)
      ann = with_token("ann", admin().post("/accounts/2/token", "").text_at("token"))
      wait(10m)
      expect ann.get("/networks").status() == 200
    })
  })
}

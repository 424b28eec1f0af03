// Accounts, their tokens, and what each role may do.
import keys
import sql
import server/access_test { Customer }
import server/scenarios { TestClient, anonymous }
import ../access { Role }
import ./helpers {
  add_account, admin, copy_of, expect_refused, post_account, post_coarsen, post_merge, post_preview,
  server_keys, to_one_basin, upload, with_old_database, with_server, with_token,
}

with scenarios, Keys, keys.KeyChecks = server_keys()

test "an account needs a name of up to 100 characters and a known role, and a token needs an account" {
  with_server(() => {
    expect post_account("a".repeat(100), "reviewer").status() == 201
    too_long = post_account("a".repeat(101), "reviewer")
    expect too_long.status() == 400 and too_long.text_at("field") == "name"
    unknown = post_account("ann", "boss")
    expect unknown.status() == 400 and unknown.text_at("field") == "role"
    expect admin().post("/accounts/99/token", "").status() == 404
  })
}

test "only an admin hands out tokens, and a new token ends the last one" {
  with_server(() => {
    ann = add_account("ann")
    expect ann.get("/networks").int_at("items.size") == 0
    expect anonymous().get("/networks").status() == 401
    expect ann.post("/accounts", `{"name":"eve","role":"admin"}`).status() == 403
    expect ann.post("/accounts/2/token", "").status() == 403
    expect admin().post("/accounts/2/token", "").status() == 201
    expect ann.get("/networks").status() == 401
  })
}

test "an account always has exactly one token that works" {
  with_server(() => {
    boss = add_account("boss", :admin)
    (id, first) = match each(none, some(Role.reviewer), some(Role.modeler), some(Role.admin)) {
      none => (1, admin())
      some(role) => (3, add_account("ann", role))
    }

    var holders: List<TestClient> = [first]
    for _ in 0..2 {
      reply = boss.post("/accounts/{id}/token", "")
      expect reply.status() == if id == 1 { 409 } else { 201 }
      if id != 1 { holders.push(with_token("next", reply.text_at("token"))) }
      for at, holder in holders {
        expect holder.get("/networks").status() == if at == holders.size - 1 { 200 } else { 401 }
      }
    }
  })
}

const second_admin_token: Sql = "update account set token_hash = sha256('second')"

test "a second token that the first admin was once given no longer works" {
  with_old_database([second_admin_token], () => {
    expect with_token("admin", "second").get("/networks").status() == 401
    expect admin().get("/networks").status() == 200
    expect_refused("a value is invalid", ["update account set token_hash = sha256('third')"])
  })
}

fn set_up_modeler(name: Str) -> Customer {
  (modeler, reviewer) = (add_account(name), add_account("{name}'s reviewer", :reviewer))
  draft = copy_of(modeler, upload(modeler))
  _ = post_merge(modeler, draft, ["north", "south"])
  _ = post_preview(reviewer, draft, to_one_basin)
  _ = post_coarsen(
    modeler,
    draft,
    `{"prefix":"c","target_basins":5,"max_area":9000,"min_area":9000}`,
  )
  Customer {
    people: [modeler, reviewer],
    refused: [(reviewer, "POST PUT PATCH DELETE /* except /networks/:id/coarsen/preview")],
  }
}

// This finds the routes by itself, so it covers those that are added later.
test "no route lets a stranger in, or lets a reviewer write" {
  set_time_limit(5m)
  access_test.run(with_server, set_up_modeler, [:shared("/*")])
}

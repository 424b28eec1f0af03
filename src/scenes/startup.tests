// What the program needs in order to start.
import keys { FakeKeys }
import server/db { Schema }
import server/scenarios { anonymous, run_command }
import server/test_db
import ../database
import ../main
import ./helpers { server_keys, with_server }

with scenarios

fn expect_no_start(reason: Str) {
  test_db.run(main.main, database.Migrations.steps, autostart: false, () => {
    ended = run_command("")
    expect ended.exit_code == 2
    expect ended.stderr.contains("ADMIN_TOKEN") and ended.stderr.contains(reason)
  })
}

test "it doesn't start without an admin's token"
    with Keys, keys.KeyChecks = FakeKeys.with_keys([]) {
  expect_no_start("it isn't set")
}

test "it doesn't start with a token of 15 bytes"
    with Keys, keys.KeyChecks = server_keys("a".repeat(15)) {
  expect_no_start("it's under 16 bytes")
}

test "it starts with a token of 16 bytes, and tells anyone that it's up"
    with Keys, keys.KeyChecks = server_keys("a".repeat(16)) {
  with_server(() => { expect anonymous().get("/healthz").status() == 200 })
}

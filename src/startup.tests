import keys { FakeKeys }
import server/scenarios { run_command }
import ./main

with scenarios

fn expect_no_start(reason: Str) {
  scenarios.run(main.main, autostart: false, () => {
    ended = run_command("")
    expect ended.exit_code == 2 and ended.stderr.contains(reason)
  })
}

test "the server doesn't start without the admin's token"
    with Keys, keys.KeyChecks = FakeKeys.new() {
  expect_no_start("ADMIN_TOKEN: it isn't set")
}

test "the server doesn't start with a token that could be guessed"
    with Keys, keys.KeyChecks = FakeKeys.with_keys([("ADMIN_TOKEN", "short".bytes)]) {
  expect_no_start("ADMIN_TOKEN: it's under 16 bytes, so it could be guessed")
}

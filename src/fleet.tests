// A data folder belongs to one fleet key.
import server/scenarios { checkpoint, kill, start, wait }
import ./scene { command, counts, fleet_key, lamp, start_rollout, with_server }

with scenarios

fn start_with(key: Str) { start(["FLEET_KEY={key}"]) }

// Starts a server that's stopped, and expects it to exit at once.
fn expect_refused(key: Str) {
  since = checkpoint()
  start_with(key)
  expect since.exit_codes() == [2] and since.was_logged("FLEET_KEY") and since.output() == ""
}

test "a mistyped fleet key doesn't start the server, or count against a release" {
  with_server(() => {
    start_rollout("first=1 silence=3s", admitted: 1)
    lamp(1).install()
    kill()
    expect_refused("{fleet_key}\n")
    expect_refused("a wholly different fleet key")
    wait(5s)
    start_with(fleet_key)
    expect counts("lamp") == "open wave=1 places=1 installing=1"
    lamp(1).report(:succeeded)
    expect counts("lamp") == "open wave=2 places=5 succeeded=1"
  })
}

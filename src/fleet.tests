// A data folder belongs to one fleet key.
import server/scenarios { checkpoint, kill, power_loss, send_sigterm, start, wait, write_file }
import ./scene { command, copy_path, counts, firmware, fleet_key, lamp, start_rollout, with_server }

with scenarios

fn start_with(key: Str) { start(["FLEET_KEY={key}"]) }

// Starts a server that's stopped, and expects it to exit at once.
fn expect_refused(key: Str) {
  since = checkpoint()
  start_with(key)
  expect since.exit_codes() == [2] and since.was_logged("FLEET_KEY") and since.output() == ""
  expect since.places_reached(key).is_empty() and scenarios.count_writes_containing(key) == 0
}

test "a mistyped fleet key doesn't start the server, or count against a release" {
  with_server(() => {
    start_rollout("first=1 silence=3s", admitted: 1)
    lamp(1).install()
    kill()
    expect_refused("{fleet_key}\n")
    expect_refused("a wholly different fleet key")
    wait(5s)
    start_with(fleet_key)
    expect counts("lamp") == "open wave=1 places=1 installing=1"
    lamp(1).report(:succeeded)
    expect counts("lamp") == "open wave=2 places=5 succeeded=1"
  })
}

type Slip = added(Stray) | changed(Stray) | dropped
type Stop = killed | power_fails | shut_down

table Stray | text: Str {
  space     | " "
  newline   | "\n"
  quote     | "'"
  capital   | "A"
}

fn mistype(slip: Slip, position: u8) -> Text {
  at = Int(position) % fleet_key.size
  (start, rest) = (fleet_key[..at], fleet_key[at + 1..])
  match slip {
    :added(stray) => "{fleet_key[..at + 1]}{stray.text}{rest}"
    :changed(stray) => "{start}{stray.text}{stray.text}{rest}"
    :dropped => "{start}{rest}"
  }
}

// However long it's left, a server that can't hear its devices mustn't use up their time.
test "no slip in the fleet key moves a rollout or a deadline" (slip: Slip, at: u8, stop: Stop) {
  with_server(() => {
    start_rollout("first=2 download=4s silence=4s", admitted: 2)
    lamp(1).install()
    before = (command("STATUS"), command("HISTORY lamp 2.0.0"))
    match stop {
      :killed => kill()
      :power_fails => power_loss()
      :shut_down => send_sigterm()
    }

    expect_refused(mistype(slip, at))
    wait(6s)
    start_with(fleet_key)
    wait(2s)
    expect (command("STATUS"), command("HISTORY lamp 2.0.0")) == before
  })
}

test "a folder belongs to its first key, even before anything is published" {
  with_server(() => {
    power_loss()
    expect_refused("a wholly different fleet key")
  })
}

test "whatever fails in a folder's first start, it ends up with one key" {
  with_server(autostart: false, () => {
    simulate(() => start_with(fleet_key))
    start_with(fleet_key)
    start_rollout("", admitted: 1)
    power_loss()
    expect_refused("{fleet_key}\n")
  })
}

// The last build without fingerprints wrote this store. The zeros that padded it are left out.
const old_data = embed "../test/old_data/"

test "a folder from before fingerprints takes the key of its next start" {
  with_server(autostart: false, () => {
    for (name, bytes) in old_data { write_file("data/{name}", bytes) }
    write_file(copy_path(firmware()), firmware())

    for _ in 0..2 {
      start_with(fleet_key)
      expect command("STATUS").lines()[1..] == [
        "lamp 2.0.0 open wave=2 places=5 downloading=1 installing=1 succeeded=1 failed=0 silent=0"
          + " successes_needed=5 failures_allowed=0",
      ]
      expect command("HISTORY lamp 2.0.0").lines()[1..] == [
        "2027-01-06T10:21:31.519Z published by=ann wave=1 places=1 downloading=0 installing=0"
          + " succeeded=0 failed=0 silent=0 successes_needed=1 failures_allowed=0",
        "2027-01-06T10:21:31.534Z widened by=counts wave=1 places=1 downloading=0 installing=0"
          + " succeeded=1 failed=0 silent=0 successes_needed=1 failures_allowed=0",
      ]
      kill()
      expect_refused("a wholly different fleet key")
    }
  })
}

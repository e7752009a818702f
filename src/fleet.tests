// A data folder belongs to one fleet key.
import server/scenarios { checkpoint, kill, power_loss, send_sigterm, start, wait }
import ./scene { command, counts, fleet_key, lamp, start_rollout, with_server }

with scenarios

fn start_with(key: Str) { start(["FLEET_KEY={key}"]) }

// Starts a server that's stopped, and expects it to exit at once.
fn expect_refused(key: Str) {
  since = checkpoint()
  start_with(key)
  expect since.exit_codes() == [2] and since.was_logged("FLEET_KEY") and since.output() == ""
}

test "a mistyped fleet key doesn't start the server, or count against a release" {
  with_server(() => {
    start_rollout("first=1 silence=3s", admitted: 1)
    lamp(1).install()
    kill()
    expect_refused("{fleet_key}\n")
    expect_refused("a wholly different fleet key")
    wait(5s)
    start_with(fleet_key)
    expect counts("lamp") == "open wave=1 places=1 installing=1"
    lamp(1).report(:succeeded)
    expect counts("lamp") == "open wave=2 places=5 succeeded=1"
  })
}

type Slip = added(Stray) | changed(Stray) | dropped
type Stop = killed | power_fails | shut_down

table Stray | text: Str {
  space     | " "
  newline   | "\n"
  quote     | "'"
  capital   | "A"
}

fn mistype(slip: Slip, position: u8) -> Text {
  at = Int(position) % fleet_key.size
  (start, rest) = (fleet_key[..at], fleet_key[at + 1..])
  match slip {
    :added(stray) => "{fleet_key[..at + 1]}{stray.text}{rest}"
    :changed(stray) => "{start}{stray.text}{stray.text}{rest}"
    :dropped => "{start}{rest}"
  }
}

// However long it's left, a server that can't hear its devices mustn't use up their time.
test "no slip in the fleet key moves a rollout or a deadline" (slip: Slip, at: u8, stop: Stop) {
  with_server(() => {
    start_rollout("first=2 download=4s silence=4s", admitted: 2)
    lamp(1).install()
    before = (command("STATUS"), command("HISTORY lamp 2.0.0"))
    match stop {
      :killed => kill()
      :power_fails => power_loss()
      :shut_down => send_sigterm()
    }

    start_with(mistype(slip, at))
    wait(6s)
    start_with(fleet_key)
    wait(2s)
    expect (command("STATUS"), command("HISTORY lamp 2.0.0")) == before
  })
}

test "a folder belongs to its first key, even before anything is published" {
  with_server(() => {
    power_loss()
    expect_refused("a wholly different fleet key")
  })
}

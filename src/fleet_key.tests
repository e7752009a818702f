// A data folder belongs to one fleet key.
import server/scenarios { kill, power_loss, send_sigterm, wait }
import ./scene {
  command, counts, expect_key_refused, fleet_key, lamp, start_rollout, start_with_key, with_server,
}

with scenarios

test "a mistyped fleet key doesn't start the server, or count against a release" {
  with_server(() => {
    start_rollout("first=1 silence=3s", admitted: 1)
    lamp(1).install()
    kill()
    expect_key_refused("{fleet_key}\n")
    expect_key_refused("a wholly different fleet key")
    wait(5s)
    start_with_key(fleet_key)
    expect counts("lamp") == "open wave=1 places=1 installing=1"
    lamp(1).report(:succeeded)
    expect counts("lamp") == "open wave=2 places=5 succeeded=1"
  })
}

type Slip = added(Stray) | changed(Stray) | dropped
type Stop = killed | power_fails | shut_down

table Stray | text: Str {
  space     | " "
  newline   | "\n"
  quote     | "'"
  capital   | "A"
}

fn mistype(slip: Slip, position: u8) -> Text {
  at = Int(position) % fleet_key.size
  (start, rest) = (fleet_key[..at], fleet_key[at + 1..])
  match slip {
    :added(stray) => "{fleet_key[..at + 1]}{stray.text}{rest}"
    :changed(stray) => "{start}{stray.text}{stray.text}{rest}"
    :dropped => "{start}{rest}"
  }
}

// However long it's left, a server that can't hear its devices mustn't use up their time.
test "no slip in the fleet key moves a rollout or a deadline" (slip: Slip, at: u8, stop: Stop) {
  with_server(() => {
    start_rollout("first=2 download=4s silence=4s", admitted: 2)
    lamp(1).install()
    before = (command("STATUS"), command("HISTORY lamp 2.0.0"))
    match stop {
      :killed => kill()
      :power_fails => power_loss()
      :shut_down => send_sigterm()
    }

    expect_key_refused(mistype(slip, at))
    wait(6s)
    start_with_key(fleet_key)
    wait(2s)
    expect (command("STATUS"), command("HISTORY lamp 2.0.0")) == before
  })
}

test "a folder belongs to its first key, even before anything is published" {
  with_server(() => {
    power_loss()
    expect_key_refused("a wholly different fleet key")
  })
}

test "whatever fails in a folder's first start, it ends up with one key" {
  with_server(autostart: false, () => {
    simulate(() => start_with_key(fleet_key))
    start_with_key(fleet_key)
    start_rollout("", admitted: 1)
    power_loss()
    expect_key_refused("{fleet_key}\n")
  })
}

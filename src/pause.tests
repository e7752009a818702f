// Releases that an operator holds for a while.
import tasks
import server/scenarios { checkpoint, kill, start, wait, write_file }
import /share/names { Serial }
import ./scene {
  command, copy_path, counts, decisions, Device, firmware, history, lamp, pause, resume,
  start_rollout, v1, v2, with_server,
}

with scenarios

test "a wave that has enough successes during a pause widens at RESUME" {
  with_server(() => {
    start_rollout("first=1", admitted: 1)
    lamp(1).install()
    for _ in 0..2 { pause() }
    lamp(1).report(:succeeded)
    expect counts("lamp") == "paused wave=1 places=1 succeeded=1"
    for _ in 0..2 {
      resume()
      expect counts("lamp") == "open wave=2 places=5 succeeded=1"
    }

    expect decisions("lamp 2.0.0") == [
      "published by=ann wave=1",
      "paused by=ann wave=1",
      "resumed by=ann wave=1",
      "widened by=counts wave=1",
    ]
    expect history("lamp 2.0.0").all(line => line.contains(" wave=1 places=1 "))
  })
}

test "a soak keeps the time served across restarts, and stands still during a pause" {
  with_server(() => {
    start_rollout("first=1 soak=10s", admitted: 0)
    lamp(1).update(:succeeded)
    wait(5s)
    kill()
    wait(15s)
    start([])
    restarted = counts("lamp")
    expect restarted.strip_prefix("open wave=1 places=1 succeeded=1 soak_left=")
      is some("4s" | "5s" | "6s" | "7s")

    pause()
    paused = counts("lamp")
    wait(15s)
    kill()
    start([])
    expect counts("lamp") == paused
      and paused.starts_with("paused wave=1 places=1 succeeded=1 soak_left=")
    resume()
    wait(2s)
    expect counts("lamp").starts_with("open wave=1 ")
    wait(7s)
    expect counts("lamp") == "open wave=2 places=5 succeeded=1"
  })
}

fn fan(serial: Serial) -> Device { Device { model: "fan", serial } }

// A fan's download keeps the server's clock running while the lamps are paused.
fn start_fans() {
  expect command("PUBLISH fan 2.0.0 fw.bin") == "OK"
  expect fan("slow").ask(:check(v1)) is some(:offer(_, _))
}

test "a pause refuses new places and first permissions, and lets the rest go on" {
  with_server(() => {
    start_fans()
    start_rollout("first=3 download=5s", admitted: 2)
    lamp(1).install()
    pause()
    expect lamp(3).ask(:check(v1)) == :refused(:wave_full)
    expect lamp(2).ask(:install(v2)) == :refused(:wave_full)
    expect lamp(3).ask(:install(v2)) == :refused(:not_admitted)
    expect lamp(3).ask(:check(v2)) == :refused(:nothing_newer)
    expect lamp(2).ask(:check(v1)) is some(:offer(_, _))
    for index in u32(0)..3 { expect lamp(2).ask(:block(v2, index)) is some(:block(_)) }
    lamp(1).install()
    lamp(1).report(:succeeded)
    expect lamp(1).ask(:install(v2)) == :refused(:reported)
    fan("quick").update(:succeeded)
    wait(10s)
    expect counts("lamp") == "paused wave=1 places=3 downloading=1 succeeded=1"

    resume()
    if each(true, false) {
      lamp(2).install()
      expect lamp(3).ask(:check(v1)) is some(:offer(_, _))
    } else {
      wait(2s)
      expect counts("lamp") == "open wave=1 places=3 downloading=1 succeeded=1"
      wait(6s)
      expect counts("lamp") == "open wave=1 places=3 succeeded=1"
    }
  })
}

test "a report during a pause can begin a soak, or call one off" {
  with_server(() => {
    start_fans()
    start_rollout("first=3 tolerance=34 soak=2s", admitted: 3)
    for number in 1..=3 { lamp(number).install() }
    pause()
    for number in 1..=2 { lamp(number).report(:succeeded) }
    wait(5s)
    expect counts("lamp") == "paused wave=1 places=3 installing=1 succeeded=2 soak_left=2s"
    lamp(1).report(:failed)
    expect counts("lamp") == "paused wave=1 places=3 installing=1 succeeded=1 failed=1"
    expect decisions("lamp 2.0.0")[1..] == ["paused by=ann wave=1", "soaking by=counts wave=1"]
  })
}

// Some gaps put a tick in each of the short spells between the pauses.
test "many pauses don't cut a soak or a download window short" (gap: u8, offset: u8) {
  with_server(() => {
    start_fans()
    start_rollout("first=3 tolerance=34 download=4s soak=4s", admitted: 2)
    for number in 1..=2 { lamp(number).install() }
    lamp(1).report(:succeeded)
    wait(4ms * Int(offset))

    var opened = checkpoint().at, ms_open = 0
    expect lamp(3).ask(:check(v1)) is some(:offer(_, _))
    lamp(2).report(:succeeded)
    loop {
      pause()
      ms_open += checkpoint().at - opened
      if ms_open >= 4_000 { break }
      expect counts("lamp").starts_with("paused wave=1 places=3 downloading=1 ")
      wait(4ms * Int(gap))
      opened = checkpoint().at
      resume()
      wait(400ms)
    }
  })
}

test "download windows carry on once a paused release is halted or superseded" {
  with_server(() => {
    start_fans()
    start_rollout("download=5s", admitted: 1)
    pause()
    wait(10s)
    expect command(each("HALT lamp 2.0.0", "PUBLISH lamp 2.0.1 fw.bin")) == "OK"
    wait(2s)
    expect command("STATUS lamp").contains(" downloading=1 ")
    wait(6s)
    expect not command("STATUS lamp").contains(" downloading=1 ")
  })
}

test "a paused release can be halted or superseded, and RESUME undoes neither" {
  with_server(() => {
    start_rollout("first=1 silence=2s", admitted: 1)
    lamp(1).install()
    pause()
    wait(5s)
    expect counts("lamp") == "halted wave=1 places=1 silent=1"
    verb = each("PAUSE", "RESUME")
    expect command("{verb} lamp 2.0.0").starts_with("ERR halted ")

    for line in ["PUBLISH lamp 2.0.1 fw.bin", "PAUSE lamp 2.0.1", "PUBLISH lamp 2.0.2 fw.bin"] {
      expect command(line) == "OK"
    }

    for release in ["2.0.0 halted", "2.0.1 superseded", "2.0.2 open"] {
      expect command("STATUS").contains("\nlamp {release} ")
    }

    for (version, word) in [
      ("2.0.0", "superseded"),
      ("2.0.1", "superseded"),
      ("9.0.0", "missing"),
      ("2.0", "version"),
      ("", "arguments"),
    ] {
      reply = command("{verb} lamp {version}")
      expect reply.starts_with("ERR {word} ") and reply == command("HALT lamp {version}")
    }

    for line in ["PAUSE lamp 2.0.2", "HALT lamp 2.0.2"] { expect command(line) == "OK" }
    expect counts("lamp") == "halted wave=1 places=20"
  })
}

test "a place or a permission that races with PAUSE is in its counts, or else is refused" {
  with_server(() => {
    start_rollout("", admitted: 1)
    (permission, offer, _) = simulate(
      only: [],
      () => tasks.all(() => lamp(1).ask(:install(v2)), () => lamp(2).ask(:check(v1)), pause),
    )
    expect permission is some(:permitted | :refused(:wave_full))
    expect offer is some(:offer(_, _) | :refused(:wave_full))
    installing = if permission == :permitted { 1 } else { 0 }
    places = if offer is some(:offer(_, _)) { 2 } else { 1 }
    for line in [history("lamp 2.0.0")[1], command("STATUS")] {
      expect line.contains(" downloading={places - installing} installing={installing} ")
    }
  })
}

test "a paused release's image is checked at a start, and held back as an open one's is" {
  with_server(() => {
    start_rollout("{each("first=5 tolerance=20", "first=6 tolerance=34")} soak=1h", admitted: 5)
    for number in 1..=4 { lamp(number).update(:succeeded) }
    pause()
    scenarios.send_sigterm()
    write_file(copy_path(firmware()), "damaged")
    since = checkpoint()
    start([])
    expect since.was_logged(copy_path(firmware()))
    status = command("STATUS")
    words = status.lines()[1].words().list()
    expect words[2] == "paused"
      and words[12].starts_with("soak_left=")
      and words[13..] == ["image=damaged"]

    for _ in 0..2 {
      expect lamp(5).ask(:block(v2, 0)) == :refused(:busy)
      is_full = counts("lamp").contains(" places=5 ")
      expect lamp(6).ask(:check(v1)) == :refused(if is_full { :wave_full } else { :busy })
      resume()
    }
  })
}

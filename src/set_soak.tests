// Soaks that an operator changes. A test that expects exact seconds turns the fakes' delays off.
import sim
import tasks
import server/scenarios { kill, start, wait }
import /share/names { Version }
import ./scene {
  command, counts, Device, history, lamp, pause, resume, set_soak, soak_left, start_rollout, v1, v2,
  with_server,
}

with scenarios

// Returns the lamps' history, without the times or the counts.
fn headlines() -> List<Text> {
  history("lamp 2.0.0").map(line => Text(line.cut_text(" downloading=").0))
}

test "a new soak keeps the time served, and holds for later waves" {
  with_server(() => {
    start_rollout("first=1 growth=2 soak=1h", admitted: 0)
    lamp(1).update(:succeeded)
    wait(4s)
    set_soak("2h")
    expect 7_194 <= soak_left() <= 7_197
    set_soak("12s")
    expect 6 <= soak_left() <= 9
    wait(3s)
    expect counts("lamp").starts_with("open wave=1 ")
    wait(8s)
    expect counts("lamp") == "open wave=2 places=2 succeeded=1"
    lamp(2).update(:succeeded)
    expect soak_left() is 11 | 12
  })
}

test "a wave that has served more than its new soak widens at once" {
  with_server(() => {
    start_rollout("first=1 soak=1h", admitted: 0)
    lamp(1).update(:succeeded)
    wait(5s)
    set_soak("2s")
    expect command("STATUS").lines()[1..] == [
      "lamp 2.0.0 open wave=2 places=5 downloading=0 installing=0 succeeded=1 failed=0 silent=0"
        + " successes_needed=5 failures_allowed=0",
    ]
    expect headlines() == [
      "published by=ann wave=1 places=1",
      "soaking by=counts wave=1 places=1",
      "soak_set by=ann soak=2s wave=1 places=1",
      "widened by=counts wave=1 places=1",
    ]
    expect history("lamp 2.0.0")[2].ends_with(
      " downloading=0 installing=0 succeeded=1 failed=0 silent=0 successes_needed=1"
        + " failures_allowed=0"
    )
  })
}

test "a wave that has served exactly its new soak widens at the next tick" {
  sim.set_max_delay(0ms)
  with_server(() => {
    start_rollout("first=1 soak=1h", admitted: 0)
    lamp(1).update(:succeeded)
    wait(5s)
    set_soak("5s")
    expect counts("lamp") == "open wave=1 places=1 succeeded=1 soak_left=0s"
    wait(1s)
    expect counts("lamp") == "open wave=2 places=5 succeeded=1"
  })
}

test "a soak can be taken away and given back, and the same length again changes nothing" {
  with_server(() => {
    start_rollout("first=2 growth=2 soak=1h", admitted: 0)
    lamp(1).update(:succeeded)
    for _ in 0..2 { set_soak("0s") }
    expect counts("lamp") == "open wave=1 places=2 succeeded=1"
    lamp(2).update(:succeeded)
    expect counts("lamp") == "open wave=2 places=4 succeeded=2"

    set_soak("1h")
    for number in 3..=4 { lamp(number).update(:succeeded) }
    expect counts("lamp").starts_with("open wave=2 ") and soak_left() is 3_599 | 3_600
    set_soak("60m")
    set_soak("0s")
    expect counts("lamp") == "open wave=3 places=8 succeeded=4"
    expect headlines()[1..] == [
      "soak_set by=ann soak=0s wave=1 places=2",
      "widened by=counts wave=1 places=2",
      "soak_set by=ann soak=3600s wave=2 places=4",
      "soaking by=counts wave=2 places=4",
      "soak_set by=ann soak=0s wave=2 places=4",
      "widened by=counts wave=2 places=4",
    ]
  })
}

test "a new soak outlasts a crash, and reaches no other model or newer release" {
  with_server(() => {
    start_rollout("first=1 soak=5s", admitted: 0)
    expect command("PUBLISH fan 2.0.0 fw.bin first=1 soak=5s") == "OK"
    lamp(1).update(:succeeded)
    Device { model: "fan", serial: "1" }.update(:succeeded)
    set_soak("1h")
    kill()
    start([])
    wait(10s)
    expect counts("fan") == "open wave=2 places=5 succeeded=1"
    expect counts("lamp").starts_with("open wave=1 ") and 3_585 <= soak_left() <= 3_595

    newer = Version { ..v2, patch: 1 }
    expect command("PUBLISH lamp 2.0.1 fw.bin first=1") == "OK"
    expect lamp(2).ask(:check(v1)) is some(:offer(_, _))
    expect lamp(2).ask(:install(newer)) == :permitted
    expect lamp(2).ask(:report(newer, :succeeded)) == :recorded
    expect counts("lamp") == "open wave=2 places=5 succeeded=1"
  })
}

test "SOAK needs a length, and a newest release that isn't halted" {
  with_server(() => {
    for version in ["2.0.0", "2.0.1"] { expect command("PUBLISH lamp {version} fw.bin") == "OK" }
    for line in ["SOAK lamp 2.0.0 1h", "HALT lamp 2.0.0"] {
      expect command(line)
        == "ERR superseded a newer release has replaced that one, so name the newer"
    }

    expect command("SOAK lamp 9.0.0 1h").starts_with("ERR missing ")
    for rest in ["", "1h 1h"] {
      expect command("SOAK lamp 2.0.1 {rest}").starts_with("ERR arguments ")
    }

    for length in ["5", "-1s", "1500ms", "366d", "soak=1h"] {
      expect command("SOAK lamp 2.0.1 {length}")
        == "ERR option a soak is from 0s to 1y, such as 10m"
    }

    expect command("HALT lamp 2.0.1") == "OK"
    for length in ["1h", "0s"] {
      expect command("SOAK lamp 2.0.1 {length}").starts_with("ERR halted ")
    }

    for version in ["2.0.0", "2.0.1"] {
      expect not history("lamp {version}").any(line => line.starts_with("soak_set "))
    }
  })
}

test "a paused wave whose soak is cut short waits for RESUME, and keeps the time served" {
  sim.set_max_delay(0ms)
  with_server(() => {
    start_rollout("first=1 soak=1h", admitted: 0)
    lamp(1).update(:succeeded)
    wait(5s)
    pause()
    length = each("2s", "0s")
    set_soak(length)
    kill()
    start([])
    wait(5s)
    expect counts("lamp") == "paused wave=1 places=1 succeeded=1 soak_left=0s"

    if each(true, false) {
      resume()
      expect counts("lamp") == "open wave=2 places=5 succeeded=1"
      expect headlines()[3..] == [
        "soak_set by=ann soak={length} wave=1 places=1",
        "resumed by=ann wave=1 places=1",
        "widened by=counts wave=1 places=1",
      ]
    } else {
      set_soak("1m")
      resume()
      expect counts("lamp") == "open wave=1 places=1 succeeded=1 soak_left=55s"
      expect headlines().count(line => line.starts_with("soaking ")) == 1
    }
  })
}

test "a wave that only a pause was holding back begins to soak when it's given a length" {
  with_server(() => {
    start_rollout("first=1", admitted: 1)
    lamp(1).install()
    pause()
    lamp(1).report(:succeeded)
    wait(10s)
    set_soak("5s")
    expect counts("lamp") == "paused wave=1 places=1 succeeded=1 soak_left=5s"
    expect headlines()[2..]
      == ["soak_set by=ann soak=5s wave=1 places=1", "soaking by=counts wave=1 places=1"]
    resume()
    wait(4s)
    expect counts("lamp").starts_with("open wave=1 ")
    wait(4s)
    expect counts("lamp") == "open wave=2 places=5 succeeded=1"
  })
}

test "SOAKs that race with a success take effect in the order that HISTORY shows" {
  with_server(() => {
    start_rollout("first=1 soak=1h", admitted: 1)
    lamp(1).install()
    (raise_delay, report_delay) = (each(0ms, 500ms), each(0ms, 1s))
    (cut, raised, _) = simulate(
      only: [],
      () => tasks.all(
        () => command("SOAK lamp 2.0.0 0s", "one"),
        () => {
          wait(raise_delay)
          command("SOAK lamp 2.0.0 2h", "other")
        },
        () => {
          wait(report_delay)
          lamp(1).report(:succeeded)
        },
      ),
    )
    expect cut == "OK" and raised == "OK"

    lines = headlines()[1..]
    order = lines.map(line => line.trim_prefix("soak_set by=ann soak=").cut(' ').0).join(" ")
    if order == "0s 7200s soaking" {
      expect counts("lamp").starts_with("open wave=1 ") and soak_left() > 7_100
    } else {
      expect order is "0s widened 7200s" | "7200s 0s widened" | "7200s soaking 0s widened"
        | "soaking 0s widened 7200s" | "soaking 7200s 0s widened"
      expect counts("lamp") == "open wave=2 places=5 succeeded=1"
    }
  })
}

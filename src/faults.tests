// Each test that calls `simulate` runs many times, with a crash, a power loss, a full disk or a
// failed sync at each of the server's writes in turn.
import codec
import tasks
import server/scenarios { power_loss, set_disk_fault, start, wait }
import /share/wire { Question }
import ./scene { command, counts, firmware, history, lamp, start_rollout, v1, v2, with_server }

with scenarios

test "whatever fails, a release that exists has its image" {
  with_server(() => {
    reply = simulate(() => command("PUBLISH lamp 2.0.0 fw.bin"))
    if command("STATUS") == "OK 0" {
      expect reply != "OK"
    } else {
      expect lamp(1).ask(:check(v1)) is some(:offer(_, _))
      expect lamp(1).ask(:block(v2, 2)) == :block(firmware()[2_048..])
    }
  })
}

test "whatever fails, a publication leaves no part of an image behind for good" {
  with_server(() => {
    _ = simulate(() => command("PUBLISH lamp 2.0.0 fw.bin"))
    scenarios.write_file("images/fw.bin", "another build")
    expect command("PUBLISH lamp 2.0.1 fw.bin") == "OK"

    names = scene.copy_paths().map(path => Text(path.trim_prefix("data/images/")))
    expect not names.is_empty()
    for name in names { expect codec.from_hex(name) is not none }
  })
}

test "whatever fails, a device that was given permission is being waited for" {
  with_server(() => {
    start_rollout("", admitted: 1)
    reply = simulate(() => lamp(1).ask(:install(v2)))
    if counts("lamp") != "open wave=1 places=20 installing=1" {
      expect reply != :permitted and counts("lamp") == "open wave=1 places=20 downloading=1"
    }
  })
}

test "whatever fails, a report and the halt that it causes are saved together, and once" {
  with_server(() => {
    start_rollout("first=2", admitted: 2)
    lamp(1).install()
    reply = simulate(() => lamp(1).ask(:report(v2, :failed)))
    halted = "halted wave=1 places=2 downloading=1 failed=1"
    if counts("lamp") != halted {
      expect reply != :recorded
      expect counts("lamp") == "open wave=1 places=2 downloading=1 installing=1"
    }

    lamp(1).report(:failed)
    power_loss()
    start([])
    expect counts("lamp") == halted and history("lamp 2.0.0").size == 2
    expect lamp(2).ask(:install(v2)) == :refused(:halted)
  })
}

// The second copy changes nothing, so it could be answered before the first is on disk.
test "whatever fails, a request that arrives twice at once isn't confirmed before it's saved" {
  with_server(() => {
    start_rollout("", admitted: 1)
    is_report = each(true, false)
    if is_report { lamp(1).install() }
    question: Question = if is_report { :report(v2, :failed) } else { :install(v2) }
    replies = simulate(() => tasks.map_index(2, i => lamp(1).ask(question, "{i}")))
    if replies.any(reply => reply is some(:permitted | :recorded)) {
      expect counts("lamp").ends_with(if is_report { " failed=1" } else { " installing=1" })
    }
  })
}

test "whatever fails, an operator's halt that was confirmed holds" {
  with_server(() => {
    start_rollout("", admitted: 1)
    if simulate(() => command("HALT lamp 2.0.0")) == "OK" {
      expect lamp(1).ask(:install(v2)) == :refused(:halted)
    }
  })
}

test "whatever fails, silence is counted in the end" {
  with_server(() => {
    start_rollout("first=1 silence=2s", admitted: 1)
    lamp(1).install()
    simulate(() => wait(4s))
    wait(10s)
    expect counts("lamp") == "halted wave=1 places=1 silent=1"
  })
}

test "whatever fails, a soak ends in one widening" {
  with_server(() => {
    start_rollout("first=1 soak=2s", admitted: 0)
    lamp(1).update(:succeeded)
    simulate(() => wait(4s))
    wait(10s)
    expect counts("lamp") == "open wave=2 places=5 succeeded=1" and history("lamp 2.0.0").size == 3
  })
}

test "whatever fails, a pause that was confirmed holds" {
  with_server(() => {
    start_rollout("", admitted: 1)
    if simulate(() => command("PAUSE lamp 2.0.0")) == "OK" {
      expect lamp(1).ask(:install(v2)) == :refused(:wave_full)
    }
  })
}

test "whatever fails, a RESUME and the widening that it causes are saved together" {
  with_server(() => {
    start_rollout("first=1", admitted: 1)
    lamp(1).install()
    scene.pause()
    lamp(1).report(:succeeded)
    reply = simulate(() => command("RESUME lamp 2.0.0"))
    saved = (counts("lamp"), history("lamp 2.0.0").size)
    if saved != ("open wave=2 places=5 succeeded=1", 4) {
      expect reply != "OK" and saved == ("paused wave=1 places=1 succeeded=1", 2)
    }
  })
}

// The second SOAK changes nothing, so it could be answered before the first is on disk.
test "whatever fails, a SOAK and the widening that it causes are saved together, and once" {
  with_server(() => {
    start_rollout("first=1 soak=1h", admitted: 0)
    lamp(1).update(:succeeded)
    replies = simulate(() => tasks.map_index(2, i => command("SOAK lamp 2.0.0 0s", "console-{i}")))
    saved = (Text(counts("lamp").cut_text(" soak_left=").0), history("lamp 2.0.0").size)
    if saved != ("open wave=2 places=5 succeeded=1", 4) {
      expect not replies.has("OK") and saved == ("open wave=1 places=1 succeeded=1", 2)
    }
  })
}

test "a permission that can't be saved isn't given" {
  with_server(() => {
    start_rollout("", admitted: 1)
    set_disk_fault(:full)
    expect lamp(1).ask(:install(v2)) == :refused(:busy)
    set_disk_fault(:ok)
    lamp(1).install()
  })
}

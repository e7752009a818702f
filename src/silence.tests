// Devices that stop calling.
import server/scenarios { wait }
import /share/wire { Outcome }
import ./scene { command, counts, Device, history, lamp, start_rollout, v1, v2, with_server }

with scenarios

test "devices that stay silent after installing halt the release" {
  with_server(() => {
    start_rollout("first=10 silence=30s", admitted: 3)
    for number in 1..=2 { lamp(number).install() }
    wait(29s)
    expect counts("lamp") == "open wave=1 places=10 downloading=1 installing=2"
    wait(2s)
    expect counts("lamp") == "halted wave=1 places=10 downloading=1 silent=2"
    expect history("lamp 2.0.0")[1].contains("failed=0 silent=2 ")
    expect lamp(3).ask(:install(v2)) == :refused(:halted)
  })
}

test "silence halts its own model, and not another with the same version and serial" {
  with_server(() => {
    start_rollout("first=1 silence=5s", admitted: 1)
    expect command("PUBLISH lamp2 2.0.0 fw.bin first=1 silence=1m") == "OK"
    other = Device { ..lamp(1), model: "lamp2" }
    expect other.ask(:check(v1)) is some(:offer(_, _))
    for device in [lamp(1), other] { device.install() }
    wait(7s)
    expect counts("lamp") == "halted wave=1 places=1 silent=1"
    expect counts("lamp2") == "open wave=1 places=1 installing=1"
  })
}

test "calling again without reporting doesn't put off the deadline" {
  with_server(() => {
    start_rollout("silence=10s", admitted: 1)
    for _ in 0..3 {
      lamp(1).install()
      expect lamp(1).ask(:check(v1)) is some(:offer(_, _))
      wait(4s)
    }

    expect counts("lamp") == "open wave=1 places=20 silent=1"
  })
}

test "calling again without asking to install doesn't hold a place for longer" {
  with_server(() => {
    start_rollout("download=10s", admitted: 1)
    for _ in 0..3 {
      expect lamp(1).ask(:check(v1)) is some(:offer(_, _))
      expect lamp(1).ask(:block(v2, 0)) is some(:block(_))
      wait(3s)
    }

    wait(2s)
    expect counts("lamp") == "open wave=1 places=20"
  })
}

test "a late report takes the place of the silence" {
  with_server(() => {
    start_rollout("silence=5s", admitted: 1)
    lamp(1).install()
    wait(7s)
    expect counts("lamp") == "open wave=1 places=20 silent=1"
    outcome: Outcome = each(:succeeded, :failed)
    lamp(1).report(outcome)
    wait(7s)
    expect counts("lamp") == "open wave=1 places=20 {outcome.name}=1"
  })
}

test "a download that's abandoned frees its place, and isn't held against the release" {
  with_server(() => {
    start_rollout("first=1 download=10s silence=1s", admitted: 1)
    wait(8s)
    expect lamp(2).ask(:check(v1)) == :refused(:wave_full)
    wait(4s)
    expect counts("lamp") == "open wave=1 places=1"
    expect lamp(1).ask(:install(v2)) == :refused(:not_admitted)
    expect lamp(each(1, 2)).ask(:check(v1)) is some(:offer(_, _))
  })
}

test "the server's own trouble isn't taken for a device's silence" {
  with_server(() => {
    start_rollout("first=1 silence=30s", admitted: 1)
    lamp(1).install()
    wait(10s)
    each(scene.Trouble.all).befall_server()
    wait(10s)
    expect counts("lamp") == "open wave=1 places=1 installing=1"

    // The time before the trouble still counts.
    wait(15s)
    expect counts("lamp") == "halted wave=1 places=1 silent=1"
  })
}

// Waves that wait before they widen. A test that expects exact seconds turns the fakes' delays off.
import sim
import server/scenarios { wait }
import ./scene { command, counts, decisions, history, lamp, start_rollout, v1, with_server }

with scenarios

test "a wave widens by itself after its soak, and the next soaks afresh" {
  sim.set_max_delay(0ms)
  with_server(() => {
    start_rollout("first=1 growth=2 soak=5s", admitted: 0)
    lamp(1).update(:succeeded)
    expect command("STATUS").lines()[1..] == [
      "lamp 2.0.0 open wave=1 places=1 downloading=0 installing=0 succeeded=1 failed=0 silent=0"
        + " successes_needed=1 failures_allowed=0 soak_left=5s",
    ]
    wait(3s)
    expect lamp(2).ask(:check(v1)) == :refused(:wave_full)
    wait(2s)
    expect counts("lamp") == "open wave=1 places=1 succeeded=1 soak_left=0s"
    wait(1s)
    expect counts("lamp") == "open wave=2 places=2 succeeded=1"

    lamp(2).update(:succeeded)

    // The first tick can come at once.
    again = counts("lamp")
    expect again.strip_prefix("open wave=2 places=2 succeeded=2 soak_left=") is some("5s" | "4s")
    expect decisions("lamp 2.0.0") == [
      "published by=ann wave=1",
      "soaking by=counts wave=1",
      "widened by=counts wave=1",
      "soaking by=counts wave=2",
    ]
  })
}

// A failure calls the first soak off, and the last place's success begins another.
fn begin_second_soak() {
  start_rollout("first=5 tolerance=20 soak=6s", admitted: 0)
  for number in 1..=4 { lamp(number).update(:succeeded) }
  wait(3s)
  lamp(1).report(:failed)
  expect counts("lamp") == "open wave=1 places=5 succeeded=3 failed=1"
  wait(8s)
  expect counts("lamp") == "open wave=1 places=5 succeeded=3 failed=1"
  lamp(5).update(:succeeded)
  wait(4s)
  expect counts("lamp") == "open wave=1 places=5 succeeded=4 failed=1 soak_left=2s"
}

test "a soak that's called off begins again in full" {
  sim.set_max_delay(0ms)
  with_server(() => {
    begin_second_soak()
    wait(5s)
    expect counts("lamp") == "open wave=2 places=25 succeeded=4 failed=1"
    expect decisions("lamp 2.0.0")[1..]
      == ["soaking by=counts wave=1", "soaking by=counts wave=1", "widened by=counts wave=1"]
  })
}

test "a release that ends during a soak never widens" {
  sim.set_max_delay(0ms)
  with_server(() => {
    begin_second_soak()
    (line, phase) = each(
      ("", "halted"),
      ("HALT lamp 2.0.0", "halted"),
      ("PUBLISH lamp 2.0.1 fw.bin", "superseded"),
    )
    if line.is_empty() { lamp(2).report(:failed) } else { expect command(line) == "OK" }
    status = command("STATUS")
    expect status.contains("lamp 2.0.0 {phase} wave=1 ") and not status.contains("soak_left")
    wait(10s)
    expect command("STATUS") == status
  })
}

test "devices and deadlines go on during a soak, and don't move its end" {
  sim.set_max_delay(0ms)
  with_server(() => {
    start_rollout("first=7 tolerance=49 download=1s silence=1s soak=8s", admitted: 0)
    for number in 1..=4 { lamp(number).update(:succeeded) }
    wait(3s)
    lamp(5).update(:succeeded)
    for number in 6..=7 { expect lamp(number).ask(:check(v1)) is some(:offer(_, _)) }
    lamp(6).install()
    wait(3s)
    expect counts("lamp") == "open wave=1 places=7 succeeded=5 silent=1 soak_left=2s"
    wait(3s)
    expect history("lamp 2.0.0")[1..] == [
      "soaking by=counts wave=1 places=7 downloading=0 installing=0 succeeded=4 failed=0 silent=0"
        + " successes_needed=4 failures_allowed=3",
      "widened by=counts wave=1 places=7 downloading=0 installing=0 succeeded=5 failed=0 silent=1"
        + " successes_needed=4 failures_allowed=3",
    ]
  })
}

test "the server's own trouble doesn't count toward a soak, or lose the time served" {
  with_server(() => {
    start_rollout("first=1 soak=30s", admitted: 0)
    lamp(1).update(:succeeded)
    wait(10s)
    each(scene.Trouble.all).befall_server()
    wait(15s)
    expect counts("lamp").starts_with("open wave=1 places=1 succeeded=1 soak_left=")
    wait(10s)
    expect counts("lamp") == "open wave=2 places=5 succeeded=1"
  })
}

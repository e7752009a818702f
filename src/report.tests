// Devices that install a release and report on it.
import tasks
import server/scenarios
import /share/wire { Outcome }
import ./scene { command, counts, Device, history, lamp, start_rollout, v1, v2, with_server }

with scenarios

test "one release widens on one model and halts on another, and the operator sees why" {
  with_server(() => {
    for model in ["lamp", "plug"] {
      expect command("PUBLISH {model} 2.0.0 fw.bin first=3 growth=2 tolerance=34") == "OK"
    }

    for number in 1..=2 {
      lamp(number).update(:succeeded)
      Device { ..lamp(number), model: "plug" }.update(:failed)
    }

    expect counts("lamp") == "open wave=2 places=6 succeeded=2"
    expect counts("plug") == "halted wave=1 places=3 failed=2"
    expect history("lamp 2.0.0")[1..] == [
      "widened by=counts wave=1 places=3 downloading=0 installing=0 succeeded=2 failed=0 silent=0"
        + " successes_needed=2 failures_allowed=1",
    ]
    expect history("plug 2.0.0")[1..] == [
      "halted by=counts wave=1 places=3 downloading=0 installing=0 succeeded=0 failed=2 silent=0"
        + " successes_needed=2 failures_allowed=1",
    ]
  })
}

test "after a halt, a finished download gets no permission, and nor does a device that asks again" {
  with_server(() => {
    start_rollout("first=5", admitted: 2)
    for index in u32(0)..3 { expect lamp(1).ask(:block(v2, index)) is some(:block(_)) }
    lamp(2).install()
    if each(true, false) { lamp(3).update(:failed) } else { _ = command("HALT lamp 2.0.0") }

    for number in 1..=2 { expect lamp(number).ask(:install(v2)) == :refused(:halted) }
    lamp(2).report(:succeeded)
    expect counts("lamp").starts_with("halted wave=1 places=5 downloading=1 succeeded=1")
  })
}

test "a halted model's devices can't install the release before, though they had begun it" {
  with_server(() => {
    start_rollout("", admitted: 2)
    lamp(2).install()
    expect command("PUBLISH lamp 2.0.1 fw.bin") == "OK"
    expect command("HALT lamp 2.0.1") == "OK"
    for number in 1..=2 {
      expect lamp(number).ask(:install(v2)) == :refused(:superseded)
    }
  })
}

test "a newer release is the way out of a halt, even for a device that failed" {
  with_server(() => {
    start_rollout("first=1", admitted: 0)
    lamp(1).update(:failed)
    expect command("PUBLISH lamp 2.0.1 fw.bin") == "OK"
    expect lamp(1).ask(:check(v1)) is some(:offer(fixed, _)) and "{fixed}" == "2.0.1"
    expect lamp(1).ask(:install(v2)) == :refused(:halted)
  })
}

test "a device that retries everything, many times at once, counts once" {
  with_server(() => {
    start_rollout("first=2", admitted: 1)
    simulate(only: [], () => {
      permits = tasks.map_index(3, i => lamp(1).ask(:install(v2), "{i}"))
      receipts = tasks.map_index(3, i => lamp(1).ask(:report(v2, :succeeded), "{i}"))
      expect permits.all(it => it == :permitted) and receipts.all(it => it == :recorded)
    })

    expect counts("lamp") == "open wave=1 places=2 succeeded=1"
  })
}

test "a device that reports both ways counts as one failure" {
  with_server(() => {
    start_rollout("", admitted: 0)
    (first, second) = each((Outcome.succeeded, Outcome.failed), (:failed, :succeeded))
    lamp(1).update(first)
    lamp(1).report(second)
    expect counts("lamp") == "open wave=1 places=20 failed=1"
  })
}

test "a device that has reported isn't given the release again" {
  with_server(() => {
    start_rollout("", admitted: 0)
    lamp(1).update(each(:succeeded, :failed))
    for question in [wire.Question.check(v1), :block(v2, 0), :install(v2)] {
      expect lamp(1).ask(question) == :refused(:reported)
    }
  })
}

test "a device can't skip a step" {
  with_server(() => {
    start_rollout("first=1", admitted: 1)
    expect lamp(2).ask(:install(v2)) == :refused(:not_admitted)
    outcome: Outcome = each(:succeeded, :failed)
    for number in 1..=2 {
      expect lamp(number).ask(:report(v2, outcome)) == :refused(:not_permitted)
    }

    expect counts("lamp") == "open wave=1 places=1 downloading=1"
  })
}

test "a permission that races with a halt is in the halt's counts, or else is refused" {
  with_server(() => {
    start_rollout("first=3", admitted: 3)
    lamp(3).install()
    (replies, _) = simulate(
      only: [],
      () => tasks.all(
        () => tasks.map([1, 2], number => lamp(number).ask(:install(v2))),
        () => lamp(3).report(:failed),
      ),
    )
    permitted = replies.count(reply => reply == :permitted)
    expect replies.count(reply => reply == :refused(:halted)) == 2 - permitted
    expect history("lamp 2.0.0")[1].contains(" installing={permitted} ")
  })
}

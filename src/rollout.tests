const image = Image { size: 1, digest: [0; 32] }

fn ten_places() -> Rollout {
  Rollout(image, Policy { first: 10, growth: 3, tolerance: 10 })
}

// Takes this many new devices to a standing, and returns the verdicts.
fn Rollout.send_out(edit self, devices: Int, standing: Standing) -> List<Verdict> {
  var verdicts = List<Verdict>()
  for _ in 0..devices {
    @admit()
    if @recount(:downloading, standing, clock: 0) is some(verdict) { verdicts.push(verdict) }
  }

  verdicts
}

test "each wave widens at nine tenths of its places" {
  var rollout = ten_places()
  expect rollout.send_out(8, :succeeded).is_empty()
  expect rollout.send_out(1, :succeeded) == [:widened]
  expect rollout.wave == 2 and rollout.places == 30
  expect rollout.send_out(17, :succeeded).is_empty()
  expect rollout.send_out(1, :succeeded) == [:widened]
  expect rollout.wave == 3 and rollout.places == 90
}

test "devices that haven't reported fill a wave without widening it" {
  var rollout = ten_places()
  expect rollout.send_out(8, :succeeded).is_empty()
  expect rollout.send_out(2, :installing).is_empty()
  expect not rollout.has_room() and rollout.wave == 1
}

test "one failure in ten is tolerated, and a second failure or a silence halts" {
  var rollout = ten_places()
  expect rollout.send_out(1, :failed).is_empty()
  expect rollout.send_out(1, each(:failed, :silent)) == [:halted]
  expect not rollout.has_room()
}

test "a later wave halts without waiting to fill" {
  var rollout = ten_places()
  expect rollout.send_out(27, :succeeded) == [:widened, :widened]
  expect rollout.send_out(3, :failed).is_empty()
  expect rollout.send_out(1, :failed) == [:halted]
}

test "late successes are counted after a halt, and don't lift it" {
  var rollout = ten_places()
  expect rollout.send_out(8, :succeeded).is_empty()
  expect rollout.send_out(2, :silent) == [:halted]
  for _ in 0..2 {
    expect rollout.recount(:silent, :succeeded, clock: 0) is none
  }

  expect rollout.phase is :halted and rollout.counts == Counts { succeeded: 10 }
}

test "a wave of one is decided by its one device" {
  var rollout = Rollout(image, Policy { first: 1, tolerance: each(0, 49) })
  (standing, verdict) = each((Standing.succeeded, Verdict.widened), (:failed, :halted))
  expect rollout.send_out(1, standing) == [verdict]
}

// These tests break each of the State's rules on purpose, which the server never does.

const version = Version { major: 2, minor: 0, patch: 0 }
const release: RolloutKey = ("lamp", version)
const image = Image { size: 1, digest: [0; 32] }
const two_places = Policy { first: 2, growth: 2 }
const now = Moment.epoch()

fn key(serial: Serial) -> InstallKey { ("lamp", version, serial) }

// Lamp a is downloading, and lamp b has succeeded.
fn under_way() -> State {
  var state = State {}
  state.publish(release, image, two_places, "ann", now)
  for serial in ["a", "b"] {
    _ = state.admit("lamp", Serial(serial), Version { ..version, major: 1 }, marked: Set())
  }

  state.permit(key("b"), now)
  state.report(key("b"), :succeeded, now)
  state
}

// Returns the name of the first rule that the change breaks.
fn broken_rule(before: State, after: State) -> Text? {
  var tx = saved_state.fake_tx("", now)
  saved_state.run_rules(before, after, edit tx)
  tx.broken_rule.map(rule => "{rule.text()}")
}

test "a wave can't be made wider by hand" {
  var after = under_way()
  after.rollouts.put(release, Rollout(image, Policy { ..two_places, first: 4 }))
  expect broken_rule(under_way(), after) == "only successes widen a wave"
}

test "a halt can't be lifted" {
  var halted = under_way()
  halted.halt(release, "ann", now)
  expect broken_rule(under_way(), halted) is none
  expect broken_rule(halted, under_way()) == "a halt is never lifted"
}

test "a superseded release can't open again" {
  var before = under_way()
  before.publish(("lamp", Version { ..version, major: 3 }), image, two_places, "ann", now)
  expect broken_rule(under_way(), before) is none

  var after = copy before
  after.rollouts.put(release, under_way().rollouts.get(release) else panic("it was published"))
  expect broken_rule(before, after) == "a superseded release stays so"
}

test "a release can't be slipped in beside an open one, or behind a halted one" {
  var before = under_way()
  major: u16 = each(1, 3)
  if major == 1 { before.halt(release, "ann", now) }
  var after = copy before
  after.rollouts.insert(("lamp", Version { ..version, major }), Rollout(image, two_places))
  expect broken_rule(before, after) == "a new release replaces the last"
}

test "a device can't be given permission after a halt" {
  var before = under_way()
  before.halt(release, "ann", now)
  var after = copy before
  after.move(key("a"), :installing, now)
  expect broken_rule(before, after) == "only an open rollout permits"
}

test "a device that reported can't start again" {
  var after = under_way()
  after.move(key("b"), each(:downloading, :installing), now)
  expect broken_rule(under_way(), after) == "a device only moves forward"
}

test "a count can't change without its device, or a device without its count" {
  var after = under_way()
  if each(true, false) {
    _ = after.rollouts.update(release, rollout => rollout.free_place())
  } else {
    _ = after.installs.update(key("b"), install => { install.standing = :failed })
  }

  expect broken_rule(under_way(), after) == "each device counts once"
}

test "a deadline can't be moved or dropped" {
  var after = under_way()
  deadline: Int? = each(none, some(two_places.download - 1), some(two_places.download + 1))
  _ = after.installs.update(key("a"), install => { install.deadline = deadline })
  expect broken_rule(under_way(), after) == "a deadline is set once"
}

test "a device can't be counted as silent until its deadline has passed" {
  var before = under_way()
  before.permit(key("a"), now)
  is_overdue = each(false, true)
  before.clock = two_places.silence + if is_overdue { 1 } else { 0 }
  var after = copy before
  after.move(key("a"), :silent, now)
  expect broken_rule(before, after)
    == if is_overdue { none } else { "no device is given up on early" }
}

test "the clock can't jump or go back" {
  var after = under_way()
  after.clock += each(-1, 2)
  expect broken_rule(under_way(), after) == "the clock only ticks"
}

test "the fleet key can't be changed or forgotten" {
  var before = under_way()
  before.adopt([1; 32])
  expect broken_rule(under_way(), before) is none

  var after = copy before
  after.fingerprint = each(none, some([u8(2); 32]))
  expect broken_rule(before, after) == "the fleet key is never changed"
}

test "a decision can't be removed" {
  var after = under_way()
  after.decisions.remove(("lamp", version, 0))
  expect broken_rule(under_way(), after) == "a decision is never changed"
}

test "a rollout can't be halted or widened off the record" {
  var before = under_way()
  before.permit(key("a"), now)
  var after = copy before
  after.report(key("a"), each(:failed, :succeeded), now)
  expect broken_rule(before, after) is none

  after.decisions.remove(("lamp", version, 1))
  expect broken_rule(before, after) == "each decision is recorded"
}

test "a halt can't be recorded with another time, reason, wave or count" {
  var after = under_way()
  after.halt(release, "ann", now)
  _ = after.decisions.update(("lamp", version, 1), decision => {
    decision = each(
      Decision { ..decision, at: now + 1s },
      Decision { ..decision, action: each(:halted, :widened, :superseded(version)) },
      Decision { ..decision, wave: 2 },
      Decision { ..decision, places: 4 },
      Decision { ..decision, counts: Counts { downloading: 2 } },
    )
  })

  expect broken_rule(under_way(), after) == "each record is true"
}

test "a decision that wasn't made can't be recorded" {
  var after = under_way()
  rollout = after.rollouts.get(release) else panic("it was published")
  action: Action =
    each(:published("ann"), :soaking, :widened, :halted_by("ann"), :paused("ann"), :resumed("ann"))
  after.record(release, action, rollout, rollout.counts, now)
  expect broken_rule(under_way(), after) == "each record is true"
}

test "a report that comes just before the timekeeper acts isn't undone" {
  var state = under_way()
  state.permit(key("a"), now)
  for _ in 0..=two_places.silence { state.tick() }
  expect state.overdue(9) == [key("a")]
  state.report(key("a"), :succeeded, now)
  state.expire(key("a"), now)
  expect state.standing_of(key("a")) == some(:succeeded)
}

// Lamp a has succeeded, which began a soak of five seconds.
fn soaking(clock: Int = 0) -> State {
  var state = State { clock }
  state.publish(release, image, Policy { first: 1, soak: 5 }, "ann", now)
  _ = state.admit("lamp", "a", Version { ..version, major: 1 }, marked: Set())
  state.permit(key("a"), now)
  state.report(key("a"), :succeeded, now)
  state
}

test "a wave can't widen until its soak has passed" {
  var before = soaking()
  before.clock = each(5, 6)
  var after = copy before
  after.clock = 6
  after.end_soak(release, now)
  expect broken_rule(before, after) == if before.clock == 6 { none } else { "a wave soaks in full" }
}

test "a soak's end can't be moved" {
  var after = soaking(clock: 1)
  _ = after.rollouts.update(release, rollout => {
    _ = rollout.recount(:succeeded, :installing, clock: 1)
    _ = rollout.recount(:installing, :succeeded, clock: each(0, 2))
  })

  expect broken_rule(soaking(clock: 1), after) == "a wave soaks in full"
}

test "a failure that comes just before the timekeeper ends a soak keeps the wave from widening" {
  var state = soaking()
  for _ in 0..=5 { state.tick() }
  expect state.soaked(9) == [release]
  expect state.rollouts.get(release)?.soak_left(state.clock) == some(0)
  state.report(key("a"), :failed, now)
  state.end_soak(release, now)
  expect state.rollouts.get(release)?.wave == some(1)
}

test "a paused release can't give a place or a first permission" {
  var before = State {}
  before.publish(release, image, two_places, "ann", now)
  _ = before.admit("lamp", "a", Version { ..version, major: 1 }, marked: Set())
  before.pause(release, "ann", now)

  var permitted = copy before, admitted = copy before
  permitted.move(key("a"), :installing, now)
  expect broken_rule(before, permitted) == "only an open rollout permits"
  admitted.installs.insert(key("b"), Install { release, standing: :downloading, deadline: 1 })
  expect broken_rule(before, admitted) == "a pause holds the places"
}

test "a RESUME that widens has to record both" {
  var before = under_way()
  before.permit(key("a"), now)
  before.pause(release, "ann", now)
  before.report(key("a"), :succeeded, now)
  var after = copy before
  after.resume(release, "ann", now)
  expect broken_rule(before, after) is none

  after.decisions.remove(("lamp", version, each(2, 3)))
  expect broken_rule(before, after) == "each decision is recorded"
}

test "a pause that comes just before the timekeeper acts keeps a device's place" {
  var before = under_way()
  before.clock = two_places.download + 1
  expect before.overdue(9) == [key("a")]
  before.pause(release, "ann", now)
  before.expire(key("a"), now)
  expect before.standing_of(key("a")) == some(:downloading)
  expect before.overdue(9).is_empty() and not before.has_deadlines()

  var after = copy before
  after.installs.remove(key("a"))
  expect broken_rule(before, after) == "a pause holds the places"
}

test "a pause that comes just before the timekeeper ends a soak holds the wave until RESUME" {
  var before = soaking()
  before.clock = 6
  before.pause(release, "ann", now)
  before.end_soak(release, now)
  expect before.rollouts.get(release)?.wave == some(1) and not before.has_deadlines()

  var after = copy before
  after.resume(release, "ann", now)
  expect after.rollouts.get(release)?.wave == some(2) and broken_rule(before, after) is none
}

test "a release's time can't be set" {
  var after = soaking()
  _ = after.rollouts.update(release, rollout => rollout.pause(clock: 3))
  expect broken_rule(soaking(), after) == "only a pause stops a release's time"
}

test "a new soak can't be set off the record, or recorded as another" {
  var after = soaking()
  after.set_soak(release, 9, "ann", now)
  expect broken_rule(soaking(), after) is none

  _ = after.decisions.update(("lamp", version, 2), it => {
    it.action = :soak_set("ann", each(5, 8))
  })

  expect broken_rule(soaking(), after) == "each record is true"
  after.decisions.remove(("lamp", version, 2))
  expect broken_rule(soaking(), after) == "each decision is recorded"
}

test "a SOAK that widens has to record both" {
  var after = soaking()
  after.set_soak(release, 0, "ann", now)
  expect broken_rule(soaking(), after) is none

  after.decisions.remove(("lamp", version, each(2, 3)))
  expect broken_rule(soaking(), after) == "each decision is recorded"
}

test "a new soak can't bring another option with it" {
  var before = State {}
  before.publish(release, image, two_places, "ann", now)
  var after = copy before
  after.rollouts.put(release, Rollout(image, Policy { ..two_places, soak: 9, tolerance: 49 }))
  expect broken_rule(before, after) == "only successes widen a wave"
}

test "a longer soak that comes just before the timekeeper acts keeps the wave from widening" {
  var state = soaking()
  state.clock = 6
  expect state.soaked(9) == [release]
  state.set_soak(release, 10, "ann", now)
  state.end_soak(release, now)
  expect state.rollouts.get(release)?.soak_left(state.clock) == some(4)
  expect state.soaked(9).is_empty()
}

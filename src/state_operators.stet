// The changes that operators make to a release.
part of state

pub fn State.check_is_newer(self, model: Model, version: Version) {
  if @newest(model) is some(newest) and newest >= version { fail Rejection.stale }
}

// The rollout's history has gained its next record.
pub spec fn State.has_recorded(self, was: State, key: RolloutKey) -> Bool {
  next = (key.0, key.1, was.decisions.count_in(:under(key)))
  was.decisions.row(next) is none and @decisions.row(next) is not none
}

pub fn State.publish(
  edit self,
  key: RolloutKey,
  image: Image,
  policy: Policy,
  operator: Str,
  now: Moment,
) {
  spec newest = (old self).newest(key.0)

  claim fails == (newest is some(version) and version >= key.1)
  claim if succeeds { @rollouts.row(key) == some(Rollout(image, policy)) }
  claim @differs_only_in_model(old self, key.0) and @has_same_installs(old self)

  // It's the one change that can touch two rollouts, and each has that added to its history.
  claim if succeeds { @has_recorded(old self, key) }
  claim if succeeds and newest is some(previous) {
    not (old self).is_live((key.0, previous)) or @has_recorded(old self, (key.0, previous))
  }

  (model, version) = key
  @check_is_newer(model, version)
  if @newest(model) is some(previous) { @supersede((model, previous), version, now) }

  rollout = Rollout(image, policy)
  @rollouts.insert(key, rollout)
  @record(key, :published(operator), rollout, rollout.counts, now)
}

// A halted rollout stays halted, so that the operator can see how it ended.
fn State.supersede(edit self, key: RolloutKey, by: Version, now: Moment) {
  claim if (old self).is_live(key) { @has_recorded(old self, key) }
  claim every other: RolloutKey {
    other == key or @decisions.count_in(:under(other)) == (old @decisions).count_in(:under(other))
  }

  claim every other: (Model, Version, Int) {
    (other.0, other.1) == key or @decisions.row(other) == (old @decisions).row(other)
  }

  var rollout = @rollouts.get(key) else panic("it's the model's newest release")
  if not rollout.phase.is_live() { return }
  rollout.supersede(@clock)
  @rollouts.put(key, rollout)
  @record(key, :superseded(by), rollout, rollout.counts, now)
}

// Halting twice is harmless, so an operator who got no reply can just ask again.
pub fn State.halt(edit self, key: RolloutKey, operator: Str, now: Moment) {
  claim succeeds == ((old self).newest(key.0) == some(key.1))
  claim if succeeds { @rollouts.row(key)?.phase == some(:halted) }
  claim @differs_only_in_model(old self, key.0) and @has_same_installs(old self)

  // The harm: an operator is told OK, and the model's devices go on installing.
  claim if succeeds { @is_halted(key.0) }

  var rollout = @rollout_to_steer(key)
  if rollout.phase is :halted { return }
  rollout.halt(@clock)
  @rollouts.put(key, rollout)
  @record(key, :halted_by(operator), rollout, rollout.counts, now)
}

// Pausing twice is harmless too, and so is resuming.
pub fn State.pause(edit self, key: RolloutKey, operator: Str, now: Moment) {
  claim succeeds == ((old self).newest(key.0) == some(key.1) and (old self).is_live(key))
  claim if succeeds { @rollouts.row(key)?.phase == some(:paused) }
  claim @differs_only_in_model(old self, key.0) and @has_same_installs(old self)

  var rollout = @rollout_to_steer(key)
  if rollout.phase is :halted { fail Rejection.halted }
  if rollout.phase is :paused { return }
  rollout.pause(@clock)
  @rollouts.put(key, rollout)
  @record(key, :paused(operator), rollout, rollout.counts, now)
}

pub fn State.resume(edit self, key: RolloutKey, operator: Str, now: Moment) {
  claim succeeds == ((old self).newest(key.0) == some(key.1) and (old self).is_live(key))
  claim if succeeds { @rollouts.row(key)?.phase == some(:open) }
  claim @differs_only_in_model(old self, key.0) and @has_same_installs(old self)

  // The harm: a halted model's devices start to install again.
  claim if (old self).is_halted(key.0) { fails }

  judged = @rollout_to_steer(key)
  if judged.phase is :halted { fail Rejection.halted }
  if judged.phase is :open { return }
  var rollout = copy judged
  verdict = rollout.resume(@clock)
  @record(key, :resumed(operator), judged, rollout.counts, now)
  @save_judged(key, judged, rollout, verdict, now)
}

// The release has this soak, with the other options, image, counts and phase that it had. No device
// and no other release has changed.
pub spec fn State.has_only_set_soak(self, was: State, key: RolloutKey, soak: Soak) -> Bool {
  before = was.rollouts.row(key) else return false
  after = @rollouts.row(key) else return false
  same_rollouts = every other: RolloutKey {
    other == key or @rollouts.row(other) == was.rollouts.row(other)
  }

  same_decisions = every other: (Model, Version, Int) {
    (other.0, other.1) == key or @decisions.row(other) == was.decisions.row(other)
  }

  after.policy == Policy { ..before.policy, soak }
    and after.image == before.image
    and after.counts == before.counts
    and after.phase == before.phase
    and same_rollouts
    and same_decisions
    and @has_same_installs(was)
}

// Giving the length that it already has changes nothing, so this is safe to repeat as well.
pub fn State.set_soak(edit self, key: RolloutKey, soak: Soak, operator: Str, now: Moment) {
  spec old_row = (old @rollouts).row(key)

  claim succeeds == ((old self).newest(key.0) == some(key.1) and (old self).is_live(key))
  claim if succeeds { @has_only_set_soak(old self, key, soak) }
  claim @differs_only_in_model(old self, key.0)
  claim if fails or old_row?.policy.soak == some(soak) { identical(self, old self) }

  // A new length widens just an open wave that's soaking, and has served more or now needs none.
  claim if succeeds and old_row is some(was) and was.policy.soak != soak {
    (@rollouts.row(key)?.wave != some(was.wave))
      == (was.phase is :open
        and was.served(@clock) is some(served)
        and (soak == 0 or served > soak))
  }

  // The harm: a wave has to serve some of its time again, or gets narrower.
  claim if old_row is some(was) and @rollouts.row(key) is some(rollout) {
    (rollout.wave > was.wave and rollout.places > was.places)
      or (rollout.wave == was.wave
        and rollout.places == was.places
        and (was.served(@clock) is none or rollout.served(@clock) == was.served(@clock)))
  }

  judged = @rollout_to_steer(key)
  if judged.phase is :halted { fail Rejection.halted }
  if judged.policy.soak == soak { return }
  var rollout = copy judged
  verdict = rollout.set_soak(soak, @clock)
  @record(key, :soak_set(operator, soak), judged, rollout.counts, now)
  @save_judged(key, judged, rollout, verdict, now)
}

// An operator has to name a model's newest release, so that a slip can't pass for success.
fn State.rollout_to_steer(self, key: RolloutKey) -> Rollout {
  rollout = @rollouts.get(key) else fail Rejection.missing
  if @newest(key.0) != some(key.1) { fail Rejection.superseded }
  if rollout.phase is :superseded { panic("nothing has superseded a model's newest release") }
  rollout
}

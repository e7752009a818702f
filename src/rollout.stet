// A rollout is one release on one model. Other modules can't write its fields, so every count goes
// through the methods here, which widen or halt it as soon as the counts call for that.
import server/store
import /share/names { Image }
import ./policy { Count, Counts, Policy, Standing }

pub type Phase =
  | open
  | halted
  | superseded  // A newer release was published for the model while this one was open.

// What a device's new standing led to.
pub type Verdict = widened | halted

pub type Rollout {
  pub readonly image: Image,
  pub readonly policy: Policy,
  pub readonly phase: Phase = :open,
  pub readonly wave: Count = 1,
  pub readonly places: Count,  // It includes those that were taken in earlier waves.
  pub readonly counts: Counts = Counts {},
}
  // No more devices have the release than there are places.
  claim @counts.total() <= @places
  claim @places >= @policy.first

  // No decision is left waiting.
  claim if @phase is :open {
    @counts.failed + @counts.silent <= @policy.failures_allowed(@counts)
      and @counts.succeeded < @policy.successes_needed(@places)
  }

pub Rollout is store.Row

pub fn Rollout.new(image: Image, policy: Policy) -> Rollout {
  Rollout { image, policy, places: policy.first }
}

pub fn Rollout.has_room(self) -> Bool { @phase is :open and @counts.total() < @places }

// Gives one more device a place.
pub fn Rollout.admit(edit self) {
  require @has_room()

  @counts.downloading += 1
}

// Takes back the place of a device that never asked to install.
pub fn Rollout.free_place(edit self) {
  require @counts.downloading > 0

  @counts.downloading -= 1
}

// The share of devices that have failed or gone silent is over the tolerance.
pub spec fn is_failing(policy: Policy, counts: Counts) -> Bool {
  bad = counts.failed + counts.silent
  bad * 100 > policy.tolerance * max(bad + counts.succeeded, policy.first)
}

// All of the places but the tolerated share have reported success.
pub spec fn has_proved_itself(policy: Policy, counts: Counts, places: Int) -> Bool {
  counts.succeeded * 100 >= (100 - policy.tolerance) * places
}

// Moves one device from one count to another.
pub fn Rollout.recount(edit self, from: Standing, to: Standing) -> Verdict? {
  require @counts.of(from) > 0

  spec was_open = old @phase is :open

  claim @counts.total() == old @counts.total()

  // It halts exactly when too many have failed or gone silent.
  claim (result == some(:halted)) == (was_open and is_failing(@policy, @counts))
  claim @phase == if result == some(:halted) { :halted } else { old @phase }

  // It widens exactly when enough have succeeded.
  claim (result == some(:widened))
    == (was_open and has_proved_itself(@policy, @counts, old @places))
  claim @places == if result == some(:widened) { old @places * @policy.growth } else { old @places }
  claim @wave == if result == some(:widened) { old @wave + 1 } else { old @wave }

  // The harm: a wave never widens if devices that are still out could yet prove it bad, or if most
  // of it hasn't succeeded.
  claim if @places != old @places {
    (@counts.total() - @counts.succeeded) * 100 <= @policy.tolerance * old @places
      and @counts.succeeded * 2 > old @places
  }

  @counts.add(from, -1)
  @counts.add(to, 1)
  if @phase is not :open { return none }

  if @counts.failed + @counts.silent > @policy.failures_allowed(@counts) {
    @phase = :halted
    return :halted
  }

  if @counts.succeeded < @policy.successes_needed(@places) { return none }
  @places *= @policy.growth
  @wave += 1
  :widened
}

pub fn Rollout.halt(edit self) { @phase = :halted }

pub fn Rollout.supersede(edit self) {
  require @phase is :open

  @phase = :superseded
}

// A rollout never gets stuck: once all of a wave's devices have been heard of, it has either
// widened or halted.
pub proof fn a_finished_wave_is_decided(rollout: Rollout) {
  claim if rollout.phase is :open {
    rollout.counts.succeeded + rollout.counts.failed + rollout.counts.silent < rollout.places
  }
}

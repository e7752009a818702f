// The stored tables, and the steps that their changes share. The changes themselves are in the
// parts, by who makes them. Nothing in this module waits or reads the time.
part state_operators, state_devices, state_deadlines, state_rules

import server/saved_state
import server/store
import /share/names { Image, Model, Serial, Version }
import /share/wire { Outcome, Refusal }
import ./decision { Action, Decision }
import ./policy { Counts, Policy, Soak, Standing }
import ./rejection { Rejection }
import ./rollout { Rollout, Verdict }

pub type RolloutKey = (Model, Version)
pub type InstallKey = (Model, Version, Serial)

// Tells one fleet key from another, and doesn't give the key away.
pub type Fingerprint = [u8; 32]

// One device's part in one release. `release` repeats the start of the row's key, because the rule
// that adds up the counts only sees rows.
pub data Install {
  release: RolloutKey,
  standing: Standing,

  // By the rollout's own time while it's downloading, and then by the State's clock.
  // `State.has_every_deadline` says when it has one.
  deadline: Int?,
}

// Downloads are indexed by release, since each has its own time. That's one text, because the
// prover couldn't follow a range over an index key of three parts.
fn name_of(model: Model, version: Version) -> Text {
  "{version.major}.{version.minor}.{version.patch}.{model}"
}

proof fn names_differ(a: RolloutKey, b: RolloutKey) {
  claim if name_of(a.0, a.1) == name_of(b.0, b.1) { a == b }
}

pub data InstallIndexes { download: store.Index<(Text, Int)>, silence: store.Index<Int> }

pub InstallIndexes is store.Indexes<InstallKey, Install> {
  fn add_keys(edit self, key: InstallKey, install: Install) {
    deadline = install.deadline else return
    if install.standing is :downloading {
      @download.add((name_of(key.0, key.1), deadline))
    } else {
      @silence.add(deadline)
    }
  }
}

pub data RolloutIndexes { soak: store.Index<Int> }

pub RolloutIndexes is store.Indexes<RolloutKey, Rollout> {
  fn add_keys(edit self, _key: RolloutKey, rollout: Rollout) {
    if rollout.soak_deadline() is some(deadline) { @soak.add(deadline) }
  }
}

pub type State {
  pub readonly clock: Int = 0,  // In seconds. timekeeper.stet says why it isn't the date.
  pub readonly rollouts: store.Table<RolloutKey, Rollout, store.InMemory, RolloutIndexes> =
    store.Table(),
  pub readonly installs: store.Table<InstallKey, Install, store.InMemory, InstallIndexes> =
    store.Table(),

  // Each rollout's decisions are numbered from 0.
  pub readonly decisions: store.Table<(Model, Version, Int), Decision> = store.Table(),

  // Of the fleet key that the data belongs to.
  pub readonly fingerprint: Fingerprint? = none,
}

pub State is store.Tables

pub const database = saved_state.Database<State>.new()

pub fn State.new() -> State { State {} }

// The first fleet key is kept for good.
pub fn State.adopt(edit self, fingerprint: Fingerprint) {
  if @fingerprint is none { @fingerprint = fingerprint }
}

// Returns the version of a model's newest release, which is the only one that can be live.
pub fn State.newest(self, model: Model) -> Version? {
  claim if result is some(newest) { @rollouts.row((model, newest)) is not none }
  claim every version: Version {
    if @rollouts.row((model, version)) is not none { result is some(newest) and version <= newest }
  }

  (_, version) = try @rollouts.all().under(model).reversed().limit(1).keys().first()
  version
}

pub spec fn State.is_live(self, key: RolloutKey) -> Bool {
  @rollouts.row(key)?.phase is some(:open | :paused)
}

// ## What a change leaves alone

// Other models' rollouts, devices and histories are as they were, and so is the clock.
pub spec fn State.differs_only_in_model(self, was: State, model: Model) -> Bool {
  same_rollouts = every key: RolloutKey {
    key.0 == model or @rollouts.row(key) == was.rollouts.row(key)
  }

  same_installs = every key: InstallKey {
    key.0 == model or @installs.row(key) == was.installs.row(key)
  }

  same_decisions = every key: (Model, Version, Int) {
    key.0 == model or @decisions.row(key) == was.decisions.row(key)
  }

  same_rollouts and same_installs and same_decisions and @clock == was.clock
}

// The same goes for this model's other devices and other releases.
pub spec fn State.differs_only_in_install(self, was: State, key: InstallKey) -> Bool {
  same_rollouts = every other: RolloutKey {
    other == (key.0, key.1) or @rollouts.row(other) == was.rollouts.row(other)
  }

  same_installs = every other: InstallKey {
    other == key or @installs.row(other) == was.installs.row(other)
  }

  same_rollouts and same_installs and @differs_only_in_model(was, key.0)
}

// Every device stands where it did.
pub spec fn State.has_same_installs(self, was: State) -> Bool {
  every key: InstallKey { @installs.row(key) == was.installs.row(key) }
}

// ## Steps that the changes share

// Records a decision about the wave that `judged` has open, with the counts that led to it.
fn State.record(
  edit self,
  key: RolloutKey,
  action: Action,
  judged: Rollout,
  counts: Counts,
  now: Moment,
) {
  decision = Decision { at: now, action, wave: judged.wave, places: judged.places, counts }
  @decisions.insert((key.0, key.1, @decisions.count_under(key)), decision)
}

// Saves what `judged` has become, and records the verdict that the change led to, if there was one.
fn State.save_judged(
  edit self,
  key: RolloutKey,
  judged: Rollout,
  rollout: Rollout,
  verdict: Verdict?,
  now: Moment,
) {
  @rollouts.put(key, rollout)
  action: Action = match verdict {
    some(:soaking) => :soaking
    some(:widened) => :widened
    some(:halted) => :halted
    none => return
  }

  @record(key, action, judged, rollout.counts, now)
}

// Changes a device's standing and its rollout's counts together, and records what that leads to.
fn State.move(edit self, key: InstallKey, to: Standing, now: Moment) {
  (install, judged) = @rows_of(key)
  var rollout = copy judged
  verdict = rollout.recount(install.standing, to, @clock)
  deadline: Int? = if to is :installing { @clock + rollout.policy.silence } else { none }
  @installs.put(key, Install { ..install, standing: to, deadline })
  @save_judged(install.release, judged, rollout, verdict, now)
}

fn State.rows_of(self, key: InstallKey) -> (Install, Rollout) {
  install = @installs.get(key) else panic("the device has a place")
  if install.release != (key.0, key.1) { panic("a row is stored under its own release") }
  (install, @rollouts.get(install.release) else panic("a rollout is never removed"))
}

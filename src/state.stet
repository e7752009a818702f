// The stored data, and each way to change it. Nothing here waits or reads the time.
part state_rules

import server/saved_state
import server/store
import /share/names { Image, Model, Serial, Version }
import /share/wire { Outcome, Refusal }
import ./decision { Action, Decision }
import ./policy { Counts, Policy, Soak, Standing }
import ./rejection { Rejection }
import ./rollout { Rollout, Verdict }

pub type RolloutKey = (Model, Version)
pub type InstallKey = (Model, Version, Serial)

// Tells one fleet key from another, and doesn't give the key away.
pub type Fingerprint = [u8; 32]

// One device's part in one release. `release` repeats the start of the row's key, because the rule
// that adds up the counts only sees rows.
pub data Install {
  release: RolloutKey,
  standing: Standing,

  // By the rollout's own time while it's downloading, and then by the State's clock.
  // `State.has_every_deadline` says when it has one.
  deadline: Int?,
}

// Downloads are indexed by release, since each has its own time. That's one text, because the
// prover couldn't follow a range over an index key of three parts.
fn name_of(model: Model, version: Version) -> Text {
  "{version.major}.{version.minor}.{version.patch}.{model}"
}

proof fn names_differ(a: RolloutKey, b: RolloutKey) {
  claim if name_of(a.0, a.1) == name_of(b.0, b.1) { a == b }
}

pub data InstallIndexes { download: store.Index<(Text, Int)>, silence: store.Index<Int> }

pub InstallIndexes is store.Indexes<InstallKey, Install> {
  fn add_keys(edit self, key: InstallKey, install: Install) {
    deadline = install.deadline else return
    if install.standing is :downloading {
      @download.add((name_of(key.0, key.1), deadline))
    } else {
      @silence.add(deadline)
    }
  }
}

pub data RolloutIndexes { soak: store.Index<Int> }

pub RolloutIndexes is store.Indexes<RolloutKey, Rollout> {
  fn add_keys(edit self, _key: RolloutKey, rollout: Rollout) {
    if rollout.soak_deadline() is some(deadline) { @soak.add(deadline) }
  }
}

pub type State {
  pub readonly clock: Int = 0,  // In seconds. timekeeper.stet says why it isn't the date.
  pub readonly rollouts: store.Table<RolloutKey, Rollout, store.InMemory, RolloutIndexes> =
    store.Table(),
  pub readonly installs: store.Table<InstallKey, Install, store.InMemory, InstallIndexes> =
    store.Table(),

  // Each rollout's decisions are numbered from 0.
  pub readonly decisions: store.Table<(Model, Version, Int), Decision> = store.Table(),

  // Of the fleet key that the data belongs to.
  pub readonly fingerprint: Fingerprint? = none,
}

pub State is store.Tables

pub const database = saved_state.Database<State>.new()

pub fn State.new() -> State { State {} }

// Returns the version of a model's newest release, which is the only one that can be live.
pub fn State.newest(self, model: Model) -> Version? {
  claim if result is some(newest) { @rollouts.row((model, newest)) is not none }
  claim every version: Version {
    if @rollouts.row((model, version)) is not none { result is some(newest) and version <= newest }
  }

  (_, version) = try @rollouts.all().under(model).reversed().limit(1).keys().first()
  version
}

pub spec fn State.is_live(self, key: RolloutKey) -> Bool {
  @rollouts.row(key)?.phase is some(:open | :paused)
}

// Other models' rollouts, devices and histories are as they were, and so is the clock.
pub spec fn State.differs_only_in_model(self, was: State, model: Model) -> Bool {
  same_rollouts = every key: RolloutKey {
    key.0 == model or @rollouts.row(key) == was.rollouts.row(key)
  }

  same_installs = every key: InstallKey {
    key.0 == model or @installs.row(key) == was.installs.row(key)
  }

  same_decisions = every key: (Model, Version, Int) {
    key.0 == model or @decisions.row(key) == was.decisions.row(key)
  }

  same_rollouts and same_installs and same_decisions and @clock == was.clock
}

// The same goes for this model's other devices and other releases.
pub spec fn State.differs_only_in_install(self, was: State, key: InstallKey) -> Bool {
  same_rollouts = every other: RolloutKey {
    other == (key.0, key.1) or @rollouts.row(other) == was.rollouts.row(other)
  }

  same_installs = every other: InstallKey {
    other == key or @installs.row(other) == was.installs.row(other)
  }

  same_rollouts and same_installs and @differs_only_in_model(was, key.0)
}

// Every device stands where it did.
pub spec fn State.has_same_installs(self, was: State) -> Bool {
  every key: InstallKey { @installs.row(key) == was.installs.row(key) }
}

// The rollout's history has gained its next record.
pub spec fn State.has_recorded(self, was: State, key: RolloutKey) -> Bool {
  next = (key.0, key.1, was.decisions.count_in(:under(key)))
  was.decisions.row(next) is none and @decisions.row(next) is not none
}

// Records a decision about the wave that `judged` has open, with the counts that led to it.
fn State.record(
  edit self,
  key: RolloutKey,
  action: Action,
  judged: Rollout,
  counts: Counts,
  now: Moment,
) {
  decision = Decision { at: now, action, wave: judged.wave, places: judged.places, counts }
  @decisions.insert((key.0, key.1, @decisions.count_under(key)), decision)
}

// Saves what `judged` has become, and records the verdict that the change led to, if there was one.
fn State.save_judged(
  edit self,
  key: RolloutKey,
  judged: Rollout,
  rollout: Rollout,
  verdict: Verdict?,
  now: Moment,
) {
  @rollouts.put(key, rollout)
  action: Action = match verdict {
    some(:soaking) => :soaking
    some(:widened) => :widened
    some(:halted) => :halted
    none => return
  }

  @record(key, action, judged, rollout.counts, now)
}

// ## What operators do

// The first fleet key is kept for good.
pub fn State.adopt(edit self, fingerprint: Fingerprint) {
  if @fingerprint is none { @fingerprint = fingerprint }
}

pub fn State.check_is_newer(self, model: Model, version: Version) {
  if @newest(model) is some(newest) and newest >= version { fail Rejection.stale }
}

pub fn State.publish(
  edit self,
  key: RolloutKey,
  image: Image,
  policy: Policy,
  operator: Str,
  now: Moment,
) {
  spec newest = (old self).newest(key.0)

  claim fails == (newest is some(version) and version >= key.1)
  claim if succeeds { @rollouts.row(key) == some(Rollout(image, policy)) }
  claim @differs_only_in_model(old self, key.0) and @has_same_installs(old self)

  // It's the one change that can touch two rollouts, and each has that added to its history.
  claim if succeeds { @has_recorded(old self, key) }
  claim if succeeds and newest is some(previous) {
    not (old self).is_live((key.0, previous)) or @has_recorded(old self, (key.0, previous))
  }

  (model, version) = key
  @check_is_newer(model, version)
  if @newest(model) is some(previous) { @supersede((model, previous), version, now) }

  rollout = Rollout(image, policy)
  @rollouts.insert(key, rollout)
  @record(key, :published(operator), rollout, rollout.counts, now)
}

// A halted rollout stays halted, so that the operator can see how it ended.
fn State.supersede(edit self, key: RolloutKey, by: Version, now: Moment) {
  claim if (old self).is_live(key) { @has_recorded(old self, key) }
  claim every other: RolloutKey {
    other == key or @decisions.count_in(:under(other)) == (old @decisions).count_in(:under(other))
  }

  claim every other: (Model, Version, Int) {
    (other.0, other.1) == key or @decisions.row(other) == (old @decisions).row(other)
  }

  var rollout = @rollouts.get(key) else panic("it's the model's newest release")
  if not rollout.phase.is_live() { return }
  rollout.supersede(@clock)
  @rollouts.put(key, rollout)
  @record(key, :superseded(by), rollout, rollout.counts, now)
}

// Halting twice is harmless, so an operator who got no reply can just ask again.
pub fn State.halt(edit self, key: RolloutKey, operator: Str, now: Moment) {
  claim succeeds == ((old self).newest(key.0) == some(key.1))
  claim if succeeds { @rollouts.row(key)?.phase == some(:halted) }
  claim @differs_only_in_model(old self, key.0) and @has_same_installs(old self)

  // The harm: an operator is told OK, and the model's devices go on installing.
  claim if succeeds { @is_halted(key.0) }

  var rollout = @rollout_to_steer(key)
  if rollout.phase is :halted { return }
  rollout.halt(@clock)
  @rollouts.put(key, rollout)
  @record(key, :halted_by(operator), rollout, rollout.counts, now)
}

// Pausing twice is harmless too, and so is resuming.
pub fn State.pause(edit self, key: RolloutKey, operator: Str, now: Moment) {
  claim succeeds == ((old self).newest(key.0) == some(key.1) and (old self).is_live(key))
  claim if succeeds { @rollouts.row(key)?.phase == some(:paused) }
  claim @differs_only_in_model(old self, key.0) and @has_same_installs(old self)

  var rollout = @rollout_to_steer(key)
  if rollout.phase is :halted { fail Rejection.halted }
  if rollout.phase is :paused { return }
  rollout.pause(@clock)
  @rollouts.put(key, rollout)
  @record(key, :paused(operator), rollout, rollout.counts, now)
}

pub fn State.resume(edit self, key: RolloutKey, operator: Str, now: Moment) {
  claim succeeds == ((old self).newest(key.0) == some(key.1) and (old self).is_live(key))
  claim if succeeds { @rollouts.row(key)?.phase == some(:open) }
  claim @differs_only_in_model(old self, key.0) and @has_same_installs(old self)

  // The harm: a halted model's devices start to install again.
  claim if (old self).is_halted(key.0) { fails }

  judged = @rollout_to_steer(key)
  if judged.phase is :halted { fail Rejection.halted }
  if judged.phase is :open { return }
  var rollout = copy judged
  verdict = rollout.resume(@clock)
  @record(key, :resumed(operator), judged, rollout.counts, now)
  @save_judged(key, judged, rollout, verdict, now)
}

// The release has this soak, with the other options, image, counts and phase that it had. No device
// and no other release has changed.
pub spec fn State.has_only_set_soak(self, was: State, key: RolloutKey, soak: Soak) -> Bool {
  before = was.rollouts.row(key) else return false
  after = @rollouts.row(key) else return false
  same_rollouts = every other: RolloutKey {
    other == key or @rollouts.row(other) == was.rollouts.row(other)
  }

  same_decisions = every other: (Model, Version, Int) {
    (other.0, other.1) == key or @decisions.row(other) == was.decisions.row(other)
  }

  after.policy == Policy { ..before.policy, soak }
    and after.image == before.image
    and after.counts == before.counts
    and after.phase == before.phase
    and same_rollouts
    and same_decisions
    and @has_same_installs(was)
}

// Giving the length that it already has changes nothing, so this is safe to repeat as well.
pub fn State.set_soak(edit self, key: RolloutKey, soak: Soak, operator: Str, now: Moment) {
  spec old_row = (old @rollouts).row(key)

  claim succeeds == ((old self).newest(key.0) == some(key.1) and (old self).is_live(key))
  claim if succeeds { @has_only_set_soak(old self, key, soak) }
  claim @differs_only_in_model(old self, key.0)
  claim if fails or old_row?.policy.soak == some(soak) { identical(self, old self) }

  // A new length widens just an open wave that's soaking, and has served more or now needs none.
  claim if succeeds and old_row is some(was) and was.policy.soak != soak {
    (@rollouts.row(key)?.wave != some(was.wave))
      == (was.phase is :open
        and was.served(@clock) is some(served)
        and (soak == 0 or served > soak))
  }

  // The harm: a wave has to serve some of its time again, or gets narrower.
  claim if old_row is some(was) and @rollouts.row(key) is some(rollout) {
    (rollout.wave > was.wave and rollout.places > was.places)
      or (rollout.wave == was.wave
        and rollout.places == was.places
        and (was.served(@clock) is none or rollout.served(@clock) == was.served(@clock)))
  }

  judged = @rollout_to_steer(key)
  if judged.phase is :halted { fail Rejection.halted }
  if judged.policy.soak == soak { return }
  var rollout = copy judged
  verdict = rollout.set_soak(soak, @clock)
  @record(key, :soak_set(operator, soak), judged, rollout.counts, now)
  @save_judged(key, judged, rollout, verdict, now)
}

// An operator has to name a model's newest release, so that a slip can't pass for success.
fn State.rollout_to_steer(self, key: RolloutKey) -> Rollout {
  rollout = @rollouts.get(key) else fail Rejection.missing
  if @newest(key.0) != some(key.1) { fail Rejection.superseded }
  if rollout.phase is :superseded { panic("nothing has superseded a model's newest release") }
  rollout
}

// ## What devices do

fn check_is_live(rollout: Rollout) fails Refusal {
  match rollout.phase {
    :open | :paused => {}
    :halted => fail :halted
    :superseded => fail :superseded
  }
}

// To a device that needs a place or its first permission, a pause looks like a full wave.
pub fn check_is_not_paused(rollout: Rollout) fails Refusal {
  if rollout.phase is :paused { fail :wave_full }
}

pub fn State.standing_of(self, key: InstallKey) -> Standing? { @installs.get(key)?.standing }

// Returns the release that has a place for a device, whether or not the device has taken it yet.
pub fn State.release_for(self, model: Model, serial: Serial, running: Version) -> (Version, Rollout)
    fails Refusal {
  version = @newest(model) else fail :nothing_newer
  if version <= running { fail :nothing_newer }
  rollout = @rollouts.get((model, version)) else panic("it's the model's newest release")
  check_is_live(rollout)
  match @standing_of((model, version, serial)) {
    none => if not rollout.has_room() { fail :wave_full }
    some(:downloading | :installing | :silent) => {}
    some(:succeeded | :failed) => fail :reported
  }

  (version, rollout)
}

// The release is live, and the device either has a place and hasn't reported, or can take a free
// one, which it can't during a pause.
pub spec fn State.has_place_for(self, key: InstallKey) -> Bool {
  rollout = @rollouts.row((key.0, key.1)) else return false
  Counts { downloading, installing, silent, succeeded, failed } = rollout.counts
  rollout.phase.is_live() and match @installs.row(key)?.standing {
    none => rollout.phase is :open
      and downloading + installing + silent + succeeded + failed < rollout.places
    some(standing) => standing is :downloading | :installing | :silent
  }
}

// A device that's new to the release is downloading, and any other stands where it did.
pub spec fn State.has_only_admitted(self, was: State, key: InstallKey) -> Bool {
  @installs.row(key)?.standing == some(was.installs.row(key)?.standing else :downloading)
}

// Gives a device a place in its model's open wave, unless it has one, and returns what to download.
pub fn State.admit(edit self, model: Model, serial: Serial, running: Version) -> (Version, Image) {
  claim succeeds
    == ((old self).newest(model) is some(version)
      and version > running
      and (old self).has_place_for((model, version, serial)))

  // No device is offered a downgrade.
  claim if succeeds { result.0 > running }

  // It's offered the newest release's own image, and has a place to go with it.
  claim if succeeds {
    (old self).newest(model) == some(result.0)
      and @rollouts.row((model, result.0))?.image == some(result.1)
      and @installs.row((model, result.0, serial))?.standing
        is some(:downloading | :installing | :silent)
  }

  claim if succeeds {
    @differs_only_in_install(old self, (model, result.0, serial))
  }

  claim if succeeds { @has_only_admitted(old self, (model, result.0, serial)) }

  (version, offered) = @release_for(model, serial, running)
  if not @installs.has((model, version, serial)) {
    check_is_not_paused(offered)
    var rollout = copy offered
    rollout.admit()
    @rollouts.put((model, version), rollout)
    @installs.insert((model, version, serial), Install {
      release: (model, version),
      standing: :downloading,
      deadline: rollout.time(@clock) + rollout.policy.download,
    })
  }

  (version, offered.image)
}

// Returns the rollout, if it's live and the device has a place in it.
pub fn State.place_of(self, key: InstallKey) -> Rollout fails Refusal {
  claim succeeds == (@installs.row(key) is not none and @has_place_for(key))
  claim if succeeds { @rollouts.row((key.0, key.1)) == some(result) }

  rollout = @rollouts.get((key.0, key.1)) else fail :not_admitted
  check_is_live(rollout)
  match @standing_of(key) {
    none => fail :not_admitted
    some(:downloading | :installing | :silent) => rollout
    some(:succeeded | :failed) => fail :reported
  }
}

// A first permission needs an open release, and a repeat needs a live one.
pub spec fn State.may_install(self, key: InstallKey) -> Bool {
  match @installs.row(key)?.standing {
    some(:downloading) => @rollouts.row((key.0, key.1))?.phase == some(:open)
    some(:installing | :silent) => @is_live((key.0, key.1))
    none | some(:succeeded | :failed) => false
  }
}

// Lets a device install, or else fails. A device whose reply was lost asks again, and is only told
// yes if the release is still live.
pub fn State.permit(edit self, key: InstallKey, now: Moment) fails Refusal {
  claim succeeds == (old self).may_install(key)

  // A halted model is refused every release, even for a device that had permission before.
  claim if (old self).only_newest_is_live() and (old self).is_halted(key.0) { fails }

  // The harm: no device installs without being counted, so none can be bricked unnoticed.
  claim if succeeds { @installs.row(key)?.standing is some(:installing | :silent) }

  claim @differs_only_in_install(old self, key)

  rollout = @place_of(key)
  if @standing_of(key) != some(:downloading) { return }
  check_is_not_paused(rollout)
  @move(key, :installing, now)
}

// Counts a device's report, even one that's late or comes after a halt.
pub fn State.report(edit self, key: InstallKey, outcome: Outcome, now: Moment) fails Refusal {
  spec was = (old @installs).row(key)?.standing

  claim succeeds == (was is some(:installing | :silent | :succeeded | :failed))

  // A failure is never hidden by a success, whichever arrives first.
  claim if succeeds {
    @installs.row(key)?.standing
      == some(if outcome is :failed or was == some(:failed) { :failed } else { :succeeded })
  }

  claim @differs_only_in_install(old self, key)

  match (@standing_of(key), outcome) {
    (none | some(:downloading), _) => fail :not_permitted
    (some(:installing | :silent), :succeeded) => @move(key, :succeeded, now)
    (some(:installing | :silent | :succeeded), :failed) => @move(key, :failed, now)
    (some(:succeeded), :succeeded) | (some(:failed), _) => {}
  }
}

// ## What time does

// The time that a device's deadline is measured against, or none while a pause holds it.
pub spec fn State.time_for(self, key: InstallKey) -> Int? {
  if @installs.row(key)?.standing != some(:downloading) { return @clock }
  rollout = @rollouts.row((key.0, key.1)) else return none
  if rollout.phase is :paused { none } else { rollout.exact_time(@clock) }
}

// Returns a release's own time, unless it's paused.
fn State.running_time(self, release: RolloutKey) -> Int? {
  rollout = @rollouts.get(release) else panic("a rollout is never removed")
  if rollout.phase is :paused { none } else { rollout.time(@clock) }
}

fn State.has_downloads(self) -> Bool {
  not @installs.all_by(it => it.download).limit(1).keys().is_empty()
}

fn State.has_running_download(self, release: RolloutKey) -> Bool {
  claim every key: InstallKey {
    if @is_downloading(key, release) and @time_for(key) is not none { result }
  }

  downloads = @installs.all_by(it => it.download).under(name_of(release.0, release.1))
  not downloads.limit(1).keys().is_empty() and @running_time(release) is not none
}

spec fn State.is_downloading(self, key: InstallKey, release: RolloutKey) -> Bool {
  (key.0, key.1) == release
    and @installs.row(key) is some(Install { standing: :downloading, deadline: some(_), .. })
}

pub fn State.has_deadlines(self) -> Bool {
  // The clock runs whenever a device or a soak is being waited for.
  claim every key: InstallKey {
    if @installs.row(key)?.deadline is not none and @time_for(key) is not none { result }
  }

  claim every key: RolloutKey {
    if @rollouts.row(key) is some(it) and it.phase is :open and it.soak_end is not none { result }
  }

  not @installs.all_by(it => it.silence).limit(1).keys().is_empty()
    or not @rollouts.all_by(it => it.soak).limit(1).keys().is_empty()
    or (@has_downloads() and @rollouts.all().keys().any(release => @has_running_download(release)))
}

pub fn State.tick(edit self) {
  claim @clock == old @clock + 1
  claim @has_same_installs(old self)

  @clock += 1
}

// A deadline has to be passed and not just reached, since its first tick may have come at once.
pub spec fn State.is_overdue(self, key: InstallKey) -> Bool {
  @installs.row(key)?.deadline is some(deadline)
    and @time_for(key) is some(time)
    and deadline < time
}

pub fn State.overdue(self, limit: Size) -> List<InstallKey> {
  claim every key in result { @is_overdue(key) }

  // No overdue device is overlooked.
  claim if result.is_empty() and limit > 0 {
    every key: InstallKey { not @is_overdue(key) }
  }

  var found = @installs.all_by(it => it.silence).before(@clock).limit(limit).keys()
  if not @has_downloads() { return found }
  releases = @rollouts.all().keys()
  for done, release in releases {
    invariant every key in found { @is_overdue(key) }
    invariant if found.is_empty() and limit > 0 {
      every key: InstallKey {
        if @is_overdue(key) {
          @installs.row(key)?.standing == some(:downloading)
            and every i in 0..done { releases[i] != (key.0, key.1) }
        }
      }
    }

    if found.size == limit { break }
    found.append(@overdue_downloads(release, limit - found.size))
  }

  found
}

fn State.overdue_downloads(self, release: RolloutKey, limit: Int) -> List<InstallKey> {
  claim every key in result { @is_overdue(key) }
  claim if result.is_empty() and limit > 0 {
    every key: InstallKey { not (@is_downloading(key, release) and @is_overdue(key)) }
  }

  time = @running_time(release) else return []
  keys = @downloads_before(name_of(release.0, release.1), time, limit)
  prove every key in keys { (key.0, key.1) == release } by { names_differ((key.0, key.1), release) }
  keys
}

spec fn State.is_due_before(self, key: InstallKey, name: Text, time: Int) -> Bool {
  @installs.row(key) is some(Install { standing: :downloading, deadline: some(due), .. })
    and due < time
    and name_of(key.0, key.1) == name
}

fn State.downloads_before(self, name: Text, time: Int, limit: Int) -> List<InstallKey> {
  claim every key in result { @is_due_before(key, name, time) }
  claim if result.is_empty() and limit > 0 {
    every key: InstallKey { not @is_due_before(key, name, time) }
  }

  @installs.all_by(it => it.download).before((name, time)).under(name).limit(limit).keys()
}

// An overdue device that never asked to install loses its place, and one that did counts as silent.
pub fn State.expire(edit self, key: InstallKey, now: Moment) {
  spec was = (old @installs).row(key)
  spec is_overdue = (old self).is_overdue(key)

  claim if is_overdue and was?.standing == some(:installing) {
    @installs.row(key)?.standing == some(:silent)
  }

  claim if is_overdue and was?.standing == some(:downloading) { @installs.row(key) is none }

  // No device is given up on early.
  claim if not is_overdue { @installs.row(key) == was }

  // Whatever its deadline, it's never moved on as if it had called.
  claim @installs.row(key) == was or @installs.row(key)?.standing is none | some(:silent)

  claim @differs_only_in_install(old self, key)

  // It may have called, or its release been paused, since it was found to be overdue.
  due = @installs.get(key)?.deadline else return
  (install, rollout) = @rows_of(key)
  time: Int? = if install.standing is :downloading {
    @running_time(install.release)
  } else {
    @clock
  }

  if not (time is some(reached) and due < reached) { return }

  match install.standing {
    :downloading => {
      var freed = copy rollout
      freed.free_place()
      @installs.remove(key)
      @rollouts.put(install.release, freed)
    }
    :installing => @move(key, :silent, now)
    :silent | :succeeded | :failed => panic("it has no deadline")
  }
}

pub spec fn State.has_soaked(self, key: RolloutKey) -> Bool {
  rollout = @rollouts.row(key) else return false
  rollout.phase is :open and rollout.soak_end is some(end) and end < rollout.exact_time(@clock)
}

pub fn State.soaked(self, limit: Size) -> List<RolloutKey> {
  claim every key in result { @has_soaked(key) }

  // No soak that's over is overlooked.
  claim if result.is_empty() and limit > 0 {
    every key: RolloutKey { not @has_soaked(key) }
  }

  @rollouts.all_by(it => it.soak).before(@clock).limit(limit).keys()
}

// Widens a wave whose soak is over, unless that has changed since it was found.
pub fn State.end_soak(edit self, key: RolloutKey, now: Moment) {
  claim (@rollouts.row(key)?.wave != (old @rollouts).row(key)?.wave) == (old self).has_soaked(key)
  claim @differs_only_in_model(old self, key.0) and @has_same_installs(old self)

  judged = @rollouts.get(key) else panic("a rollout is never removed")
  var rollout = copy judged
  verdict = rollout.end_soak(@clock) else return
  @save_judged(key, judged, rollout, verdict, now)
}

// ## Counting

// Changes a device's standing and its rollout's counts together, and records what that leads to.
fn State.move(edit self, key: InstallKey, to: Standing, now: Moment) {
  (install, judged) = @rows_of(key)
  var rollout = copy judged
  verdict = rollout.recount(install.standing, to, @clock)
  deadline: Int? = if to is :installing { @clock + rollout.policy.silence } else { none }
  @installs.put(key, Install { ..install, standing: to, deadline })
  @save_judged(install.release, judged, rollout, verdict, now)
}

fn State.rows_of(self, key: InstallKey) -> (Install, Rollout) {
  install = @installs.get(key) else panic("the device has a place")
  if install.release != (key.0, key.1) { panic("a row is stored under its own release") }
  (install, @rollouts.get(install.release) else panic("a rollout is never removed"))
}

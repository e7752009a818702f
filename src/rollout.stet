// A rollout is one release on one model. Other modules can't write its fields, so every count goes
// through the methods here, which soak, widen or halt it as soon as the counts call for that.
import server/store
import /share/names { Image }
import ./policy { Count, Counts, Policy, Soak, Standing }

pub type Phase =
  | open
  | halted
  | superseded  // A newer release was published for the model while this one was live.
  | paused

// Halting and superseding end a rollout for good. Until then it's live.
pub fn Phase.is_live(self) -> Bool {
  claim result == (self is not :halted | :superseded)

  self is :open | :paused
}

// What a rollout's counts decide. Each method that can lead to one returns it, to be recorded.
pub type Verdict = soaking | widened | halted

pub type Rollout {
  pub readonly image: Image,
  pub readonly policy: Policy,
  pub readonly phase: Phase = :open,
  pub readonly wave: Count = 1,
  pub readonly places: Count,  // It includes those that were taken in earlier waves.
  pub readonly counts: Counts = Counts {},
  pub readonly soak_end: Int? = none,  // By its own time.
  pub readonly paused_at: Int = 0,     // Its own time at its latest pause.
  pub readonly runs_from: Int = 0,     // The State's clock when its own time went on from there.
}
  // No more devices have the release than there are places.
  claim @counts.total() <= @places
  claim @places >= @policy.first

  // No decision is left waiting.
  claim if @phase.is_live() {
    @counts.failed + @counts.silent <= @policy.failures_allowed(@counts)
  }
  claim if @phase is :open and @policy.soak == 0 {
    @counts.succeeded < @policy.successes_needed(@places)
  }

  // A wave soaks just while it has the successes that it needs.
  claim if @policy.soak > 0 or @soak_end is not none {
    (@soak_end is not none)
      == (@phase.is_live() and @counts.succeeded >= @policy.successes_needed(@places))
  }

  // A soak that's cut to nothing is only kept during a pause, for the time that it has served.
  claim if @policy.soak == 0 and @soak_end is not none { @phase is :paused }

  // A soak that was over before a pause doesn't outlast it.
  claim if @phase is :open and @soak_end is some(end) { end >= @paused_at }

pub Rollout is store.Row

pub fn Rollout.new(image: Image, policy: Policy) -> Rollout {
  Rollout { image, policy, places: policy.first }
}

// Returns the rollout's own time, which measures its soak and its download windows. That's the
// State's clock, less the seconds in which it was paused. So a pause needn't touch any device's
// row.
pub fn Rollout.time(self, clock: Int) -> Int {
  claim result == @exact_time(clock)

  if @phase is :paused or clock < @runs_from { @paused_at } else { @paused_at + clock - @runs_from }
}

pub spec fn Rollout.exact_time(self, clock: Int) -> Int {
  @paused_at + if @phase is :paused { 0 } else { max(clock - @runs_from, 0) }
}

// Returns where the State's clock will be at the soak's end, or none if no soak is running.
pub fn Rollout.soak_deadline(self) -> Int? {
  if @phase is :open { (try @soak_end) - @paused_at + @runs_from } else { none }
}

pub fn Rollout.has_room(self) -> Bool { @phase.is_live() and @counts.total() < @places }

// Gives one more device a place.
pub fn Rollout.admit(edit self) {
  require @phase is :open and @has_room()

  @counts.downloading += 1
}

// Takes back the place of a device that never asked to install.
pub fn Rollout.free_place(edit self) {
  require @counts.downloading > 0

  @counts.downloading -= 1
}

// The share of devices that have failed or gone silent is over the tolerance.
pub spec fn is_failing(policy: Policy, counts: Counts) -> Bool {
  bad = counts.failed + counts.silent
  bad * 100 > policy.tolerance * max(bad + counts.succeeded, policy.first)
}

// All of the places but the tolerated share have reported success.
pub spec fn has_proved_itself(policy: Policy, counts: Counts, places: Int) -> Bool {
  counts.succeeded * 100 >= (100 - policy.tolerance) * places
}

// Moves one device from one count to another.
pub fn Rollout.recount(edit self, from: Standing, to: Standing, clock: Int) -> Verdict? {
  require @counts.of(from) > 0

  spec was_open = old @phase is :open

  claim @counts.total() == old @counts.total()

  // It halts exactly when too many have failed or gone silent.
  claim (result == some(:halted)) == ((old @phase).is_live() and is_failing(@policy, @counts))
  claim @phase == if result == some(:halted) { :halted } else { old @phase }

  // It widens exactly when enough have succeeded, unless it has to soak.
  claim (result == some(:widened))
    == (was_open and @policy.soak == 0 and has_proved_itself(@policy, @counts, old @places))
  claim @places == if result == some(:widened) { old @places * @policy.growth } else { old @places }
  claim @wave == if result == some(:widened) { old @wave + 1 } else { old @wave }
  claim (result == some(:soaking)) == (old @soak_end is none and @soak_end is not none)

  // The harm: a wave never widens if devices that are still out could yet prove it bad, or if most
  // of it hasn't succeeded.
  claim if @places != old @places {
    (@counts.total() - @counts.succeeded) * 100 <= @policy.tolerance * old @places
      and @counts.succeeded * 2 > old @places
  }

  var counts = @counts
  counts.add(from, -1)
  counts.add(to, 1)
  verdict = @judge(counts)
  match verdict {
    some(:halted) => @halt(clock)
    some(:widened) => @widen()
    some(:soaking) => @soak_end = @time(clock) + @policy.soak
    none => if not @is_enough(counts) { @soak_end = none }
  }

  @counts = counts
  verdict
}

// Returns what these new counts would call for.
fn Rollout.judge(self, counts: Counts) -> Verdict? {
  if not @phase.is_live() { return none }
  if counts.failed + counts.silent > @policy.failures_allowed(counts) { return :halted }
  if not @is_enough(counts) or @soak_end is not none { return none }
  if @policy.soak > 0 { :soaking } else if @phase is :open { :widened } else { none }
}

fn Rollout.is_enough(self, counts: Counts) -> Bool {
  counts.succeeded >= @policy.successes_needed(@places)
}

// Returns the whole seconds that are left, which is 0 from the soak's end until the wave widens.
pub fn Rollout.soak_left(self, clock: Int) -> Int? { max((try @soak_end) - @time(clock), 0) }

// Widens the wave if its soak is over. Like a deadline, the soak's end has to be passed and not
// just reached.
pub fn Rollout.end_soak(edit self, clock: Int) -> Verdict? {
  is_over = @phase is :open and @soak_end is some(end) and end < @time(clock)
  if not is_over { return none }
  @widen()
  :widened
}

// The ticks for which the wave has soaked, or none if it isn't soaking.
pub spec fn Rollout.served(self, clock: Int) -> Int? {
  end = @soak_end else return none
  @policy.soak - (end - @exact_time(clock))
}

// Gives this wave and later ones a new soak, and widens the wave if it's open and has served that.
pub fn Rollout.set_soak(edit self, soak: Soak, clock: Int) -> Verdict? {
  require @phase.is_live()

  time = @time(clock)
  var verdict: Verdict? = none
  if @soak_end is some(old_end) {
    end = old_end - @policy.soak + soak
    if @phase is :open and (soak == 0 or end < time) {
      @widen()
      verdict = :widened
    } else {
      @soak_end = end
    }
  } else if soak > 0 and @is_enough(@counts) {
    @soak_end = time + soak  // Its successes came during a pause, when it had no soak.
    verdict = :soaking
  }

  @policy.soak = soak
  verdict
}

fn Rollout.widen(edit self) {
  @places *= @policy.growth
  @wave += 1
  @soak_end = none
}

pub fn Rollout.pause(edit self, clock: Int) {
  require @phase is :open

  @paused_at = @time(clock)
  @phase = :paused
}

// Widens the wave if only the pause was holding it back.
pub fn Rollout.resume(edit self, clock: Int) -> Verdict? {
  require @phase is :paused

  is_served = @policy.soak == 0 or (@soak_end is some(end) and end < @paused_at)
  widens = is_served and @is_enough(@counts)
  if widens { @widen() }
  @restart_time(clock)
  @phase = :open
  if widens { :widened } else { none }
}

pub fn Rollout.halt(edit self, clock: Int) {
  @restart_time(clock)
  @phase = :halted
  @soak_end = none
}

pub fn Rollout.supersede(edit self, clock: Int) {
  require @phase.is_live()

  @restart_time(clock)
  @phase = :superseded
  @soak_end = none
}

// However a pause ends, the next tick doesn't count, since some of its second was spent paused.
// Otherwise each pause could take up to a second off a soak or a download window.
fn Rollout.restart_time(edit self, clock: Int) {
  if @phase is :paused { @runs_from = clock + 1 }
}

// A rollout never gets stuck: once all of a wave's devices have been heard of, it has widened,
// halted or begun to soak.
pub proof fn a_finished_wave_is_decided(rollout: Rollout) {
  claim if rollout.phase is :open and rollout.soak_end is none {
    rollout.counts.succeeded + rollout.counts.failed + rollout.counts.silent < rollout.places
  }
}

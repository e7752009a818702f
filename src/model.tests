// Compares the State with a slow model, which is written from README.md. The model keeps no counts
// or standings. It remembers what each device did and when, and works the rest out each time.
import sim
import /share/names { Image, Model, Serial, Version }
import ./policy { Counts, Policy, Soak }
import ./state { State }

data Visit { admitted_at: Int, permitted_at: Int? = none, said: List<Text> = [] }

data Release {
  model: Model,
  major: u16,
  policy: Policy,
  places: Int,
  phase: Text = "open",
  visits: Map<Text, Visit> = Map(),
  enough_since: Int? = none,
  is_soaking: Bool = false,          // It has had a soak at some time since then.
  paused_seconds: Set<Int> = Set(),  // Those in which it was paused at all.
}

fn Release.has_ended(self) -> Bool { @phase is "halted" | "superseded" }

fn Release.seconds_open(self, from: Int, to: Int) -> Int {
  to - from - @paused_seconds.count(second => from <= second < to)
}

fn Release.soak_left(self, time: Int) -> Int? {
  if @has_ended() or not @is_soaking { return none }
  max(@policy.soak - @seconds_open(try @enough_since, time), 0)
}

fn Release.tally(self, time: Int) -> Counts {
  var counts = Counts {}
  for _, visit in @visits {
    if visit.said.has("failed") {
      counts.failed += 1
    } else if visit.said.has("succeeded") {
      counts.succeeded += 1
    } else if visit.permitted_at is some(at) {
      if time - at > @policy.silence { counts.silent += 1 } else { counts.installing += 1 }
    } else {
      counts.downloading += 1
    }
  }

  counts
}

fn Release.settle(edit self, time: Int) {
  Policy { first, growth, tolerance, download, soak, .. } = @policy
  if @phase == "paused" { @paused_seconds.add(time) }
  for serial, visit in copy @visits {
    if visit.permitted_at is none and @seconds_open(visit.admitted_at, time) > download {
      @visits.swap_remove(serial)
    }
  }

  if @has_ended() { return }
  Counts { succeeded, failed, silent, .. } = @tally(time)
  if (failed + silent) * 100 > tolerance * max(succeeded + failed + silent, first) {
    @phase = "halted"
  } else if succeeded * 100 >= (100 - tolerance) * @places {
    since = @enough_since else time
    is_due = @phase == "open" and (soak == 0 or @seconds_open(since, time) > soak)
    @enough_since = if is_due { none } else { since }
    if is_due { @places *= growth }
  } else {
    @enough_since = none
  }

  @is_soaking = @enough_since is not none and (@is_soaking or soak > 0)
}

fn Release.check(edit self, serial: Str, running: u16, time: Int) -> Text {
  if @major <= running { return "nothing_newer" }
  if @has_ended() { return @phase }
  if not @visits.has(serial) and (@visits.size >= @places or @phase == "paused") {
    return "wave_full"
  }

  visit = @visits.get_or_insert(serial, Visit { admitted_at: time })
  if visit.said.is_empty() { "offer {@major}" } else { "reported" }
}

fn Release.install(edit self, serial: Str, time: Int) -> Text {
  if @has_ended() { return @phase }
  edit visit = @visits.get(serial) else return "not_admitted"
  if not visit.said.is_empty() { return "reported" }
  if visit.permitted_at is none and @phase == "paused" { return "wave_full" }
  if visit.permitted_at is none { visit.permitted_at = time }
  "ok"
}

fn Release.report(edit self, serial: Str, outcome: Str) -> Text {
  edit visit = @visits.get(serial) else return "not_permitted"
  if visit.permitted_at is none { return "not_permitted" }
  visit.said.push(outcome)
  "ok"
}

type World { state: State = State.new(), releases: List<Release> = [], time: Int = 0 }

const now = Moment.epoch()

fn version(major: u16) -> Version { Version { major, minor: 0, patch: 0 } }

fn World.publish(edit self, model: Model) {
  policy = Policy {
    first: 1 + Sim.below(4),
    growth: 2 + Sim.below(2),
    tolerance: sim.one_of([0, 25, 34, 49]),
    download: 1 + Sim.below(3),
    silence: 1 + Sim.below(3),
    soak: Sim.below(3),
  }

  major = u16(@releases.size + 1)
  @state.publish((model, version(major)), Image { size: 1, digest: [0; 32] }, policy, "ann", now)
  for edit release in @releases {
    if release.model == model and not release.has_ended() { release.phase = "superseded" }
  }

  @releases.push(Release { model, major, policy, places: policy.first })
}

// An operator pauses or resumes a model's newest release.
fn World.steer(edit self, model: Model, phase: Str) {
  edit release =
    @releases.last_where(it => it.model == model) else panic("each model has a release")
  key = (copy model, version(release.major))
  answer = {
    if phase == "paused" { @state.pause(key, "ann", now) } else { @state.resume(key, "ann", now) }
    "ok"
  } catch e {
    e.name
  }

  expect answer == if release.has_ended() { "halted" } else { "ok" }
  if not release.has_ended() { release.phase = phase }
}

fn World.set_soak(edit self, model: Model, soak: Soak) {
  edit release =
    @releases.last_where(it => it.model == model) else panic("each model has a release")
  answer = {
    @state.set_soak((model, version(release.major)), soak, "ann", now)
    "ok"
  } catch e {
    e.name
  }

  expect answer == if release.has_ended() { "halted" } else { "ok" }
  if not release.has_ended() { release.policy.soak = soak }
}

// A device usually takes the next step, and sometimes any step with any of its model's releases.
fn World.call(edit self, model: Model, serial: Serial) {
  newest = @releases.find_last_where(it => it.model == model) else panic("each model has a release")
  stray = Sim.below(@releases.size)
  is_stray = Sim.below(4) == 0 and @releases[stray].model == model
  step = match @releases[newest].visits.get(serial) {
    _ if is_stray => Sim.below(3)
    none => 0
    some(visit) => if visit.permitted_at is none { 1 } else { 2 }
  }

  edit release = @releases[if is_stray and step > 0 { stray } else { newest }]
  key = (copy model, version(release.major), copy serial)
  match step {
    0 => {
      running = if is_stray { u16(Sim.below(9)) } else { 0 }
      answer = {
        (offered, _) = @state.admit(model, serial, version(running), marked: Set())
        "offer {offered.major}"
      } catch e {
        e.name
      }

      expect answer == release.check(serial, running, @time)
    }
    1 => {
      answer = {
        @state.permit(key, now)
        "ok"
      } catch e {
        e.name
      }

      expect answer == release.install(serial, @time)
    }
    else => {
      is_failure = Sim.below(10) == 0
      answer = {
        @state.report(key, if is_failure { :failed } else { :succeeded }, now)
        "ok"
      } catch e {
        e.name
      }

      expect answer == release.report(serial, if is_failure { "failed" } else { "succeeded" })
    }
  }
}

fn World.tick(edit self) {
  @time += 1
  @state.tick()
  for key in @state.overdue(1_000) { @state.expire(key, now) }
  for key in @state.soaked(1_000) { @state.end_soak(key, now) }
}

test "the State agrees with the model" {
  simulate(() => {
    var world = World {}
    models: [Model] = ["lamp", "lamp2"]
    for model in models { world.publish(model) }
    for _ in 0..240 {
      model = sim.one_of(models)
      match Sim.below(100) {
        0..=1 => world.publish(model)
        2..=7 => world.tick()
        8..=9 => world.steer(model, "paused")
        10..=17 => world.steer(model, "open")
        18..=23 => world.set_soak(model, Sim.below(4))
        else => world.call(model, Serial("{Sim.below(10)}"))
      }

      for edit release in world.releases {
        release.settle(world.time)
        rollout = world.state.rollouts.get((release.model, version(release.major)))
          else panic("it was published")
        expect rollout.soak_left(world.state.clock) == release.soak_left(world.time)
        expect rollout.counts == release.tally(world.time)
        expect rollout.phase.name == release.phase and rollout.places == release.places
      }
    }
  })
}

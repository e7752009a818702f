// The clock, the search for deadlines and soaks that it has passed, and what follows from those.
part of state

// The time that a device's deadline is measured against, or none while a pause holds it.
pub spec fn State.time_for(self, key: InstallKey) -> Int? {
  if @installs.row(key)?.standing != some(:downloading) { return @clock }
  rollout = @rollouts.row((key.0, key.1)) else return none
  if rollout.phase is :paused { none } else { rollout.exact_time(@clock) }
}

// Returns a release's own time, unless it's paused.
fn State.running_time(self, release: RolloutKey) -> Int? {
  rollout = @rollouts.get(release) else panic("a rollout is never removed")
  if rollout.phase is :paused { none } else { rollout.time(@clock) }
}

fn State.has_downloads(self) -> Bool {
  not @installs.all_by(it => it.download).limit(1).keys().is_empty()
}

fn State.has_running_download(self, release: RolloutKey) -> Bool {
  claim every key: InstallKey {
    if @is_downloading(key, release) and @time_for(key) is not none { result }
  }

  downloads = @installs.all_by(it => it.download).under(name_of(release.0, release.1))
  not downloads.limit(1).keys().is_empty() and @running_time(release) is not none
}

spec fn State.is_downloading(self, key: InstallKey, release: RolloutKey) -> Bool {
  (key.0, key.1) == release
    and @installs.row(key) is some(Install { standing: :downloading, deadline: some(_), .. })
}

pub fn State.has_deadlines(self) -> Bool {
  // The clock runs whenever a device or a soak is being waited for.
  claim every key: InstallKey {
    if @installs.row(key)?.deadline is not none and @time_for(key) is not none { result }
  }

  claim every key: RolloutKey {
    if @rollouts.row(key) is some(it) and it.phase is :open and it.soak_end is not none { result }
  }

  not @installs.all_by(it => it.silence).limit(1).keys().is_empty()
    or not @rollouts.all_by(it => it.soak).limit(1).keys().is_empty()
    or (@has_downloads() and @rollouts.all().keys().any(release => @has_running_download(release)))
}

pub fn State.tick(edit self) {
  claim @clock == old @clock + 1
  claim @has_same_installs(old self)

  @clock += 1
}

// A deadline has to be passed and not just reached, since its first tick may have come at once.
pub spec fn State.is_overdue(self, key: InstallKey) -> Bool {
  @installs.row(key)?.deadline is some(deadline)
    and @time_for(key) is some(time)
    and deadline < time
}

pub fn State.overdue(self, limit: Size) -> List<InstallKey> {
  claim every key in result { @is_overdue(key) }

  // No overdue device is overlooked.
  claim if result.is_empty() and limit > 0 {
    every key: InstallKey { not @is_overdue(key) }
  }

  var found = @installs.all_by(it => it.silence).before(@clock).limit(limit).keys()
  if not @has_downloads() { return found }
  releases = @rollouts.all().keys()
  for done, release in releases {
    invariant every key in found { @is_overdue(key) }
    invariant if found.is_empty() and limit > 0 {
      every key: InstallKey {
        if @is_overdue(key) {
          @installs.row(key)?.standing == some(:downloading)
            and every i in 0..done { releases[i] != (key.0, key.1) }
        }
      }
    }

    if found.size == limit { break }
    found.append(@overdue_downloads(release, limit - found.size))
  }

  found
}

fn State.overdue_downloads(self, release: RolloutKey, limit: Int) -> List<InstallKey> {
  claim every key in result { @is_overdue(key) }
  claim if result.is_empty() and limit > 0 {
    every key: InstallKey { not (@is_downloading(key, release) and @is_overdue(key)) }
  }

  time = @running_time(release) else return []
  keys = @downloads_before(name_of(release.0, release.1), time, limit)
  prove every key in keys { (key.0, key.1) == release } by { names_differ((key.0, key.1), release) }
  keys
}

spec fn State.is_due_before(self, key: InstallKey, name: Text, time: Int) -> Bool {
  @installs.row(key) is some(Install { standing: :downloading, deadline: some(due), .. })
    and due < time
    and name_of(key.0, key.1) == name
}

fn State.downloads_before(self, name: Text, time: Int, limit: Int) -> List<InstallKey> {
  claim every key in result { @is_due_before(key, name, time) }
  claim if result.is_empty() and limit > 0 {
    every key: InstallKey { not @is_due_before(key, name, time) }
  }

  @installs.all_by(it => it.download).before((name, time)).under(name).limit(limit).keys()
}

// An overdue device that never asked to install loses its place, and one that did counts as silent.
pub fn State.expire(edit self, key: InstallKey, now: Moment) {
  spec was = (old @installs).row(key)
  spec is_overdue = (old self).is_overdue(key)

  claim if is_overdue and was?.standing == some(:installing) {
    @installs.row(key)?.standing == some(:silent)
  }

  claim if is_overdue and was?.standing == some(:downloading) { @installs.row(key) is none }

  // No device is given up on early.
  claim if not is_overdue { @installs.row(key) == was }

  // Whatever its deadline, it's never moved on as if it had called.
  claim @installs.row(key) == was or @installs.row(key)?.standing is none | some(:silent)

  claim @differs_only_in_install(old self, key)

  // It may have called, or its release been paused, since it was found to be overdue.
  due = @installs.get(key)?.deadline else return
  (install, rollout) = @rows_of(key)
  time: Int? = if install.standing is :downloading {
    @running_time(install.release)
  } else {
    @clock
  }

  if not (time is some(reached) and due < reached) { return }

  match install.standing {
    :downloading => {
      var freed = copy rollout
      freed.free_place()
      @installs.remove(key)
      @rollouts.put(install.release, freed)
    }
    :installing => @move(key, :silent, now)
    :silent | :succeeded | :failed => panic("it has no deadline")
  }
}

pub spec fn State.has_soaked(self, key: RolloutKey) -> Bool {
  rollout = @rollouts.row(key) else return false
  rollout.phase is :open and rollout.soak_end is some(end) and end < rollout.exact_time(@clock)
}

pub fn State.soaked(self, limit: Size) -> List<RolloutKey> {
  claim every key in result { @has_soaked(key) }

  // No soak that's over is overlooked.
  claim if result.is_empty() and limit > 0 {
    every key: RolloutKey { not @has_soaked(key) }
  }

  @rollouts.all_by(it => it.soak).before(@clock).limit(limit).keys()
}

// Widens a wave whose soak is over, unless that has changed since it was found.
pub fn State.end_soak(edit self, key: RolloutKey, now: Moment) {
  claim (@rollouts.row(key)?.wave != (old @rollouts).row(key)?.wave) == (old self).has_soaked(key)
  claim @differs_only_in_model(old self, key.0) and @has_same_installs(old self)

  judged = @rollouts.get(key) else panic("a rollout is never removed")
  var rollout = copy judged
  verdict = rollout.end_soak(@clock) else return
  @save_judged(key, judged, rollout, verdict, now)
}

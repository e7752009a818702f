// What a device may have, and the changes that its requests make.
part of state

fn check_is_live(rollout: Rollout) fails Refusal {
  match rollout.phase {
    :open | :paused => {}
    :halted => fail :halted
    :superseded => fail :superseded
  }
}

// To a device that needs a place or its first permission, a pause looks like a full wave.
fn check_is_not_paused(rollout: Rollout) fails Refusal {
  if rollout.phase is :paused { fail :wave_full }
}

pub fn State.standing_of(self, key: InstallKey) -> Standing? { @installs.get(key)?.standing }

// The rule for a check. Returns the release that has a place for a device, whether or not the
// device has taken it yet. `marked` has the releases whose image is known to be damaged.
pub fn State.release_for(
  self,
  model: Model,
  serial: Serial,
  running: Version,
  marked: Set<RolloutKey>,
) -> (Version, Rollout) fails Refusal {
  version = @newest(model) else fail :nothing_newer
  if version <= running { fail :nothing_newer }
  rollout = @rollouts.get((model, version)) else panic("it's the model's newest release")
  check_is_live(rollout)
  standing = @standing_of((model, version, serial))
  match standing {
    none => if not rollout.has_room() { fail :wave_full }
    some(:downloading | :installing | :silent) => {}
    some(:succeeded | :failed) => fail :reported
  }

  // A damaged release has no place to give, so pausing it doesn't change its answer.
  if marked.has((model, version)) { fail :busy }
  if standing is none { check_is_not_paused(rollout) }
  (version, rollout)
}

// The release is live, and the device either has a place and hasn't reported, or can take a free
// one, which it can't during a pause.
pub spec fn State.has_place_for(self, key: InstallKey) -> Bool {
  rollout = @rollouts.row((key.0, key.1)) else return false
  Counts { downloading, installing, silent, succeeded, failed } = rollout.counts
  rollout.phase.is_live() and match @installs.row(key)?.standing {
    none => rollout.phase is :open
      and downloading + installing + silent + succeeded + failed < rollout.places
    some(standing) => standing is :downloading | :installing | :silent
  }
}

// A device that's new to the release is downloading, and any other stands where it did.
pub spec fn State.has_only_admitted(self, was: State, key: InstallKey) -> Bool {
  @installs.row(key)?.standing == some(was.installs.row(key)?.standing else :downloading)
}

// Gives a device a place in its model's open wave, unless it has one, and returns what to download.
pub fn State.admit(
  edit self,
  model: Model,
  serial: Serial,
  running: Version,
  marked: Set<RolloutKey>,
) -> (Version, Image) {
  claim succeeds
    == ((old self).newest(model) is some(version)
      and version > running
      and not marked.has((model, version))
      and (old self).has_place_for((model, version, serial)))

  // No device is offered a downgrade.
  claim if succeeds { result.0 > running }

  // It's offered the newest release's own image, and has a place to go with it.
  claim if succeeds {
    (old self).newest(model) == some(result.0)
      and @rollouts.row((model, result.0))?.image == some(result.1)
      and @installs.row((model, result.0, serial))?.standing
        is some(:downloading | :installing | :silent)
  }

  claim if succeeds {
    @differs_only_in_install(old self, (model, result.0, serial))
  }

  claim if succeeds { @has_only_admitted(old self, (model, result.0, serial)) }

  (version, offered) = @release_for(model, serial, running, marked)
  if not @installs.has((model, version, serial)) {
    var rollout = copy offered
    rollout.admit()
    @rollouts.put((model, version), rollout)
    @installs.insert((model, version, serial), Install {
      release: (model, version),
      standing: :downloading,
      deadline: rollout.time(@clock) + rollout.policy.download,
    })
  }

  (version, offered.image)
}

// Returns the rollout, if it's live and the device has a place in it.
pub fn State.place_of(self, key: InstallKey) -> Rollout fails Refusal {
  claim succeeds == (@installs.row(key) is not none and @has_place_for(key))
  claim if succeeds { @rollouts.row((key.0, key.1)) == some(result) }

  rollout = @rollouts.get((key.0, key.1)) else fail :not_admitted
  check_is_live(rollout)
  match @standing_of(key) {
    none => fail :not_admitted
    some(:downloading | :installing | :silent) => rollout
    some(:succeeded | :failed) => fail :reported
  }
}

// A first permission needs an open release, and a repeat needs a live one.
pub spec fn State.may_install(self, key: InstallKey) -> Bool {
  match @installs.row(key)?.standing {
    some(:downloading) => @rollouts.row((key.0, key.1))?.phase == some(:open)
    some(:installing | :silent) => @is_live((key.0, key.1))
    none | some(:succeeded | :failed) => false
  }
}

// Lets a device install, or else fails. A device whose reply was lost asks again, and is only told
// yes if the release is still live.
pub fn State.permit(edit self, key: InstallKey, now: Moment) fails Refusal {
  claim succeeds == (old self).may_install(key)

  // A halted model is refused every release, even for a device that had permission before.
  claim if (old self).only_newest_is_live() and (old self).is_halted(key.0) { fails }

  // The harm: no device installs without being counted, so none can be bricked unnoticed.
  claim if succeeds { @installs.row(key)?.standing is some(:installing | :silent) }

  claim @differs_only_in_install(old self, key)

  rollout = @place_of(key)
  if @standing_of(key) != some(:downloading) { return }
  check_is_not_paused(rollout)
  @move(key, :installing, now)
}

// Counts a device's report, even one that's late or comes after a halt.
pub fn State.report(edit self, key: InstallKey, outcome: Outcome, now: Moment) fails Refusal {
  spec was = (old @installs).row(key)?.standing

  claim succeeds == (was is some(:installing | :silent | :succeeded | :failed))

  // A failure is never hidden by a success, whichever arrives first.
  claim if succeeds {
    @installs.row(key)?.standing
      == some(if outcome is :failed or was == some(:failed) { :failed } else { :succeeded })
  }

  claim @differs_only_in_install(old self, key)

  match (@standing_of(key), outcome) {
    (none | some(:downloading), _) => fail :not_permitted
    (some(:installing | :silent), :succeeded) => @move(key, :succeeded, now)
    (some(:installing | :silent | :succeeded), :failed) => @move(key, :failed, now)
    (some(:succeeded), :succeeded) | (some(:failed), _) => {}
  }
}

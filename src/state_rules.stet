// The rules that every change to the State has to follow. Each is proved of all of the changes that
// the server makes, and those with a name are also checked before a change is saved.
part of state

pub State is saved_state.Stored {
  // Logs each decision, wherever it was made.
  fn add_to_change(before: State, edit after: State, edit tx: saved_state.Tx) {
    _ = after.decisions.all_changes(before.decisions, ((model, version, _), _, added) => {
      if added is some(decision) {
        tx.log_after_commit("{model} {version}: {decision.action.describe()}")
      }

      true
    })
  }

  fn rules(before: State, after: State, edit tx: saved_state.Tx) {
    kept_waves = tx.keeps_rule("only successes widen a wave", waves_are_earned(before, after))
    proved require kept_waves

    kept_soaks = tx.keeps_rule("a wave soaks in full", soaks_are_served(before, after))
    proved require kept_soaks

    kept_halts = tx.keeps_rule("a halt is never lifted", halts_last(before, after))
    proved require kept_halts

    kept_ends = tx.keeps_rule("a superseded release stays so", supersessions_last(before, after))
    proved require kept_ends

    kept_order = tx.keeps_rule("a new release replaces the last", releases_replace(before, after))
    proved require kept_order

    kept_permits = tx.keeps_rule("only an open rollout permits", permits_are_open(before, after))
    proved require kept_permits

    kept_pauses = tx.keeps_rule("a pause holds the places", pauses_hold_places(before, after))
    proved require kept_pauses

    kept_devices = tx.keeps_rule("a device only moves forward", devices_advance(before, after))
    proved require kept_devices

    kept_counts = tx.keeps_rule("each device counts once", counts_match(before, after))
    proved require kept_counts

    kept_deadlines = tx.keeps_rule("a deadline is set once", deadlines_are_fixed(before, after))
    proved require kept_deadlines

    kept_patience = tx.keeps_rule("no device is given up on early", deadlines_bind(before, after))
    proved require kept_patience

    kept_clock = tx.keeps_rule("the clock only ticks", 0 <= after.clock - before.clock <= 1)
    proved require kept_clock

    kept_time = tx.keeps_rule("only a pause stops a release's time", time_is_kept(before, after))
    proved require kept_time

    kept_history = tx.keeps_rule("a decision is never changed", history_is_fixed(before, after))
    proved require kept_history

    kept_records = tx.keeps_rule("each decision is recorded", decisions_are_recorded(before, after))
    proved require kept_records

    kept_truth = tx.keeps_rule("each record is true", records_are_true(before, after, tx.now))
    proved require kept_truth

    kept_key = tx.keeps_rule("the fleet key is never changed", key_is_fixed(before, after))
    proved require kept_key

    // These are about rows that the change needn't touch, so they're proved and never run.
    if not tx.skips_proof {
      proved require if before.only_newest_is_live() { after.only_newest_is_live() }
      proved require if before.only_newest_is_live() { halted_models_get_nothing(before, after) }
      proved require pauses_use_no_time(before, after)
      proved require if before.has_every_deadline() { after.has_every_deadline() }
    }
  }
}

// A release isn't open or paused if its model has a newer one.
pub spec fn State.only_newest_is_live(self) -> Bool {
  every model: Model, older: Version, newer: Version {
    if older < newer and @rollouts.row((model, newer)) is not none { not @is_live((model, older)) }
  }
}

pub proof fn a_new_state_has_only_newest_live() { claim State.new().only_newest_is_live() }

// A model is halted from when one of its releases is, until a newer one is published.
pub spec fn State.is_halted(self, model: Model) -> Bool {
  any halted: Version {
    @rollouts.row((model, halted))?.phase == some(:halted) and every later: Version {
      if later > halted { @rollouts.row((model, later)) is none }
    }
  }
}

// The harm: a device of a halted model takes a place or gains permission, in any release at all.
spec fn halted_models_get_nothing(before: State, after: State) -> Bool {
  every key: InstallKey {
    if before.is_halted(key.0) and not has_permission(before.installs.row(key)) {
      after.installs.row(key) is none or after.installs.row(key) == before.installs.row(key)
    }
  }
}

// The harm: a soak or a download window is used up faster than the clock, or at all during a pause.
spec fn pauses_use_no_time(before: State, after: State) -> Bool {
  every key: RolloutKey {
    if before.rollouts.row(key) is some(was) and after.rollouts.row(key) is some(now) {
      used = now.exact_time(after.clock) - was.exact_time(before.clock)
      0 <= used <= (if was.phase is :paused { 0 } else { after.clock - before.clock })
    }
  }
}

// A device has a deadline just while it's downloading or installing, and it's never further off
// than its release allows for that. So no device can be waited for indefinitely, outside a pause.
pub spec fn State.has_every_deadline(self) -> Bool {
  every key: InstallKey {
    if @installs.row(key) is some(install) {
      @rollouts.row((key.0, key.1)) is some(rollout) and match install.standing {
        :downloading => install.deadline is some(due)
          and due <= rollout.exact_time(@clock) + rollout.policy.download
        :installing => install.deadline is some(due) and due <= @clock + rollout.policy.silence
        :silent | :succeeded | :failed => install.deadline is none
      }
    }
  }
}

pub proof fn a_new_state_has_every_deadline() { claim State.new().has_every_deadline() }

// The image and every option but the soak are fixed too, so the bar can't be lowered or the image
// swapped.
fn waves_are_earned(before: State, after: State) -> Bool {
  after.rollouts.all_changes(before.rollouts, (_, old_row, new_row) => match (old_row, new_row) {
    (_, none) => false
    (none, some(now)) => now.places == now.policy.first
    (some(was), some(now)) => (now.policy == was.policy or only_sets_soak(was, now))
      and now.image == was.image
      and (now.places == was.places
        or (now.places == was.places * was.policy.growth
          and now.phase is :open
          and now.counts.succeeded * 100 >= (100 - was.policy.tolerance) * was.places))
  })
}

fn only_sets_soak(was: Rollout, now: Rollout) -> Bool {
  now.policy == Policy { ..was.policy, soak: now.policy.soak }
    and now.phase == was.phase
    and now.counts == was.counts
}

// A soak begins with no time served, its start never moves, and only passing its latest length
// widens the wave. Only too few successes or the release's end call it off. Rollout's own claim
// says that it had enough successes throughout.
fn soaks_are_served(before: State, after: State) -> Bool {
  after.rollouts.all_changes(before.rollouts, (_, old_row, new_row) => {
    now = new_row else return false
    was = old_row else return now.soak_end is none
    if now.places != was.places {
      is_served =
        soak_start(was) is some(start) and was.time(before.clock) - start > now.policy.soak
      return now.soak_end is none and (now.policy.soak == 0 or is_served)
    }

    if now.soak_end is none {
      return was.soak_end is none
        or not now.phase.is_live()
        or now.counts.succeeded < now.policy.successes_needed(now.places)
    }

    soak_start(now) == some(soak_start(was) else now.time(after.clock))
  })
}

// Returns when the wave began to soak, by the rollout's own time.
fn soak_start(rollout: Rollout) -> Int? { (try rollout.soak_end) - rollout.policy.soak }

fn halts_last(before: State, after: State) -> Bool {
  after.rollouts.all_changes(
    before.rollouts,
    (_, was, now) => was?.phase != some(:halted) or now?.phase == some(:halted),
  )
}

fn supersessions_last(before: State, after: State) -> Bool {
  after.rollouts.all_changes(
    before.rollouts,
    (_, was, now) => was?.phase != some(:superseded) or now?.phase == some(:superseded),
  )
}

// A new release is its model's newest, and ends the one that was.
fn releases_replace(before: State, after: State) -> Bool {
  after.rollouts.all_changes(before.rollouts, ((model, version), was, _) => {
    if was is not none { return true }
    previous = before.newest(model) else return true
    previous < version and after.rollouts.get((model, previous))?.phase is not some(:open | :paused)
  })
}

fn permits_are_open(before: State, after: State) -> Bool {
  after.installs.all_changes(before.installs, ((model, version, _), was, now) => {
    has_permission(was)
      or not has_permission(now)
      or before.rollouts.get((model, version))?.phase == some(:open)
  })
}

// No device takes or loses a place in a paused release.
fn pauses_hold_places(before: State, after: State) -> Bool {
  after.installs.all_changes(before.installs, ((model, version, _), was, now) => {
    (was is none) == (now is none) or before.rollouts.get((model, version))?.phase != some(:paused)
  })
}

fn has_permission(row: Install?) -> Bool {
  row is some(install) and install.standing is not :downloading
}

// A device that had permission is never forgotten, so it can't come back to be counted again.
fn devices_advance(before: State, after: State) -> Bool {
  after.installs.all_changes(before.installs, ((model, version, _), was, now) => {
    is_in_its_place = if now is some(install) { install.release == (model, version) } else { true }
    is_in_its_place and may_follow(was?.standing, now?.standing)
  })
}

fn may_follow(was: Standing?, now: Standing?) -> Bool {
  match (was, now) {
    (none, some(:downloading))
      | (some(:downloading), none | some(:installing))
      | (some(:installing), some(:silent | :succeeded | :failed))
      | (some(:silent), some(:succeeded | :failed))
      | (some(:succeeded), some(:failed)) => true
    else => was == now
  }
}

// Each of a rollout's counts is the number of its devices that have that standing.
fn counts_match(before: State, after: State) -> Bool {
  count_matches(before, after, :downloading)
    and count_matches(before, after, :installing)
    and count_matches(before, after, :silent)
    and count_matches(before, after, :succeeded)
    and count_matches(before, after, :failed)
}

fn count_matches(before: State, after: State, standing: Standing) -> Bool {
  after.installs.totals_match(
    before.installs,
    key: install => install.release,
    amount: install => if install.standing == standing { 1 } else { 0 },
    totals: after.rollouts,
    totals_before: before.rollouts,
    total: rollout => rollout.counts.of(standing),
  )
}

// A device gets its release's whole window when it starts a step, and asking again doesn't move it.
fn deadlines_are_fixed(before: State, after: State) -> Bool {
  after.installs.all_changes(before.installs, ((model, version, _), was, now) => {
    install = now else return true
    if was?.standing == some(install.standing) { return install.deadline == was?.deadline }
    rollout = after.rollouts.get((model, version)) else return false
    match install.standing {
      :downloading => install.deadline == some(rollout.time(after.clock) + rollout.policy.download)
      :installing => install.deadline == some(after.clock + rollout.policy.silence)
      :silent | :succeeded | :failed => install.deadline is none
    }
  })
}

// A device only loses its place, or counts as silent, once its deadline has passed.
fn deadlines_bind(before: State, after: State) -> Bool {
  after.installs.all_changes(before.installs, ((model, version, _), was, now) => {
    is_given_up = now is none or (now?.standing == some(:silent) and was?.standing != some(:silent))
    if not is_given_up { return true }
    deadline = was?.deadline else return false
    if was?.standing != some(:downloading) { return deadline < before.clock }
    before.rollouts.get((model, version)) is some(rollout) and deadline < rollout.time(before.clock)
  })
}

// A pause stops a release's time where it is, and it goes on from there with the first whole second
// after the pause. Nothing else sets it.
fn time_is_kept(before: State, after: State) -> Bool {
  after.rollouts.all_changes(before.rollouts, (_, old_row, new_row) => {
    now = new_row else return false
    was = old_row else return now.paused_at == 0 and now.runs_from == 0
    ends_pause = was.phase is :paused and now.phase is not :paused
    now.paused_at == (if now.phase is :paused { was.time(before.clock) } else { was.paused_at })
      and now.runs_from == (if ends_pause { after.clock + 1 } else { was.runs_from })
  })
}

fn key_is_fixed(before: State, after: State) -> Bool {
  before.fingerprint is none or after.fingerprint == before.fingerprint
}

fn history_is_fixed(before: State, after: State) -> Bool {
  after.decisions.all_old_rows(before.decisions, _ => false)
}

fn has_new_length(old_row: Rollout?, new_row: Rollout?) -> Bool {
  old_row is some(was) and new_row is some(now) and now.policy.soak != was.policy.soak
}

// A new phase, soak, length of soak or wave each add one record to the end of the history. Only
// resuming or a new length can bring two at once, and then the one that it caused comes second.
fn decisions_are_recorded(before: State, after: State) -> Bool {
  after.rollouts.all_changes(before.rollouts, (key, was, now) => {
    begins_soak = was?.soak_end is none and now?.soak_end is not none
    widens = was?.places != now?.places
    sets_soak = has_new_length(was, now)
    if was?.phase == now?.phase and not (widens or begins_soak or sets_soak) {
      return was?.wave == now?.wave
    }

    has_two = if sets_soak { widens or begins_soak } else { widens and was?.phase == some(:paused) }
    next = (copy key.0, key.1, before.decisions.count_under(key))
    second = (copy key.0, key.1, next.2 + 1)
    after.decisions.has(next)
      and not before.decisions.has(next)
      and (not has_two or (after.decisions.has(second) and not before.decisions.has(second)))
  })
}

// A record says what this change did to its rollout, with the wave that was judged and the counts
// that it was judged on.
fn records_are_true(before: State, after: State, time: Moment) -> Bool {
  after.decisions.all_changes(before.decisions, ((model, version, number), _, added) => {
    decision = added else return false
    now = after.rollouts.get((model, version)) else return false
    was = before.rollouts.get((model, version))
    is_second = if has_new_length(was, now) {
      decision.action is not :soak_set(_, _)
    } else {
      decision.action is :widened and was?.phase == some(:paused)
    }

    number == before.decisions.count_under((model, version)) + (if is_second { 1 } else { 0 })
      and decision.at == time
      and decision.counts == now.counts
      and decision.wave == (was?.wave else now.wave)
      and decision.places == (was?.places else now.places)
      and describes(decision.action, was, now)
      and if decision.action is :superseded(by) {
        not before.rollouts.has((model, by)) and after.rollouts.has((model, by))
      } else {
        true
      }
  })
}

fn describes(action: Action, old_row: Rollout?, now: Rollout) -> Bool {
  was = old_row else return action is :published(_) and now.phase is :open and now.wave == 1
  if not was.phase.is_live() { return false }
  is_same_wave = now.wave == was.wave and now.places == was.places
  Counts { succeeded, failed, silent, .. } = now.counts
  match action {
    :published(_) => false
    :soaking =>
      now.phase == was.phase and is_same_wave and was.soak_end is none and now.soak_end is not none
    :widened => now.phase is :open and now.wave == was.wave + 1 and now.places > was.places
    :halted => now.phase is :halted
      and is_same_wave
      and (failed + silent) * 100
        > now.policy.tolerance * max(succeeded + failed + silent, now.policy.first)
    :paused(_) => was.phase is :open and now.phase is :paused and now.counts == was.counts
    :resumed(_) => was.phase is :paused and now.phase is :open and now.counts == was.counts
    :soak_set(_, soak) => soak == now.policy.soak and soak != was.policy.soak
    :halted_by(_) => now.phase is :halted and is_same_wave and now.counts == was.counts
    :superseded(_) => now.phase is :superseded and is_same_wave and now.counts == was.counts
  }
}

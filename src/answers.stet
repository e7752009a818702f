// Answers a device that has proved who it is. A reply is only sent once what it says is on disk.
import server/rules
import server/saved_state
import /share/names { Model, Serial, Version }
import /share/wire { Outcome, Refusal, Reply, Request }
import ./damage { Marks }
import ./images
import ./state { database, InstallKey, RolloutKey, State }

pub fn answer(request: Request, data: Path) -> Reply {
  // A failure never passes for a yes.
  claim result is :refused(_) or try_to_answer(request) returned result

  // The harm: a device is sent an image that's known to be damaged.
  claim if result is :offer(version, _) {
    is_unmarked(request.model, version)
      and after saved_state.Database.change returned _ { Marks.current called }
  }

  claim if result is :block(_) {
    request.question is :block(version, _) and is_unmarked(request.model, version)
  }

  // A request for a block changes nothing, so a copy of one can be answered.
  claim if request.question is :block(_, _) { saved_state.Database.change never called }

  // It's given no key and can't get one, so no answer can give a key away.
  claim never uses keys

  try_to_answer(request, data) catch e {
    match e {
      Refusal(refusal) => :refused(refusal)
      else => {
        Log.line("can't answer a device: {e}")
        :refused(:busy)
      }
    }
  }
}

fn try_to_answer(request: Request, data: Path) -> Reply {
  // Each kind of yes answers just its own question, and comes from the State's rule for this device
  // and this version.
  claim if succeeds {
    match request.question {
      :check(running) => result is :offer(version, image)
        and State.admit(_, request.model, request.serial, running) returned (version, image)
      :block(version, index) => result is :block(bytes)
        and any State.place_of(_, key) returned rollout {
          key == install_key(request, version)
            and images.read_block(data, rollout.image, index) returned some(bytes)
        }
      :install(version) =>
        result is :permitted and State.permit(_, install_key(request, version), _) returned _
      :report(version, outcome) => result is :recorded
        and State.report(_, install_key(request, version), outcome, _) returned _
    }
  }

  // Anything but a block is only confirmed once its one change has been saved.
  claim if succeeds and result is not :block(_) { saved_state.Database.change returned _ }
  claim saved_state.Database.change.calls.size <= 1

  // The harm: a device is counted for something that it didn't say.
  claim before State.permit(_, key, _) {
    request.question is :install(version) and key == install_key(request, version)
  }

  claim before State.report(_, key, outcome, _) {
    request.question == :report(key.1, outcome) and key == install_key(request, key.1)
  }

  Request { model, serial, question, .. } = request
  match question {
    :check(running) => answer_check(model, serial, running)
    :block(version, index) => answer_block((model, version, serial), index, data)
    :install(version) => answer_install((model, version, serial))
    :report(version, outcome) => answer_report((model, version, serial), outcome)
  }
}

fn answer_check(model: Model, serial: Serial, running: Version) -> Reply {
  // The rule is given the real marks.
  claim before State.admit(_, _, _, _, given) {
    any Marks.current() returned marks {
      every release: RolloutKey { given.has(release) == marks.has(release) }
    }
  }

  marked = Marks.current()

  // Most checks are refused, and those needn't wait in line. The change asks the same rule again.
  _ = database.state().release_for(model, serial, running, marked)
  (version, image) = database.change(rules.no_caller(), (state, _) => {
    claim if succeeds {
      state.has_only_admitted(old state, (model, result.0, serial))
    }

    claim if succeeds {
      state.differs_only_in_install(old state, (model, result.0, serial))
    }

    // A change that fails saves nothing, so a damaged release gives out no place.
    claim if succeeds { not marked.has((model, result.0)) }

    state.admit(model, serial, running, marked)
  })

  // Its copy may have been found lost while the change waited for the disk.
  damage.check_is_unmarked((model, version))
  :offer(version, image)
}

fn answer_block(key: InstallKey, index: u32, data: Path) -> Reply {
  // A copy is marked exactly when a read finds it lost.
  claim damage.mark_lost_copy called == (images.read_block returned none)
  claim before damage.mark_lost_copy(_, image) { images.read_block(image: image) returned none }

  image = database.state().place_of(key).image
  if not images.has_block(image, index) { fail Refusal.no_such_block }
  damage.check_is_unmarked((key.0, key.1))
  if images.read_block(data, image, index) is some(bytes) { return :block(bytes) }
  damage.mark_lost_copy(data, image)
  fail Refusal.busy
}

fn answer_install(key: InstallKey) -> Reply {
  database.change(rules.no_caller(), (state, tx) => {
    // It's the state being saved that permits, and not a copy or an earlier one.
    claim if succeeds {
      (old state).may_install(key)
        and state.installs.row(key)?.standing is some(:installing | :silent)
    }

    claim state.differs_only_in_install(old state, key)

    state.permit(key, tx.now)
  })

  :permitted
}

fn answer_report(key: InstallKey, outcome: Outcome) -> Reply {
  database.change(rules.no_caller(), (state, tx) => {
    claim if succeeds {
      state.installs.row(key)?.standing is some(standing)
        and (standing is :failed or (standing is :succeeded and outcome is :succeeded))
    }

    claim state.differs_only_in_install(old state, key)

    // A shortage of memory or disk mustn't put off a halt.
    claim if succeeds { saved_state.Tx.allow_when_full called }

    tx.allow_when_full()
    state.report(key, outcome, tx.now)
  })

  :recorded
}

spec fn is_unmarked(model: Model, version: Version) -> Bool {
  last Marks.current() returned marked and not marked.has((model, version))
}

spec fn install_key(request: Request, version: Version) -> InstallKey {
  (request.model, version, request.serial)
}

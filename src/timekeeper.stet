// Advances the State's clock, and acts on the deadlines that pass and the soaks that end.
//
// That clock counts the seconds in which the server was running and could save. The date wouldn't
// do: after an outage, or a jump of the machine's clock, devices that had no chance to be heard
// would count as silent, and a halt can't be undone.
import tasks
import server/rules
import server/saved_state
import ./state { database, State }

// Changes that are made together share their waits for the disk.
const batch_size = 1_000

// Runs until it's canceled.
pub fn run() {
  while tasks.sleep(1s) is :woke {
    // With no deadline to measure, an idle server leaves its disk alone.
    if not database.state().has_deadlines() { continue }
    tick() catch e {
      if not tasks.is_canceled() { Log.line("can't keep time, so deadlines are put off: {e}") }
    }
  }
}

fn tick() {
  claim if succeeds { expire_overdue returned _ and end_soaks returned _ }

  database.change(rules.no_caller(), (state, tx) => {
    claim state.has_same_installs(old state)

    // A shortage of memory or disk mustn't put off a halt.
    claim saved_state.Tx.allow_when_full called

    tx.allow_when_full()
    state.tick()
  })

  expire_overdue()
  end_soaks()
}

fn expire_overdue() {
  // It carries on until nobody is overdue, however many batches that takes.
  claim if succeeds {
    last State.overdue(limit: batch_size) returned left and left.is_empty()
  }

  loop {
    overdue = database.state().overdue(batch_size)
    if overdue.is_empty() { return }
    _ = tasks.map(overdue, key => database.change(rules.no_caller(), (state, tx) => {
      claim state.differs_only_in_install(old state, key)
      claim saved_state.Tx.allow_when_full called

      // The harm: silence passes for a report, or for a request to install.
      claim state.installs.row(key) == (old state).installs.row(key)
        or state.installs.row(key)?.standing is none | some(:silent)

      tx.allow_when_full()
      state.expire(key, tx.now)
    }))
  }
}

fn end_soaks() {
  claim if succeeds {
    last State.soaked(limit: batch_size) returned left and left.is_empty()
  }

  loop {
    soaked = database.state().soaked(batch_size)
    if soaked.is_empty() { return }
    _ = tasks.map(soaked, key => database.change(rules.no_caller(), (state, tx) => {
      claim state.differs_only_in_model(old state, key.0) and state.has_same_installs(old state)
      claim saved_state.Tx.allow_when_full called

      tx.allow_when_full()
      state.end_soak(key, tx.now)
    }))
  }
}

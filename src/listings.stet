// What the console shows the operator.
import /share/names { Model }
import ./rollout { Rollout }
import ./state { State }

// Returns a line for each release of a model, or of every model.
pub fn status(state: State, only: Model?) -> List<Text> {
  all = state.rollouts.all()
  rows = if only is some(model) { all.under(model) } else { all }
  rows.to_list().map((((model, version), rollout)) => {
    "{model} {version} {rollout.phase.name} {figures(rollout)}"
  })
}

fn figures(rollout: Rollout) -> Text {
  counts = rollout.counts
  "wave={rollout.wave} places={rollout.places}"
    + " downloading={counts.downloading} installing={counts.installing}"
    + " succeeded={counts.succeeded} failed={counts.failed} silent={counts.silent}"
    + " successes_needed={rollout.policy.successes_needed(rollout.places)}"
    + " failures_allowed={rollout.policy.failures_allowed(counts)}"
}

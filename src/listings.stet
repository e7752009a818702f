// What the console shows the operator.
import /share/names { Model }
import ./policy { Count, Counts, Policy }
import ./rejection { Rejection }
import ./state { RolloutKey, State }

// Returns a line for each release of a model, or of every model.
pub fn status(state: State, only: Model?, marked: Set<RolloutKey>) -> List<Text> {
  all = state.rollouts.all()
  rows = if only is some(model) { all.under(model) } else { all }
  rows.to_list().map((((model, version), rollout)) => {
    is_marked = rollout.phase.is_live() and marked.has((model, version))
    "{model} {version} {rollout.phase.name} "
      + figures(rollout.policy, rollout.wave, rollout.places, rollout.counts)
      + (if rollout.soak_left(state.clock) is some(left) { " soak_left={left}s" } else { "" })
      + if is_marked { " image=damaged" } else { "" }
  })
}

// Returns a line for each decision about a rollout, oldest first.
pub fn history(state: State, key: RolloutKey) -> List<Text> {
  rollout = state.rollouts.get(key) else fail Rejection.missing
  state.decisions.all().under(key).values().map(decision => {
    "{decision.at} {decision.action.describe()} "
      + figures(rollout.policy, decision.wave, decision.places, decision.counts)
  })
}

fn figures(policy: Policy, wave: Count, places: Count, counts: Counts) -> Text {
  "wave={wave} places={places} downloading={counts.downloading} installing={counts.installing}"
    + " succeeded={counts.succeeded} failed={counts.failed} silent={counts.silent}"
    + " successes_needed={policy.successes_needed(places)}"
    + " failures_allowed={policy.failures_allowed(counts)}"
}

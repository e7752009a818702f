// What the console shows the operator.
import /share/names { Model }
import ./state { State }

// Returns a line for each release of a model, or of every model.
pub fn status(state: State, only: Model?) -> List<Text> {
  all = state.rollouts.all()
  rows = if only is some(model) { all.under(model) } else { all }
  rows.to_list().map((((model, version), rollout)) => "{model} {version} {rollout.phase.name}")
}

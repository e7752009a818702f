// The stored data, and the rules that every change to it has to follow.
import server/saved_state
import server/store
import /share/names { Image, Model, Version }
import ./policy { Policy }
import ./rejection { Rejection }
import ./rollout { Rollout }

pub type RolloutKey = (Model, Version)

pub type State { pub readonly rollouts: store.Table<RolloutKey, Rollout> = store.Table() }

pub State is store.Tables

pub const database = saved_state.Database<State>.new()

pub State is saved_state.Stored {
  fn rules(_before: State, _after: State, edit _tx: saved_state.Tx) {}
}

// Returns the version of a model's newest release, which is the only one that can be open.
pub fn State.newest(self, model: Model) -> Version? {
  (_, version) = try @rollouts.all().under(model).reversed().limit(1).keys().first()
  version
}

pub fn State.check_is_newer(self, model: Model, version: Version) {
  if @newest(model) is some(newest) and newest >= version { fail Rejection.stale }
}

pub fn State.publish(edit self, model: Model, version: Version, image: Image, policy: Policy) {
  @check_is_newer(model, version)
  if @newest(model) is some(previous) {
    _ = @rollouts.update((model, previous), rollout => rollout.supersede())
  }

  @rollouts.insert((model, version), Rollout(image, policy))
}

// A rollout is one release on one model.
import server/store
import /share/names { Image }

pub type Phase =
  | open
  | superseded  // A newer release was published for the model.

pub type Rollout { pub readonly image: Image, pub readonly phase: Phase = :open }

pub Rollout is store.Row

pub fn Rollout.new(image: Image) -> Rollout { Rollout { image } }

pub fn Rollout.supersede(edit self) { @phase = :superseded }

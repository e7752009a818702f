// The record of why a rollout is where it is.
import /share/names { Version }
import ./policy { Count, Counts, Soak }

pub type Action =
  | published(operator: Text)
  | widened
  | halted
  | halted_by(operator: Text)
  | superseded(by: Version)
  | soaking
  | paused(operator: Text)
  | resumed(operator: Text)
  | soak_set(operator: Text, soak: Soak)

// `wave` and `places` are those of the wave that was judged, and not of one that this opened.
pub data Decision { at: Moment, action: Action, wave: Count, places: Count, counts: Counts }

pub fn Action.describe(self) -> Text {
  match self {
    :published(operator) => "published by={operator}"
    :widened => "widened by=counts"
    :halted => "halted by=counts"
    :halted_by(operator) => "halted by={operator}"
    :superseded(version) => "superseded by={version}"
    :soaking => "soaking by=counts"
    :paused(operator) => "paused by={operator}"
    :resumed(operator) => "resumed by={operator}"
    :soak_set(operator, soak) => "soak_set by={operator} soak={soak}s"
  }
}

// The releases that were live when their copies were found damaged, at the start or since.
must only panic explicitly

import ./state { RolloutKey }

pub type Damaged = Set<RolloutKey>

pub shared port Findings = Marks { known, mark }

pub type Marks { releases: Frozen<Damaged> }

pub fn Marks.new(take found_at_start: Damaged) -> Marks {
  claim every release: RolloutKey {
    result.known().has(release) == (old found_at_start).has(release)
  }

  Marks { releases: Frozen.of(found_at_start) }
}

// More may be found during any wait, so ask again after one.
pub fn Marks.known(self) -> Frozen<Damaged> { @releases }

// Returns false if it was marked already. Only a restart clears a mark.
pub fn Marks.mark(edit self, release: RolloutKey) -> Bool {
  claim result == not (old self).known().has(release)
  claim every other: RolloutKey {
    @known().has(other) == (other == release or (old self).known().has(other))
  }

  @releases.edit_value(releases => releases.add(release))
}

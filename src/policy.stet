// The operator's choices for a rollout, and how they judge its counts.

// Far more devices than there are, and small enough that percentages of it can't overflow.
pub type Count = Int where 0 <= it <= 1 << 50

pub type FirstWave = Int where 1 <= it <= 1_000_000_000
pub type Growth = Int where 2 <= it <= 1_000

// Under half, so that the successes which widened one wave are never enough for the next.
pub type Tolerance = Int where 0 <= it <= 49

// A time limit in seconds, of up to a year.
pub type Window = Int where 1 <= it <= 365 * 86_400

// A wait in seconds, of up to a year.
pub type Soak = Int where 0 <= it <= 365 * 86_400

pub data Policy {
  first: FirstWave = 20,      // The number of places in the first wave.
  growth: Growth = 5,         // Widening multiplies the places by this.
  tolerance: Tolerance = 10,  // The percentage of devices that may fail or go silent.
  download: Window = 3_600,   // How long a device keeps its place without asking to install.
  silence: Window = 1_800,    // How long it has to report, from its first permission.
  soak: Soak = 0,             // How long a wave has to keep enough successes before it widens.
}

// Where a device has got to with one release.
pub type Standing =
  | downloading  // It has a place in the wave.
  | installing   // It has permission, and hasn't reported.
  | silent       // It has permission, and its report is overdue.
  | succeeded
  | failed

// How many devices have each standing.
pub data Counts {
  downloading: Count = 0,
  installing: Count = 0,
  silent: Count = 0,
  succeeded: Count = 0,
  failed: Count = 0,
}

pub fn Counts.of(self, standing: Standing) -> Count {
  match standing {
    :downloading => @downloading
    :installing => @installing
    :silent => @silent
    :succeeded => @succeeded
    :failed => @failed
  }
}

pub fn Counts.add(edit self, standing: Standing, change: Int) {
  match standing {
    :downloading => @downloading += change
    :installing => @installing += change
    :silent => @silent += change
    :succeeded => @succeeded += change
    :failed => @failed += change
  }
}

pub fn Counts.total(self) -> Int {
  // No standing is left out, so a limit on this is a limit on the devices.
  claim result == Standing.all.sum(standing => @of(standing))

  @downloading + @installing + @silent + @succeeded + @failed
}

// How many successes widen a wave. It's a share of the places, and not of the reports so far,
// because a device that was bricked takes much longer to notice than one that works.
pub fn Policy.successes_needed(self, places: Count) -> Int {
  // It's the fewest that leave no more than the tolerance unaccounted for.
  claim (places - result) * 100 <= @tolerance * places < (places - result + 1) * 100

  places - places * @tolerance / 100
}

// How many devices may have failed or gone silent without a halt. Until the first wave's worth
// have been heard of, it's a share of that wave, so that one early failure isn't taken for 100%.
pub fn Policy.failures_allowed(self, counts: Counts) -> Int {
  spec sample = max(counts.succeeded + counts.failed + counts.silent, @first)
  claim result * 100 <= @tolerance * sample < (result + 1) * 100

  max(counts.succeeded + counts.failed + counts.silent, @first) * @tolerance / 100
}

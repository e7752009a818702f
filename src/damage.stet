// Marks the live releases whose copy of their image is damaged, so that no device is given it.
//
// A start reads every copy in full. After that, only a copy that's lost is noticed, which means
// that it's missing or too short for a block that's asked for. A mark lasts until the server stops.
must only panic explicitly

import /share/names { Image }
import /share/wire { block_size, Refusal }
import ./images
import ./state { database, RolloutKey }

pub shared port Marks = MarkSet { current, add }

pub type MarkSet { releases: Frozen<Set<RolloutKey>> }

pub fn MarkSet.new() -> MarkSet {
  claim every release: RolloutKey { not result.current().has(release) }

  MarkSet { releases: Frozen.of(Set<RolloutKey>()) }
}

// More may be marked during any wait, so ask again after one.
pub fn MarkSet.current(self) -> Frozen<Set<RolloutKey>> { @releases }

// Returns false if it was marked already.
pub fn MarkSet.add(edit self, release: RolloutKey) -> Bool {
  claim result == not (old self).current().has(release)
  claim every other: RolloutKey {
    @current().has(other) == (other == release or (old self).current().has(other))
  }

  @releases.edit_value(releases => releases.add(release))
}

pub fn check_is_unmarked(release: RolloutKey) {
  if Marks.current().has(release) { fail Refusal.busy }
}

pub fn mark_unsound_copies(data: Path) {
  // Whatever it finds is marked.
  claim after images.is_sound(_, image) returned false { mark(image: image) called }

  var is_sound = Map<Image, Bool>()  // Models may share an image.
  mark_releases(data, image => {
    not is_sound.get_or_insert_by(image, () => images.is_sound(data, image))
  })
}

// Call this straight after the read that found the loss. With no wait between them, no release is
// offered meanwhile, and one that mends the copy isn't marked.
pub fn mark_lost_copy(data: Path, lost: Image) { mark_releases(data, image => image == lost) }

// A loss that was found while a release was being saved has missed that release, so PUBLISH looks
// again. Any other failure is left for a device's request to meet.
pub fn look_for_loss(data: Path, image: Image) {
  claim mark_lost_copy(data, image) called == (images.read_block returned none)

  last_block = images.read_block(data, image, u32((image.size - 1) / block_size)) catch _ { return }
  if last_block is none { mark_lost_copy(data, image) }
}

fn mark_releases(data: Path, is_damaged: fn(Image) -> Bool) {
  for (release, rollout) in database.state().rollouts.all().to_list() {
    if rollout.phase.is_live() and is_damaged(rollout.image) { mark(data, release, rollout.image) }
  }
}

// The log hears of each release once.
fn mark(data: Path, release: RolloutKey, image: Image) {
  claim Marks.add(release) called

  if not Marks.add(release) { return }
  (model, version) = release
  Log.line("{model} {version}: its image is damaged, so restore {images.path_of(data, image)}")
}

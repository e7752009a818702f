// The server's own copies of published images. It serves those, so that overwriting the operator's
// file can't change a release that's under way.
import codec
import file_changes
import io
import sha256
import /share/image_file { has_digest }
import /share/names { Digest, Image, ImageSize, max_image_size }
import /share/wire { block_size, Refusal }
import ./damage { Damaged, Findings }
import ./rejection { Rejection }
import ./state { database, RolloutKey, State }

// A copy is missing or too short.
data Lost {}

// Returns the contents of a file in the operator's folder.
pub fn read_new(folder: Path, name: Str) -> List<u8> fails Rejection {
  path = folder.inside(name) else fail :file
  io.read(path, max_image_size) catch e {
    fail if e.reason is :too_large { :size } else { :file }
  }
}

// The copy is on disk when this returns, so a saved release always has its image.
pub fn keep(data: Path, contents: [u8], digests: [Digest]) -> Image {
  claim if succeeds {
    result.size == contents.size
      and result.digest == sha256.sha256(contents)
      and io.save(path_of(data, result), contents, true) returned _
  }

  // Bytes that the operator didn't mean are refused before the disk is touched.
  spec is_meant = every digest in digests { digest[..] == sha256.sha256_of(contents)[..] }
  claim if not is_meant {
    fails Rejection
      and io.make_folders never called
      and file_changes.remove_temps never called
      and io.save never called
  }

  claim if is_meant { never fails Rejection.digest }
  claim never uses files except [io.make_folders, file_changes.remove_temps, io.save]

  size = ImageSize.of(contents.size) else fail Rejection.size
  image = Image { size, digest: sha256.sha256(contents) }
  if digests.any(digest => digest != image.digest) { fail Rejection.digest }
  io.make_folders("{data}/images")
  _ = file_changes.remove_temps("{data}/images")  // A crash may have left part of another image.
  io.save(path_of(data, image), contents)
  image
}

// Reads every live release's copy, and logs those that have to be restored.
pub fn find_damaged(data: Path, state: State) -> Damaged {
  var damaged = Damaged(), verdicts = Map<Image, Bool>()  // Models may share an image.
  for (release, rollout) in state.rollouts.all().to_list() {
    if not rollout.phase.is_live() { continue }
    if verdicts.get_or_insert_by(rollout.image, () => is_sound(data, rollout.image)) { continue }
    log_damage(data, release, rollout.image)
    damaged.add(release)
  }

  damaged
}

fn log_damage(data: Path, release: RolloutKey, image: Image) {
  (model, version) = release
  Log.line("{model} {version}: its image is damaged, so restore {path_of(data, image)}")
}

fn is_sound(data: Path, image: Image) -> Bool {
  claim every stored: List<u8> {
    if result and io.holds(path_of(data, image).display(), stored) {
      sha256.sha256_of(stored) == image.digest
    }
  }

  has_digest(path_of(data, image), image) catch e {
    Log.line("can't check an image: {e}")
    false
  }
}

pub fn has_block(image: Image, index: u32) -> Bool { Int(index) * block_size < image.size }

// Nothing waits between finding a copy lost and marking its releases, so none is offered meanwhile,
// and one that mends the copy isn't marked.
pub fn fetch_block(data: Path, image: Image, index: u32) -> List<u8> {
  claim if succeeds { read_block(data, image, index) returned result }
  claim mark_releases(data, image) called == (read_block failed Lost)

  read_block(data, image, index) catch Lost(_) {
    mark_releases(data, image)
    fail Refusal.busy
  }
}

// A loss that was found while a release was being saved has missed that release, so this looks
// again. Any other failure is left for a device's request to meet.
pub fn look_for_loss(data: Path, image: Image) {
  _ = fetch_block(data, image, u32((image.size - 1) / block_size)) catch _ { return }
}

fn mark_releases(data: Path, image: Image) {
  for (release, rollout) in database.state().rollouts.all().to_list() {
    if rollout.phase.is_live() and rollout.image == image and Findings.mark(release) {
      log_damage(data, release, image)
    }
  }
}

fn read_block(data: Path, image: Image, index: u32) -> List<u8> {
  // A block is just that part of the stored copy, if nothing else changes the copy meanwhile.
  claim never uses files except [files.read]
  claim every stored: List<u8> {
    if succeeds and io.holds(path_of(data, image).display(), stored) and stored.size == image.size {
      index * 1_024 < stored.size
        and result == stored[index * 1_024..min((index + 1) * 1_024, stored.size)]
    }
  }

  if not has_block(image, index) { fail Refusal.no_such_block }
  start = Int(index) * block_size
  size = min(block_size, image.size - start)
  block = io.open(path_of(data, image)).read_exact(start, size) catch io.Error(e) {
    if e.reason is not :missing | :not_folder | :is_folder { fail e }
    none
  }

  block else fail Lost {}
}

fn path_of(data: Path, image: Image) -> Path { "{data}/images/{codec.hex(image.digest)}" }

// The server's own copies of published images. It serves those, so that overwriting the operator's
// file can't change a release that's under way. damage.stet says what follows if a copy is damaged.
import codec
import file_changes
import io
import sha256
import /share/image_file { has_digest }
import /share/names { Digest, Image, ImageSize, max_image_size }
import /share/wire { block_size }
import ./rejection { Rejection }

// Returns the contents of a file in the operator's folder.
pub fn read_new(folder: Path, name: Str) -> List<u8> fails Rejection {
  path = folder.inside(name) else fail :file
  io.read(path, max_image_size) catch e {
    fail if e.reason is :too_large { :size } else { :file }
  }
}

// The copy is on disk when this returns, so a saved release always has its image.
pub fn keep(data: Path, contents: [u8], digests: [Digest]) -> Image {
  claim if succeeds {
    result.size == contents.size
      and result.digest == sha256.sha256(contents)
      and io.save(path_of(data, result), contents, true) returned _
  }

  // Bytes that the operator didn't mean are refused before the disk is touched.
  spec is_meant = every digest in digests { digest[..] == sha256.sha256_of(contents)[..] }
  claim if not is_meant {
    fails Rejection
      and io.make_folders never called
      and file_changes.remove_temps never called
      and io.save never called
  }

  claim if is_meant { never fails Rejection.digest }
  claim never uses files except [io.make_folders, file_changes.remove_temps, io.save]

  size = ImageSize.of(contents.size) else fail Rejection.size
  image = Image { size, digest: sha256.sha256(contents) }
  if digests.any(digest => digest != image.digest) { fail Rejection.digest }
  io.make_folders("{data}/images")
  _ = file_changes.remove_temps("{data}/images")  // A crash may have left part of another image.
  io.save(path_of(data, image), contents)
  image
}

// A copy that can't be read isn't sound, whatever the reason.
pub fn is_sound(data: Path, image: Image) -> Bool {
  claim every stored: List<u8> {
    if result and io.holds(path_of(data, image).display(), stored) {
      sha256.sha256_of(stored) == image.digest
    }
  }

  has_digest(path_of(data, image), image) catch e {
    Log.line("can't check an image: {e}")
    false
  }
}

pub fn has_block(image: Image, index: u32) -> Bool { Int(index) * block_size < image.size }

// Returns none if the copy is missing, or too short to have that block.
pub fn read_block(data: Path, image: Image, index: u32) -> List<u8>? {
  proved require has_block(image, index)

  // A block is just that part of the stored copy, if nothing else changes the copy meanwhile.
  claim never uses files except [files.read]
  claim every stored: List<u8> {
    if succeeds
        and result is some(block)
        and io.holds(path_of(data, image).display(), stored)
        and stored.size == image.size {
      index * 1_024 < stored.size
        and block == stored[index * 1_024..min((index + 1) * 1_024, stored.size)]
    }
  }

  start = Int(index) * block_size
  size = min(block_size, image.size - start)
  io.open(path_of(data, image)).read_exact(start, size) catch io.Error(e) {
    if e.reason is not :missing | :not_folder | :is_folder { fail e }
    none
  }
}

pub fn path_of(data: Path, image: Image) -> Path { "{data}/images/{codec.hex(image.digest)}" }

// Checks a file against an image, without holding it all in memory.
import io
import sha256
import system
import ./names { Image }

pub fn has_digest(path: Path, image: Image) -> Bool {
  claim never uses files except [files.read]
  claim every contents: List<u8> {
    if succeeds and io.holds(path.display(), contents) {
      result == (sha256.sha256_of(contents) == image.digest)
    }
  }

  var hash = sha256.Sha256.new(), input = io.reader(path)
  while input.fill(1) > 0 {
    invariant input.name == path.display() and input.end == system.no_limit
    invariant every contents: List<u8> {
      if io.holds(path.display(), contents) {
        input.position() <= contents.size and hash.has_input(contents[..input.position()])
      }
    }

    hash.add(input.buffered())
    input.skip(input.buffered().size)
  }

  hash.digest() == image.digest
}

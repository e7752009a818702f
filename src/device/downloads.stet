// The names that the client gives its downloads. They're the only files that it may remove, since
// the rest of its folder is the owner's.
import codec
import io
import /share/names { Image }

pub type Name = Text where is_name(it)

// A copy of a finished download, which is on the disk before it gets this name.
pub const whole: Name = "whole.part"

// The blocks of an image that have arrived so far.
pub fn partial(image: Image) -> Name { Name("{codec.hex(image.digest)}.part") }

fn is_name(name: Str) -> Bool {
  stem = name.strip_suffix(".part") else return false
  stem == "whole" or (stem.size == 64 and stem.bytes.all(c => c is '0'..='9' | 'a'..='f'))
}

pub fn path(folder: Path, name: Name) -> Path { "{folder}/{name}" }

pub fn remove(folder: Path, name: Name) {
  claim before io.remove(removed, _) { removed == path(folder, name) }
  claim never uses files except [io.remove]

  io.remove(path(folder, name))
}

pub fn remove_all_but(folder: Path, kept: Name) {
  claim before remove(_, name) { name != kept }

  for found in io.list_names(folder) {
    if Name.of(found) is some(name) and name != kept { remove(folder, name) }
  }
}

// The care of whole.part, the checked copy of a finished download. An update that's refused
// permission leaves it for the next, since writing it again wears out flash.
import io
import /share/image_file { has_digest }
import /share/names { Image }
import ./downloads
import ./problem { Problem }

pub fn path(folder: Path) -> Path { downloads.path(folder, downloads.whole) }

// Leaves the image in whole.part, and no other download. Unless it's there already, `download` is
// given the file to fetch it into.
pub fn prepare<E>(folder: Path, image: Image, download: fn(Path) fails E) {
  if not is_kept(folder, image) {
    partial = downloads.partial(image)
    downloads.remove_all_but(folder, partial)
    download(downloads.path(folder, partial))

    // If a sync failed in an earlier run, the download can read back right and yet not be on the
    // disk. So it's a new copy that is synced, checked and handed over.
    io.copy_file(downloads.path(folder, partial), path(folder))
    if not has_digest(path(folder), image) {
      downloads.remove(folder, partial)
      fail Problem.bad_image
    }
  }

  downloads.remove_all_but(folder, downloads.whole)
}

// A copy that's missing or can't be read counts as not kept. If the trouble may pass, this fails.
fn is_kept(folder: Path, image: Image) -> Bool {
  claim before has_digest(checked, _) { checked == path(folder) }

  has_digest(path(folder), image) catch io.Error(e) {
    if e.reason.is_transient() { fail e }
    false
  }
}

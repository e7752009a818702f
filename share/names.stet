// The names that devices, operators and the server all use.

pub type Model = Text where is_name(it)

// Identifies a device among those of its model.
pub type Serial = Text where is_name(it)

pub const max_name_size = 64

// A name has no spaces or control characters, so it's safe in the console's lines.
fn is_name(text: Str) -> Bool {
  1 <= text.size <= max_name_size and text.bytes.all(c => c is '!'..='~')
}

// A later release has a greater version.
pub data Version { major: u16, minor: u16, patch: u16 }

pub Version is Ordered

pub Version is Shown, FromText {
  misfit = "must be a version such as 1.4.2"

  fn text(self) -> Text { "{@major}.{@minor}.{@patch}" }

  fn read(text: Str) -> Version? {
    [major, minor, patch] = text.split('.').list()[..] else return none
    Version {
      major: try read_part(major),
      minor: try read_part(minor),
      patch: try read_part(patch),
    }
  }
}

fn read_part(digits: Str) -> u16? { u16.of(try digits.parse_digits(10)) }

// The size of an image in bytes.
pub const max_image_size = 256 << 20

pub type ImageSize = Int where 1 <= it <= max_image_size

// A SHA-256.
pub type Digest = [u8; 32]

// What a device needs to know to fetch an image and check it.
pub data Image { size: ImageSize, digest: Digest }

// Digests, devices' keys and fingerprints all have 32 bytes. Returns none for any other number.
pub fn to_32_bytes(bytes: [u8]) -> [u8; 32]? {
  claim never panics

  if bytes.size != 32 { return none }
  var array = [u8(0); 32]
  for at, byte in bytes { array[at] = byte }
  array
}

expect Version.read("1.10.2") == Version { major: 1, minor: 10, patch: 2 }
expect Version { major: 1, minor: 10, patch: 0 } > Version { major: 1, minor: 9, patch: 7 }
expect Version.read(each("", "1.2", "1.2.3.4", "1..3", "1.2.-3", "1.2.65536", "v1.2.3")) is none
expect Model.of(each("", "two words", "é", "line\n")) is none

// Why an operator's command was rejected. The console replies with ERR, the word and the message.
pub table Rejection | word: Str    | message: Str {
  unknown           | "unknown"    | "there's no such command"
  arguments         | "arguments"  | "that's the wrong number of arguments"
  name              | "name"       | "a model or a serial is 1 to 64 printable ASCII characters"
  version           | "version"    | "a version is three numbers up to 65535, such as 1.4.2"
  option            | "option"     | "use first=1..1000000000 growth=2..1000 tolerance=0..49 download=1s..1y silence=1s..1y soak=0s..1y sha256=<64 hex digits>"
  soak              | "option"     | "a soak is from 0s to 1y, such as 10m"
  file              | "file"       | "that file isn't in the images folder, or can't be read"
  size              | "size"       | "an image has from 1 byte to 256 MiB"
  digest            | "digest"     | "that file's SHA-256 isn't the one given"
  missing           | "missing"    | "there's no such release"
  superseded        | "superseded" | "a newer release has replaced that one, so name the newer"
  halted            | "halted"     | "that release is halted for good, so publish a newer one"
  stale             | "stale"      | "the model already has that version or a newer one"
}

// A device's client, for one that runs Linux or as a model for one that doesn't.
import cli
import codec
import io
import settings
import /share/image_file { has_digest }
import /share/names { Image, Model, Serial, to_32_bytes, Version }
import /share/wire { block_size, DeviceKey, Outcome, Refusal, Reply }
import ./downloads
import ./link { Link, Unreachable }
import ./problem { Problem }
import ./whole

// Fetches a firmware update, or reports on one. The device's key is in DEVICE_KEY.
data Options { server: settings.Peer, model: Model, serial: Serial, action: Action }

Options is cli.Cli { action as "COMMAND" }

type Action =
  | update(running: Version, folder: cli.File)  // fetch a newer image, and get permission for it
  | report(version: Version, outcome: Outcome)  // say whether it succeeded or failed

// The exit code is 0 if it's done, 1 for a failure, 2 for a bad setting, and 3 if the server said
// no.
fn main() -> u8 {
  options = cli.read<Options>("device") catch e { return cli.report(e) }
  key = read_key() else return io.report(2, "device: DEVICE_KEY has to be 64 hex digits")
  run(options, key) catch e {
    return match e {
      Refusal(refusal) => {
        Console.print(refusal.name)
        3
      }
      Unreachable(_) => io.report(1, "device: the server is down or busy, or the key is wrong")
      Problem(problem) => io.report(1, "device: {problem.message}")
      io.Error(failure) => io.report(1, "device: {failure}")
    }
  }

  0
}

fn read_key() -> DeviceKey? {
  to_32_bytes(try codec.from_hex((try settings.secret("DEVICE_KEY")).expose()))
}

fn run(options: Options, key: DeviceKey) {
  var link = Link(options.server, options.model, options.serial, key)
  match options.action {
    :update(running, folder) => Console.print("install {update(edit link, running, folder.path())}")
    :report(version, outcome) => {
      reply = link.ask(:report(version, outcome))
      if reply is not :recorded { fail_with(reply) }
      Console.print("recorded")
    }
  }
}

// Returns the new version, whose image is then VERSION.bin in the folder.
fn update(edit link: Link, running: Version, folder: Path) -> Version {
  // An image is only handed over if it matched its digest and the server's last word was yes.
  // Both have to be about the release that was offered.
  claim before io.rename(from, to, _) {
    any Link.ask(_, question) returned :offer(version, image) {
      question == :check(running)
        and has_digest(from, image) returned true
        and last Link.ask(_, asked) returned :permitted
        and asked == :install(version)
        and to == image_path(folder, version)
    }
  }

  claim if succeeds {
    any io.rename(_, to, _) returned _ { to == image_path(folder, result) }
  }

  // The harm: a device is waited for, and may count as silent, with nothing to install.
  claim before Link.ask(_, asked) {
    if asked is :install(version) {
      any Link.ask(_, _) returned :offer(offered, image) {
        offered == version and last has_digest(whole.path(folder), image) returned true
      }
    }
  }

  // A copy that's sound is left alone until it's handed over, and a kept one is always tried first.
  claim after has_digest returned true { download never called and io.copy_file never called }
  claim before downloads.remove(_, name) { name != downloads.whole or not has_digest returned true }
  claim before download() { whole.is_kept(folder) returned false }

  claim never uses files except [
    files.read,
    download,
    downloads.remove,
    io.copy_file,
    io.lock,
    io.make_folders,
    io.rename,
  ]

  offer = link.ask(:check(running))
  :offer(version, image) = offer else fail_with(offer)

  io.make_folders(folder)

  // A second run would replace the image that this one has checked.
  _lock = io.lock("{folder}/", 0s) catch io.Error { reason: :busy, .. } { fail Problem.in_use }

  whole.prepare(folder, image, partial => download(edit link, version, image, partial))

  permission = link.ask(:install(version))
  if permission is not :permitted { fail_with(permission) }
  io.rename(whole.path(folder), image_path(folder, version))
  version
}

fn image_path(folder: Path, version: Version) -> Path { "{folder}/{version.text()}.bin" }

// Carries on from the last whole block that an earlier run wrote.
fn download(edit link: Link, version: Version, image: Image, path: Path) {
  claim never uses files except [files.read, io.open_to_write, io.File.write_at]

  file = io.open_to_write(path)
  for index in file.size() / block_size..image.size.ceil_div(block_size) {
    reply = link.ask(:block(version, u32(index)))
    :block(bytes) = reply else fail_with(reply)
    file.write_at(index * block_size, bytes)
  }
}

fn fail_with(reply: Reply) -> never {
  if reply is :refused(refusal) { fail refusal }
  fail Problem.bad_reply
}

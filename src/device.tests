// The real device client, on a machine of its own, with the real server.
import codec
import io
import tasks
import server/scenarios { CommandResult, heal_network, host, partition, wait }
import /share/wire { Question }
import ./scene {
  command, copy_path, counts, firmware, hex_digest, device_key, run_client, sample_image,
  start_rollout, with_server,
}

with scenarios

fn update() -> CommandResult { run_client("update 1.0.0 updates") }

fn partial() -> Text { "updates/{hex_digest(firmware())}.part" }

fn installed() -> List<u8>? { host("lamp").read_file_bytes("updates/2.0.0.bin") }

test "a device updates and reports" {
  with_server(() => {
    expect update() == CommandResult { exit_code: 3, stdout: "nothing_newer\n" }
    start_rollout("first=1", admitted: 0)
    older = "updates/{other_digest()}.part"
    host("lamp").write_file(older, "left by another release")
    expect update() == CommandResult { stdout: "install 2.0.0\n" }
    expect installed() == firmware() and host("lamp").read_file(older) is none
    expect run_client("report 2.0.0 succeeded") == CommandResult { stdout: "recorded\n" }
    expect counts("lamp") == "open wave=2 places=5 succeeded=1"
  })
}

test "a device's failure is reported as one, and a report that isn't counted says so" {
  with_server(() => {
    start_rollout("first=1", admitted: 1)
    expect run_client("report 2.0.0 failed")
      == CommandResult { exit_code: 3, stdout: "not_permitted\n" }
    expect update().exit_code == 0
    expect run_client("report 2.0.0 failed") == CommandResult { stdout: "recorded\n" }
    expect counts("lamp") == "halted wave=1 places=1 failed=1"
  })
}

test "a download carries on from its last whole block" {
  with_server(() => {
    start_rollout("", admitted: 0)

    // If the first block were fetched again, it would now be wrong.
    scenarios.write_file(
      copy_path(firmware()),
      concat([List.filled(1_024, u8(0)), firmware()[1_024..]]),
    )
    host("lamp").write_file(partial(), firmware()[..each(1_024, 1_500, 2_500)])
    expect update().exit_code == 0 and installed() == firmware()
  })
}

test "a download that was damaged on the device is thrown away, and not installed" {
  with_server(() => {
    start_rollout("", admitted: 0)
    host("lamp").write_file(partial(), List.filled(each(1_024, 5_000), u8(0)))
    expect update().exit_code == 1 and installed() is none
    expect counts("lamp") == "open wave=1 places=20 downloading=1"
    expect update().exit_code == 0 and installed() == firmware()
  })
}

test "a finished download isn't installed after a halt" {
  with_server(() => {
    start_rollout("", admitted: 1)
    host("lamp").write_file(partial(), firmware())
    expect command("HALT lamp 2.0.0") == "OK"
    expect update() == CommandResult { exit_code: 3, stdout: "halted\n" } and installed() is none
  })
}

test "a halt that comes while the client checks its finished download still stops it" {
  with_server(() => {
    start_rollout("", admitted: 0)
    host("lamp").write_file(partial(), firmware())
    host("lamp").set_disk_fault(:slow(5s))
    (result, _) = tasks.all(update, () => {
      wait(2s)
      expect counts("lamp") == "open wave=1 places=20 downloading=1"
      expect command("HALT lamp 2.0.0") == "OK"
    })

    expect result == CommandResult { exit_code: 3, stdout: "halted\n" } and installed() is none
  })
}

test "a run that overlaps another doesn't swap the image that the other has checked" {
  with_server(() => {
    start_rollout("", admitted: 0)
    scenarios.write_file("images/next.bin", "another build")
    host("lamp").set_disk_fault(:slow(5s))
    (first, _) = tasks.all(update, () => {
      // The first run has its permission, and is waiting for its disk.
      expect scenarios.becomes_true(1m, () => counts("lamp").ends_with("installing=1"))
      host("lamp").set_disk_fault(:ok)

      // The second is offered another release, and would have to wait for its own permission.
      expect command("PUBLISH lamp 3.0.0 next.bin") == "OK"
      expect scene.lamp(1).ask(:check(scene.v1)) is some(:offer(_, _))
      scenarios.set_disk_fault(:slow(10s))
      expect update()
        == CommandResult { exit_code: 1, stderr: "device: another update is using that folder\n" }
    })

    expect first == CommandResult { stdout: "install 2.0.0\n" }
    expect installed() == firmware()
  })
}

test "whenever a second run starts, the first still hands over its image" {
  with_server(() => {
    start_rollout("", admitted: 0)

    // The first run waits for the disk at each step, and the second overtakes it at any of them.
    host("lamp").set_disk_fault(:slow(1s))
    delay = 1s * each(1..10) + 500ms
    (first, _) = tasks.all(update, () => {
      wait(delay)
      host("lamp").set_disk_fault(:ok)
      _ = update()
    })

    expect first == CommandResult { stdout: "install 2.0.0\n" } and installed() == firmware()
    expect counts("lamp") == "open wave=1 places=20 installing=1"
  })
}

test "a device waits out a short outage, and gives up if its key is wrong" {
  with_server(() => {
    start_rollout("", admitted: 0)
    expect run_client("update 1.0.0 updates", key_setting: scene.key_setting_of("2")).exit_code == 1

    partition([host("lamp")])
    (result, _) = tasks.all(update, () => {
      wait(10s)
      heal_network()
    })

    expect result.exit_code == 0
  })
}

test "without a well-formed key, the client sends nothing and makes no folder" {
  with_server(() => {
    start_rollout("", admitted: 0)
    digits = codec.hex(device_key("lamp", "1"))
    setting = each("", "DEVICE_KEY={digits[2..]}", "DEVICE_KEY=g{digits[1..]}")
    expect run_client("update 1.0.0 updates", key_setting: setting)
      == CommandResult { exit_code: 2, stderr: "device: DEVICE_KEY has to be 64 hex digits\n" }
    expect Udp.write never called
    expect not host("lamp").edit_disk(disk => disk.is_folder("updates"))
  })
}

test "whatever fails, a device installs the right image and counts once" {
  with_server(() => {
    start_rollout("", admitted: 0)
    _ = simulate(update)
    expect installed() is none or installed() == firmware()

    // The first try may only find that a power failure has damaged the download.
    expect update().exit_code == 0 or update().exit_code == 0
    expect installed() == firmware() and run_client("report 2.0.0 succeeded").exit_code == 0
    expect counts("lamp") == "open wave=1 places=20 succeeded=1"
  })
}

test "an image isn't lost to a power failure because an earlier run's sync failed" {
  with_server(() => {
    start_rollout("", admitted: 0)
    faults = "error(Disk.sync_yielding, 4, failed(other)), late_power_loss(after_failed_sync, 1)"
    expect simulate(replay: faults, update).exit_code == 1
    expect update().exit_code == 0 and installed() == firmware()
  })
}

fn write_in_folder(name: Str, contents: [u8]) {
  host("lamp").write_file("updates/{name}", contents)
}

fn folder() -> Map<Text, List<u8>> {
  var found = Map<Text, List<u8>>()
  for path, contents in host("lamp").edit_disk(disk => copy disk.files) {
    if path.strip_prefix("updates/") is some(name) { found[name] = contents }
  }

  found
}

fn other_digest() -> Text { hex_digest("another image") }

test "an update removes its downloads of other images, and leaves the owner's files" {
  with_server(() => {
    start_rollout("", admitted: 0)
    var expected = Map.of_pairs([(Text("2.0.0.bin"), firmware())])
    for name in ["video.mp4.part", "abc.part", "notes.txt"] {
      write_in_folder(name, "the owner's")
      expected[name] = copy "the owner's".bytes
    }

    write_in_folder("{other_digest()}.part", "another")
    write_in_folder("whole.part", "another image")
    expect update() == CommandResult { stdout: "install 2.0.0\n" }
    expect folder().keys().sorted() == expected.keys().sorted() and folder() == expected
  })
}

// Parts of names that are the client's own, or nearly so.
type Stem =
  | digest
  | capitals
  | digit_short
  | byte_short
  | byte_long
  | not_hex
  | whole
  | version
  | empty

table Prefix | spelling: Str {
  bare       | ""
  dot        | "."
  word       | "my-"
}

table Ending | spelling: Str {
  part       | ".part"
  twice      | ".part.part"
  backup     | ".part~"
  capitals   | ".PART"
  bin        | ".bin"
}

fn Stem.spelling(self) -> Text {
  match self {
    :digest => other_digest()
    :capitals => other_digest().upper_ascii()
    :digit_short => other_digest()[1..]
    :byte_short => other_digest()[2..]
    :byte_long => "{other_digest()}00"
    :not_hex => "g{other_digest()[1..]}"
    :whole => "whole"
    :version => "1.0.0"
    :empty => ""
  }
}

test "however an update ends, every file that hasn't one of the client's names is as it was" {
  with_server(() => {
    start_rollout("", admitted: 1)
    var names = List<Text>()
    for prefix in Prefix.all {
      for stem in Stem.all {
        for ending in Ending.all {
          names.push(prefix.spelling + stem.spelling() + ending.spelling)
        }
      }
    }

    for name in names { write_in_folder(name, name) }
    exit_code = each(0, 1, 3)
    if exit_code == 1 {
      host("lamp").write_file(partial(), List.filled(1_024, u8(0)))
    }

    if exit_code == 3 { scene.pause() }
    expect update().exit_code == exit_code

    left = folder()
    expect names.filter(name => left.get(name) != some(copy name.bytes))
      == ["{other_digest()}.part", "whole.part"]
  })
}

fn large_image() -> List<u8> { sample_image(2 << 20) }

// Updates on a disk where writing even one byte to a file fails.
fn update_without_writing() -> CommandResult {
  usual = host("lamp").edit_disk(disk => replace(edit disk.max_file_size, 0))
  result = update()
  host("lamp").edit_disk(disk => { disk.max_file_size = usual })
  result
}

const refused = CommandResult { exit_code: 3, stdout: "wave_full\n" }

// The lamp has a place, but the release is paused.
fn start_paused(image: [u8]) {
  scenarios.write_file("images/fw.bin", image)
  start_rollout("", admitted: 1)
  scene.pause()
}

test "a finished download isn't written again while permission is refused" {
  with_server(() => {
    image = large_image()
    start_paused(image)
    expect update() == refused
    for _ in 0..3 {
      expect update_without_writing() == refused and installed() is none
    }

    scene.resume()
    expect update_without_writing() == CommandResult { stdout: "install 2.0.0\n" }
    expect folder().keys() == ["2.0.0.bin"] and installed() == image
  })
}

test "a finished download that's changed during a pause is fetched again, and not installed" {
  with_server(() => {
    image = large_image()
    start_paused(image)
    expect update() == refused
    for name, contents in folder() {
      var changed = copy contents
      changed[1_000_000] ^= 1
      write_in_folder(name, changed)
    }

    scene.resume()
    for _ in 0..3 {
      expect installed() is none and counts("lamp") == "open wave=1 places=20 downloading=1"
      if update() == CommandResult { stdout: "install 2.0.0\n" } { break }
    }

    expect installed() == image
  })
}

// What the client has asked so far, over all of its runs.
fn questions() -> List<Question> {
  Udp.write.calls.filter_map(call => wire.decode_request(call.args.bytes)?.question)
}

fn blocks_asked_for() -> Int { questions().count(question => question is :block(_, _)) }

test "a kept image outlasts a halt, and serves a newer release of the same bytes" {
  with_server(() => {
    image = sample_image(3_000)
    start_paused(image)
    kept = Map.of_pairs([(Text("whole.part"), copy image)])
    expect update() == refused and folder() == kept and blocks_asked_for() == 3

    expect command("HALT lamp 2.0.0") == "OK"
    expect update_without_writing() == CommandResult { exit_code: 3, stdout: "halted\n" }
    expect folder() == kept

    expect command("PUBLISH lamp 2.0.1 fw.bin") == "OK"
    expect update() == CommandResult { stdout: "install 2.0.1\n" } and blocks_asked_for() == 3
    expect folder() == Map.of_pairs([(Text("2.0.1.bin"), image)])
  })
}

// What happens to each of the client's files between two updates.
type Mishap = nothing | flipped(at: u16) | cut_to(u16) | grown | removed
type Mishaps = List<Mishap> where it.size <= 5

fn spoil_files(mishap: Mishap) {
  for name, contents in folder() {
    var bytes = copy contents
    match mishap {
      :nothing => continue
      :flipped(at) => if not bytes.is_empty() { bytes[at % bytes.size] ^= 1 }
      :cut_to(size) => bytes.truncate(size % 2_500)
      :grown => bytes.push(0)
      :removed => {
        _ = host("lamp")
          .run_function(() => io.remove("updates/{name}") catch _ { panic("it's there") })
        continue
      }
    }

    write_in_folder(name, bytes)
  }
}

test "the client only asks to install while it holds the image, and never writes a sound one again" (
  mishaps: Mishaps,
  last: Mishap,
) {
  with_server(() => {
    start_paused(firmware())
    expect update() == refused
    for mishap in mishaps {
      spoil_files(mishap)
      if mishap is not :nothing { expect update() == refused }
      expect folder().values().has(firmware()) and installed() is none
      expect update_without_writing() == refused
    }

    spoil_files(last)
    scene.resume()
    expect update().exit_code == 0
    expect folder().keys() == ["2.0.0.bin"] and installed() == firmware()
  })
}

test "room for the image twice is enough, whatever an earlier update left" {
  with_server(() => {
    start_paused(firmware())
    wrong = firmware().reversed()
    if each(true, false) { write_in_folder("whole.part", each(firmware(), wrong)) }
    match each(0..3) {
      0 => host("lamp").write_file(partial(), firmware()[..each(1_024, 2_500)])
      1 => write_in_folder("{other_digest()}.part", wrong)
      else => {}
    }

    room = 2 * firmware().size - folder().values().sum(contents => contents.size)
    host("lamp").edit_disk(disk => { disk.free_bytes = room })
    expect update() == refused and update_without_writing() == refused
    scene.resume()
    expect update().exit_code == 0
      and folder().keys() == ["2.0.0.bin"]
      and installed() == firmware()
  })
}

test "whatever fails before a refusal, the image that's kept outlasts a power failure" {
  with_server(() => {
    start_paused(firmware())
    _ = simulate(update)
    scene.resume()
    expect update().exit_code == 0 or update().exit_code == 0
    host("lamp").power_loss()
    expect installed() == firmware()
  })
}

test "a kept image that can't be read is fetched again, unless the trouble may pass" {
  with_server(() => {
    start_paused(firmware())
    expect update() == refused
    scene.resume()
    if each(true, false) {
      Disk.read_at_yielding.answer_next(:failed(:other))
      expect update().exit_code == 0
    } else {
      Disk.read_at_yielding.answer_next(:failed(:busy))
      expect update().exit_code == 1 and update_without_writing().exit_code == 0
    }

    expect installed() == firmware()
  })
}

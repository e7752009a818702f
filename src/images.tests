// The server's copy of an image is damaged while the server is down.
import sha256
import server/scenarios { checkpoint, kill, remove_file, start, write_file }
import /share/names { Image, Model, Version }
import /share/wire
import ./scene { command, counts, Device, lamp, v1, v2, with_server }

with scenarios

fn lamp_image() -> List<u8> { List.filled_by(3_000, i => u8(i % 251)) }

fn fan_image() -> List<u8> { List.filled_by(3_000, i => u8(i % 241)) }

fn lamp_copy() -> Text { scene.copy_path(lamp_image()) }

fn fan() -> Device { Device { model: "fan", serial: "1" } }

fn expect_download(device: Device, version: Version, image: [u8]) {
  expect device.ask(:check(v1))
    == :offer(version, Image { size: image.size, digest: sha256.sha256(image) })
  for index, block in image.chunks(1_024) {
    expect device.ask(:block(version, u32(index))) == :block(block)
  }
}

// Publishes for lamps and fans, has lamp 1 download, and stops the server.
fn publish_both() {
  write_file("images/lamp.bin", lamp_image())
  write_file("images/fan.bin", fan_image())
  for model in ["lamp", "fan"] {
    expect command("PUBLISH {model} 2.0.0 {model}.bin first=2") == "OK"
  }

  expect_download(lamp(1), v2, lamp_image())
  kill()
}

fn is_marked(model: Str) -> Bool { command("STATUS {model}").contains(" image=damaged") }

type Damage = flipped(at: u16, bit: u8) | cut_to(u16) | longer(by: u8) | missing | unreadable

fn damage_copy(damage: Damage) {
  var bytes = lamp_image()
  match damage {
    :flipped(at, bit) => bytes[at % 3_000] ^= 1 << (bit % 8)
    :cut_to(size) => bytes.truncate(size % 3_000)
    :longer(by) => bytes.grow_by(1 + Int(by), 0)
    :missing => return remove_file(lamp_copy())
    :unreadable => return scenarios.main_host().edit_disk(disk => disk.denied.push(lamp_copy()))
  }

  write_file(lamp_copy(), bytes)
}

test "a damaged image is reported and held back, and the rest goes on" {
  with_server(() => {
    publish_both()
    damage_copy(each(:flipped(2_999, 0), :cut_to(2_999), :longer(0), :missing, :unreadable))
    since = checkpoint()
    start([])
    expect command("STATUS lamp").lines()[1..] == [
      "lamp 2.0.0 open wave=1 places=2 downloading=1 installing=0 succeeded=0 failed=0 silent=0"
        + " successes_needed=2 failures_allowed=0 image=damaged",
    ]
    expect since.log_lines()
      .any(line => line.contains("lamp") and line.contains("2.0.0") and line.contains(lamp_copy()))

    for number in 1..=2 { expect lamp(number).ask(:check(v1)) == :refused(:busy) }
    expect lamp(1).ask(:block(v2, 0)) == :refused(:busy)
    expect counts("lamp") == "open wave=1 places=2 downloading=1 image=damaged"

    // What wouldn't have got an offer or a block gets its usual answer.
    expect lamp(3).ask(:check(v2)) == :refused(:nothing_newer)
    expect lamp(2).ask(:block(v2, 0)) == :refused(:not_admitted)
    expect lamp(1).ask(:block(v2, 3)) == :refused(:no_such_block)
    lamp(1).install()
    lamp(1).report(:succeeded)
    expect lamp(1).ask(:check(v1)) == :refused(:reported)

    expect not is_marked("fan")
    expect_download(fan(), v2, fan_image())
  })
}

test "whatever the damage, every release of that image is held back, and no other" (
  damage: Damage,
  is_shared: Bool,
) {
  with_server(() => {
    publish_both()
    start([])
    expect command("PUBLISH plug 2.0.0 {if is_shared { "lamp" } else { "fan" }}.bin") == "OK"
    kill()
    damage_copy(damage)
    start([])
    for (model, is_damaged) in [("fan", false), ("lamp", true), ("plug", is_shared)] {
      device = Device { model: Model(model), serial: "2" }
      expect is_marked(model) == is_damaged
      if is_damaged {
        expect device.ask(:check(v1)) == :refused(:busy)
      } else {
        expect_download(device, v2, fan_image())
      }
    }
  })
}

fn start_damaged() {
  publish_both()
  damage_copy(:flipped(0, 0))
  start([])
  expect is_marked("lamp")
}

test "restoring the file and restarting clears the mark" {
  with_server(() => {
    start_damaged()
    write_file(lamp_copy(), lamp_image())
    start([])
    expect not is_marked("lamp")
    expect_download(lamp(2), v2, lamp_image())
  })
}

test "a release that's published since the start isn't marked, even with the same image" {
  with_server(() => {
    start_damaged()
    expect command("PUBLISH lamp 2.0.1 lamp.bin") == "OK"
    expect command("STATUS lamp").contains("\nlamp 2.0.0 superseded ") and not is_marked("lamp")
    expect_download(lamp(2), Version { ..v2, patch: 1 }, lamp_image())
  })
}

test "a damaged release can be halted, and is then neither marked nor checked" {
  with_server(() => {
    start_damaged()
    expect command("HALT lamp 2.0.0") == "OK" and not is_marked("lamp")
    expect not command("HISTORY lamp 2.0.0").contains("damaged")
    for question in [wire.Question.check(v1), :block(v2, 0)] {
      expect lamp(1).ask(question) == :refused(:halted)
    }

    since = checkpoint()
    start([])
    expect not since.was_logged("damaged")
  })
}

test "a damaged release's wave can be full, and its deadlines pass" {
  with_server(() => {
    write_file("images/fw.bin", lamp_image())
    scene.start_rollout("first=1 silence=5s", admitted: 1)
    lamp(1).install()
    damage_copy(:missing)
    start([])
    expect is_marked("lamp") and lamp(2).ask(:check(v1)) == :refused(:wave_full)
    scenarios.wait(7s)
    expect counts("lamp") == "halted wave=1 places=1 silent=1"
  })
}

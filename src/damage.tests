// The server's copy of an image is damaged, while the server is down or while it runs.
import tasks
import server/scenarios {
  Checkpoint, checkpoint, kill, main_host, remove_file, set_disk_fault, start, wait, write_file,
}
import /share/names { Model, Version }
import /share/wire { Question }
import ./scene {
  command, copy_path, counts, Device, lamp, offer_of, sample_image, v1, v2, with_server,
}

with scenarios

// Two images of 3,000 bytes, which any model may be given.
table Build | period: u8 {
  lamp      | 251
  bell      | 241
}

fn Build.bytes(self) -> List<u8> { sample_image(3_000, @period) }

fn Build.path(self) -> Text { copy_path(@bytes()) }

type Damage =
  | flipped(at: u16, bit: u8)
  | cut_to(u16)
  | longer(by: u8)
  | missing
  | unreadable
  | now_a_folder

// Damage that a request for the last block finds. A start finds any.
table Loss  | damage: Damage {
  cut_short | :cut_to(2_000)
  removed   | :missing
}

fn Build.spoil(self, damage: Damage) {
  var bytes = @bytes()
  match damage {
    :flipped(at, bit) => bytes[at % 3_000] ^= 1 << (bit % 8)
    :cut_to(size) => bytes.truncate(size % 3_000)
    :longer(by) => bytes.grow_by(1 + Int(by), 0)
    :missing => return remove_file(@path())
    :unreadable => return main_host().edit_disk(disk => disk.denied.push(@path()))
    :now_a_folder => {
      remove_file(@path())
      return main_host().edit_disk(disk => { disk.folders[@path()] = true })
    }
  }

  write_file(@path(), bytes)
}

fn Build.restore(self) { write_file(@path(), @bytes()) }

fn publish(release: Str, build: Build, options: Str = "") {
  write_file("images/{build.name}.bin", build.bytes())
  expect command("PUBLISH {release} {build.name}.bin {options}") == "OK"
}

fn first_of(model: Str) -> Device { Device { model: Model(model), serial: "1" } }

fn expect_download(device: Device, version: Version, build: Build) {
  expect device.ask(:check(v1)) == offer_of(version, build.bytes())
  for index, block in build.bytes().chunks(1_024) {
    expect device.ask(:block(version, u32(index))) == :block(block)
  }
}

// Only a model's newest release can show a mark, and it's at the end of the line.
fn is_marked(model: Str) -> Bool {
  status = command("STATUS {model}")
  has_mark = status.ends_with(" image=damaged")
  expect status.count("damaged") == if has_mark { 1 } else { 0 }
  has_mark
}

// Counts the times that the log has said to restore a model's file.
fn warnings(since: Checkpoint, model: Str) -> Int {
  since.log_lines().count(line => line.contains("restore") and line.contains(model))
}

// ## Found by a start

// Lamps and fans have different images, and lamp 1 has downloaded its own.
fn stop_after_download() {
  publish("lamp 2.0.0", :lamp, "first=2")
  publish("fan 2.0.0", :bell, "first=2")
  expect_download(lamp(1), v2, :lamp)
  kill()
}

test "a damaged image is reported and held back, and the rest goes on" {
  with_server(() => {
    stop_after_download()
    Build.lamp.spoil(each(:flipped(2_999, 0), :cut_to(2_999), :longer(0), :missing, :unreadable))
    since = checkpoint()
    start([])
    expect command("STATUS lamp").lines()[1..] == [
      "lamp 2.0.0 open wave=1 places=2 downloading=1 installing=0 succeeded=0 failed=0 silent=0"
        + " successes_needed=2 failures_allowed=0 image=damaged",
    ]
    expect since.log_lines().any(
      line => line.contains("lamp") and line.contains("2.0.0") and line.contains(Build.lamp.path())
    )

    for number in 1..=2 { expect lamp(number).ask(:check(v1)) == :refused(:busy) }
    expect lamp(1).ask(:block(v2, 0)) == :refused(:busy)
    expect counts("lamp") == "open wave=1 places=2 downloading=1 image=damaged"

    // What wouldn't have got an offer or a block gets its usual answer.
    expect lamp(3).ask(:check(v2)) == :refused(:nothing_newer)
    expect lamp(2).ask(:block(v2, 0)) == :refused(:not_admitted)
    expect lamp(1).ask(:block(v2, 3)) == :refused(:no_such_block)
    lamp(1).install()
    lamp(1).report(:succeeded)
    expect lamp(1).ask(:check(v1)) == :refused(:reported)

    expect not is_marked("fan")
    expect_download(first_of("fan"), v2, :bell)
  })
}

test "whatever the damage, every release of that image is held back, and no other" (
  damage: Damage,
  is_shared: Bool,
) {
  with_server(() => {
    stop_after_download()
    start([])
    publish("plug 2.0.0", if is_shared { :lamp } else { :bell })
    kill()
    Build.lamp.spoil(damage)
    start([])
    for (model, is_damaged) in [("fan", false), ("lamp", true), ("plug", is_shared)] {
      device = Device { model: Model(model), serial: "2" }
      expect is_marked(model) == is_damaged
      if is_damaged {
        expect device.ask(:check(v1)) == :refused(:busy)
      } else {
        expect_download(device, v2, :bell)
      }
    }
  })
}

fn start_damaged() {
  stop_after_download()
  Build.lamp.spoil(:flipped(0, 0))
  start([])
  expect is_marked("lamp")
}

test "restoring the file and restarting clears the mark" {
  with_server(() => {
    start_damaged()
    Build.lamp.restore()
    start([])
    expect not is_marked("lamp")
    expect_download(lamp(2), v2, :lamp)
  })
}

test "a release that's published since the start isn't marked, even with the same image" {
  with_server(() => {
    start_damaged()
    publish("lamp 2.0.1", :lamp)
    expect command("STATUS lamp").contains("\nlamp 2.0.0 superseded ") and not is_marked("lamp")
    expect_download(lamp(2), Version { ..v2, patch: 1 }, :lamp)
  })
}

test "a damaged release can be halted, and is then neither marked nor checked" {
  with_server(() => {
    start_damaged()
    expect command("HALT lamp 2.0.0") == "OK" and not is_marked("lamp")
    expect not command("HISTORY lamp 2.0.0").contains("damaged")
    for question in [Question.check(v1), :block(v2, 0)] {
      expect lamp(1).ask(question) == :refused(:halted)
    }

    since = checkpoint()
    start([])
    expect not since.was_logged("damaged")
  })
}

test "a damaged release's wave can be full, and its deadlines pass" {
  with_server(() => {
    write_file("images/fw.bin", Build.lamp.bytes())
    scene.start_rollout("first=1 silence=5s", admitted: 1)
    lamp(1).install()
    Build.lamp.spoil(:missing)
    start([])
    expect is_marked("lamp") and lamp(2).ask(:check(v1)) == :refused(:wave_full)
    wait(7s)
    expect counts("lamp") == "halted wave=1 places=1 silent=1"
  })
}

// ## Found by a request for a block

// Lamps and paused fans share a copy, which lamp 1 is about to download.
fn start_three() {
  publish("lamp 2.0.0", :lamp, "first=2")
  publish("fan 2.0.0", :lamp)
  publish("bell 2.0.0", :bell)
  expect command("PAUSE fan 2.0.0") == "OK" and lamp(1).ask(:check(v1)) is some(:offer(_, _))
}

fn find_loss() { expect lamp(1).ask(:block(v2, 2)) == :refused(:busy) }

test "a copy that a block finds lost holds back each release that uses it" {
  with_server(() => {
    start_three()
    since = checkpoint()
    Build.lamp.spoil(each(Loss.all).damage)
    find_loss()
    expect lamp(1).ask(:block(v2, 0)) == :refused(:busy)
    for device in [lamp(2), first_of("fan")] { expect device.ask(:check(v1)) == :refused(:busy) }

    expect command("STATUS lamp").lines()[1..] == [
      "lamp 2.0.0 open wave=1 places=2 downloading=1 installing=0 succeeded=0 failed=0 silent=0"
        + " successes_needed=2 failures_allowed=0 image=damaged",
    ]
    expect is_marked("fan") and not is_marked("bell")
    expect_download(first_of("bell"), v2, :bell)

    for _ in 0..100 { find_loss() }
    expect (warnings(since, "lamp"), warnings(since, "fan"), warnings(since, "bell")) == (1, 1, 0)
    expect since.was_logged(Build.lamp.path())
    lamp(1).install()
    lamp(1).report(:succeeded)
  })
}

test "a copy that's cut short is served up to the cut, until a request goes past it" {
  with_server(() => {
    publish("lamp 2.0.0", :lamp)
    image = Build.lamp.bytes()
    expect lamp(1).ask(:check(v1)) == offer_of(v2, image)
    Build.lamp.spoil(:cut_to(2_048))
    expect lamp(1).ask(:block(v2, 0)) == :block(image[..1_024])
    expect lamp(1).ask(:block(v2, 1)) == :block(image[1_024..2_048])
    expect lamp(2).ask(:check(v1)) == offer_of(v2, image) and not is_marked("lamp")

    for index in [u32(2), 0] { expect lamp(1).ask(:block(v2, index)) == :refused(:busy) }
    expect lamp(1).ask(:block(v2, 3)) == :refused(:no_such_block) and is_marked("lamp")
  })
}

test "a copy is lost if a folder has its name" {
  with_server(() => {
    publish("lamp 2.0.0", :lamp)
    expect lamp(1).ask(:check(v1)) is some(:offer(_, _))
    Build.lamp.spoil(:now_a_folder)
    expect main_host().edit_disk(disk => disk.is_folder(Build.lamp.path()))
    expect lamp(1).ask(:block(v2, 0)) == :refused(:busy) and is_marked("lamp")
  })
}

test "a lost copy's mark clears at a restart with the right bytes, or with a newer release" {
  with_server(() => {
    start_three()
    Build.lamp.spoil(each(Loss.all).damage)
    find_loss()
    if each(true, false) {
      Build.lamp.restore()
      expect is_marked("lamp")
      start([])
      expect_download(lamp(2), v2, :lamp)
    } else {
      publish("lamp 2.0.1", :lamp)
      expect not command("STATUS lamp").contains("damaged") and is_marked("fan")
      expect_download(lamp(2), Version { ..v2, patch: 1 }, :lamp)
      start([])
    }

    expect not command("STATUS").contains("damaged")
  })
}

test "a failure to read the copy that may pass marks nothing" {
  with_server(() => {
    start_three()
    since = checkpoint()
    Disk.open.answer_next(:failed(each(:too_many, :busy, :denied, :other)))
    expect lamp(1).ask(:block(v2, 2)) == :refused(:busy)
    expect not command("STATUS").contains("damaged") and not since.was_logged("restore")
    expect_download(lamp(2), v2, :lamp)
  })
}

test "a check that's waiting for the disk when the loss is found gets no offer" {
  with_server(() => {
    start_three()
    Build.lamp.spoil(each(Loss.all).damage)
    since = checkpoint()
    set_disk_fault(:slow(2s))
    (reply, _) = tasks.all(
      () => lamp(2).ask(:check(v1)),
      () => {
        wait(1s)
        finds = tasks.map_index(2, i => lamp(1).ask(:block(v2, 2), "{i}"))
        expect finds.all(found => found == :refused(:busy))
      },
    )

    expect reply == :refused(:busy) and warnings(since, "lamp") == 1
  })
}

test "a release that's published as a loss is found is held back unless it mended the copy" {
  with_server(() => {
    start_three()
    since = checkpoint()

    // PUBLISH waits for the disk at each step, and the loss comes during any of them.
    set_disk_fault(:slow(1s))
    delay = 1s * each(0..6) + 500ms
    _ = tasks.all(
      () => publish("plug 2.0.0", :lamp),
      () => {
        wait(delay)
        Build.lamp.spoil(Loss.cut_short.damage)
        find_loss()
      },
    )

    set_disk_fault(:ok)
    plug = first_of("plug")
    if scenarios.read_file_bytes(Build.lamp.path()) == Build.lamp.bytes() {
      expect warnings(since, "plug") == 0
      expect_download(plug, v2, :lamp)
    } else {
      expect plug.ask(:check(v1)) == :refused(:busy) and warnings(since, "plug") == 1
    }
  })
}

// ## Found either way, against a model

type Product = lamp | fan | bell

type Step =
  | publish(Product, Build)
  | lose(Build, Loss)
  | restore(Build)
  | fetch(Product)
  | pause(Product)
  | halt(Product)
  | restart

type Steps = List<Step> where it.size <= 12

data Release { build: Build, version: Version = v2, is_live: Bool = true, is_damaged: Bool = false }

// What README.md says that the server knows: each model's newest release, and its warnings so far.
data World {
  releases: List<Release> = [
    Release { build: :lamp },
    Release { build: :lamp },
    Release { build: :bell },
  ],
  warnings: List<Int> = [0, 0, 0],
  lost: Set<Build> = Set(),
}

fn World.find(edit self, build: Build) {
  if not @lost.has(build) { return }
  for at in 0..@releases.size {
    edit release = @releases[at]
    if release.is_live and release.build == build and not release.is_damaged {
      release.is_damaged = true
      @warnings[at] += 1
    }
  }
}

fn World.take_step(edit self, step: Step) {
  match step {
    :publish(product, build) => {
      version = Version { ..v2, patch: @releases[Int(product)].version.patch + 1 }
      publish("{product.name} {version}", build)
      @releases[Int(product)] = Release { build, version }
      @lost.swap_remove(build)
    }
    :lose(build, loss) => {
      build.spoil(loss.damage)
      @lost.add(build)
    }
    :restore(build) => {
      build.restore()
      @lost.swap_remove(build)
    }
    :fetch(product) => {
      Release { build, version, is_live, is_damaged } = copy @releases[Int(product)]
      _ = first_of(product.name).ask(:block(version, 2))
      if is_live and not is_damaged { @find(build) }
    }
    :pause(product) => _ = command("PAUSE {product.name} {@releases[Int(product)].version}")
    :halt(product) => {
      expect command("HALT {product.name} {@releases[Int(product)].version}") == "OK"
      @releases[Int(product)].is_live = false
    }
    :restart => {
      start([])
      for edit release in @releases { release.is_damaged = false }
      for build in Build.all { @find(build) }
    }
  }
}

test "a release is held back exactly while it's known to be damaged, whenever that was found" (
  first_loss: Loss,
  steps: Steps,
) {
  with_server(() => {
    var world = World {}
    since = checkpoint()
    for product in Product.all {
      publish("{product.name} 2.0.0", world.releases[Int(product)].build)
    }

    for step in [Step.lose(:lamp, first_loss)] + steps {
      world.take_step(step)
      for product in Product.all {
        release = world.releases[Int(product)]
        is_held_back = release.is_live and release.is_damaged
        reply = first_of(product.name).ask(:check(v1))
        expect (reply == :refused(:busy)) == is_held_back
        expect is_marked(product.name) == is_held_back
        expect warnings(since, product.name) == world.warnings[Int(product)]
      }
    }
  })
}

// The server's copy of an image is cut short or removed while the server runs.
import sha256
import tasks
import server/scenarios {
  Checkpoint, checkpoint, main_host, remove_file, set_disk_fault, start, wait, write_file,
}
import /share/names { Image, Model, Version }
import ./scene { command, counts, Device, lamp, v1, v2, with_server }

with scenarios

table Build | period: u8 {
  lamp      | 251
  bell      | 241
}

fn Build.bytes(self) -> List<u8> { List.filled_by(3_000, i => u8(i % @period)) }

fn Build.path(self) -> Text { scene.copy_path(@bytes()) }

type Loss = cut_short | removed

fn Build.lose(self, loss: Loss) {
  match loss {
    :cut_short => write_file(@path(), @bytes()[..2_000])
    :removed => remove_file(@path())
  }
}

fn publish(release: Str, build: Build, options: Str = "") {
  write_file("images/{build.name}.bin", build.bytes())
  expect command("PUBLISH {release} {build.name}.bin {options}") == "OK"
}

fn expect_download(device: Device, version: Version, build: Build) {
  expect device.ask(:check(v1))
    == :offer(version, Image { size: 3_000, digest: sha256.sha256(build.bytes()) })
  for index, block in build.bytes().chunks(1_024) {
    expect device.ask(:block(version, u32(index))) == :block(block)
  }
}

fn is_marked(model: Str) -> Bool { command("STATUS {model}").ends_with(" image=damaged") }

// Counts the times that the log has said to restore a model's file.
fn warnings(since: Checkpoint, model: Str) -> Int {
  since.log_lines().count(line => line.contains("restore") and line.contains(model))
}

// Lamps and paused fans share a copy, which lamp 1 is about to download.
fn start_three() {
  publish("lamp 2.0.0", :lamp, "first=2")
  publish("fan 2.0.0", :lamp)
  publish("bell 2.0.0", :bell)
  expect command("PAUSE fan 2.0.0") == "OK" and lamp(1).ask(:check(v1)) is some(:offer(_, _))
}

fn find_loss() { expect lamp(1).ask(:block(v2, 2)) == :refused(:busy) }

test "a copy that a block finds lost holds back each release that uses it" {
  with_server(() => {
    start_three()
    since = checkpoint()
    Build.lamp.lose(each(Loss.all))
    find_loss()
    expect lamp(1).ask(:block(v2, 0)) == :refused(:busy)
    for device in [lamp(2), Device { model: "fan", serial: "1" }] {
      expect device.ask(:check(v1)) == :refused(:busy)
    }

    expect command("STATUS lamp").lines()[1..] == [
      "lamp 2.0.0 open wave=1 places=2 downloading=1 installing=0 succeeded=0 failed=0 silent=0"
        + " successes_needed=2 failures_allowed=0 image=damaged",
    ]
    expect is_marked("fan") and not is_marked("bell")
    expect_download(Device { model: "bell", serial: "1" }, v2, :bell)

    for _ in 0..100 { find_loss() }
    expect (warnings(since, "lamp"), warnings(since, "fan"), warnings(since, "bell")) == (1, 1, 0)
    expect since.was_logged(Build.lamp.path())
    lamp(1).install()
    lamp(1).report(:succeeded)
  })
}

test "a lost copy's mark clears at a restart with the right bytes, or with a newer release" {
  with_server(() => {
    start_three()
    Build.lamp.lose(each(Loss.all))
    find_loss()
    if each(true, false) {
      write_file(Build.lamp.path(), Build.lamp.bytes())
      expect is_marked("lamp")
      start([])
      expect_download(lamp(2), v2, :lamp)
    } else {
      publish("lamp 2.0.1", :lamp)
      expect not command("STATUS lamp").contains("damaged") and is_marked("fan")
      expect_download(lamp(2), Version { ..v2, patch: 1 }, :lamp)
      start([])
    }

    expect not command("STATUS").contains("damaged")
  })
}

test "a failure to read the copy that may pass marks nothing" {
  with_server(() => {
    start_three()
    since = checkpoint()
    Disk.open.answer_next(:failed(each(:too_many, :busy, :denied, :other)))
    expect lamp(1).ask(:block(v2, 2)) == :refused(:busy)
    expect not command("STATUS").contains("damaged") and not since.was_logged("restore")
    expect_download(lamp(2), v2, :lamp)
  })
}

type Product = lamp | fan | bell

type Step =
  | publish(Product, Build)
  | lose(Build, Loss)
  | restore(Build)
  | fetch(Product)
  | pause(Product)
  | halt(Product)
  | restart

type Steps = List<Step> where it.size <= 12

data Release { build: Build, version: Version = v2, is_live: Bool = true, is_damaged: Bool = false }

// What README.md says that the server knows: each model's newest release, and its warnings so far.
data World {
  releases: List<Release> = [
    Release { build: :lamp },
    Release { build: :lamp },
    Release { build: :bell },
  ],
  warnings: List<Int> = [0, 0, 0],
  lost: Set<Build> = Set(),
}

fn World.find(edit self, build: Build) {
  if not @lost.has(build) { return }
  for at in 0..@releases.size {
    edit release = @releases[at]
    if release.is_live and release.build == build and not release.is_damaged {
      release.is_damaged = true
      @warnings[at] += 1
    }
  }
}

fn Product.device(self) -> Device { Device { model: Model(@name), serial: "1" } }

fn World.take_step(edit self, step: Step) {
  match step {
    :publish(product, build) => {
      version = Version { ..v2, patch: @releases[Int(product)].version.patch + 1 }
      publish("{product.name} {version}", build)
      @releases[Int(product)] = Release { build, version }
      @lost.swap_remove(build)
    }
    :lose(build, loss) => {
      build.lose(loss)
      @lost.add(build)
    }
    :restore(build) => {
      write_file(build.path(), build.bytes())
      @lost.swap_remove(build)
    }
    :fetch(product) => {
      Release { build, version, is_live, is_damaged } = copy @releases[Int(product)]
      _ = product.device().ask(:block(version, 2))
      if is_live and not is_damaged { @find(build) }
    }
    :pause(product) => _ = command("PAUSE {product.name} {@releases[Int(product)].version}")
    :halt(product) => {
      expect command("HALT {product.name} {@releases[Int(product)].version}") == "OK"
      @releases[Int(product)].is_live = false
    }
    :restart => {
      start([])
      for edit release in @releases { release.is_damaged = false }
      for build in Build.all { @find(build) }
    }
  }
}

test "a release is held back exactly while it's known to be damaged, whenever that was found" (
  first_loss: Loss,
  steps: Steps,
) {
  with_server(() => {
    var world = World {}
    since = checkpoint()
    for product in Product.all {
      publish("{product.name} 2.0.0", world.releases[Int(product)].build)
    }

    for step in [Step.lose(:lamp, first_loss)] + steps {
      world.take_step(step)
      for product in Product.all {
        release = world.releases[Int(product)]
        is_held_back = release.is_live and release.is_damaged
        reply = product.device().ask(:check(v1))
        expect (reply == :refused(:busy)) == is_held_back
        expect is_marked(product.name) == is_held_back
        expect warnings(since, product.name) == world.warnings[Int(product)]
      }
    }
  })
}

test "a check that's waiting for the disk when the loss is found gets no offer" {
  with_server(() => {
    start_three()
    Build.lamp.lose(each(Loss.all))
    since = checkpoint()
    set_disk_fault(:slow(2s))
    (reply, _) = tasks.all(
      () => lamp(2).ask(:check(v1)),
      () => {
        wait(1s)
        finds = tasks.map_index(2, i => lamp(1).ask(:block(v2, 2), "{i}"))
        expect finds.all(found => found == :refused(:busy))
      },
    )

    expect reply == :refused(:busy) and warnings(since, "lamp") == 1
  })
}

test "a release that's published as a loss is found is held back unless it mended the copy" {
  with_server(() => {
    start_three()
    since = checkpoint()

    // PUBLISH waits for the disk at each step, and the loss comes during any of them.
    set_disk_fault(:slow(1s))
    delay = 1s * each(0..6) + 500ms
    _ = tasks.all(
      () => publish("plug 2.0.0", :lamp),
      () => {
        wait(delay)
        Build.lamp.lose(:cut_short)
        find_loss()
      },
    )

    set_disk_fault(:ok)
    plug = Device { model: "plug", serial: "1" }
    if scenarios.read_file_bytes(Build.lamp.path()) == Build.lamp.bytes() {
      expect warnings(since, "plug") == 0
      expect_download(plug, v2, :lamp)
    } else {
      expect plug.ask(:check(v1)) == :refused(:busy) and warnings(since, "plug") == 1
    }
  })
}

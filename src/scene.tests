// Helpers for the tests that run the real main on a simulated network, disk and clock.
import codec
import net
import sha256
import server/scenarios {
  close, CommandResult, host, kill, move_clock, set_disk_fault, start, udp_connect_to, wait,
  write_bytes,
}
import /share/names { Image, Model, Serial, Version }
import /share/wire { Outcome, Question, Reply, Request }
import ./device/main as device
import ./main

pub const device_port: net.Port = 8091
pub const v1 = Version { major: 1, minor: 0, patch: 0 }
pub const v2 = Version { major: 2, minor: 0, patch: 0 }

pub const token = "0123456789abcdef0123456789abcdef"
pub const fleet_key = "a fleet key that is only for tests"

// Works out a device's key as PROTOCOL.md says, without asking the server.
pub fn device_key(model: Str, serial: Str) -> [u8; 32] {
  sha256.hmac_bytes(fleet_key, "device \{{model.size}:{model}} \{{serial.size}:{serial}}")
}

// Bytes that repeat at this period, so that neighboring blocks aren't alike.
pub fn sample_image(size: Size, period: u8 = 251) -> List<u8> {
  List.filled_by(size, i => u8(i % period))
}

// The image in fw.bin, which is two whole blocks and part of a third.
pub fn firmware() -> List<u8> { sample_image(2_500) }

pub fn hex_digest(image: [u8]) -> Text { codec.hex(sha256.sha256(image)) }

// Where the server keeps its copy of an image.
pub fn copy_path(image: [u8]) -> Text { "data/images/{hex_digest(image)}" }

// The paths of all of the files that the server has among its copies.
pub fn copy_paths() -> List<Text> {
  paths = scenarios.main_host().edit_disk(disk => disk.files.keys())
  paths.filter(path => path.starts_with("data/images/"))
}

pub fn offer_of(version: Version, image: [u8]) -> Reply {
  :offer(version, Image { size: image.size, digest: sha256.sha256(image) })
}

pub fn with_server(autostart: Bool = true, scene: fn()) {
  scenarios.run(
    main.main,
    autostart: autostart,
    settings: [
      "OPERATORS=ann:{token}",
      "FLEET_KEY={fleet_key}",
      "--listen=0.0.0.0:{device_port}",
      "--console",
      "8090",
      "--images",
      "images",
      "--data",
      "data",
    ],
    files: [("images/fw.bin", firmware()), ("images/empty.bin", ""), ("secret", "x")],
    other_programs: _ => device.main(),
    scene,
  )
}

pub fn start_with_key(key: Str) { start(["FLEET_KEY={key}"]) }

// Starts a server that's stopped, and expects it to exit at once.
pub fn expect_key_refused(key: Str) {
  since = scenarios.checkpoint()
  start_with_key(key)
  expect since.exit_codes() == [2] and since.was_logged("FLEET_KEY") and since.output() == ""
  expect since.places_reached(key).is_empty() and scenarios.count_writes_containing(key) == 0
}

// Sends text on the named connection, which stays open, and returns what comes back.
pub fn send(connection: Str, text: Str) -> Text {
  write_bytes(connection, text, 10s).bytes().utf8_lossy()
}

// Signs in on a new connection, and returns the reply to one command, or "" if there's none.
pub fn command(line: Str, connection: Str = "console", as_token: Str = token) -> Text {
  is_signed_in = send(connection, "AUTH {as_token}\n") == "OK\n"
  reply = if is_signed_in { send(connection, "{line}\n") } else { "" }
  close(connection)
  reply.trim_end()
}

// Returns a rollout's decisions, without their times.
pub fn history(release: Str) -> List<Text> {
  command("HISTORY {release}").lines()[1..].map(line => {
    (_, rest) = line.cut(' ')
    Text(rest else panic("a decision starts with its time"))
  })
}

// Returns what each of a rollout's decisions was, who made it and its wave.
pub fn decisions(release: Str) -> List<Text> {
  history(release).map(line => line.words().list()[..3].join(" "))
}

// Returns the status of a model's newest rollout, without the counts that are 0 or the marks that
// they're judged by.
pub fn counts(model: Str) -> Text {
  listing = command("STATUS {model}")
  words = (listing.lines().last() else "").words().list()
  words[2..]
    .filter(
      word => word.cut('=') is not ("successes_needed" | "failures_allowed", _) | (_, some("0"))
    )
    .join(" ")
}

// Returns the seconds that STATUS says are left of the lamps' soak.
pub fn soak_left() -> Int {
  (_, left) = counts("lamp").cut_text(" soak_left=")
  (left else panic("it's soaking")).trim_suffix("s").to_int() else panic("it's in seconds")
}

pub data Device { model: Model, serial: Serial }

pub fn lamp(number: Int) -> Device { Device { model: "lamp", serial: Serial("{number}") } }

// Sends one datagram from the named socket. Returns none if its reply doesn't come.
pub fn exchange(socket: Str, request: Request) -> Reply? {
  key = device_key(request.model, request.serial)
  datagram = wire.encode_request(request, key)
  udp_connect_to(socket, device_port)
  wire.decode_reply(write_bytes(socket, datagram, 5s).bytes(), datagram, key)
}

pub fn Device.socket(self, suffix: Str = "") -> Text { "{@model} {@serial} {suffix}" }

// Returns a request that has a new nonce, and the pass that the named socket has just been given.
pub fn Device.prepare(self, question: Question, socket: Str) -> Request? {
  request = Request { nonce: new_nonce(), pass: 0, model: @model, serial: @serial, question }
  :retry(pass) = try exchange(socket, request) else panic("it was answered without a pass")
  Request { ..request, nonce: new_nonce(), pass }
}

pub fn new_nonce() -> u64 { Random.bytes(8).be64(0) else panic("there are 8 bytes") }

// Gets a pass, and then asks.
pub fn Device.ask(self, question: Question, socket: Str = "") -> Reply? {
  exchange(@socket(socket), try @prepare(question, @socket(socket)))
}

// Publishes 2.0.0 for lamps with these options, and has lamps 1 to `admitted` take their places.
pub fn start_rollout(options: Str, admitted: Int) {
  expect command("PUBLISH lamp 2.0.0 fw.bin {options}") == "OK"
  for number in 1..=admitted { expect lamp(number).ask(:check(v1)) is some(:offer(_, _)) }
}

pub fn Device.install(self) { expect @ask(:install(v2)) == :permitted }

pub fn Device.report(self, outcome: Outcome) { expect @ask(:report(v2, outcome)) == :recorded }

// Takes a device all the way through 2.0.0.
pub fn Device.update(self, outcome: Outcome) {
  expect @ask(:check(v1)) is some(:offer(_, _))
  @install()
  @report(outcome)
}

// The variable that gives the client this lamp's key.
pub fn key_setting_of(serial: Str) -> Text { "DEVICE_KEY={codec.hex(device_key("lamp", serial))}" }

// Runs the real client as lamp 1, on a machine of its own.
pub fn run_client(
  arguments: Str,
  server: Str = "server:8091",
  key_setting: Text = key_setting_of("1"),
) -> CommandResult {
  host("lamp").run_command(
    "{key_setting} --server {server} --model lamp --serial 1 {arguments}",
    program: "device",
  )
}

// Ways for a minute or more to go by that the server mustn't count.
pub type Trouble = outage | date_jumps | disk_fails

pub fn Trouble.befall_server(self) {
  match self {
    :outage => {
      kill()
      wait(2h)
      start([])
    }
    :date_jumps => move_clock(2h)
    :disk_fails => {
      set_disk_fault(:error)
      wait(1m)
      set_disk_fault(:ok)
    }
  }
}

pub fn pause() { expect command("PAUSE lamp 2.0.0") == "OK" }

pub fn resume() { expect command("RESUME lamp 2.0.0") == "OK" }

pub fn set_soak(length: Str) { expect command("SOAK lamp 2.0.0 {length}") == "OK" }

// Parses an operator's line into a command. README.md lists them.
import codec
import time
import /share/names { Digest, Model, Serial, to_32_bytes, Version }
import ./policy { FirstWave, Growth, Policy, Soak, Tolerance, Window }
import ./rejection { Rejection }
import ./state { RolloutKey }

pub type Command =
  | publish(release: RolloutKey, file: Text, options: Options)
  | steer(release: RolloutKey, order: Order)
  | history(release: RolloutKey)
  | key(model: Model, serial: Serial)
  | status(model: Model?)

// What an operator can do to a model's newest release.
pub type Order = halt | pause | resume | soak(length: Soak)

// A later option replaces an earlier one, except that the image has to match every digest.
pub data Options { policy: Policy = Policy {}, digests: List<Digest> = [] }

pub fn parse(line: [u8]) -> Command {
  text = line.utf8() else fail Rejection.unknown
  words = text.words().list()
  match words[..] {
    ["PUBLISH", model, version, file, ..] =>
      :publish(parse_release(model, version), file, parse_options(words[4..]))
    ["HALT", model, version] => :steer(parse_release(model, version), :halt)
    ["PAUSE", model, version] => :steer(parse_release(model, version), :pause)
    ["RESUME", model, version] => :steer(parse_release(model, version), :resume)
    ["SOAK", model, version, length] =>
      :steer(parse_release(model, version), :soak(parse_soak(length) else fail Rejection.soak))
    ["HISTORY", model, version] => :history(parse_release(model, version))
    ["KEY", model, serial] => :key(parse_model(model), parse_serial(serial))
    ["STATUS"] => :status(none)
    ["STATUS", model] => :status(parse_model(model))
    ["PUBLISH" | "HALT" | "PAUSE" | "RESUME" | "SOAK" | "HISTORY" | "KEY" | "STATUS", ..] =>
      fail Rejection.arguments
    else => fail Rejection.unknown
  }
}

fn parse_model(word: Str) -> Model { Model.of(word) else fail Rejection.name }

fn parse_serial(word: Str) -> Serial { Serial.of(word) else fail Rejection.name }

fn parse_release(model: Str, version: Str) -> RolloutKey {
  (parse_model(model), Version.read(version) else fail Rejection.version)
}

fn parse_options(words: [Str]) -> Options {
  var options = Options {}
  for word in words { set_option(edit options, word) else fail Rejection.option }
  options
}

// Returns none if the option is unknown, or its value is out of range.
fn set_option(edit options: Options, option: Str) -> ()? {
  (name, given) = option.cut('=')
  value = try given
  match name {
    "first" => options.policy.first = try FirstWave.of(try value.parse_digits(10))
    "growth" => options.policy.growth = try Growth.of(try value.parse_digits(10))
    "tolerance" => options.policy.tolerance = try Tolerance.of(try value.parse_digits(10))
    "download" => options.policy.download = try parse_window(value)
    "silence" => options.policy.silence = try parse_window(value)
    "soak" => options.policy.soak = try parse_soak(value)
    "sha256" => options.digests.push(try to_32_bytes(try codec.from_hex(value)))
    else => return none
  }

  some(())
}

fn parse_window(text: Str) -> Window? { Window.of(try parse_seconds(text)) }

fn parse_soak(text: Str) -> Soak? { Soak.of(try parse_seconds(text)) }

fn parse_seconds(text: Str) -> Int? {
  length = try time.parse_duration(text)
  if length == Duration.from_seconds(length.seconds()) { length.seconds() } else { none }
}

expect parse_window("1h30m") == 5_400
expect parse_window(each("", "30", "0s", "-5s", "1500ms", "366d")) is none
expect parse("STATUS  lamp ") == :status("lamp")
expect parse(each("", "status", "GET / HTTP/1.1")) fails :unknown
expect parse("PUBLISH lamp 1.0.0") fails :arguments
expect parse("PUBLISH lämp 1.0.0 a.bin") fails :name
expect parse("PUBLISH lamp 1.0 a.bin") fails :version

expect parse("PUBLISH lamp 1.0.0 a.bin tolerance=0 first=3") is :publish(_, _, options)
  and options.policy == Policy { first: 3, growth: 5, tolerance: 0 }

test "an option that's unknown or out of range is rejected" {
  option = each("first", "first=", "first=0", "growth=1", "tolerance=50", "tolerance=-1", "size=1")
  expect parse("PUBLISH lamp 1.0.0 a.bin {option}") fails :option
}

test "a soak is whole seconds, from none to a year" {
  for (text, soak) in [("0", 0), ("0s", 0), ("1h30m", 5_400), ("1y", 31_536_000)] {
    expect parse_options(["soak={text}"]).policy.soak == soak
    expect parse("SOAK lamp 1.0.0 {text}") is :steer(_, :soak(length)) and length == soak
  }

  expect parse(
    "PUBLISH lamp 1.0.0 a.bin soak={each("", "5", "-1s", "1500ms", "366d")}"
  ) fails :option
}

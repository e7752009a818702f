// Parses an operator's line into a command. README.md lists them.
import time
import /share/names { Model, Serial, Version }
import ./policy { FirstWave, Growth, Policy, Soak, Tolerance, Window }
import ./rejection { Rejection }

pub type Command =
  | publish(model: Model, version: Version, file: Text, policy: Policy)
  | halt(model: Model, version: Version)
  | pause(model: Model, version: Version)
  | resume(model: Model, version: Version)
  | soak(model: Model, version: Version, length: Soak)
  | history(model: Model, version: Version)
  | key(model: Model, serial: Serial)
  | status(model: Model?)

pub fn parse(line: [u8]) -> Command {
  text = line.utf8() else fail Rejection.unknown
  words = text.words().list()
  match words[..] {
    ["PUBLISH", model, version, file, ..] =>
      :publish(parse_model(model), parse_version(version), file, parse_policy(words[4..]))
    ["HALT", model, version] => :halt(parse_model(model), parse_version(version))
    ["PAUSE", model, version] => :pause(parse_model(model), parse_version(version))
    ["RESUME", model, version] => :resume(parse_model(model), parse_version(version))
    ["SOAK", model, version, length] => :soak(
      parse_model(model),
      parse_version(version),
      parse_soak(length) else fail Rejection.option,
    )
    ["HISTORY", model, version] => :history(parse_model(model), parse_version(version))
    ["KEY", model, serial] => :key(parse_model(model), parse_serial(serial))
    ["STATUS"] => :status(none)
    ["STATUS", model] => :status(parse_model(model))
    ["PUBLISH" | "HALT" | "PAUSE" | "RESUME" | "SOAK" | "HISTORY" | "KEY" | "STATUS", ..] =>
      fail Rejection.arguments
    else => fail Rejection.unknown
  }
}

fn parse_model(word: Str) -> Model { Model.of(word) else fail Rejection.name }

fn parse_serial(word: Str) -> Serial { Serial.of(word) else fail Rejection.name }

fn parse_version(word: Str) -> Version { Version.read(word) else fail Rejection.version }

fn parse_policy(options: [Str]) -> Policy {
  var policy = Policy {}
  for option in options { set_option(edit policy, option) else fail Rejection.option }
  policy
}

// Returns none if the option is unknown, or its value is out of range.
fn set_option(edit policy: Policy, option: Str) -> ()? {
  (name, given) = option.cut('=')
  value = try given
  match name {
    "first" => policy.first = try FirstWave.of(try value.parse_digits(10))
    "growth" => policy.growth = try Growth.of(try value.parse_digits(10))
    "tolerance" => policy.tolerance = try Tolerance.of(try value.parse_digits(10))
    "download" => policy.download = try parse_window(value)
    "silence" => policy.silence = try parse_window(value)
    "soak" => policy.soak = try parse_soak(value)
    else => return none
  }

  some(())
}

fn parse_window(text: Str) -> Window? { Window.of(try parse_seconds(text)) }

fn parse_soak(text: Str) -> Soak? { Soak.of(try parse_seconds(text)) }

fn parse_seconds(text: Str) -> Int? {
  length = try time.parse_duration(text)
  if length == Duration.from_seconds(length.seconds()) { length.seconds() } else { none }
}

expect parse_window("1h30m") == 5_400
expect parse_window(each("", "30", "0s", "-5s", "1500ms", "366d")) is none
expect parse("STATUS  lamp ") == :status("lamp")
expect parse(each("", "status", "GET / HTTP/1.1")) fails :unknown
expect parse("PUBLISH lamp 1.0.0") fails :arguments
expect parse("PUBLISH lämp 1.0.0 a.bin") fails :name
expect parse("PUBLISH lamp 1.0 a.bin") fails :version

expect parse("PUBLISH lamp 1.0.0 a.bin tolerance=0 first=3") is :publish(_, _, _, policy)
  and policy == Policy { first: 3, growth: 5, tolerance: 0 }

test "an option that's unknown or out of range is rejected" {
  option = each("first", "first=", "first=0", "growth=1", "tolerance=50", "tolerance=-1", "size=1")
  expect parse("PUBLISH lamp 1.0.0 a.bin {option}") fails :option
}

test "a soak is whole seconds, from none to a year" {
  for (text, soak) in [("0", 0), ("0s", 0), ("1h30m", 5_400), ("1y", 31_536_000)] {
    expect parse_policy(["soak={text}"]).soak == soak
    expect parse("SOAK lamp 1.0.0 {text}") is :soak(_, _, length) and length == soak
  }

  expect parse(
    "PUBLISH lamp 1.0.0 a.bin soak={each("", "5", "-1s", "1500ms", "366d")}"
  ) fails :option
}

// Parses an operator's line into a command. README.md lists them.
import /share/names { Model, Version }
import ./rejection { Rejection }

pub type Command = publish(model: Model, version: Version, file: Text) | status(model: Model?)

pub fn parse(line: [u8]) -> Command {
  text = line.utf8() else fail Rejection.unknown
  match text.words().list()[..] {
    ["PUBLISH", model, version, file] => :publish(parse_model(model), parse_version(version), file)
    ["STATUS"] => :status(none)
    ["STATUS", model] => :status(parse_model(model))
    ["PUBLISH" | "STATUS", ..] => fail Rejection.arguments
    else => fail Rejection.unknown
  }
}

fn parse_model(word: Str) -> Model { Model.of(word) else fail Rejection.name }

fn parse_version(word: Str) -> Version { Version.read(word) else fail Rejection.version }

expect parse("STATUS  lamp ") == :status("lamp")
expect parse(each("", "status", "GET / HTTP/1.1")) fails :unknown
expect parse("PUBLISH lamp 1.0.0") fails :arguments
expect parse("PUBLISH lämp 1.0.0 a.bin") fails :name
expect parse("PUBLISH lamp 1.0 a.bin") fails :version

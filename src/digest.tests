// An operator says which bytes are meant to be published.
import codec
import server/scenarios { write_file }
import /share/names { Version }
import ./scene {
  command, copy_path, copy_paths, counts, firmware, hex_digest, lamp, offer_of, v1, v2, with_server,
}

with scenarios

// The SHA-256 of "abc".
const digest = "ba7816bf8f01cfea414140de5dae2223b00361a396177a9cb410ff61f20015ad"
const mismatch = "ERR digest that file's SHA-256 isn't the one given"

test "a file that's still arriving isn't published until it's whole" {
  with_server(() => {
    expect command("PUBLISH lamp 1.5.0 fw.bin") == "OK"
    line = "PUBLISH lamp 2.0.0 lamp.bin sha256={digest} first=1"
    write_file("images/lamp.bin", "ab")
    expect command(line) == mismatch
    expect counts("lamp") == "open wave=1 places=20" and copy_paths() == [copy_path(firmware())]
    expect command("HISTORY lamp 2.0.0").starts_with("ERR missing ")

    write_file("images/lamp.bin", "abc")
    expect command(line) == "OK" and counts("lamp") == "open wave=1 places=1"
    expect lamp(1).ask(:check(v1)) is some(:offer(version, image))
      and (version, image.size, codec.hex(image.digest)) == (v2, 3, digest)
    expect command("PUBLISH fan 2.0.0 lamp.bin sha256={digest.upper_ascii()}") == "OK"
  })
}

test "a digest is 64 hex digits, and every other refusal comes before a mismatch" {
  with_server(() => {
    write_file("images/lamp.bin", "abc")
    expect command("PUBLISH lamp 2.0.0 lamp.bin sha256={digest}") == "OK"
    for digits in ["", digest[1..], digest[2..], "{digest}0", "{digest}00", "g{digest[1..]}"] {
      reply = command("PUBLISH lamp 2.0.1 lamp.bin sha256={digits}")
      expect reply.starts_with("ERR option ") and reply.contains(" sha256=")
    }

    for (arguments, rejection) in [
      ("2.0.0 lamp.bin", "stale"),
      ("2.0.1 missing.bin", "file"),
      ("2.0.1 empty.bin", "size"),
      ("2.0.1 lamp.bin first=0", "option"),
    ] {
      reply = command("PUBLISH lamp {arguments} sha256={"0".repeat(64)}")
      expect reply.starts_with("ERR {rejection} ")
    }
  })
}

// What the operator's file may hold, where "abc" is the finished image.
table Build | contents: Str {
  finished  | "abc"
  cut_short | "ab"
  longer    | "abcd"
  changed   | "abd"
}

data Attempt { held: Build, meant: Build, also_meant: Build? }
type Attempts = List<Attempt> where it.size <= 6

test "a PUBLISH with digests publishes exactly their bytes, or changes nothing" (
  attempts: Attempts,
) {
  with_server(() => {
    for number, attempt in attempts {
      write_file("images/lamp.bin", attempt.held.contents)
      var meant: List<Build> = [attempt.meant]
      if attempt.also_meant is some(build) { meant.push(build) }
      options = meant.map(build => "sha256={hex_digest(build.contents)}").join(" ")
      version = Version { ..v2, patch: u16(number) }
      before = (command("STATUS"), copy_paths())
      reply = command("PUBLISH lamp {version} lamp.bin {options}")
      if meant.all(build => build == attempt.held) {
        expect reply == "OK" and lamp(1).ask(:check(v1)) == offer_of(version, attempt.held.contents)
        expect lamp(1).ask(:block(version, 0)) == :block(attempt.held.contents.bytes)
      } else {
        expect reply == mismatch and (command("STATUS"), copy_paths()) == before
      }
    }
  })
}

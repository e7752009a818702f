// Helpers for the tests that run the real main on a simulated network, disk and clock.
import sha256
import server/scenarios { close, write_bytes }
import ./main

pub const token = "0123456789abcdef0123456789abcdef"
const fleet_key = "a fleet key that is only for tests"

// Works out a device's key as PROTOCOL.md says, without asking the server.
pub fn key_of(model: Str, serial: Str) -> [u8; 32] {
  sha256.hmac_bytes(fleet_key, "device \{{model.size}:{model}} \{{serial.size}:{serial}}")
}

// Two whole blocks and part of a third, with no two alike.
pub fn firmware() -> List<u8> { List.filled_by(2_500, i => u8(i % 251)) }

pub fn with_server(scene: fn()) {
  scenarios.run(
    main.main,
    settings: [
      "OPERATORS=ann:{token}",
      "FLEET_KEY={fleet_key}",
      "--console",
      "8090",
      "--images",
      "images",
      "--data",
      "data",
    ],
    files: [("images/fw.bin", firmware()), ("images/empty.bin", ""), ("secret", "x")],
    scene,
  )
}

// Sends text on the named connection, which stays open, and returns what comes back.
pub fn send(connection: Str, text: Str) -> Text {
  write_bytes(connection, text, 10s).bytes().utf8_lossy()
}

// Signs in on a new connection, and returns the reply to one command, or "" if there's none.
pub fn command(line: Str, connection: Str = "console") -> Text {
  is_signed_in = send(connection, "AUTH {token}\n") == "OK\n"
  reply = if is_signed_in { send(connection, "{line}\n") } else { "" }
  close(connection)
  reply.trim_end()
}

// Returns a rollout's decisions, without their times.
pub fn history(release: Str) -> List<Text> {
  command("HISTORY {release}").lines()[1..].map(line => {
    (_, rest) = line.cut(' ')
    Text(rest else panic("a decision starts with its time"))
  })
}

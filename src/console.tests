// The operator's console, on the real main.
import tasks
import server/scenarios { checkpoint, power_loss, start, write_bytes, write_file }
import ./scene { command, history, device_key, sample_image, token, with_server }

with scenarios

test "nothing is run for a caller who hasn't signed in" {
  with_server(() => {
    first_line = each("AUTH wrong", "AUTH", "STATUS", "")
    reply = write_bytes("stranger", "{first_line}\nPUBLISH lamp 1.0.0 fw.bin\n", 1s)
    expect reply.bytes() == "ERR denied\n" and reply.is_closed()
    expect command("STATUS") == "OK 0"
  })
}

test "a newer release supersedes its own model's last one, and both outlast a power failure" {
  with_server(() => {
    for release in ["lamp 1.9.0", "plug 1.9.0", "lamp 1.10.0"] {
      expect command("PUBLISH {release} fw.bin") == "OK"
    }

    power_loss()
    start([])
    unused = "wave=1 places=20 downloading=0 installing=0 succeeded=0 failed=0 silent=0"
      + " successes_needed=18 failures_allowed=2"
    expect command("STATUS").lines() == [
      "OK 3",
      "lamp 1.9.0 superseded {unused}",
      "lamp 1.10.0 open {unused}",
      "plug 1.9.0 open {unused}",
    ]
    expect command("STATUS plug") == "OK 1\nplug 1.9.0 open {unused}"
  })
}

test "a release needs a newer version, and an image from the images folder" {
  with_server(() => {
    expect command("PUBLISH lamp 2.0.0 fw.bin") == "OK"
    for (arguments, rejection) in [
      ("2.0.0 fw.bin", "stale"),
      ("1.9.9 fw.bin", "stale"),
      ("3.0.0 missing.bin", "file"),
      ("3.0.0 ../secret", "file"),
      ("3.0.0 empty.bin", "size"),
    ] {
      expect command("PUBLISH lamp {arguments}").starts_with("ERR {rejection} ")
    }

    expect command("STATUS").starts_with("OK 1\nlamp 2.0.0 open")
  })
}

test "when two operators publish one version at once, only one succeeds" {
  with_server(() => {
    replies = simulate(
      only: [],
      () => tasks.map_index(2, i => command("PUBLISH lamp 2.0.0 fw.bin", "console-{i}")),
    )
    expect replies.has("OK") and replies.any(reply => reply.starts_with("ERR stale "))
  })
}

test "operators can publish for different models at once" {
  with_server(() => {
    write_file("images/other.bin", "another build")
    releases = ["lamp 2.0.0 fw.bin", "plug 2.0.0 fw.bin", "lock 2.0.0 other.bin"]
    replies = simulate(
      only: [],
      () => tasks.map(releases, release => command("PUBLISH {release}", release)),
    )
    expect replies == ["OK", "OK", "OK"]
  })
}

test "an operator's halt is recorded once, and outlasts a newer release" {
  with_server(() => {
    since = checkpoint()
    expect command("PUBLISH lamp 1.0.0 fw.bin first=10") == "OK"
    for _ in 0..2 { expect command("HALT lamp 1.0.0") == "OK" }
    expect command("PUBLISH lamp 1.0.1 fw.bin") == "OK"

    unused = "wave=1 places=10 downloading=0 installing=0 succeeded=0 failed=0 silent=0"
      + " successes_needed=9 failures_allowed=1"
    expect history("lamp 1.0.0") == ["published by=ann {unused}", "halted by=ann {unused}"]
    expect command("HISTORY lamp 1.0.0").starts_with("OK 2\n2027-03-01T09:00:")
    expect command("STATUS").contains("\nlamp 1.0.0 halted ")
    expect since.was_logged("halted by=ann")
  })
}

test "each decision is recorded under the operator who made it" {
  with_server(() => {
    (ann, bob) = (token, "fedcba9876543210fedcba9876543210")
    start(["OPERATORS=ann:{ann},bob:{bob}"])
    write_file("images/x", sample_image(3_000))
    for (operator, line) in [
      (ann, "PUBLISH lamp 2.0.0 x"),
      (bob, "PAUSE lamp 2.0.0"),
      (ann, "SOAK lamp 2.0.0 10m"),
      (bob, "RESUME lamp 2.0.0"),
      (bob, "HALT lamp 2.0.0"),
      (ann, "HALT lamp 2.0.0"),
    ] {
      expect command(line, as_token: operator) == "OK"
    }

    start([])
    expect history("lamp 2.0.0").map(line => Text(line.cut_text(" wave=").0)) == [
      "published by=ann",
      "paused by=bob",
      "soak_set by=ann soak=600s",
      "resumed by=bob",
      "halted by=bob",
    ]
  })
}

test "halting the wrong version doesn't pass for halting the model" {
  with_server(() => {
    for version in ["1.0.0", "1.0.1"] { expect command("PUBLISH lamp {version} fw.bin") == "OK" }
    expect command("HALT lamp 1.0.0")
      == "ERR superseded a newer release has replaced that one, so name the newer"
    expect command("HALT lamp 1.0.2").starts_with("ERR missing ")
    expect command("HISTORY lamp 1.0.2").starts_with("ERR missing ")
    expect history("lamp 1.0.0")[1].starts_with("superseded by=1.0.1 ")
  })
}

test "halting an older release again doesn't pass for halting the model" {
  with_server(() => {
    for line in ["PUBLISH lamp 1.0.0 fw.bin", "HALT lamp 1.0.0", "PUBLISH lamp 1.0.1 fw.bin"] {
      expect command(line) == "OK"
    }

    expect command("HALT lamp 1.0.0").starts_with("ERR superseded ")
    expect scene.counts("lamp") == "open wave=1 places=20"
  })
}

test "each device has its own key" {
  with_server(() => {
    expect command("KEY lamp 12") == "OK {codec.hex(device_key("lamp", "12"))}"
    expect command("KEY lamp 12") != command("KEY lamp1 2")
  })
}

test "an option takes its last value, though each has to be valid" {
  with_server(() => {
    write_file("images/x", sample_image(3_000))
    expect command("PUBLISH lamp 02.0.0 x first=1 tolerance=0 first=4 tolerance=25") == "OK"
    expect command("STATUS lamp\r").lines() == [
      "OK 1",
      "lamp 2.0.0 open wave=1 places=4 downloading=0 installing=0 succeeded=0 failed=0 silent=0"
        + " successes_needed=3 failures_allowed=1",
    ]
    expect command("STATUS fan") == "OK 0"
    expect command("PUBLISH lamp 2.0.1 x first=0 first=4").starts_with("ERR option ")
  })
}

test "a command accepts every value that its ERR option suggests" {
  with_server(() => {
    expect command("PUBLISH lamp 2.0.0 fw.bin") == "OK"
    start_of_line = each("PUBLISH MODEL 2.0.0 fw.bin", "SOAK lamp 2.0.0")
    advice = command("{start_of_line} wrong").strip_prefix("ERR option ") else ""
    var values = List<Text>()
    for word in advice.words() {
      match (word.cut('=').0, word.cut_text("..")) {
        (name, (low, some(high))) => values.append([Text(low), "{name}={high}"])
        else => if word[0].is_digit() { values.push(word.trim_suffix(",")) }
      }
    }

    expect not values.is_empty()
    for number, value in values {
      expect command("{start_of_line.replace("MODEL", "model-{number}")} {value}") == "OK"
    }
  })
}

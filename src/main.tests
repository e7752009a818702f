// How the server starts and stops.
import server/scenarios { checkpoint, CommandResult, run_command, send_sigterm, write_file }
import ./scene { command, sample_image, send, token, with_server }

with scenarios

test "the server won't start without a fleet key" {
  with_server(() => {
    send_sigterm()
    result = run_command("FLEET_KEY= --listen :8091 --console 8090 --images images --data data")
    expect result.exit_code == 2 and result.stderr.contains("FLEET_KEY")
  })
}

// Runs another server on the same machine, with ports of its own, until it exits.
fn run_second_server(data: Str, variables: Str = "") -> CommandResult {
  run_command("{variables} --listen 0.0.0.0:8093 --console 8092 --images images --data {data}")
}

test "a second server on the same data folder exits, and leaves the first as it was" {
  with_server(() => {
    write_file("images/x", sample_image(3_000))
    expect command("PUBLISH lamp 2.0.0 x") == "OK"
    status = command("STATUS")
    result = run_second_server("data")
    expect result.exit_code == 3 and result.stdout == ""
    expect command("STATUS") == status and status.starts_with("OK 1\n")
  })
}

test "with DATA_THERE=1, a mistyped data folder doesn't start an empty server" {
  with_server(() => {
    result = run_second_server("dtaa", variables: "DATA_THERE=1")
    expect result.exit_code == 2 and result.stdout == "" and result.stderr.contains("DATA_THERE")
    expect not scenarios.main_host().edit_disk(disk => disk.is_folder("dtaa"))
  })
}

test "a shutdown doesn't wait for an idle operator" {
  with_server(() => {
    expect send("idle", "AUTH {token}\n") == "OK\n"
    since = checkpoint()
    send_sigterm()
    expect since.exit_codes() == [0] and checkpoint().at - since.at < 1000
  })
}

// How the server starts and stops.
import server/scenarios { checkpoint, send_sigterm }
import ./scene { send, token, with_server }

with scenarios

test "the server won't start without a fleet key" {
  with_server(() => {
    send_sigterm()
    result =
      scenarios.run_command("FLEET_KEY= --listen :8091 --console 8090 --images images --data data")
    expect result.exit_code == 2 and result.stderr.contains("FLEET_KEY")
  })
}

test "a shutdown doesn't wait for an idle operator" {
  with_server(() => {
    expect send("idle", "AUTH {token}\n") == "OK\n"
    since = checkpoint()
    send_sigterm()
    expect since.exit_codes() == [0] and checkpoint().at - since.at < 1000
  })
}

// The fleet key, the devices' keys and the operators' tokens.
import codec
import server/scenarios { checkpoint, count_writes_containing, set_disk_fault, write_bytes }
import /share/wire { Request }
import ./scene {
  command, fleet_key, device_key, lamp, send, start_rollout, token, v1, v2, with_server,
}

with scenarios

test "no secret is logged, saved or sent, except for the key that an operator asks for" {
  with_server(() => {
    since = checkpoint()
    lamp_key = codec.hex(device_key("lamp", "1"))
    expect command("KEY lamp 1") == "OK {lamp_key}"

    start_rollout("", admitted: 2)
    lamp(1).update(:failed)
    var replies = send("stranger", "AUTH {token}0\n")
    for line in [
      "STATUS",
      "HISTORY lamp 2.0.0",
      "KEY lamp 2",
      "KEY lamp é",
      "AUTH {token}",
      "HALT lamp 9.0.0",
      "PUBLISH lamp 3.0.0 missing.bin",
    ] {
      replies.add(command(line))
    }

    scenarios.udp_connect_to("forger", scene.device_port)
    request = Request { nonce: 1, pass: 0, model: "lamp", serial: "1", question: :check(v1) }
    expect write_bytes("forger", wire.encode_request(request, [0; 32]), 1s).bytes().is_empty()

    // These failures are logged.
    set_disk_fault(:full)
    expect lamp(2).ask(:install(v2)) == :refused(:busy)
    replies.add(command("PUBLISH plug 2.0.0 fw.bin"))
    expect since.was_logged("can't answer a device") and since.was_logged("a command failed")
    set_disk_fault(:ok)

    for secret in [fleet_key, token, lamp_key[..]] {
      expect not replies.contains(secret)
      expect since.places_reached(secret).is_empty() and count_writes_containing(secret) == 0
    }
  })
}

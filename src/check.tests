// Devices that call to ask for a release.
import tasks
import server/scenarios { udp_connect_to, wait, write_bytes }
import /share/names
import /share/wire { Reply, Request }
import ./scene { command, counts, firmware, device_key, lamp, v1, v2, with_server }

with scenarios

fn offer() -> Reply { scene.offer_of(v2, firmware()) }

test "a device is only offered a newer release for its own model" {
  with_server(() => {
    expect command("PUBLISH plug 3.0.0 fw.bin") == "OK"
    expect lamp(1).ask(:check(v1)) == :refused(:nothing_newer)
    expect command("PUBLISH lamp 2.0.0 fw.bin") == "OK"
    expect lamp(1).ask(:check(v2)) == :refused(:nothing_newer)
    expect lamp(1).ask(:check(names.Version { ..v2, patch: 1 })) == :refused(:nothing_newer)
    expect lamp(1).ask(:check(v1)) == offer()
  })
}

test "a device takes one place however often it calls, and keeps it once the wave is full" {
  with_server(() => {
    expect command("PUBLISH lamp 2.0.0 fw.bin first=2") == "OK"
    for number in [1, 1, 1, 2] { expect lamp(number).ask(:check(v1)) == offer() }
    expect lamp(3).ask(:check(v1)) == :refused(:wave_full)
    expect lamp(1).ask(:check(v1)) == offer()
    expect counts("lamp") == "open wave=1 places=2 downloading=2"
  })
}

test "devices that call at once get no more places than there are" {
  with_server(() => {
    expect command("PUBLISH lamp 2.0.0 fw.bin first=2") == "OK"
    replies = simulate(only: [], () => tasks.map_index(4, i => lamp(i).ask(:check(v1))))
    expect replies.count(reply => reply == offer()) == 2
    expect replies.count(reply => reply == :refused(:wave_full)) == 2
  })
}

test "a halted model is offered nothing, not even the release before" {
  with_server(() => {
    for version in ["1.5.0", "2.0.0"] { expect command("PUBLISH lamp {version} fw.bin") == "OK" }
    expect lamp(1).ask(:check(v1)) == offer()
    expect command("HALT lamp 2.0.0") == "OK"
    expect lamp(each(1, 2)).ask(:check(v1)) == :refused(:halted)
  })
}

fn check_with(pass: u64) -> Request {
  Request { nonce: scene.new_nonce(), pass, model: "lamp", serial: "1", question: :check(v1) }
}

test "a datagram that isn't signed by its device gets no reply" {
  with_server(() => {
    udp_connect_to("stranger", scene.device_port)
    datagram = each(
      wire.encode_request(check_with(0), device_key("lamp", "2")),
      wire.encode_request(check_with(0), device_key("plug", "1")),
      concat(["FQ"]),
      concat([
        wire.encode_request(check_with(0), device_key("lamp", "1")),
        List.filled(300, u8(0)),
      ]),
      List.filled(2_000, u8(0)),
    )
    expect write_bytes("stranger", datagram, 1s).bytes().is_empty()
    expect lamp(1).ask(:check(v1)) == :refused(:nothing_newer)
  })
}

test "one device can't report or install for another, even with a good pass" {
  with_server(() => {
    scene.start_rollout("first=2", admitted: 2)
    lamp(1).install()
    some(:retry(pass)) = scene.exchange("thief", check_with(0)) else panic("there's no pass yet")
    for forged in [
      Request { ..check_with(pass), question: :report(v2, :failed) },
      Request { ..check_with(pass), serial: "2", question: :install(v2) },
    ] {
      datagram = wire.encode_request(forged, device_key("lamp", "3"))
      expect write_bytes("thief", datagram, 1s).bytes().is_empty()
    }

    expect counts("lamp") == "open wave=1 places=2 downloading=1 installing=1"
  })
}

test "a pass is only good from its own address, and not for ever" {
  with_server(() => {
    expect command("PUBLISH lamp 2.0.0 fw.bin") == "OK"
    some(:retry(pass)) = scene.exchange("home", check_with(0)) else panic("there's no pass yet")
    expect scene.exchange("elsewhere", check_with(pass)) is some(:retry(_))
    expect counts("lamp") == "open wave=1 places=20"
    expect scene.exchange("home", check_with(pass)) == offer()
    wait(1h, jumps: 2)
    expect scene.exchange("home", check_with(pass)) is some(:retry(_))
  })
}

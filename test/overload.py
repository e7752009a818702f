#!/usr/bin/env python3
"""Fills the built server's memory, first with datagrams and then with devices."""
import time
from harness import *


def flood(model, devices):
    """Sends more checks than the server's memory of datagrams holds, from that many devices."""
    run_fleet((model, f"flood-{number % devices}", asking(CHECK, V2, NOTHING_NEWER))
              for number in range(66_000))


def check_floods():
    assert command("PUBLISH bell 2.0.0 small.bin first=1") == ["OK"]
    caller, hour = Caller(), time.time() // 3600

    def reply_to(datagram):
        caller.socket.settimeout(10)
        caller.socket.send(datagram)
        return caller.socket.recv(2000)[2:-32]

    def expect_pass_to_last(kind, rest, expected):
        reply = reply_to(caller.datagram(kind, rest))
        assert reply == expected or time.time() // 3600 != hour, reply  # Passes end on the hour.

    # One device's flood ends no other's pass.
    caller.begin("bell", "a", device(None))
    caller.address_pass = reply_to(caller.datagram(CHECK, V2))[1:]
    flood("bell", 1)
    expect_pass_to_last(CHECK, V2, NOTHING_NEWER)

    # A whole fleet's interrupts no download, and lets no copy through.
    caller.ask("bell", "a", asking(FAILED, V2, NOT_PERMITTED))
    failure = caller.request
    caller.ask("bell", "a", device(SUCCEEDED))
    caller.ask("bell", "b", asking(CHECK, V1, OFFER))
    flood("bell", 66_000)
    expect_pass_to_last(BLOCK, V2 + bytes(4), b"\2" + IMAGE[:1024])
    assert reply_to(failure)[:1] == RETRY
    caller.ask("bell", "b", device(SUCCEEDED))
    phase, counts = status("bell")
    assert (phase, counts["succeeded"], counts["failed"]) == ("open", 2, 0), counts


def check_halts_when_memory_is_full():
    crowd = "m" * 64
    for model, options in [("fails", "first=1"), ("quiet", "first=1 silence=5s"), ("hand", ""),
                           ("soaks", "first=1 soak=2s"), (crowd, "first=1000000")]:
        assert command(f"PUBLISH {model} 2.0.0 small.bin {options}") == ["OK"]
    caller, refused = Caller(), []
    caller.ask("fails", "a", device(None))
    caller.ask("soaks", "a", device(None))
    caller.ask("quiet", "a", asking(CHECK, V1, OFFER))

    def take_place():
        if (yield CHECK, V1) == BUSY:
            refused.append(True)

    for first in range(0, 200_000, 500):
        run_fleet((crowd, f"{serial:064}", take_place()) for serial in range(first, first + 500))
        if refused:
            break
    assert refused, "memory never ran short"
    print(f"memory ran short after {status(crowd)[1]['downloading']} devices")

    # The memory of datagrams mustn't need any more room as it fills.
    flood("hand", 1)

    caller.ask("quiet", "a", asking(INSTALL, V2, PERMITTED))
    caller.ask("fails", "a", asking(FAILED, V2, RECORDED))
    assert command("HALT hand 2.0.0") == ["OK"]
    assert command(f"PAUSE {crowd} 2.0.0") == ["OK"] and status(crowd)[0] == "paused"
    caller.ask("soaks", "a", asking(SUCCEEDED, V2, RECORDED))
    time.sleep(7)
    assert status("soaks")[1]["wave"] == 2
    assert command(f"SOAK {crowd} 2.0.0 1y") == ["OK"]
    assert command(f"RESUME {crowd} 2.0.0") == ["OK"] and status(crowd)[0] == "open"
    for model, failed, silent in [("fails", 1, 0), ("quiet", 0, 1), ("hand", 0, 0)]:
        phase, counts = status(model)
        assert (phase, counts["failed"], counts["silent"]) == ("halted", failed, silent), counts


write_small_image()
with open("server.log", "w") as log:
    server = start_server(log, STET_MEMORY="24M")
try:
    check_floods()
    check_halts_when_memory_is_full()
finally:
    server.kill()
    with open("server.log") as log:
        lines = log.read().splitlines()
    print(*dict.fromkeys(line for line in lines if not line.startswith(" ")), sep="\n")

# A request that runs out of memory gets no reply, and may leave the store unable to save again.
assert not any(line.startswith("task stopped") for line in lines), "a request ran out of memory"

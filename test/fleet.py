#!/usr/bin/env python3
"""Runs a fleet and the largest image through the built server, on real sockets.

The test runner sets BIN. Set DEVICES to try a larger fleet.
"""
import filecmp, hashlib, os, struct, subprocess, time
from harness import *

DEVICES = int(os.environ.get("DEVICES", 5000))


def check_three_models():
    for model, options in [("lamp", ""), ("plug", ""), ("lock", "silence=1s")]:
        assert command(f"PUBLISH {model} 2.0.0 small.bin {options}") == ["OK"]

    run_fleet((model, str(serial), device(outcome)) for serial in range(200)
              for model, outcome in [("plug", FAILED), ("lock", None)])
    started = time.monotonic()
    run_fleet(("lamp", str(serial), device(SUCCEEDED)) for serial in range(DEVICES))
    print(f"{DEVICES} devices updated in {time.monotonic() - started:.1f} s")

    phase, lamps = status("lamp")
    assert (phase, lamps["succeeded"], lamps["installing"]) == ("open", DEVICES, 0), lamps
    for model, standing in [("plug", "failed"), ("lock", "silent")]:
        phase, counts = status(model)
        assert phase == "halted" and counts["places"] == 20 and 3 <= counts[standing] <= 20, counts


def check_pause_with_many_downloads():
    assert command(f"PUBLISH fan 2.0.0 small.bin first={DEVICES} download=3s") == ["OK"]
    run_fleet(("fan", str(serial), asking(CHECK, V1, OFFER)) for serial in range(DEVICES))
    assert command("PAUSE fan 2.0.0") == ["OK"]
    paused = status("fan")
    assert paused[1]["downloading"] > 0

    # Another model's soak runs its course meanwhile.
    assert command("PUBLISH bell 2.0.0 small.bin first=1 soak=4s") == ["OK"]
    started = time.monotonic()
    run_fleet([("bell", "a", device(SUCCEEDED))])
    wait_until(lambda: status("bell")[1]["wave"] == 2)
    assert time.monotonic() - started >= 4 and status("fan") == paused

    assert command("RESUME fan 2.0.0") == ["OK"]
    wait_until(lambda: status("fan")[1]["downloading"] == 0)


def check_soak_is_changed():
    assert command("PUBLISH horn 2.0.0 small.bin first=100 tolerance=0 soak=1h") == ["OK"]
    run_fleet(("horn", str(serial), device(SUCCEEDED)) for serial in range(100))
    wait_until(lambda: status("horn")[1]["soak_left"] <= 3598)
    assert command("SOAK horn 2.0.0 1y") == ["OK"]
    assert 2 <= 365 * 86_400 - status("horn")[1]["soak_left"] < 120
    assert command("SOAK horn 2.0.0 1s") == ["OK"]
    assert status("horn")[1]["places"] == 500


def wait_until(is_done):
    deadline = time.monotonic() + 60
    while not is_done():
        assert time.monotonic() < deadline, "the rollout is stuck"
        time.sleep(0.1)


def check_largest_image():
    digest = hashlib.sha256()
    with open("images/large.bin", "wb") as file:
        for _ in range(256):
            piece = os.urandom(1 << 20)
            digest.update(piece)
            file.write(piece)
    assert command(f"PUBLISH hub 2.0.0 large.bin sha256={'0' * 64}")[0].startswith("ERR digest ")
    assert command(f"PUBLISH hub 2.0.0 large.bin sha256={digest.hexdigest()}") == ["OK"]
    run_fleet(("hub", serial, asking(CHECK, V1, OFFER)) for serial in "12")
    assert command("PAUSE hub 2.0.0") == ["OK"]

    def update():
        return subprocess.Popen(
            [f"{os.environ['BIN']}/device", "--server", f"127.0.0.1:{PORT}", "--model", "hub",
             "--serial", "1", "update", "1.0.0", "updates"],
            env={"DEVICE_KEY": command("KEY hub 1")[0].split()[1]}, stdout=subprocess.PIPE)

    started, interrupted = time.monotonic(), update()
    time.sleep(1)
    interrupted.kill()
    interrupted.wait()
    assert update().communicate()[0] == b"wave_full\n"
    print(f"256 MiB downloaded in {time.monotonic() - started:.1f} s")

    # The file that's handed over is the very one that was kept.
    kept = os.stat("updates/whole.part")
    assert update().communicate()[0] == b"wave_full\n"
    assert command("RESUME hub 2.0.0") == ["OK"]
    assert update().communicate()[0] == b"install 2.0.0\n"
    handed_over = os.stat("updates/2.0.0.bin")
    assert (handed_over.st_ino, handed_over.st_mtime_ns) == (kept.st_ino, kept.st_mtime_ns)
    assert os.listdir("updates") == ["2.0.0.bin"]
    assert filecmp.cmp("images/large.bin", "updates/2.0.0.bin", shallow=False)

    os.truncate(f"data/images/{digest.hexdigest()}", (256 << 20) - 1)
    run_fleet([("hub", "2", asking(BLOCK, V2 + struct.pack(">I", (256 << 10) - 1), BUSY))])
    run_fleet([("hub", "3", asking(CHECK, V1, BUSY))])
    assert command("STATUS hub")[-1].endswith(" image=damaged")

    with open("images/large.bin", "ab") as file:
        file.write(b"x")
    assert command("PUBLISH hub 3.0.0 large.bin")[0].startswith("ERR size ")


write_small_image()
server = start_server()
try:
    check_three_models()
    check_pause_with_many_downloads()
    check_soak_is_changed()
    check_largest_image()

    history, lamps = command("HISTORY plug 2.0.0"), status("lamp")
    server.kill()
    server.wait()
    server = start_server()
    assert (history, lamps) == (command("HISTORY plug 2.0.0"), status("lamp"))

    server.terminate()
    assert server.wait(10) == 0
finally:
    server.kill()

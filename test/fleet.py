#!/usr/bin/env python3
"""Runs the built server on real sockets, with a fleet that's written from PROTOCOL.md alone.

The test runner sets PROGRAM, BIN and PORT. Set DEVICES to try a larger fleet.
"""
import collections, filecmp, hashlib, hmac, os, random, socket, struct, subprocess, time

DEVICES = int(os.environ.get("DEVICES", 5000))
PORT = int(os.environ["PORT"])
FLEET_KEY, TOKEN = os.urandom(16).hex(), os.urandom(16).hex()
CHECK, BLOCK, INSTALL, SUCCEEDED, FAILED = range(1, 6)
OFFER, PERMITTED, RECORDED, RETRY = b"\1", b"\3", b"\4", b"\6"
NOTHING_NEWER, WAVE_FULL, HALTED, NOT_PERMITTED = b"\5\1", b"\5\2", b"\5\3", b"\5\7"
BUSY = b"\5\x09"
V1, V2 = struct.pack(">3H", 1, 0, 0), struct.pack(">3H", 2, 0, 0)
IMAGE = os.urandom(1500)


def start_server(data="data", **settings):
    server = subprocess.Popen(
        [os.environ["PROGRAM"], "--listen", f"127.0.0.1:{PORT}", "--console", str(PORT),
         "--images", "images", "--data", data],
        env={**os.environ, "FLEET_KEY": FLEET_KEY, "OPERATORS": f"ann:{TOKEN}", **settings},
        stdout=subprocess.PIPE)
    assert server.stdout.readline().startswith(b"ready")
    return server


def command(line):
    with socket.create_connection(("127.0.0.1", PORT), timeout=60) as console:
        console.sendall(f"AUTH {TOKEN}\n{line}\n".encode())
        console.shutdown(socket.SHUT_WR)
        return console.makefile().read().splitlines()[1:]


def status(model):
    _, _, phase, *figures = command(f"STATUS {model}")[-1].split()
    return phase, {name: int(value) for name, value in (f.split("=") for f in figures)}


def sign(key, message):
    return hmac.digest(key, message, "sha256")


def device(outcome):
    """Yields one device's requests, and is sent each reply. With no outcome, it's bricked."""
    while (offer := (yield CHECK, V1)) == WAVE_FULL:
        pass
    if offer == HALTED:
        return
    assert offer == OFFER + V2 + struct.pack(">I", len(IMAGE)) + hashlib.sha256(IMAGE).digest()
    for index in range(2):
        block = yield BLOCK, V2 + struct.pack(">I", index)
        assert block in (HALTED, b"\2" + IMAGE[index * 1024:][:1024]), block
    permission = yield INSTALL, V2
    assert permission in (HALTED, PERMITTED), permission
    if permission == PERMITTED and outcome:
        assert (yield outcome, V2) == RECORDED


def asking(kind, version, *replies):
    """Yields one request, whose reply has to start as one of these does."""
    reply = yield kind, version
    assert reply.startswith(replies), reply


class Caller:
    """A socket that plays one device after another. It ignores a tenth of the replies."""

    def __init__(self):
        self.socket = socket.socket(socket.AF_INET, socket.SOCK_DGRAM)
        self.socket.connect(("127.0.0.1", PORT))
        self.address_pass, self.steps = bytes(8), None

    def begin(self, model, serial, steps):
        identity = f"device {{{len(model)}:{model}}} {{{len(serial)}:{serial}}}"
        self.key = sign(FLEET_KEY.encode(), identity.encode())
        self.names = b"".join(bytes([len(name)]) + name.encode() for name in (model, serial))
        self.steps = steps
        self.question = next(self.steps)

    def datagram(self, kind, rest):
        body = b"FQ" + os.urandom(8) + self.address_pass + self.names + bytes([kind]) + rest
        return body + sign(self.key, body)

    def send(self):
        self.request = self.datagram(*self.question)
        self.socket.send(self.request)
        self.sent_at = time.monotonic()

    def receive(self):
        """Waits until 2 s after the send, so callers whose requests were dropped wait together."""
        while True:
            self.socket.settimeout(max(self.sent_at + 2 - time.monotonic(), 0.001))
            try:
                datagram = self.socket.recv(2000)
            except socket.timeout:
                return
            if datagram[-32:] == sign(self.key, datagram[:-32] + self.request):
                break
        reply = datagram[2:-32]
        if reply[:1] == RETRY:
            self.address_pass = reply[1:]
        elif random.random() >= 0.1:
            try:
                self.question = self.steps.send(reply)
            except StopIteration:
                self.steps = None

    def ask(self, model, serial, steps):
        self.begin(model, serial, steps)
        for _ in range(40):
            self.send()
            self.receive()
            if not self.steps:
                return
        assert False, "the device is shut out"


def run_fleet(devices):
    waiting, callers = collections.deque(devices), [Caller() for _ in range(100)]
    deadline = time.monotonic() + 60 + len(waiting) / 200
    while waiting or any(caller.steps for caller in callers):
        assert time.monotonic() < deadline, "the rollout is stuck"
        for caller in callers:
            if waiting and not caller.steps:
                caller.begin(*waiting.popleft())
        busy = [caller for caller in callers if caller.steps]
        for caller in busy:
            caller.send()
        for caller in busy:
            caller.receive()


def check_three_models():
    for model, options in [("lamp", ""), ("plug", ""), ("lock", "silence=1s")]:
        assert command(f"PUBLISH {model} 2.0.0 small.bin {options}") == ["OK"]

    run_fleet((model, str(serial), device(outcome)) for serial in range(200)
              for model, outcome in [("plug", FAILED), ("lock", None)])
    started = time.monotonic()
    run_fleet(("lamp", str(serial), device(SUCCEEDED)) for serial in range(DEVICES))
    print(f"{DEVICES} devices updated in {time.monotonic() - started:.1f} s")

    phase, lamps = status("lamp")
    assert (phase, lamps["succeeded"], lamps["installing"]) == ("open", DEVICES, 0), lamps
    for model, standing in [("plug", "failed"), ("lock", "silent")]:
        phase, counts = status(model)
        assert phase == "halted" and counts["places"] == 20 and 3 <= counts[standing] <= 20, counts


def flood(model, devices):
    """Sends more checks than the server's memory of datagrams holds, from that many devices."""
    run_fleet((model, f"flood-{number % devices}", asking(CHECK, V2, NOTHING_NEWER))
              for number in range(66_000))


def check_floods():
    assert command("PUBLISH bell 2.0.0 small.bin first=1") == ["OK"]
    caller, hour = Caller(), time.time() // 3600

    def reply_to(datagram):
        caller.socket.settimeout(10)
        caller.socket.send(datagram)
        return caller.socket.recv(2000)[2:-32]

    def expect_pass_to_last(kind, rest, expected):
        reply = reply_to(caller.datagram(kind, rest))
        assert reply == expected or time.time() // 3600 != hour, reply  # Passes end on the hour.

    # One device's flood ends no other's pass.
    caller.begin("bell", "a", device(None))
    caller.address_pass = reply_to(caller.datagram(CHECK, V2))[1:]
    flood("bell", 1)
    expect_pass_to_last(CHECK, V2, NOTHING_NEWER)

    # A whole fleet's interrupts no download, and lets no copy through.
    caller.ask("bell", "a", asking(FAILED, V2, NOT_PERMITTED))
    failure = caller.request
    caller.ask("bell", "a", device(SUCCEEDED))
    caller.ask("bell", "b", asking(CHECK, V1, OFFER))
    flood("bell", 66_000)
    expect_pass_to_last(BLOCK, V2 + bytes(4), b"\2" + IMAGE[:1024])
    assert reply_to(failure)[:1] == RETRY
    caller.ask("bell", "b", device(SUCCEEDED))
    phase, counts = status("bell")
    assert (phase, counts["succeeded"], counts["failed"]) == ("open", 2, 0), counts


def check_largest_image():
    with open("images/large.bin", "wb") as file:
        for _ in range(256):
            file.write(os.urandom(1 << 20))
    assert command("PUBLISH hub 2.0.0 large.bin") == ["OK"]

    def update():
        return subprocess.Popen(
            [f"{os.environ['BIN']}/device", "--server", f"127.0.0.1:{PORT}", "--model", "hub",
             "--serial", "1", "update", "1.0.0", "updates"],
            env={"DEVICE_KEY": command("KEY hub 1")[0].split()[1]}, stdout=subprocess.PIPE)

    started, interrupted = time.monotonic(), update()
    time.sleep(1)
    interrupted.kill()
    interrupted.wait()
    assert update().communicate()[0] == b"install 2.0.0\n"
    print(f"256 MiB downloaded in {time.monotonic() - started:.1f} s")
    assert filecmp.cmp("images/large.bin", "updates/2.0.0.bin", shallow=False)

    with open("images/large.bin", "ab") as file:
        file.write(b"x")
    assert command("PUBLISH hub 3.0.0 large.bin")[0].startswith("ERR size ")


def check_halts_when_memory_is_full():
    crowd = "m" * 64
    for model, options in [("fails", "first=1"), ("quiet", "first=1 silence=5s"), ("hand", ""),
                           (crowd, "first=1000000")]:
        assert command(f"PUBLISH {model} 2.0.0 small.bin {options}") == ["OK"]
    caller, refused = Caller(), []
    caller.ask("fails", "a", device(None))
    caller.ask("quiet", "a", asking(CHECK, V1, OFFER))

    def take_place():
        if (yield CHECK, V1) == BUSY:
            refused.append(True)

    for first in range(0, 200_000, 500):
        run_fleet((crowd, f"{serial:064}", take_place()) for serial in range(first, first + 500))
        if refused:
            break
    assert refused, "memory never ran short"
    print(f"memory ran short after {status(crowd)[1]['downloading']} devices")

    # The memory of datagrams mustn't need any more room as it fills.
    flood("hand", 1)

    caller.ask("quiet", "a", asking(INSTALL, V2, PERMITTED))
    caller.ask("fails", "a", asking(FAILED, V2, RECORDED))
    assert command("HALT hand 2.0.0") == ["OK"]
    time.sleep(7)
    for model, failed, silent in [("fails", 1, 0), ("quiet", 0, 1), ("hand", 0, 0)]:
        phase, counts = status(model)
        assert (phase, counts["failed"], counts["silent"]) == ("halted", failed, silent), counts


os.mkdir("images")
with open("images/small.bin", "wb") as small:
    small.write(IMAGE)
server = start_server()
try:
    check_floods()
    check_three_models()
    check_largest_image()

    history, lamps = command("HISTORY plug 2.0.0"), status("lamp")
    server.kill()
    server.wait()
    server = start_server()
    assert (history, lamps) == (command("HISTORY plug 2.0.0"), status("lamp"))

    server.terminate()
    assert server.wait(10) == 0

    server = start_server("crowded", STET_MEMORY="24M")
    check_halts_when_memory_is_full()
finally:
    server.kill()

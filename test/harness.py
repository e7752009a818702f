"""Starts the built server, and plays devices that are written from PROTOCOL.md alone.

The test runner sets PROGRAM and PORT, and starts each script in an empty folder.
"""
import collections, hashlib, hmac, os, random, socket, struct, subprocess, time

PORT = int(os.environ["PORT"])
FLEET_KEY, TOKEN = os.urandom(16).hex(), os.urandom(16).hex()
CHECK, BLOCK, INSTALL, SUCCEEDED, FAILED = range(1, 6)
OFFER, PERMITTED, RECORDED, RETRY = b"\1", b"\3", b"\4", b"\6"
NOTHING_NEWER, WAVE_FULL, HALTED, NOT_PERMITTED = b"\5\1", b"\5\2", b"\5\3", b"\5\7"
BUSY = b"\5\x09"
V1, V2 = struct.pack(">3H", 1, 0, 0), struct.pack(">3H", 2, 0, 0)
IMAGE = os.urandom(1500)


def start_server(log=None, **settings):
    server = subprocess.Popen(
        [os.environ["PROGRAM"], "--listen", f"127.0.0.1:{PORT}", "--console", str(PORT),
         "--images", "images", "--data", "data"],
        env={**os.environ, "FLEET_KEY": FLEET_KEY, "OPERATORS": f"ann:{TOKEN}", **settings},
        stdout=subprocess.PIPE, stderr=log)
    assert server.stdout.readline().startswith(b"ready")
    return server


def command(line):
    with socket.create_connection(("127.0.0.1", PORT), timeout=60) as console:
        console.sendall(f"AUTH {TOKEN}\n{line}\n".encode())
        console.shutdown(socket.SHUT_WR)
        return console.makefile().read().splitlines()[1:]


def status(model):
    _, _, phase, *figures = command(f"STATUS {model}")[-1].split()
    return phase, {name: int(value.rstrip("s")) for name, value in (f.split("=") for f in figures)}


def sign(key, message):
    return hmac.digest(key, message, "sha256")


def device(outcome):
    """Yields one device's requests, and is sent each reply. With no outcome, it's bricked."""
    while (offer := (yield CHECK, V1)) == WAVE_FULL:
        pass
    if offer == HALTED:
        return
    assert offer == OFFER + V2 + struct.pack(">I", len(IMAGE)) + hashlib.sha256(IMAGE).digest()
    for index in range(2):
        block = yield BLOCK, V2 + struct.pack(">I", index)
        assert block in (HALTED, b"\2" + IMAGE[index * 1024:][:1024]), block
    permission = yield INSTALL, V2
    assert permission in (HALTED, PERMITTED), permission
    if permission == PERMITTED and outcome:
        assert (yield outcome, V2) == RECORDED


def asking(kind, version, *replies):
    """Yields one request, whose reply has to start as one of these does."""
    reply = yield kind, version
    assert reply.startswith(replies), reply


class Caller:
    """A socket that plays one device after another. It ignores a tenth of the replies."""

    def __init__(self):
        self.socket = socket.socket(socket.AF_INET, socket.SOCK_DGRAM)
        self.socket.connect(("127.0.0.1", PORT))
        self.address_pass, self.steps = bytes(8), None

    def begin(self, model, serial, steps):
        identity = f"device {{{len(model)}:{model}}} {{{len(serial)}:{serial}}}"
        self.key = sign(FLEET_KEY.encode(), identity.encode())
        self.names = b"".join(bytes([len(name)]) + name.encode() for name in (model, serial))
        self.steps = steps
        self.question = next(self.steps)

    def datagram(self, kind, rest):
        body = b"FQ" + os.urandom(8) + self.address_pass + self.names + bytes([kind]) + rest
        return body + sign(self.key, body)

    def send(self):
        self.request = self.datagram(*self.question)
        self.socket.send(self.request)
        self.sent_at = time.monotonic()

    def receive(self):
        """Waits until 2 s after the send, so callers whose requests were dropped wait together."""
        while True:
            self.socket.settimeout(max(self.sent_at + 2 - time.monotonic(), 0.001))
            try:
                datagram = self.socket.recv(2000)
            except socket.timeout:
                return
            if datagram[-32:] == sign(self.key, datagram[:-32] + self.request):
                break
        reply = datagram[2:-32]
        if reply[:1] == RETRY:
            self.address_pass = reply[1:]
        elif random.random() >= 0.1:
            try:
                self.question = self.steps.send(reply)
            except StopIteration:
                self.steps = None

    def ask(self, model, serial, steps):
        self.begin(model, serial, steps)
        for _ in range(40):
            self.send()
            self.receive()
            if not self.steps:
                return
        assert False, "the device is shut out"


def run_fleet(devices):
    waiting, callers = collections.deque(devices), [Caller() for _ in range(100)]
    deadline = time.monotonic() + 60 + len(waiting) / 200
    while waiting or any(caller.steps for caller in callers):
        assert time.monotonic() < deadline, "the rollout is stuck"
        for caller in callers:
            if waiting and not caller.steps:
                caller.begin(*waiting.popleft())
        busy = [caller for caller in callers if caller.steps]
        for caller in busy:
            caller.send()
        for caller in busy:
            caller.receive()


def write_small_image():
    os.mkdir("images")
    with open("images/small.bin", "wb") as file:
        file.write(IMAGE)

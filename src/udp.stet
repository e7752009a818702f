// Receives devices' datagrams, and answers those that are signed and come from where they say.
import keys
import net
import runtime
import sha256
import tasks
import /share/wire { DeviceKey, Reply, Request }
import ./answers
import ./fleet
import ./replays { Memory, Replays, Verdict }

data Datagram { sender: net.Peer, bytes: List<u8> }

// Gives each datagram a task of its own, so that others go on while one waits for the disk. Returns
// when it's canceled or the socket fails.
pub fn serve(socket: net.Socket, fleet_key: keys.Key, data: Path) {
  claim never uses answers.answer except [reply_to]
  claim never uses Udp except [next_datagram, respond]

  // A restart forgets every datagram, so it has to end every pass too.
  pass_key = Random.bytes(32)
  with Replays = Memory() {
    tasks.workers<Datagram>(
      max_tasks: max_requests(),
      limits: tasks.request_limits,
      () => next_datagram(socket),
      datagram => respond(socket, datagram, fleet_key, pass_key, data),
    )
  }
}

// A request that waits for the disk holds about 90 KB. Once the store is full, only about a tenth
// of the memory limit is left, and if they used that up the store could never finish a save. So
// further datagrams wait in the socket.
fn max_requests() -> Int {
  limit = runtime.read(:memory_limit) else return tasks.as_many_as_fit
  limit.ceil_div(2 << 20)
}

fn next_datagram(socket: net.Socket) -> tasks.Next<Datagram> {
  claim never uses Udp except [Udp.receive]

  var bytes = List<u8>()
  match Udp.receive(socket, edit bytes, wire.max_request_size) {
    :ok(_, sender) => :ok(Datagram { sender, bytes })
    :refused | :timed_out => :not_yet
    :closed | :canceled | :malformed => :done
  }
}

fn respond(
  socket: net.Socket,
  datagram: Datagram,
  fleet_key: keys.Key,
  pass_key: [u8],
  data: Path,
) {
  // All that's sent is this datagram's reply, and only to its sender.
  claim never uses Udp except [Udp.reply]
  claim before Udp.reply(_, to, bytes) {
    to == datagram.sender
      and any reply_to(asked) returned some(reply) { asked == datagram and reply == bytes }
  }

  reply = reply_to(datagram, fleet_key, pass_key, data) else return

  // If this is lost, the device asks again.
  _ = Udp.reply(socket, datagram.sender, reply)
}

fn reply_to(datagram: Datagram, fleet_key: keys.Key, pass_key: [u8], data: Path) -> List<u8>? {
  // A request is only acted on if the device that it names signed it, and knew its address's pass.
  claim before answers.answer(request, _) {
    is_from_device(datagram, request) and pass_for(datagram.sender) returned request.pass
  }

  // The harm: a copy speaks for the device. So whatever could change anything is judged before it
  // gets even a retry, and is only acted on if it's fresh.
  claim before answers.answer(request, _) {
    request.question is :block(_, _) or judge(datagram.bytes) returned :fresh
  }

  claim if result is not none {
    judge(datagram.bytes) called
      or any wire.decode_request(_) returned some(request) { request.question is :block(_, _) }
  }

  // Nobody else gets a reply, and what's sent is that request's answer or else a retry.
  claim if result is some(sent) {
    any wire.decode_request(_) returned some(request) { is_from_device(datagram, request) }
      and any wire.encode_reply(reply, asked, key) returned bytes {
        bytes == sent
          and asked == datagram.bytes
          and wire.is_signed(asked, key) returned true
          and (reply is :retry(_) or answers.answer returned reply)
      }
  }

  request = try wire.decode_request(datagram.bytes)
  key = fleet.device_key(fleet_key, request.model, request.serial) catch e {
    Log.line("can't check a datagram: {e}")
    return none
  }

  if not wire.is_signed(datagram.bytes, key) { return none }
  stamp = stamp_in(request.pass, Replays.latest_stamp())

  // A block changes nothing, so downloads take none of the memory.
  verdict: Verdict = if request.question is :block(_, _) {
    :fresh
  } else {
    judge(datagram.bytes, key, stamp)
  }

  // A retry could overtake the first copy's answer, and the device would then never hear that.
  if verdict is :repeated { return none }

  reply: Reply = if verdict is :fresh
      and request.pass == pass_for(datagram.sender, stamp, pass_key) {
    answers.answer(request, data)
  } else {
    :retry(pass_for(datagram.sender, Replays.latest_stamp(), pass_key))
  }

  wire.encode_reply(reply, datagram.bytes, key)
}

spec fn is_from_device(datagram: Datagram, request: Request) -> Bool {
  wire.decode_request(datagram.bytes) returned some(request)
    and any fleet.device_key(_, model, serial) returned key {
      model == request.model
        and serial == request.serial
        and wire.is_signed(datagram.bytes, key) returned true
    }
}

fn judge(signed: [u8], key: DeviceKey, stamp: Int) -> Verdict {
  claim Replays.judge(_, stamp) returned result

  device = key.be32(0) else panic("a key has 32 bytes")
  tag = signed.be32(signed.size - 4) else panic("a signed datagram ends with its tag")
  Replays.judge((device, tag), stamp)
}

// A pass is 40 bits of a hash, and then the last 24 of its stamp.
const stamp_span = 1 << 24

// Only someone who receives at an address can know its pass. Without that test, a small request
// with a forged sender would have a large block sent to a stranger.
fn pass_for(sender: net.Peer, stamp: Int, pass_key: [u8]) -> u64 {
  address = sender.endpoint() else panic("a UDP sender has an address")
  hour = Clock.now().seconds() / 3_600
  hash = sha256.hmac_bytes(pass_key, "{address} {hour} {stamp}").be64(0)
    else panic("a hash has 32 bytes")
  hash - hash % stamp_span + u64(stamp.floor_mod(stamp_span))
}

// Returns the newest stamp that ends as the pass does. A pass that had an older one fails its hash.
fn stamp_in(pass: u64, latest: Int) -> Int {
  claim latest - stamp_span < result <= latest
  claim result.floor_mod(stamp_span) == pass % stamp_span

  latest - (latest - Int(pass % stamp_span)).floor_mod(stamp_span)
}

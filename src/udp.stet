// Receives devices' datagrams, and answers those that are signed and come from where they say.
import keys
import net
import sha256
import tasks
import /share/wire { Reply, Request }
import ./answers
import ./fleet
import ./images { Damaged }

data Datagram { sender: net.Peer, bytes: List<u8> }

// Gives each datagram a task of its own, so one that waits for the disk holds up no other. Returns
// when it's canceled or the socket fails.
pub fn serve(socket: net.Socket, fleet_key: keys.Key, data: Path, damaged: Damaged) {
  claim never uses answers.answer except [reply_to]
  claim never uses Udp except [next_datagram, respond]

  pass_key = Random.bytes(32)
  tasks.workers<Datagram>(
    limits: tasks.request_limits,
    () => next_datagram(socket),
    datagram => respond(socket, datagram, fleet_key, pass_key, data, damaged),
  )
}

fn next_datagram(socket: net.Socket) -> tasks.Next<Datagram> {
  claim never uses Udp except [Udp.receive]

  var bytes = List<u8>()
  match Udp.receive(socket, edit bytes, wire.max_request_size) {
    :ok(_, sender) => :ok(Datagram { sender, bytes })
    :refused | :timed_out => :not_yet
    :closed | :canceled | :malformed => :done
  }
}

fn respond(
  socket: net.Socket,
  datagram: Datagram,
  fleet_key: keys.Key,
  pass_key: [u8],
  data: Path,
  damaged: Damaged,
) {
  // All that's sent is this datagram's reply, and only to its sender.
  claim never uses Udp except [Udp.reply]
  claim before Udp.reply(_, to, bytes) {
    to == datagram.sender
      and any reply_to(asked) returned some(reply) { asked == datagram and reply == bytes }
  }

  reply = reply_to(datagram, fleet_key, pass_key, data, damaged) else return

  // If this is lost, the device asks again.
  _ = Udp.reply(socket, datagram.sender, reply)
}

fn reply_to(
  datagram: Datagram,
  fleet_key: keys.Key,
  pass_key: [u8],
  data: Path,
  damaged: Damaged,
) -> List<u8>? {
  // A request is only acted on if the device that it names signed it, and knew its address's pass.
  claim before answers.answer(request, _, _) {
    is_from_device(datagram, request) and pass_for(datagram.sender) returned request.pass
  }

  // Nobody else gets a reply, and what's sent is that request's answer or else a retry.
  claim if result is some(sent) {
    any wire.decode_request(_) returned some(request) { is_from_device(datagram, request) }
      and any wire.encode_reply(reply, asked, key) returned bytes {
        bytes == sent
          and asked == datagram.bytes
          and wire.is_signed(asked, key) returned true
          and (reply is :retry(_) or answers.answer returned reply)
      }
  }

  request = try wire.decode_request(datagram.bytes)
  key = fleet.device_key(fleet_key, request.model, request.serial) catch e {
    Log.line("can't check a datagram: {e}")
    return none
  }

  if not wire.is_signed(datagram.bytes, key) { return none }
  pass = pass_for(datagram.sender, pass_key)
  reply: Reply = if request.pass == pass {
    answers.answer(request, data, damaged)
  } else {
    :retry(pass)
  }

  wire.encode_reply(reply, datagram.bytes, key)
}

spec fn is_from_device(datagram: Datagram, request: Request) -> Bool {
  wire.decode_request(datagram.bytes) returned some(request)
    and any fleet.device_key(_, model, serial) returned key {
      model == request.model
        and serial == request.serial
        and wire.is_signed(datagram.bytes, key) returned true
    }
}

// Only someone who receives at an address can know its pass. Without that test, a small request
// with a forged sender would have a large block sent to a stranger.
fn pass_for(sender: net.Peer, pass_key: [u8]) -> u64 {
  address = sender.endpoint() else panic("a UDP sender has an address")
  hour = Clock.now().seconds() / 3_600
  sha256.hmac_bytes(pass_key, "{address} {hour}").be64(0) else panic("a hash has 32 bytes")
}

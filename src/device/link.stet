// A device's end of the protocol: it asks until it gets a reply that it can trust.
import net
import settings
import tasks
import /share/names { Model, Serial }
import /share/wire { DeviceKey, Question, Reply, Request }

// How long a question's tries may wait in all.
const patience = 1m

// The later waits are longer, for a link that isn't known to be slow or a server that's overloaded.
const usual_waits: [Duration] = [500ms, 500ms, 1s, 1s, 1s, 2s, 2s, 4s, 8s, 8s, 16s, 16s]

pub data Unreachable {}

pub type Link {
  socket: net.Socket,
  model: Model,
  serial: Serial,
  key: DeviceKey,
  pass: u64 = 0,
  round_trip: Duration = 0s,  // The latest that was measured.
}

pub fn Link.new(server: settings.Peer, model: Model, serial: Serial, key: DeviceKey) -> Link {
  :ok(socket) = Udp.connect(server.host, server.port) else fail Unreachable {}
  Link { socket, model, serial, key }
}

pub fn Link.ask(edit self, question: Question) -> Reply {
  claim if succeeds { last Link.ask_once(_, question, _) returned some(result) }

  var time_left = patience
  for usual in usual_waits {
    if time_left == 0s { break }

    // A reply only counts during its own try, so a wait that's under the round trip is wasted.
    wait = min(max(usual, @round_trip + @round_trip / 4), time_left)
    time_left -= wait
    asked_at = Clock.monotonic()
    heard = @ask_once(question, wait)

    // Only these never wait for the server to save. Time beyond the wait was this device's own.
    if heard is some(:retry(_) | :block(_)) {
      @round_trip = min(Clock.monotonic() - asked_at, wait)
    }

    match heard {
      none => {}
      some(:retry(pass)) => @pass = pass
      some(:refused(:busy)) => _ = tasks.sleep(usual)
      some(reply) => return reply
    }
  }

  fail Unreachable {}
}

// Each try has a new nonce, so a permission that was held up on the way is never accepted later.
fn Link.ask_once(self, question: Question, wait: Duration) -> Reply? {
  // It only trusts a reply that's signed for the very request that it has just made.
  claim if result is some(reply) {
    any wire.encode_request(asked, _) returned request {
      asked.question == question
        and wire.decode_reply(_, request, @key) returned some(reply)
        and any Random.bytes(_) returned fresh { fresh.be64(0) == some(asked.nonce) }
    }
  }

  nonce = Random.bytes(8).be64(0) else panic("there are 8 bytes")
  request = wire.encode_request(
    Request { nonce, pass: @pass, model: @model, serial: @serial, question },
    @key,
  )

  // A send that fails is treated as a datagram that was lost.
  _ = Udp.write(@socket, request)
  tasks.limit_waits(wait, () => {
    loop {
      var datagram = List<u8>()
      match Udp.receive(@socket, edit datagram, wire.max_reply_size) {
        :ok(_, _) => if wire.decode_reply(datagram, request, @key) is some(reply) { return reply }
        :refused => {}  // The server may be restarting.
        :closed | :timed_out | :canceled | :malformed => return none
      }
    }
  })
}

// A device's end of the protocol: it asks until it gets a reply that it can trust.
import net
import settings
import tasks
import /share/names { Model, Serial }
import /share/wire { DeviceKey, Question, Reply, Request }
import ./tries { Tries }

pub data Unreachable {}

pub type Link {
  socket: net.Socket,
  model: Model,
  serial: Serial,
  key: DeviceKey,
  pass: u64 = 0,
  round_trip: Duration = 0s,  // The latest that was measured.
}

pub fn Link.new(server: settings.Peer, model: Model, serial: Serial, key: DeviceKey) -> Link {
  :ok(socket) = Udp.connect(server.host, server.port) else fail Unreachable {}
  Link { socket, model, serial, key }
}

// Asks again after a loss, a `retry` or `busy`, until the tries run out.
pub fn Link.ask(edit self, question: Question) -> Reply {
  claim if succeeds { last Link.ask_once(_, question, _) returned some(result) }

  var schedule = Tries()
  while schedule.next(@round_trip) is some(this_try) {
    match @ask_and_measure(question, this_try.wait) {
      none => {}
      some(:retry(pass)) => @pass = pass
      some(:refused(:busy)) => _ = tasks.sleep(this_try.rest_if_busy)
      some(reply) => return reply
    }
  }

  fail Unreachable {}
}

fn Link.ask_and_measure(edit self, question: Question, wait: Duration) -> Reply? {
  asked_at = Clock.monotonic()
  heard = @ask_once(question, wait)

  // The server sends a retry or a block straight away. Any other reply may have waited for it to
  // save a change, which would make the link seem slower than it is.
  if heard is some(:retry(_) | :block(_)) {
    // If more time has passed than the wait allowed, it's this device that was held up.
    @round_trip = min(Clock.monotonic() - asked_at, wait)
  }

  heard
}

// Each try has a new nonce, so a permission that was held up on the way is never accepted later.
fn Link.ask_once(self, question: Question, wait: Duration) -> Reply? {
  // It only trusts a reply that's signed for the very request that it has just made.
  claim if result is some(reply) {
    any wire.encode_request(asked, _) returned request {
      asked.question == question
        and wire.decode_reply(_, request, @key) returned some(reply)
        and any Random.bytes(_) returned fresh { fresh.be64(0) == some(asked.nonce) }
    }
  }

  nonce = Random.bytes(8).be64(0) else panic("there are 8 bytes")
  request = wire.encode_request(
    Request { nonce, pass: @pass, model: @model, serial: @serial, question },
    @key,
  )

  // A send that fails is treated as a datagram that was lost.
  _ = Udp.write(@socket, request)
  tasks.limit_waits(wait, () => {
    loop {
      var datagram = List<u8>()
      match Udp.receive(@socket, edit datagram, wire.max_reply_size) {
        :ok(_, _) => if wire.decode_reply(datagram, request, @key) is some(reply) { return reply }
        :refused => {}  // The server may be restarting.
        :closed | :timed_out | :canceled | :malformed => return none
      }
    }
  })
}

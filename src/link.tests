// The real client and the real server, with a link between them that delays and loses replies.
import codec
import net
import tasks
import server/scenarios { host }
import ./scene { key_of, start_rollout, with_server }

with scenarios

data Held { due: MonotonicTime, device: net.Peer, reply: List<u8> }

// Passes datagrams on until it's canceled, and returns how many requests it saw. `delay_of` is
// given each one's number, from 1, and returns none to lose its reply.
fn relay(delay_of: fn(Int) -> Duration?) -> Int {
  front = net.listen_udp("0.0.0.0", 9000)
  :ok(back) = Udp.connect("server", scene.device_port) else panic("the server is there")
  var requests = 0, held = List<Held>()
  while not tasks.is_canceled() {
    held.sort_by(it => it.due)
    wait = held.first().map(it => it.due - Clock.monotonic()) else 1h
    if wait <= 0s {
      Held { device, reply, .. } = held.remove(0)
      _ = Udp.reply(front, device, reply)
      continue
    }

    var request = List<u8>(), reply = List<u8>()
    :ok(_, device) =
      tasks.limit_waits(wait, () => Udp.receive(front, edit request, 2_000)) else continue
    requests += 1
    _ = Udp.write(back, request)
    _ = Udp.receive(back, edit reply, 2_000)
    if delay_of(requests) is some(delay) {
      held.push(Held { due: Clock.monotonic() + delay, device, reply })
    }
  }

  requests
}

data Run { exit_code: Int?, requests: Int, time: Duration }

// Publishes an image, and updates a lamp through the relay.
fn update(blocks: Int, delay_of: fn(Int) -> Duration?) -> Run {
  image = List.filled_by(blocks * 1_024, i => u8(i % 251))
  scenarios.write_file("images/fw.bin", image)
  start_rollout("", admitted: 0)
  started = Clock.monotonic()
  var exit_code: Int? = none
  requests = tasks.cancel_when_with(
    edit exit_code,
    () => host("relay").run_function(() => relay(delay_of)),
    code => {
      scenarios.wait(10ms)  // The relay has to be ready first.
      code = host("lamp")
        .run_command(
          "DEVICE_KEY={codec.hex(key_of("lamp", "1"))} --server relay:9000 --model lamp --serial 1"
            + " update 1.0.0 updates",
          program: "device",
        ).exit_code
    },
  )

  time = Clock.monotonic() - started
  installed = host("lamp").read_file_bytes("updates/2.0.0.bin")
  expect if exit_code == 0 { installed == image } else { installed is none }
  Run { exit_code, requests, time }
}

test "30 blocks at a round trip of 1.1 seconds take 45 requests and under 55 seconds" {
  with_server(() => {
    run = update(30, _ => 1.1s)
    expect run.exit_code == 0 and run.requests <= 45 and run.time < 55s
  })
}

test "10 blocks at a round trip of 3 seconds take 25 requests" {
  with_server(() => {
    run = update(10, _ => 3s)
    expect run.exit_code == 0 and run.requests <= 25
  })
}

test "200 blocks take under 13 seconds on a fast link that loses every tenth reply" {
  with_server(() => {
    run = update(200, number => if number % 10 == 0 { none } else { 0s })
    expect run.exit_code == 0 and run.time < 13s
  })
}

test "the client gives up after about a minute if every reply is lost" {
  with_server(() => {
    run = update(1, _ => none)
    expect run.exit_code == 1 and 55s <= run.time <= 65s
  })
}

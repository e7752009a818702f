// The real client and the real server, with a link between them that delays and loses replies.
import net
import tasks
import server/scenarios { host }
import ./scene { command, run_client, sample_image, with_server }

with scenarios

data Held { due: MonotonicTime, device: net.Peer, reply: List<u8> }

// Passes datagrams on until it's canceled, and returns how many requests it saw. `delay_of` is
// given each one's number, from 1, and returns none to lose its reply.
fn relay(delay_of: fn(Int) -> Duration?) -> Int {
  front = net.listen_udp("0.0.0.0", 9000)
  :ok(back) = Udp.connect("server", scene.device_port) else panic("the server is there")
  var requests = 0, held = List<Held>()
  while not tasks.is_canceled() {
    held.sort_by(it => it.due)
    wait = held.first().map(it => it.due - Clock.monotonic()) else 1h
    if wait <= 0s {
      Held { device, reply, .. } = held.remove(0)
      _ = Udp.reply(front, device, reply)
      continue
    }

    var request = List<u8>(), reply = List<u8>()
    :ok(_, device) =
      tasks.limit_waits(wait, () => Udp.receive(front, edit request, 2_000)) else continue
    requests += 1
    _ = Udp.write(back, request)
    _ = Udp.receive(back, edit reply, 2_000)
    if delay_of(requests) is some(delay) {
      held.push(Held { due: Clock.monotonic() + delay, device, reply })
    }
  }

  requests
}

data Run { exit_code: Int?, requests: Int, time: Duration }

// Publishes an image, and updates a lamp through the relay.
fn update(blocks: Int, delay_of: fn(Int) -> Duration?, version: Str = "2.0.0") -> Run {
  image = sample_image(blocks * 1_024)
  scenarios.write_file("images/fw.bin", image)
  expect command("PUBLISH lamp {version} fw.bin") == "OK"
  started = Clock.monotonic()
  var exit_code: Int? = none
  requests = tasks.cancel_when_with(
    edit exit_code,
    () => host("relay").run_function(() => relay(delay_of)),
    code => {
      scenarios.wait(10ms)  // The relay has to be ready first.
      code = run_client("update 1.0.0 updates", server: "relay:9000").exit_code
    },
  )

  time = Clock.monotonic() - started
  installed = host("lamp").read_file_bytes("updates/{version}.bin")
  expect if exit_code == 0 { installed == image } else { installed is none }
  Run { exit_code, requests, time }
}

test "30 blocks at a round trip of 1.1 seconds take 45 requests and under 55 seconds" {
  with_server(() => {
    run = update(30, _ => 1.1s)
    expect run.exit_code == 0 and run.requests <= 45 and run.time < 55s
  })
}

test "10 blocks at a round trip of 3 seconds take 25 requests" {
  with_server(() => {
    run = update(10, _ => 3s)
    expect run.exit_code == 0 and run.requests <= 25
  })
}

test "200 blocks take under 13 seconds on a fast link that loses every tenth reply" {
  with_server(() => {
    run = update(200, number => if number % 10 == 0 { none } else { 0s })
    expect run.exit_code == 0 and run.time < 13s
  })
}

test "the client gives up after about a minute if every reply is lost" {
  with_server(() => {
    run = update(1, _ => none)
    expect run.exit_code == 1 and 55s <= run.time <= 65s
  })
}

type Milliseconds = Int where 0 <= it <= 3_000
type Blocks = Int where 1 <= it <= 20

fn expect_few_requests(blocks: Int, round_trip: Duration) {
  with_server(() => {
    run = update(blocks, _ => round_trip)
    expect run.exit_code == 0 and run.requests <= blocks + 15
  })
}

test "any steady round trip of up to 3 seconds costs at most 15 more requests than blocks" (
  round_trip: Milliseconds,
  blocks: Blocks,
) {
  expect_few_requests(blocks, Duration.from_ms(round_trip))
}

test "so does one that's just as long as a wait" {
  expect_few_requests(20, each(500ms, 1s, 2s) + each(-1ms, 0s, 1ms))
}

type RequestNumber = Int where 1 <= it <= 12
type Losses = List<RequestNumber> where it.size <= 10

test "on a fast link, lost replies cost half a second twice, and then a second or more" (
  losses: Losses,
) {
  // The first reply that arrives only gives a pass, so the question's tries carry on after it.
  costs: [Duration] = [500ms, 500ms, 1s, 1s, 1s, 2s, 2s, 4s, 8s, 8s, 16s]
  var allowed = 200ms, tries = 0, has_pass = false
  for number in 1..=12 {
    is_lost = losses.any(lost => lost == number)
    if is_lost { allowed += costs[tries] }
    tries = if is_lost or not has_pass { tries + 1 } else { 0 }
    has_pass = has_pass or not is_lost
  }

  with_server(() => {
    run = update(10, number => if losses.any(lost => lost == number) { none } else { 5ms })
    expect run.exit_code == 0 and run.time <= allowed
  })
}

test "a link that turns slow is learned, and so is one that turns fast again" {
  with_server(() => {
    // Seven tries are too short for the slow link, and three more replies come over it.
    run = update(30, number => if 10 < number <= 20 {
      3s
    } else if number == 25 {
      none
    } else {
      0s
    })

    expect run.exit_code == 0 and run.requests == 33 + 7 + 1 and run.time < 8s + 3s * 3 + 1s
  })
}

test "a server that dies during a download is given a minute, however slow the link" {
  with_server(() => {
    round_trip = each(0s, 1.1s, 3s, 7s)
    alive = update(20, _ => round_trip)

    // This time the last reply, which is the permission, never comes.
    run = update(20, number => if number < alive.requests { round_trip } else { none }, "3.0.0")
    expect run.exit_code == 1 and 55s <= run.time - (alive.time - round_trip) <= 65s
  })
}

test "a permission that answers an earlier try is never accepted" {
  with_server(() => {
    round_trip = each(0s, 3s)
    alive = update(1, _ => round_trip)
    late = round_trip * 2 + 700ms
    run = update(
      1,
      number => match number - alive.requests {
        0 => late
        1..=100 => none
        else => round_trip
      },
      "3.0.0",
    )
    expect run.exit_code == 1
  })
}

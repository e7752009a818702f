// Someone with no key records a device's datagrams, and sends them again.
import tasks
import server/scenarios { move_clock, start, wait }
import /share/wire { Question, Reply, Request }
import ./scene { counts, exchange, lamp, start_rollout, v1, v2, with_server }

with scenarios

fn home() -> Text { lamp(1).socket() }

fn prepare(question: Question) -> Request {
  lamp(1).prepare(question, home()) else panic("nothing is lost")
}

// A request always gives the same bytes, so this sends a copy, from the device's own address.
fn replay(request: Request) { _ = exchange(home(), request) }

test "copies of a check and a refused install don't get a device permission" {
  with_server(() => {
    start_rollout("first=1 download=2s silence=2s", admitted: 0)
    check = prepare(:check(v1))
    expect exchange(home(), check) is some(:offer(_, _))
    wait(4s)
    install = prepare(:install(v2))
    expect exchange(home(), install) == :refused(:not_admitted)

    for request in [check, install] { replay(request) }
    expect counts("lamp") == "open wave=1 places=1"
    wait(4s)
    expect counts("lamp") == "open wave=1 places=1"
    expect lamp(1).ask(:check(v1)) is some(:offer(_, _))
    lamp(1).install()
  })
}

test "a copy of a refused failure doesn't halt the release, even after a restart" {
  with_server(() => {
    start_rollout("first=1", admitted: 1)
    failure = prepare(:report(v2, :failed))
    expect exchange(home(), failure) == :refused(:not_permitted)
    lamp(1).install()
    lamp(1).report(:succeeded)

    replay(failure)
    expect counts("lamp") == "open wave=2 places=5 succeeded=1"
    start([])
    replay(failure)
    expect counts("lamp") == "open wave=2 places=5 succeeded=1"
    lamp(1).report(:failed)
    expect counts("lamp") == "halted wave=2 places=5 failed=1"
  })
}

// How a datagram first reaches the server. All but the first get `retry`.
type Route = direct | from_elsewhere | while_the_date_is_wrong
type Step = send(question: u8, Route) | restart

const questions: [Question] = [
  :check(v1),
  :block(v2, 0),
  :install(v2),
  :report(v2, :succeeded),
  :report(v2, :failed),
]

fn send_first(request: Request, route: Route) -> Reply? {
  match route {
    :direct => exchange(home(), request)
    :from_elsewhere => exchange("elsewhere", request)
    :while_the_date_is_wrong => {
      move_clock(1h)
      reply = exchange(home(), request)
      move_clock(-1h)
      reply
    }
  }
}

test "whatever its answer was, a copy of a datagram changes nothing" (steps: [Step; 5]) {
  with_server(() => {
    start_rollout("first=1", admitted: 0)
    var recorded = List<Request>()
    for step in steps {
      match step {
        :send(question, route) => {
          request = prepare(questions[Int(question) % questions.size])
          reply = send_first(request, route) else panic("a new datagram is answered")
          expect (reply is :retry(_)) == (route is not :direct)
          recorded.push(request)
        }
        :restart => start([])
      }

      before = counts("lamp")
      for request in recorded { replay(request) }
      expect counts("lamp") == before
    }
  })
}

test "a copy's reply never takes the place of the answer, though it would be quicker" {
  with_server(() => {
    start_rollout("", admitted: 1)
    install = prepare(:install(v2))
    scenarios.set_disk_fault(:slow(1s))
    replies = simulate(
      only: [],
      () => tasks.map([home(), "elsewhere"], socket => exchange(socket, install)),
    )
    expect replies == [some(:permitted), none] or replies is [none, some(:retry(_))]
  })
}

test "devices that count their nonces from the same start aren't taken for each other" {
  with_server(() => {
    start_rollout("", admitted: 0)
    check = Request { ..prepare(:check(v1)), nonce: 1 }
    for request in [check, Request { ..check, serial: "2" }] {
      expect exchange(home(), request) is some(:offer(_, _))
    }
  })
}

test "a flood ends only its sender's passes, however long it lasts" {
  var memory = Memory(capacity: 256)
  for number in u32(0)..20_000 {
    expect memory.judge((0, number), memory.latest_stamp()) is :fresh
  }

  expect memory.judge((0, 0), 1) is :stale and memory.judge((1, 0), 1) is :fresh
}

test "a memory that 64 devices have filled ends only one's passes" {
  var memory = Memory(capacity: 256)
  for number in u32(0)..256 { expect memory.judge((number % 64, number), 1) is :fresh }
  expect List.filled_by(64, device => memory.is_retired(u32(device), 1)).count(it => it) == 1
}

test "a memory that many devices have filled ends every pass, and takes new ones" {
  var memory = Memory(capacity: 256)
  for device in u32(0)..256 { expect memory.judge((device, 0), 1) is :fresh }
  expect memory.judge((each(0, 255, 256), 0), 1) is :stale
  expect memory.judge((0, 1), memory.latest_stamp()) is :fresh
}

// Each step is a new datagram, whose pass may be a few stamps old.
test "a small memory takes no copy for new, and refuses no new pass" (steps: List<(u8, u8)>) {
  var memory = Memory(capacity: 3), sent = List<(DatagramId, Int)>()
  for number, (device, age) in steps {
    datagram = (u32(device % 5), u32(number))
    stamp = memory.latest_stamp() - age % 3
    expect memory.judge(datagram, stamp) is :fresh or age % 3 > 0
    sent.push((datagram, stamp))
    for (earlier, its_stamp) in sent { expect memory.judge(earlier, its_stamp) is not :fresh }
  }
}

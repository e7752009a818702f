// How often the client asks one question, and how long it waits each time.

// How long a question's tries may wait in all.
const patience = 1m

// The later waits are longer, for a link that isn't known to be slow or a server that's overloaded.
const usual_waits: [Duration] = [500ms, 500ms, 1s, 1s, 1s, 2s, 2s, 4s, 8s, 8s, 16s, 16s]

pub data Try {
  wait: Duration,          // For its reply.
  rest_if_busy: Duration,  // Before the next try.
}

pub type Tries { made: Size = 0, time_left: Duration = patience }

pub fn Tries.new() -> Tries { Tries {} }

// Returns none when it's time to give up.
pub fn Tries.next(edit self, round_trip: Duration) -> Try? {
  if @time_left == 0s { return none }
  usual = try usual_waits.get(@made)

  // A reply only counts during its own try, so a wait that's under the round trip is wasted.
  wait = min(max(usual, round_trip + round_trip / 4), @time_left)
  @made += 1
  @time_left -= wait
  Try { wait, rest_if_busy: usual }
}

test "the waits fill a minute, and all but the last outlast the round trip" {
  round_trip = each(0s, 1.1s, 3s, 7s, 2m)
  var tries = Tries(), waits = List<Duration>()
  while tries.next(round_trip) is some(next) { waits.push(next.wait) }
  expect waits.sum(wait => wait.ms()) == 60_000
  expect waits[..waits.size - 1].all(wait => wait > round_trip)
}

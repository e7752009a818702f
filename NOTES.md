# Notes

## Open questions
There are none.

## Rules that must always hold
1. No more devices get a release than its wave has places for. A wave widens only after it has had
   enough successes throughout its whole soak, not counting time paused. The soak's length is the
   one that was last set, and changing it never loses time served or takes back a widening.
2. A release that's failing on a model is halted there, and only there. Prolonged silence counts as
   failing.
3. A halted model gets no further permission to install, even for finished downloads or an older
   release. RESUME never lifts a halt.
4. Each device counts exactly once per release, however often it retries or reports. A failure
   replaces its success, and never the reverse.
5. A paused release gives no new place or first permission, and never widens. A pause never costs a
   device its place or keeps it from being heard.
6. A device installs exactly the image that was published, or nothing, and the client only asks to
   install while it holds that image. A PUBLISH that gives a digest publishes exactly those bytes,
   or changes nothing.
7. A release's image and options never change once it's published, apart from its soak. Setting
   that changes no device's count and no other release.
8. The server never offers an image that it has found damaged, whenever it found that.
9. Whatever the server has confirmed survives a crash, along with the counts behind each decision.
10. Nobody without a device's key can speak for it, even by repeating what it said, or make up a
    reply to it.
11. A mistake in the fleet key never counts against a release. The one exception is a folder from
    before fingerprints, which takes the key of its next start, even a mistyped one.
12. The client never removes a file whose name isn't one of its own.

## Other rules

### Counting
- A failure that's reported after a success can halt the rollout, but doesn't take back a widening.
- Reports and silences are still counted after a rollout is halted or superseded, but decide nothing.
- A device that has reported on a release, either way, is never offered it again.
- Calling with the new version doesn't count as a report.
- A device that lost its place competes for one like any other, and keeps the blocks that it has.
- A permission that was saved just before a halt may arrive just after it. The halt's counts
  include that device.

### Time
- Soaks and deadlines may end late, but never early. Time is counted in whole seconds, and one in
  which a release was paused at all doesn't count toward its soak or its download windows. So each
  pause can add up to two seconds to them.
- If a paused release is halted or superseded, its download windows carry on from where they stood.
- A wave that has served exactly the length that SOAK gives, other than `0s`, widens at the next
  tick, like any soak that has reached its end.
- A paused wave keeps the time it has served even while its soak is `0s`, in case it's made longer
  again before RESUME.
- If a wave got enough successes during a pause with no soak, a SOAK before RESUME begins one in
  full, and HISTORY shows `soaking` after `soak_set`.

### Options
- A PUBLISH that gives `sha256` more than once has to match each. Any other option takes its last
  value.
- A bare `0` is a soak of `0s`, in PUBLISH and in SOAK.

### Damaged images
- A copy that's cut short is found by the first request for a block that it lacks. The blocks before
  the cut are served until then.
- A copy is missing if a folder has its name. One that the server may not read is only marked by a
  start.
- A check that a damaged release would answer with `busy` gets that while it's paused too, since it
  wouldn't have taken a place.
- A check that's waiting for the disk when a copy is found lost gets `busy`, but keeps the place that
  it was taking, as if its offer had been lost.
- A release that's published just as its copy is lost is marked at once, and PUBLISH still says OK.
- Publishing a damaged image's bytes again mends its copy, but another release that shares the copy
  stays marked until the next start.
- The client downloads its kept image again if it can't read it. If the trouble may pass, such as too
  many open files, the update fails and the image stays.

### Datagrams
- The server works on one datagram at a time for each 2 MiB of its memory limit. The rest wait, so
  under a small limit a slow disk can hold up blocks too.
- A copy of a datagram gets no reply while the server remembers it, and `retry` after that. A copy of
  a request for a block gets the block.

# Notes

## Open questions
- Should a pass last for a whole download? An update is to send at most 15 more requests than it has
  blocks, but a pass ends every hour, and each new one costs a request. That's kept, so an update
  that runs for over five hours on the slowest link can go over by one an hour.

## Rules that must always hold
1. A wave widens only after enough devices have reported success, and no more devices get the
   release than the wave has places for.
2. A halted model gets no further permission to install, even for finished downloads.
3. Each device counts exactly once per release, however often it retries or reports.
4. A release that's failing on a model is halted there, and only there. Prolonged silence counts as
   failing.
5. A device installs exactly the image that was published, or nothing.
6. Whatever the server has confirmed survives a crash, along with the counts behind each decision.
7. Nobody without a device's key can speak for it, even by repeating what it said, or make up a
   reply to it.
8. A mistake in the fleet key never counts against a release.
9. The server never offers an image that it has found damaged, whenever it found that.
10. A wave widens only after it has had enough successes throughout its whole soak, not counting
    time paused. The soak's length is the one that was last set, by PUBLISH or SOAK.
11. A paused release gives no new place or first permission, and never widens.
12. A pause never costs a device its place or keeps it from being heard, and RESUME never lifts a
    halt.
13. Changing the soak never loses time that a wave has served, or takes back a widening.
14. SOAK changes no other option, no image, no device's count and no other release.
15. A PUBLISH that gives a digest publishes exactly those bytes, or changes nothing.
16. The client never removes a file whose name isn't one of its own.
17. The client asks to install only while it holds exactly the published image.

## Other rules
The owner has settled these:
- A wave's places go to the first devices to call, and are a number, not a share of the fleet.
- A wave needs successes from all of its places, less the tolerance. A device that hasn't reported
  never helps it to widen.
- Waves aren't judged alone, since the tolerance is of the whole release.
- A halt is final, with no fallback to an older release. HALT of an older release is refused.
- SOAK never widens a paused release, which widens at RESUME.
- A failure replaces a success, and never the reverse.
- Devices and operators need keys.
- Whatever installs an image removes it from the device.
- An older folder takes the key of its next start, even a mistyped one. That's the one exception to
  rule 8, and only a backup undoes it.

These follow from how the server works:
- Deadlines and soaks only count the time in which the server was running and could save, so they
  may end late but never early. A network outage that the server can't see does count as silence.
- Time is counted in whole seconds, and one in which a release was paused at all doesn't count
  toward its soak or its download windows. So each pause can add up to two seconds to them.
- If a paused release is halted or superseded, its download windows carry on from where they stood.
- A check that a damaged release would answer with `busy` gets that while it's paused too, since it
  wouldn't have taken a place.
- RESUME works when memory is nearly full, since abandoned downloads hold theirs until it comes. So
  does SOAK, since soaks go on ending then.
- A wave that has served exactly the length that SOAK gives, other than `0s`, widens at the next
  tick, like any soak that has reached its end.
- A paused wave keeps the time it has served even while its soak is `0s`, in case it's made longer
  again before RESUME.
- If a wave got enough successes during a pause with no soak, a SOAK before RESUME begins one in
  full, and HISTORY shows `soaking` after `soak_set`.
- A PUBLISH that gives `sha256` more than once has to match each. Any other option takes its last
  value.
- A bare `0` is a soak of `0s`, in PUBLISH and in SOAK.
- A permission that was saved just before a halt may arrive just after it. The halt's counts
  include that device.
- Reports and silences are still counted after a rollout is halted or superseded, but decide nothing.
- A failure that's reported after a success moves that device's count. It can halt the rollout, but
  it doesn't take back a widening.
- A device that has reported on a release, either way, is never offered it again.
- Calling with the new version doesn't count as a report.
- A device that lost its place competes for one like any other, and keeps the blocks that it has.
- A rollout's image and options can't be changed once it's published, apart from its soak.
- A copy that's cut short is found by the first request for a block that it lacks. The blocks before
  the cut are served until then.
- A copy is missing if a folder has its name. One that the server may not read is only marked by a
  start.
- A check that's waiting for the disk when a copy is found lost gets `busy`, but keeps the place that
  it was taking, as if its offer had been lost.
- A release that's published just as its copy is lost is marked at once, and PUBLISH still says OK.
- Publishing a damaged image's bytes again mends its copy, but another release that shares the copy
  stays marked until the next start.
- The client downloads its kept image again if it can't read it. If the trouble may pass, such as too
  many open files, the update fails and the image stays.
- The server works on one datagram at a time for each 2 MiB of its memory limit. The rest wait, so
  under a small limit a slow disk can hold up blocks too.
- A copy of a datagram gets no reply while the server remembers it, and `retry` after that. A copy of
  a request for a block gets the block.

// Remembers datagrams, in a fixed amount of memory, so that none is acted on twice.
//
// Each pass has a stamp. A datagram is only forgotten when its stamp is retired, so a copy is
// either remembered or stale. A device whose stamp was retired just needs a new pass.
must only panic explicitly

// Some bits of a device's key, and of a datagram's tag. Two devices that are alike in these need
// new passes together, and a datagram that's taken for another is sent again as if it were lost.
pub type DeviceId = u32
pub type DatagramId = (DeviceId, u32)

pub type Verdict = fresh | repeated | stale

pub shared port Replays = Memory { latest_stamp, judge }

// A device that holds one part in this many of a full memory is flooding it.
const max_flooders = 64

pub type Memory {
  capacity: Size,
  heard: Set<DatagramId> = Set(),
  latest: Int = 1,  // Devices start with a pass of 0, which needn't be remembered.
  oldest: Int = 1,  // Stamps before this are retired.
  oldest_of_flooders: Map<DeviceId, Int> = Map(),
}
  claim @heard.size < @capacity and @oldest_of_flooders.size <= max_flooders

  // The harm: a device is shut out, because even a new pass is stale.
  claim @oldest <= @latest
  claim every _, oldest in @oldest_of_flooders { oldest <= @latest }

// It takes its memory now, since there may be none to spare later.
pub fn Memory.new(capacity: Size = 65_536) -> Memory {
  require capacity > 0

  var memory = Memory { capacity }
  memory.heard.reserve(capacity)
  memory
}

pub fn Memory.latest_stamp(self) -> Int { @latest }

fn Memory.is_retired(self, device: DeviceId, stamp: Int) -> Bool {
  stamp < (@oldest_of_flooders.get(device) else @oldest)
}

spec fn Memory.is_spent(self, datagram: DatagramId, stamp: Int) -> Bool {
  @heard.has(datagram) or @is_retired(datagram.0, stamp)
}

pub fn Memory.judge(edit self, datagram: DatagramId, stamp: Int) -> Verdict {
  // A datagram is fresh just once, whatever comes in between.
  claim (result is :fresh) == not (old self).is_spent(datagram, stamp)
  claim if stamp <= old @latest { @is_spent(datagram, stamp) }
  claim every other: DatagramId, issued: Int {
    if issued <= old @latest and (old self).is_spent(other, issued) { @is_spent(other, issued) }
  }

  claim @latest >= old @latest
  claim if stamp == old @latest and not (old @heard).has(datagram) { result is :fresh }

  if @heard.has(datagram) { return :repeated }
  if @is_retired(datagram.0, stamp) { return :stale }

  @heard.add(datagram)
  if @heard.size < @capacity { return :fresh }

  // If a flood filled the memory, a datagram that's drawn at random is likely to be part of it.
  // Only that device's stamps are then retired, so that it can't keep ending the others' passes.
  (suspect, _) = @heard.key_at(Random.below(@heard.size))
  @latest += 1
  @heard.retain(other => other.0 != suspect)
  is_flooder = (@capacity - @heard.size) * max_flooders >= @capacity
  if is_flooder and @oldest_of_flooders.size < max_flooders {
    @oldest_of_flooders[suspect] = @latest
  } else {
    @oldest = @latest
    @oldest_of_flooders.clear()
    @heard.clear()
  }

  :fresh
}

// Remembers datagrams, in a fixed amount of memory, so that none is acted on twice.
//
// Each pass has a stamp. A datagram is only forgotten when its stamp is retired, so a copy is
// either remembered or stale. A device whose stamp was retired just needs a new pass.
must only panic explicitly

// Some bits of a device's key, and of a datagram's tag. Two devices that are alike in these share
// an allowance, and a datagram that's taken for another is sent again as if it were lost.
pub type DeviceId = u32
pub type DatagramId = (DeviceId, u32)

pub type Verdict = fresh | repeated | stale

pub shared port Replays = Memory { latest_stamp, judge }

// One device's part of the memory.
data Share { oldest_stamp: Int, count: Size }

pub type Memory {
  capacity: Size,
  allowance: Size,  // A device that sends this many retires its own stamps, and nobody else's.
  latest: Int = 1,  // Devices start with a pass of 0, which needn't be remembered.
  oldest: Int = 1,
  heard: Set<DatagramId> = Set(),
  shares: Map<DeviceId, Share> = Map(),
}
  claim @heard.size < @capacity and @shares.size < @capacity

  // The harm: a device is shut out, because even a new pass is stale.
  claim @oldest <= @latest
  claim every _, share in @shares { share.oldest_stamp <= @latest }

// It takes all of its memory now, since there may be none to spare later.
pub fn Memory.new(capacity: Size = 65_536, allowance: Size = 1_024) -> Memory {
  require capacity > 0

  var memory = Memory { capacity, allowance }
  memory.heard.reserve(capacity)
  memory.shares.reserve(capacity)
  memory
}

pub fn Memory.latest_stamp(self) -> Int { @latest }

fn Memory.share_of(self, device: DeviceId) -> Share {
  @shares.get(device) else Share { oldest_stamp: @oldest, count: 0 }
}

spec fn Memory.is_spent(self, datagram: DatagramId, stamp: Int) -> Bool {
  @heard.has(datagram) or stamp < @share_of(datagram.0).oldest_stamp
}

pub fn Memory.judge(edit self, datagram: DatagramId, stamp: Int) -> Verdict {
  // A datagram is fresh just once, whatever comes in between.
  claim (result is :fresh) == not (old self).is_spent(datagram, stamp)
  claim if stamp <= old @latest { @is_spent(datagram, stamp) }
  claim every other: DatagramId, issued: Int {
    if issued <= old @latest and (old self).is_spent(other, issued) { @is_spent(other, issued) }
  }

  claim @latest >= old @latest
  claim if stamp == old @latest and not (old @heard).has(datagram) { result is :fresh }

  (device, _) = datagram
  var share = @share_of(device)
  if @heard.has(datagram) { return :repeated }
  if stamp < share.oldest_stamp { return :stale }

  @heard.add(datagram)
  share.count += 1
  if share.count >= @allowance {
    @latest += 1
    share = Share { oldest_stamp: @latest, count: 0 }
    @heard.retain(other => other.0 != device)
  }

  @shares[device] = share
  if max(@heard.size, @shares.size) >= @capacity {
    @latest += 1
    @oldest = @latest
    @heard.clear()
    @shares.clear()
  }

  :fresh
}

// Why some wave can always move.
part of waves

// Where a wave is. The one after the last is the first, a lap ahead.
pub spec fn Waves.position(self, i: Int) -> Int { position(@waves, @edge, i) }

spec fn position(waves: [Wave], edge: Edge, i: Int) -> Int {
  if 0 <= i < waves.size { waves[i].at } else if waves.size > 0 { waves[0].at + edge } else { 0 }
}

pub proof fn Waves.stay_in_line(self, low: Int, high: Int) {
  require 0 <= low <= high <= slabs.count(@edge)
  decreases high - low
  claim @position(high) >= @position(low) + 3 * (high - low)

  if low < high { @stay_in_line(low, high - 1) }
}

spec fn Waves.can_move(self, i: Int) -> Bool {
  @waves.get(i) is some(wave)
    and not wave.is_busy
    and wave.at < wave.end
    and wave.at + 3 < @position(i + 1)
}

spec fn Waves.lag(self, i: Int) -> Int {
  if 0 <= i < @waves.size { @waves[i].end - @waves[i].at } else { 0 }
}

// The one with the most left to do, among the first `count`.
spec fn Waves.slowest(self, count: Int) -> Int {
  require count > 0
  claim 0 <= result < count, every i in 0..count { @lag(i) <= @lag(result) }

  if count == 1 { return 0 }
  other = @slowest(count - 1)
  if @lag(other) < @lag(count - 1) { count - 1 } else { other }
}

// A wave that's blocked has less left to do than the one ahead, so the slowest is never blocked.
proof fn Waves.slowest_has_room(self) {
  spec i = @slowest(@waves.size)

  require @edge >= 8

  claim @position(i + 1) - @position(i) >= 8

  slabs.slab_is_thick(@edge, i + @sweeps)
  slabs.next_lap(@edge, @sweeps, 0)
}

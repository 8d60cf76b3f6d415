// Shares out a run of sweeps among cores, without having them all wait for the slowest.
//
// Only visits to planes that are within two of each other have to keep the order of slabs.stet. So
// a slab's planes can be visited from its first to the end of its seam, and then the next slab's,
// for the next sweep, and so on around the lattice. That's a wave. There's one for each slab, and
// they can move at any pace, as long as none runs into the one ahead.
part proofs/waves

import ./physics { Edge }
import ./slabs

// A visit needs the plane before it, and the two after.
pub const reach_back = 1
pub const reach_ahead = 2

// Short runs let waves keep moving when each has a core. Longer ones keep planes in one cache.
const short_run = 2
const long_run = 5

// After this many pauses with no progress, a core with nothing to do is left to sleep.
const max_pauses = 500

// Planes are numbered on past the edge, for as many laps as a wave makes.
type Wave { at: Int, end: Int, is_busy: Bool = false }

// Some planes for one core to visit, from `start` up to `end`.
pub data Run { wave: Int, start: Int, end: Int }

// A sleeping core takes longer to wake than a run takes, so one that has to wait pauses instead.
pub type Task = visit(Run) | pause

pub type Waves {
  pub readonly edge: Edge,
  pub readonly sweeps: Size,
  waves: List<Wave>,
  pub readonly running: Size = 0,
  pub readonly pausing: Size = 0,
  pauses_in_a_row: Int = 0,
  just_finished: Int? = none,
}
  claim @edge >= 8, @waves.size == slabs.count(@edge)
  claim @running == @waves.count(wave => wave.is_busy)
  claim every i, wave in @waves {
    slabs.bound(@edge, i) < wave.at <= wave.end and wave.end == slabs.bound(@edge, i + @sweeps) + 1
  }

  // No wave runs into the one ahead.
  claim every i, wave in @waves {
    wave.at + reach_ahead <= position(@waves, @edge, i + 1) - reach_back
  }

pub fn Waves.new(edge: Edge, sweeps: Size) -> Waves {
  require edge >= 8
  claim result.edge == edge, result.sweeps == sweeps, result.running == 0, result.pausing == 0
  claim every i in 0..=slabs.count(edge) { result.position(i) == slabs.bound(edge, i) + 1 }

  prove every i in 0..slabs.count(edge) {
    slabs.bound(edge, i) + 3 <= slabs.bound(edge, i + 1)
      and slabs.bound(edge, i) <= slabs.bound(edge, i + sweeps)
  } by {
    slabs.slab_is_thick(edge, i)
  }

  waves = List.filled_by(slabs.count(edge), i => Wave {
    at: slabs.start(edge, i) + 1,
    end: slabs.start(edge, i + sweeps) + 1,
  })

  Waves { edge, sweeps, waves }
}

// Returns which sweep a visit to one of the run's planes belongs to, counting from 0.
pub fn Run.sweep(self, edge: Edge, plane: Int) -> Int {
  claim if plane > 0 { result == slabs.slab_of(edge, plane) - @wave }

  (plane * slabs.count(edge) - 1) / edge - @wave
}

// Whether every wave has made all of its sweeps.
pub fn Waves.are_finished(self) -> Bool {
  claim result
    == every i in 0..=slabs.count(@edge) { @position(i) == slabs.bound(@edge, i + @sweeps) + 1 }

  proof slabs.next_lap(@edge, @sweeps, 0)
  @waves.all(wave => wave.at == wave.end)
}

// Whether a run is its wave's next, and stops short of the planes that the wave ahead needs.
pub fn Waves.has_under_way(self, run: Run) -> Bool {
  claim result == @is_under_way(run)

  @waves.get(run.wave) is some(wave)
    and wave.is_busy
    and wave.at == run.start < run.end <= wave.end
    and run.end - run.start <= @room(run.wave)
}

pub spec fn Waves.is_under_way(self, run: Run) -> Bool {
  @waves.get(run.wave) is some(wave)
    and wave.is_busy
    and run.start == wave.at < run.end <= wave.end
    and run.end + reach_ahead <= @position(run.wave + 1) - reach_back
}

// The same, without saying that the run has been given out.
pub spec fn Waves.has_room_for(self, run: Run) -> Bool {
  0 <= run.wave < slabs.count(@edge)
    and slabs.bound(@edge, run.wave) < run.start
    and run.start == @position(run.wave)
    and run.start < run.end
    and run.end + reach_ahead <= @position(run.wave + 1) - reach_back
}

// No two runs that are under way reach the same plane.
pub proof fn Waves.runs_share_no_plane(self, a: Run, b: Run) {
  require @is_under_way(a), @is_under_way(b), a.wave < b.wave
  claim every mine in a.start - reach_back..a.end + reach_ahead {
    every theirs in b.start - reach_back..b.end + reach_ahead { mine < theirs < mine + @edge }
  }

  @stay_in_line(0, a.wave)
  @stay_in_line(a.wave + 1, b.wave)
  @stay_in_line(b.wave + 1, @waves.size)
}

// Returns work for a core that's free.
pub fn Waves.next(edit self) -> Task? {
  claim if result is some(:visit(run)) { @is_under_way(run) and run.end - run.start <= long_run }

  // The runs that were under way still are, and none of their waves is given out again.
  claim every other: Run {
    if (old self).is_under_way(other) {
      @is_under_way(other) and not (result is some(:visit(run)) and run.wave == other.wave)
    }
  }

  // It only runs out of work when every sweep is done, or another core is still at work.
  claim if result is none and @running == 0 { @are_finished() }
  claim @running + @pausing == old @running + old @pausing + Int(result is not none)
  claim @edge == old @edge, @sweeps == old @sweeps
  claim every i in 0..=slabs.count(@edge) { @position(i) == (old self).position(i) }

  var best = 0, best_rank = 0
  for i in 0..@waves.size {
    invariant 0 <= best < @waves.size, best_rank >= 0, best_rank == 0 or @can_move(best)
    invariant every j in 0..i { best_rank > 0 or not @can_move(j) }

    rank = @rank(i)
    if rank > best_rank { (best, best_rank) = (i, rank) }
  }

  if best_rank == 0 {
    proof @slowest_has_room()
    return @pause()
  }

  length =
    min(@room(best), if @running + @pausing + 1 < @waves.size { long_run } else { short_run })
  @running += 1
  edit wave = @waves[best]
  wave.is_busy = true
  :visit(Run { wave: best, start: wave.at, end: min(wave.at + length, wave.end) })
}

pub fn Waves.finish(edit self, task: Task) {
  require match task {
    :visit(run) => @has_under_way(run)
    :pause => @pausing > 0
  }

  claim every other: Run {
    if (old self).is_under_way(other) and not (task is :visit(run) and run.wave == other.wave) {
      @is_under_way(other)
    }
  }

  claim @running + @pausing == old @running + old @pausing - 1
  claim @edge == old @edge, @sweeps == old @sweeps
  claim every i in 0..slabs.count(@edge) {
    @position(i)
      == if task is :visit(run) and run.wave == i { run.end } else { (old self).position(i) }
  }

  match task {
    :visit(run) => {
      @waves[run.wave].at = run.end
      @waves[run.wave].is_busy = false
      @running -= 1
      @pauses_in_a_row = 0
      @just_finished = run.wave
    }
    :pause => {
      @pausing -= 1
      @just_finished = none
    }
  }
}

// The wave with the most room is the one that holds up the others. But if a core is waiting, the
// one that has just finished is probably slower, so it leaves its wave to that one.
fn Waves.rank(self, i: Int) -> Int {
  claim result >= 0, (result > 0) == @can_move(i)

  wave = @waves[i]
  if wave.is_busy or wave.at == wave.end or @room(i) <= 0 { return 0 }
  if @just_finished == i and @pausing > 0 { 1 } else { 1 + @room(i) }
}

// How many planes a wave can visit before it reaches those that the wave ahead needs.
fn Waves.room(self, i: Int) -> Int {
  (ahead, lap) = if i + 1 < @waves.size { (@waves[i + 1], 0) } else { (@waves[0], Int(@edge)) }
  (ahead.at + lap - reach_back) - (@waves[i].at + reach_ahead)
}

fn Waves.pause(edit self) -> Task? {
  is_needed = @running + @pausing < @waves.count(wave => wave.at < wave.end)
  if not is_needed or @pauses_in_a_row == max_pauses { return none }

  @pausing += 1
  @pauses_in_a_row += 1
  :pause
}

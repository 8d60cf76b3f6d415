// Shares out a run of sweeps among cores, without having them all wait for the slowest.
//
// Only visits to planes that are within two of each other have to keep the order of slabs.stet. So
// a slab's planes can be visited from its first to the end of its seam, and then the next slab's,
// for the next sweep, and so on around the lattice. That's a wave. There's one for each slab, and
// they can move at any pace, as long as none runs into the one ahead.
import ./physics { Edge }
import ./slabs

// A visit needs the plane before it, and the two after.
pub const reach_back = 1
pub const reach_ahead = 2

// Short runs let waves keep moving when each has a core. Longer ones keep planes in one cache.
const short_run = 2
const long_run = 5

// After this many pauses with no progress, a core with nothing to do is left to sleep.
const max_pauses = 500

// Planes are numbered on past the edge, for as many laps as a wave makes.
type Wave { at: Int, end: Int, is_busy: Bool = false }

// Some planes for one core to visit, from `start` up to `end`.
pub data Run { wave: Int, start: Int, end: Int }

// A sleeping core takes longer to wake than a run takes, so one that has to wait pauses instead.
pub type Task = visit(Run) | pause

pub type Waves {
  edge: Edge,
  waves: List<Wave>,
  running: Int = 0,
  pausing: Int = 0,
  pauses_in_a_row: Int = 0,
  just_finished: Int? = none,
}

pub fn Waves.new(edge: Edge, sweeps: Int) -> Waves {
  waves = List.filled_by(slabs.count(edge), i => Wave {
    at: slabs.start(edge, i) + 1,
    end: slabs.start(edge, i + sweeps) + 1,
  })

  Waves { edge, waves }
}

// Returns which sweep a visit to one of the run's planes belongs to, counting from 0.
pub fn Run.sweep(self, edge: Edge, plane: Int) -> Int {
  (plane * slabs.count(edge) - 1) / edge - @wave
}

// Returns work for a core that's free. No two runs that are under way reach the same plane.
pub fn Waves.next(edit self) -> Task? {
  var best = 0, best_rank = 0
  for i in 0..@waves.size {
    rank = @rank(i)
    if rank > best_rank { (best, best_rank) = (i, rank) }
  }

  if best_rank == 0 { return @pause() }

  @running += 1
  length = min(@room(best), if @running + @pausing < @waves.size { long_run } else { short_run })
  edit wave = @waves[best]
  wave.is_busy = true
  :visit(Run { wave: best, start: wave.at, end: min(wave.at + length, wave.end) })
}

pub fn Waves.finish(edit self, task: Task) {
  match task {
    :visit(run) => {
      @waves[run.wave].at = run.end
      @waves[run.wave].is_busy = false
      @running -= 1
      @pauses_in_a_row = 0
      @just_finished = run.wave
    }
    :pause => {
      @pausing -= 1
      @just_finished = none
    }
  }
}

// The wave with the most room is the one that holds up the others. But if a core is waiting, the
// one that has just finished is probably slower, so it leaves its wave to that one.
fn Waves.rank(self, i: Int) -> Int {
  wave = @waves[i]
  if wave.is_busy or wave.at == wave.end or @room(i) <= 0 { return 0 }
  if @just_finished == i and @pausing > 0 { 1 } else { 1 + @room(i) }
}

// How many planes a wave can visit before it reaches those that the wave ahead needs.
fn Waves.room(self, i: Int) -> Int {
  (ahead, lap) = if i + 1 < @waves.size { (@waves[i + 1], 0) } else { (@waves[0], Int(@edge)) }
  (ahead.at + lap - reach_back) - (@waves[i].at + reach_ahead)
}

fn Waves.pause(edit self) -> Task? {
  is_needed = @running + @pausing < @waves.count(wave => wave.at < wave.end)
  if not is_needed or @pauses_in_a_row == max_pauses { return none }

  @pausing += 1
  @pauses_in_a_row += 1
  :pause
}
